// Says what has become of a call, and of each thing that was made from it. An account has no field
// that could hold a file's name or contents.
import ./description { Id, Kind }
import ./imports
import ./ledger { Ledger, Refusal, derives_from_nothing_else }
import ./relics
import ./survey { Fingerprint }

// The first five are for an item that's gone.
pub type State =
  | deleted
  | erased
  | purged
  | not_found
  | moved_out
  | kept
  | held
  | decide
  | quarantined
  | leftover
  | remains

pub data Line { id: Id, kind: Kind, state: State }

pub fn Line.text(self) -> Text { "{@id} {@kind.name}: {@state.name}" }

pub fn require_call(ledger: Ledger, id: Id) {
  if ledger.items.get(id)?.kind != :recording and not ledger.is_unseen(id) {
    fail Refusal { reason: "{id} isn't a call" }
  }
}

// Returns each call's account in turn, with the call first and its dependents in order of id.
pub fn lines(ledger: Ledger, calls: [Id]) -> List<Line> {
  (dependents, traces, endings) =
    (dependents_of(ledger, calls), traces_in(ledger), endings_in(ledger))
  calls.flat_map(call => ([call] + dependents[call].sorted()).map(id => Line {
    id,
    kind: ledger.items.get(id)?.kind else :recording,
    state: if is_gone(id, ledger, traces) {
      endings.get(id) else :not_found
    } else {
      state_of(id, call, ledger, traces.get(id))
    },
  }))
}

// Returns the calls that are gone, and whose dependents are each gone or kept.
pub fn settled(ledger: Ledger, calls: [Id]) -> Set<Id> {
  claim every call in result { ledger.is_rid_of(call) }

  if calls.is_empty() { return Set() }
  (dependents, traces) = (dependents_of(ledger, calls), traces_in(ledger))
  var found = Set<Id>()
  for call in calls {
    if not is_gone(call, ledger, traces) { continue }
    if dependents[call].all(
      id => is_gone(id, ledger, traces) or is_kept_despite(id, call, ledger)
    ) {
      prove ledger.is_rid_of(call)
      _ = found.add(call)
    }
  }

  found
}

fn dependents_of(ledger: Ledger, calls: [Id]) -> Map<Id, List<Id>> {
  claim every call in calls { result.has(call) }
  claim every call, ids in result {
    every id, _ in ledger.items {
      if id != call and ledger.derives_from(id, call) { ids.has(id) }
    }
  }

  var dependents = Map.of(calls, call => (call, List<Id>()))
  for id, item in ledger.items {
    invariant every call in calls { dependents.has(call) }
    invariant every call, ids in dependents {
      every each, _ in ledger.items {
        if each != call and ledger.derives_from(each, call) { _rest.has(each) or ids.has(each) }
      }
    }

    if item.sources.is_empty() {
      proof derives_from_nothing_else(ledger, id)
      continue
    }

    spec earlier = dependents
    origins = ledger.ancestry(id)
    for origin in origins {
      invariant every call: Id { dependents.has(call) == earlier.has(call) }
      invariant every call, ids in dependents {
        (every each in earlier[call] { ids.has(each) })
          and (id == call or not ledger.derives_from(id, call) or _rest.has(call) or ids.has(id))
      }

      if origin != id and edit dependents.get(origin) is some(ids) { ids.push(id) }
    }
  }

  dependents
}

// What can outlast an item's erasure, with the one that matters most last.
type Trace = description | contents | case

fn traces_in(ledger: Ledger) -> Map<Id, Trace> {
  claim every id: Id {
    if ledger.stage_of(id) == :erased and not result.has(id) { ledger.has_nothing_of(id) }
  }

  var traces = Map<Id, Trace>()
  for _, id in ledger.leftovers { traces[id] = :description }
  unanswered = relics.unanswered(ledger)
  for id, item in ledger.items {
    invariant every _, each in ledger.leftovers { traces.has(each) }
    invariant every each, done in ledger.items {
      _rest.has(each)
        or traces.has(each)
        or done.stage is not :erased
        or (done.spots.is_empty()
          and not ledger.subfolders.has(each)
          and every version in done.fingerprints { not unanswered.has(version) })
    }

    if item.stage is not :erased { continue }
    if not item.spots.is_empty()
        or ledger.subfolders.has(id)
        or item.fingerprints.any(version => unanswered.has(version)) {
      traces[id] = :contents
    }
  }

  spec earlier = traces
  for _, case in ledger.cases {
    invariant every each, _ in earlier { traces.has(each) }
    invariant every number, done in ledger.cases {
      _rest.has(number) or every each in done.items { traces.has(each) }
    }

    for id in case.items { traces[id] = :case }
  }

  trace_imports(edit traces, ledger)
  traces
}

// What's left of an import, or of its dependents, is also left of the call whose contents it has.
fn trace_imports(edit traces: Map<Id, Trace>, ledger: Ledger) {
  claim every id, _ in old traces { traces.has(id) }

  if traces.is_empty() { return }
  imported = imports.all_in(ledger)
  if imported.is_empty() { return }
  var by_contents = Map<Fingerprint, Trace>()
  for id, trace in traces {
    for call in ledger.ancestry(id) {
      if not imported.has(call) or is_kept_despite(id, call, ledger) { continue }
      item = ledger.items[call]
      for version in item.fingerprints + item.spots.filter_map(spot => spot.contents.fingerprint) {
        add_trace(edit by_contents, version, trace)
      }
    }
  }

  for call in ledger.recorded_as(:deleted) {
    if ledger.items[call].stage is not :erased { continue }
    for version in ledger.items[call].fingerprints {
      add_trace(edit traces, call, by_contents.get(version) else continue)
    }
  }
}

fn add_trace<K: Key + Copy + Owned>(edit traces: Map<K, Trace>, take key: K, trace: Trace) {
  edit known = traces.get_or_insert(key, trace)
  if Int(trace) > Int(known) { known = trace }
}

fn is_gone(id: Id, ledger: Ledger, traces: Map<Id, Trace>) -> Bool {
  ledger.items.get(id)?.stage == :erased and not traces.has(id)
}

fn is_kept_despite(id: Id, call: Id, ledger: Ledger) -> Bool {
  ledger.items.get(id) is some(item) and item.outlives.has(call) and item.stage is not :erased
}

// The state of an item that isn't gone.
fn state_of(id: Id, call: Id, ledger: Ledger, trace: Trace?) -> State {
  if is_kept_despite(id, call, ledger) { return :kept }
  if ledger.is_held(id) { return :held }
  item = ledger.items.get(id) else return :remains
  if item.stage is :unclear(_) or ledger.verdict(id) is :ask { return :decide }
  match trace {
    some(:case) => :quarantined
    some(:description) => :leftover
    some(:contents) | none => :remains
  }
}

// How the record says that each item last went.
fn endings_in(ledger: Ledger) -> Map<Id, State> {
  var endings = Map<Id, State>(), departed = Set<Id>()
  for entry in ledger.record {
    match entry.event {
      :deleted => endings[entry.item] = :deleted
      :erased => endings[entry.item] = :erased
      :purged => endings[entry.item] = :purged
      :not_found => endings[entry.item] = :not_found
      :moved_out => _ = departed.add(entry.item)
      else => {}
    }
  }

  for id in departed {
    if endings.get(id) is none | some(:not_found) { endings[id] = :moved_out }
  }

  endings
}
