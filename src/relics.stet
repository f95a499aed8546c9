// Finds an erased item's contents in the file of an item that stays. Two calls can have the same
// words, so the file is left for a person.
import ./description { Id }
import ./ledger { Item, Ledger, Relic }
import ./matching { Match }
import ./survey { Fingerprint, Place, Survey }

// Thousands of erased items may share stock words, such as "[no speech]". Each gets its event, but
// a line of trouble names only the first few.
const max_named = 10

// Returns the erased items whose contents have just come back.
pub fn note_relics(edit ledger: Ledger, matches: [Match], survey: Survey) -> Set<Id> {
  changed = Map.of_pairs(matches.filter_map(file => (file.place, try as_new_version(file, ledger))))
  erased = erased_owners(ledger, changed.map((_, relic) => relic.fingerprint))
  reported = Set.of(ledger.relics.map((_, relic) => (relic.holder, relic.fingerprint)))

  // A file, or its description, may only be out of sight.
  is_complete = ledger.is_covered_by(survey)
  ledger.relics.retain((place, relic) => {
    not is_complete
      and (not survey.files.has(place)
        or survey.files[place].contents.fingerprint == relic.fingerprint)
  })

  var returned = Set<Fingerprint>()
  for place, relic in changed {
    items = erased[relic.fingerprint]
    first = items.first() else continue
    if not reported.has((relic.holder, relic.fingerprint)) {
      if survey.files[place].contents.is_being_written { continue }

      // A pass that couldn't read the description has taken it for that item, and reported it.
      was_seen = ledger.items[first].spots.any(spot => spot.place == place)
      if not was_seen { _ = returned.add(relic.fingerprint) }
    }

    ledger.relics[place] = Relic { ..relic, items: items.first_items(max_named) }
  }

  Set.of(returned.keys().flat_map(fingerprint => erased[fingerprint]))
}

// Returns none unless the file's item has had other contents, and never these.
fn as_new_version(file: Match, ledger: Ledger) -> Relic? {
  if file.basis is not :described { return none }
  (holder, fingerprint) = (file.owners[0], try file.contents.fingerprint)
  item = ledger.items[holder]
  if not is_new_to(item, fingerprint) { return none }
  if has_begun_to_go(item) or not ledger.is_left_in_place(holder) { return none }
  Relic { fingerprint, holder, items: [] }
}

fn is_new_to(item: Item, fingerprint: Fingerprint) -> Bool {
  not item.fingerprints.is_empty() and not item.fingerprints.has(fingerprint)
}

// An item counts as erased once its files have begun to go, since a case can keep it due for
// months.
fn has_begun_to_go(item: Item) -> Bool {
  item.stage is :erased or item.has_erasure_begun or item.remaining_files is not none
}

fn erased_owners(ledger: Ledger, wanted: [Fingerprint]) -> Map<Fingerprint, List<Id>> {
  var owners = Map.of(wanted, fingerprint => (fingerprint, Set<Id>()))
  for id, item in ledger.items {
    if not has_begun_to_go(item) { continue }
    for version in item.fingerprints {
      if edit owners.get(version) is some(ids) { _ = ids.add(id) }
    }
  }

  for _, case in ledger.cases {
    edit ids = owners.get(case.contents?.fingerprint else continue) else continue
    ids.extend(case.items)
  }

  Map.of_pairs(owners.map((fingerprint, ids) => (fingerprint, ids.keys())))
}

// Returns contents that are in an item's file or case, and that haven't been accepted as its own.
// They aren't a relic while the file is open, or in the pass that erases their own item.
pub fn unanswered(ledger: Ledger) -> Set<Fingerprint> {
  claim every _, relic in ledger.relics { result.has(relic.fingerprint) }

  var found = Set.of(ledger.relics.map((_, relic) => relic.fingerprint))
  for _, item in ledger.items {
    if item.is_lost() { continue }
    for spot in item.spots {
      fingerprint = spot.contents.fingerprint else continue
      if is_new_to(item, fingerprint) { _ = found.add(fingerprint) }
    }
  }

  for _, case in ledger.cases {
    fingerprint = case.contents?.fingerprint else continue
    if case.items.all(id => is_new_to(ledger.items[id], fingerprint)) { _ = found.add(fingerprint) }
  }

  found
}

// A pass reports each item once, however many of its files have come back.
pub fn report(edit ledger: Ledger, returned: Set<Id>, now: Moment) {
  reported = ledger.news.filter(entry => entry.event is :reappeared).map(entry => entry.item)
  for id in returned.difference(Set.of(reported)) { ledger.note(now, :reappeared, id) }
}

// A file that's about to go with its own item is no trouble.
pub fn troubles(ledger: Ledger) -> List<Text> {
  ledger.relics.keys()
    .filter(place => ledger.is_left_in_place(ledger.relics[place].holder))
    .map(place => trouble_at(place, ledger))
}

fn trouble_at(place: Place, ledger: Ledger) -> Text {
  relic = ledger.relics[place]
  (name, items) = (ledger.name_of(place), relic.items.join(" or "))
  "{name} is described as {relic.holder}, but has the erased contents of {items}"
}

// Makes those contents a version of the item, and returns whether it had any.
pub fn accept(edit ledger: Ledger, id: Id) -> Bool {
  claim ledger.has_history_of(old ledger)
  claim every each: Id { ledger.stage_of(each) == (old ledger).stage_of(each) }

  places = ledger.relics.keys().filter(place => ledger.relics[place].holder == id)
  if places.is_empty() or not ledger.is_left_in_place(id) { return false }
  ended = places.map(place => trouble_at(place, ledger))
  ledger.troubles.retain(trouble => not ended.has(trouble))
  for place in places {
    ledger.items[id].fingerprints.push_unique(ledger.relics[place].fingerprint)
  }

  ledger.relics.retain((_, relic) => relic.holder != id)
  true
}
