// A customer's request that some calls be erased, and the receipt that says how far it has got.
import ./accounts
import ./description { Id }
import ./ledger { Item, Ledger, Refusal, Request, is_complete_for }
import ./record { Entry, Event, Signature }
import ./survey { Survey }

// Returns the new request's number.
pub fn request(edit ledger: Ledger, calls: [Id], allowed: Duration, by: Signature) -> Int {
  claim if succeeds { ledger.requests.get(result)?.made_at == by.at }
  claim every each: Int { not ledger.has_completed(each, old ledger) }

  for call in calls { accounts.require_call(ledger, call) }
  number = ledger.requests.size + 1
  made = Request { calls: Set.of(calls).keys(), made_at: by.at, deadline: by.at + allowed }
  ledger.requests[number] = made

  // These aren't printed, so that a script can take the command's output for the number.
  ledger.record.append(entries(ledger, number, :requested, by.at, by.user))
  number
}

pub fn withdraw(edit ledger: Ledger, number: Int, by: Signature) {
  if not request_numbered(ledger, number).stands() {
    fail Refusal { reason: "request {number} has already been withdrawn" }
  }

  ledger.requests[number].progress = :withdrawn(at: by.at)
  for entry in entries(ledger, number, :withdrawn, by.at, by.user) { ledger.report(entry) }
}

fn request_numbered(ledger: Ledger, number: Int) -> Request {
  ledger.requests.get(number) else fail Refusal { reason: "there's no request {number}" }
}

// An unseen id counts as a recording.
fn entries(ledger: Ledger, number: Int, event: Event, at: Moment, user: Int?) -> List<Entry> {
  ledger.requests[number].calls.map(call => {
    entry = ledger.entry(at, event, call)
    Entry { ..entry, kind: entry.kind else :recording, request: number, user }
  })
}

// Whether a request that hasn't been withdrawn has named this call for the whole grace period.
spec fn has_waited(call: Id, ledger: Ledger, now: Moment, grace: Duration) -> Bool {
  any _, request in ledger.requests {
    request.progress is not :withdrawn(_)
      and request.calls.has(call)
      and now - request.made_at >= grace
  }
}

spec fn is_to_delete(call: Id, ledger: Ledger, survey: Survey, grace: Duration) -> Bool {
  is_complete_for(ledger, survey)
    and has_waited(call, ledger, survey.started, grace)
    and ledger.may_be_call(call)
    and ledger.stage_of(call) is none | some(:live | :missing(_))
    and not ledger.is_under_hold(call)
}

// Makes the deletion of each call final once its request has stood for the whole grace period. The
// ledger has to be up to date with this survey.
pub fn delete_calls(edit ledger: Ledger, survey: Survey, grace: Duration) {
  spec was = old ledger

  claim ledger.has_lineage_of(was)
  claim every id: Id { not ledger.has_approved(id, was) }
  claim every call: Id {
    if is_to_delete(call, was, survey, grace) { ledger.was_deleted(call) }
  }

  // Any other item that it touches falls due, and derives from a deleted call.
  claim every id: Id {
    if ledger.stage_of(id) != was.stage_of(id) and not is_to_delete(id, was, survey, grace) {
      was.stage_of(id) == :live and ledger.stage_of(id) == :due and ledger.has_deleted_source(id)
    }
  }

  // No dependent is left out, unless a person has kept it in spite of that call.
  claim every id: Id, call: Id {
    if is_to_delete(call, was, survey, grace) and ledger.derives_from(id, call) {
      ledger.stage_of(id) != :live or ledger.items[id].outlives.has(call)
    }
  }

  // The harm: until some request has stood for the whole grace period, nothing changes at all.
  claim if every _, request in was.requests { survey.started - request.made_at < grace } {
    identical(ledger, was)
  }

  if not ledger.is_covered_by(survey) { return }
  calls = requested_for(grace, ledger, survey.started).filter(call => may_delete(call, ledger))
  prove every call: Id { calls.has(call) == is_to_delete(call, was, survey, grace) }
  prove calls.is_empty() or calls.has(calls[0])
  if calls.is_empty() { return }
  for at, call in calls {
    invariant ledger.has_lineage_of(was)
    invariant every id: Id {
      if calls[..at].has(id) {
        ledger.was_deleted(id) and ledger.stage_of(id) != :approved
      } else {
        identical(ledger.items.get(id), was.items.get(id))
      }
    }

    if ledger.items.has(call) {
      // A missing recording's spots are only where it used to be, and would keep it due.
      if ledger.items[call].stage is :missing(_) { ledger.items[call].spots = [] }
      ledger.items[call].stage = :due
    } else {
      ledger.items[call] = Item.erased_unseen()
    }

    ledger.note(survey.ended, :deleted, call)
  }

  ledger.condemn_orphans(survey.ended)
}

// Returns the calls of the requests that have stood for this long.
fn requested_for(period: Duration, ledger: Ledger, now: Moment) -> List<Id> {
  claim every call: Id { result.has(call) == has_waited(call, ledger, now, period) }

  ripe =
    ledger.requests.values().filter(request => request.stands() and now - request.made_at >= period)
  Set.of(ripe.flat_map(request => request.calls)).keys()
}

// A call that has gone to a person may be elsewhere, and an unseen id may have turned out not to be
// a call.
fn may_delete(call: Id, ledger: Ledger) -> Bool {
  claim result
    == (ledger.may_be_call(call)
      and ledger.stage_of(call) is none | some(:live | :missing(_))
      and not ledger.is_under_hold(call))

  is_waiting = match ledger.items.get(call) {
    some(item) => item.is_recording() and item.stage is :live | :missing(_)
    none => true
  }

  is_waiting and not ledger.is_held(call)
}

// Reopens each complete request that has something left. If `may_complete`, it also completes each
// open one that has nothing.
pub fn review(edit ledger: Ledger, may_complete: Bool, now: Moment) {
  spec was = old ledger

  claim ledger.completes_rightly()
  claim ledger.keeps_requests_of(was)
  claim may_complete or every number: Int { not ledger.has_completed(number, was) }

  numbers = ledger.requests.keys().filter(number => match ledger.requests[number].progress {
    :open => may_complete
    :complete(_) => true
    :withdrawn(_) => false
  })

  calls = Set.of(numbers.flat_map(number => ledger.requests[number].calls))
  settled = accounts.settled(ledger, calls.keys())
  for at, number in numbers {
    invariant ledger.keeps_requests_of(was)
    invariant every each, request in ledger.requests {
      if numbers[..at].has(each) {
        request.progress is not :complete(_) or every call in request.calls { settled.has(call) }
      } else {
        was.requests.get(each) == request
      }
    }

    is_done = ledger.requests[number].calls.all(call => settled.has(call))
    if is_done == (ledger.requests[number].progress is :complete(_)) { continue }
    ledger.requests[number].progress = if is_done { :complete(at: now) } else { :open }
    event: Event = if is_done { :completed } else { :reopened }
    for entry in entries(ledger, number, event, now, none) { ledger.report(entry) }
  }

  prove ledger.has_lineage_of(was)
  prove every call in settled { ledger.is_rid_of(call) }
}

pub fn heading(number: Int, request: Request, now: Moment) -> Text {
  match request.progress {
    :open if now < request.deadline => "request {number}: open until {request.deadline}"
    :open => "request {number}: overdue since {request.deadline}"
    :complete(at) => "request {number}: complete at {at}"
    :withdrawn(at) => "request {number}: withdrawn at {at}"
  }
}

pub fn receipt(ledger: Ledger, number: Int, now: Moment) -> List<Text> {
  request = request_numbered(ledger, number)
  lines = accounts.lines(ledger, request.calls)
  var all: List<Text> = [heading(number, request, now)]
  kept = Set.of(lines.filter(line => line.state is :kept).map(line => line.id))
  if request.progress is :complete(_) and not kept.is_empty() { all[0].add(", {kept.size} kept") }
  for line in lines { all.push(line.text()) }
  if ledger.has_invalid_description() { all.push("unchecked: a description is invalid") }
  if ledger.is_paused() { all.push("unchecked: erasure is paused") }
  all
}
