// A customer's request that some calls be erased, and the receipt that says how far it has got.
import ./accounts
import ./description { Id }
import ./ledger { Ledger, Refusal, Request, pause }
import ./record { Entry, Event, Signature }

// Returns the new request's number.
pub fn request(edit ledger: Ledger, calls: [Id], allowed: Duration, by: Signature) -> Int {
  for call in calls { accounts.require_call(ledger, call) }
  number = ledger.requests.size + 1
  made = Request { calls: Set.of(calls).keys(), made_at: by.at, deadline: by.at + allowed }
  ledger.requests[number] = made

  // These aren't printed, so that a script can take the command's output for the number.
  ledger.record.append(entries(ledger, number, :requested, by.at, by.user))
  number
}

pub fn withdraw(edit ledger: Ledger, number: Int, by: Signature) {
  if request_numbered(ledger, number).progress is :withdrawn(_) {
    fail Refusal { reason: "request {number} has already been withdrawn" }
  }

  ledger.requests[number].progress = :withdrawn(at: by.at)
  for entry in entries(ledger, number, :withdrawn, by.at, by.user) { ledger.report(entry) }
}

fn request_numbered(ledger: Ledger, number: Int) -> Request {
  ledger.requests.get(number) else fail Refusal { reason: "there's no request {number}" }
}

// An unseen id counts as a recording.
fn entries(ledger: Ledger, number: Int, event: Event, at: Moment, user: Int?) -> List<Entry> {
  ledger.requests[number].calls.map(call => {
    entry = ledger.entry(at, event, call)
    Entry { ..entry, kind: entry.kind else :recording, request: number, user }
  })
}

pub fn heading(number: Int, request: Request, now: Moment) -> Text {
  match request.progress {
    :open if now < request.deadline => "request {number}: open until {request.deadline}"
    :open => "request {number}: overdue since {request.deadline}"
    :withdrawn(at) => "request {number}: withdrawn at {at}"
  }
}

pub fn receipt(ledger: Ledger, number: Int, now: Moment) -> List<Text> {
  request = request_numbered(ledger, number)
  lines = accounts.lines(ledger, request.calls)
  var all: List<Text> = [heading(number, request, now)]
  for line in lines { all.push(line.text()) }
  if ledger.is_paused() { all.push("unchecked: {pause}") }
  all
}
