// Chooses the quarantine cases that have gone unanswered for so long that a pass purges them. No
// case is marked for that, so that a later run without `--purge-after` leaves its file alone.
import ./description { Id }
import ./ledger { Ledger }
import ./survey { Survey }

pub fn expired_cases(ledger: Ledger, survey: Survey, purge_after: Duration?) -> Set<Int> {
  period = purge_after else return Set()
  if not ledger.is_covered_by(survey) { return Set() }
  starts = waiting_since(ledger)
  ripe = starts.keys().filter(number => {
    case = ledger.cases[number]
    survey.started - starts[number] >= period and case.was_seen_at(case.cell(), survey)
  })

  if ripe.is_empty() { return Set() }
  exempt = ledger.cases_that_may_be(id => needs_person(id, ledger))
  Set.of(ripe.filter(number => not exempt.has(number)))
}

// When each case that nobody has answered was quarantined.
fn waiting_since(ledger: Ledger) -> Map<Int, Moment> {
  var starts = Map<Int, Moment>()
  for entry in ledger.record {
    if entry.event is :quarantined
        and entry.case is some(number)
        and ledger.cases.get(number)?.step == :wait {
      starts[number] = entry.at
    }
  }

  starts
}

// Time alone removes nothing that's held, or of several calls.
fn needs_person(id: Id, ledger: Ledger) -> Bool {
  ledger.is_held(id) or (ledger.calls_of(id).size > 1 and ledger.items[id].stage is not :approved)
}
