// Acts on one survey.
import system
import ./description
import ./ledger { Ledger }
import ./store { Store }
import ./survey { Survey }
import ./tracking

// Returns whether the pass was free of trouble.
pub fn run(store: Store, take survey: Survey, grace: Duration) -> Bool {
  var turn = store.take_turn()
  for id, name in copy survey.folders {
    if turn.ledger.folders.has(id) { continue }
    survey.forget(id)
    survey.faults.push("{name} isn't enrolled")
  }

  _ = tracking.track(edit turn.ledger, survey, grace)
  troubles = troubles_in(turn.ledger, survey)

  known = Set.of(turn.ledger.troubles)
  for trouble in troubles {
    if not known.has(trouble) { Log.line("dmd: {system.unquoted_line(trouble)}") }
  }

  turn.ledger.troubles = troubles
  store.save(edit turn)
  turn.ledger.troubles.is_empty()
}

fn troubles_in(ledger: Ledger, survey: Survey) -> List<Text> {
  var troubles = survey.faults.map(fault => "erasure is paused: {fault}")
  for id, name in ledger.folders {
    if not survey.folders.has(id) { troubles.push("erasure is paused: {name} is unavailable") }
  }

  for place, sidecar in survey.sidecars {
    if sidecar.description is some(found) and ledger.accepts(found) { continue }
    troubles.push("{ledger.name_of(place)}{description.suffix} isn't a valid description")
  }

  troubles
}
