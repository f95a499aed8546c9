// Chooses what to do with each file that belongs to an item.
import ./description { Id }
import ./ledger { Ledger }
import ./matching { Match }
import ./rules { FileFacts }
import ./survey { Fingerprint, Survey }

pub data Plan {
  removals: List<Match> = [],
  quarantines: List<Match> = [],
  troubles: List<Text> = [],
}

pub fn plan(ledger: Ledger, matches: [Match], survey: Survey) -> Plan {
  claim if not result.removals.is_empty() {
    survey.faults.is_empty() and every id, _ in ledger.folders { survey.folders.has(id) }
  }

  claim every file in result.removals {
    not file.owners.is_empty() and every id in file.owners { ledger.verdict(id) is :remove }
  }

  claim every file in result.quarantines {
    every id in file.owners { ledger.verdict(id) is :remove | :quarantine }
  }

  is_complete = ledger.is_covered_by(survey)
  candidates = matches.filter(file => file.owners.any(id => ledger.items[id].is_condemned()))
  protected = last_copies(ledger, matches, candidates, survey)
  returning = ledger.returning()
  var chosen = Plan {}
  for file in candidates {
    facts = FileFacts {
      is_certain: file.basis is not :uncertain,
      may_be_last_copy: file.contents.fingerprint is some(fingerprint)
        and protected.has(fingerprint),
      is_being_written: file.contents.is_being_written,
      may_be_reprieved: file.owners.any(
        id => returning.has(id) or ledger.deleted_calls_of(id).any(call => returning.has(call))
      ),
      is_complete,
    }

    name = ledger.name_of(file.place)
    match rules.action(file.owners.map(id => ledger.verdict(id)), facts) {
      :leave => {}
      :remove => chosen.removals.push(file)
      :quarantine => chosen.quarantines.push(file)
      :wait_for_writer => chosen.troubles.push("{name} has to go, but it's still being written")
      :report_conflict =>
        chosen.troubles.push("{name} matches both something erased and something kept")
    }
  }

  chosen
}

// Returns the candidates' contents that something precious once had, and has no file for now. Its
// file may have been moved onto a name that's described as something else.
fn last_copies(
  ledger: Ledger,
  matches: [Match],
  candidates: [Match],
  survey: Survey,
) -> Set<Fingerprint> {
  var holders = Map<Fingerprint, Set<Id>>()
  for fingerprint in candidates.filter_map(file => file.contents.fingerprint) {
    holders[fingerprint] = Set()
  }

  for file in matches {
    // A file that moved during the survey may have been seen in both places.
    if file.place.is_within(survey.departures) { continue }
    edit ids = holders.get(file.contents.fingerprint else continue) else continue
    ids.extend(file.owners)
  }

  var protected = Set<Fingerprint>()
  for id, item in ledger.items {
    for version in item.fingerprints + item.spots.filter_map(spot => spot.contents.fingerprint) {
      if holders.get(version) is some(ids) and not ids.has(id) and is_precious(ledger, id) {
        _ = protected.add(version)
      }
    }
  }

  protected
}

fn is_precious(ledger: Ledger, id: Id) -> Bool {
  match ledger.verdict(id) {
    :hold | :ask => true
    :leave => ledger.items[id].is_recording() or ledger.calls_of(id).size > 1
    :quarantine | :remove => false
  }
}
