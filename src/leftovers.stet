// Finds the descriptions that outlast their items. Their names may say who called, but they're left
// for a person to delete, since one is how a slow job's file would be recognized.
import ./description { Id }
import ./folders { Roots }
import ./ledger { Ledger }
import ./survey { Place, Survey }

// It asks the disk, since the pass may have removed what the survey saw.
pub fn note_leftovers(edit ledger: Ledger, roots: Roots, survey: Survey) {
  var found = ledger.leftovers
  found.retain((place, _) => not survey.sidecars.has(place))
  for place, sidecar in survey.sidecars {
    description = sidecar.description else continue
    if is_erasure_over(description.id, ledger) and ledger.accepts(description) {
      found[place] = description.id
    }
  }

  awaited = Set.of(ledger.cases.values().flat_map(case => case.items.map(id => (case.place, id))))
  found.retain((place, id) => {
    is_erasure_over(id, ledger)
      and not awaited.has((place, id))
      and may_be_alone(place, roots, survey)
  })

  ledger.leftovers = found
}

fn is_erasure_over(id: Id, ledger: Ledger) -> Bool { ledger.items[id].stage is :erased }

// One that can't be looked at is taken to be as it was last seen. A file that the survey didn't
// see doesn't count yet, or the ledger would have neither it nor its description.
fn may_be_alone(place: Place, roots: Roots, survey: Survey) -> Bool {
  if not survey.folders.has(place.folder) { return true }
  was_alone = not survey.files.has(place)
  (roots.has_file(place.sidecar()) and (was_alone or not roots.has_file(place))) catch _ {
    was_alone
  }
}
