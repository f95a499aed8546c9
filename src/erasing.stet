// Removes what's due, and closes each item once nothing of it is left.
import ./description { Id }
import ./folders { Roots }
import ./ledger { Ledger }
import ./matching { Match }
import ./survey { Place, Survey }

// Returns the places that are durably empty.
pub fn remove_files(
  files: [Match],
  roots: Roots,
  survey: Survey,
  edit troubles: List<Text>,
) -> Set<Place> {
  claim before Roots.remove_surveyed(_, place, _) {
    any file in files { file.place == place }
  }

  claim troubles.size >= old troubles.size
  claim if troubles.is_empty() {
    every file in files { Roots.remove_surveyed(place: file.place) returned _ }
  }

  var removed = List<Place>()
  for file in files {
    {
      roots.remove_surveyed(file.place, survey)
      removed.push(file.place)
    } catch e {
      troubles.push("can't remove {e.unquoted()}")
    }
  }

  roots.sync_parents(removed, edit troubles)
}

// Records the erasure of each item that has no file left, once its descriptions have gone too.
pub fn close_items(
  edit ledger: Ledger,
  emptied: Set<Place>,
  roots: Roots,
  survey: Survey,
  edit troubles: List<Text>,
) {
  claim ledger.dooms_nothing_since(old ledger) and ledger.has_lineage_of(old ledger)

  claim troubles.size >= old troubles.size
  claim before Roots.remove_description(_, place, seen) {
    seen.sidecars.get(place)?.description is some(found)
      and not (old ledger).is_under_hold(found.id)
  }

  var finished = Set<Id>()
  for id, item in ledger.items {
    if item.stage is :due | :approved and item.spots.all(spot => emptied.has(spot.place)) {
      _ = finished.add(id)
    }
  }

  // What's in quarantine hasn't been erased.
  for _, case in ledger.cases {
    invariant every each in finished { ledger.stage_of(each) is some(:due | :approved) }

    for id in case.items { _ = finished.swap_remove(id) }
  }

  unfinished = remove_descriptions(ledger, finished, roots, survey, edit troubles)
  for id in finished.difference(unfinished) { ledger.close(id, Clock.now()) }
}

// A description's name may say who called. One for a file that has never been seen is left, since
// it's how that file will be recognized when a slow job writes it. Returns the items that still
// have one to remove.
fn remove_descriptions(
  ledger: Ledger,
  ids: Set<Id>,
  roots: Roots,
  survey: Survey,
  edit troubles: List<Text>,
) -> Set<Id> {
  var owners = Map<Place, Id>(), removed = List<Place>()
  for place, sidecar in survey.sidecars {
    id = sidecar.description?.id else continue
    if not ids.has(id) or ledger.verdict(id) is not :remove { continue }
    if ledger.items[id].fingerprints.is_empty() { continue }
    owners[place.sidecar()] = id
    {
      roots.remove_description(place, survey)
      removed.push(place.sidecar())
    } catch e {
      troubles.push("can't remove {e.unquoted()}")
    }
  }

  gone = roots.sync_parents(removed, edit troubles)
  Set.of(owners.filter_map((place, id) => if gone.has(place) { none } else { id }))
}
