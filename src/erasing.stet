// Removes what's due, and closes each item once nothing of it is left.
import ./description { Id }
import ./folders { Roots }
import ./ledger { Ledger }
import ./matching { Match }
import ./survey { Place, Survey }

// This is saved before the files go, so that after a crash they aren't taken for lost. Returns the
// items whose first files these are.
pub fn begin_erasures(edit ledger: Ledger, files: [Match]) -> Set<Id> {
  claim ledger.dooms_nothing_since(old ledger) and ledger.has_lineage_of(old ledger)

  owners = files.flat_map(file => file.owners)
  begun = Set.of(owners.filter(id => not ledger.items[id].has_erasure_begun))
  for id in begun { ledger.items[id].has_erasure_begun = true }
  begun
}

// Takes that back for each item that none of its files was removed for after all.
pub fn note_failures(edit ledger: Ledger, begun: Set<Id>, removal: Removal) {
  claim ledger.dooms_nothing_since(old ledger) and ledger.has_lineage_of(old ledger)

  for id in begun.difference(removal.touched) { ledger.items[id].has_erasure_begun = false }
}

pub data Removal {
  emptied: Set<Place>,  // the places that are durably empty
  touched: Set<Id>,     // the items of which a file was removed, or may have been
}

pub fn remove_files(
  files: [Match],
  roots: Roots,
  survey: Survey,
  edit troubles: List<Text>,
) -> Removal {
  claim before Roots.remove_surveyed(_, place, _) {
    any file in files { file.place == place }
  }

  claim troubles.size >= old troubles.size
  claim if troubles.is_empty() {
    every file in files { Roots.remove_surveyed(place: file.place) returned _ }
  }

  var removed = List<Place>(), touched = Set<Id>()
  for file in files {
    {
      roots.remove_surveyed(file.place, survey)
      removed.push(file.place)
      touched.extend(file.owners)
    } catch e {
      troubles.push("can't remove {e.unquoted()}")

      // A failing disk may have done it all the same.
      if e.reason is :other { touched.extend(file.owners) }
    }
  }

  Removal { emptied: roots.sync_parents(removed, edit troubles), touched }
}

// Records the erasure of each item that has no file left, once its descriptions have gone too.
pub fn close_items(
  edit ledger: Ledger,
  emptied: Set<Place>,
  roots: Roots,
  survey: Survey,
  edit troubles: List<Text>,
) {
  claim ledger.dooms_nothing_since(old ledger) and ledger.has_lineage_of(old ledger)

  claim troubles.size >= old troubles.size
  claim before Ledger.close(_, id, _) { not (old ledger).subfolders.has(id) }
  claim before Roots.remove_description(_, place, seen) {
    seen.sidecars.get(place)?.description is some(found)
      and not (old ledger).is_under_hold(found.id)
  }

  var finished = Set<Id>()
  for id, item in ledger.items {
    if item.stage is :due | :approved
        and item.spots.all(spot => emptied.has(spot.place))
        and not ledger.subfolders.has(id) {
      _ = finished.add(id)
    }
  }

  // What's in quarantine hasn't been erased.
  for _, case in ledger.cases {
    invariant every each in finished { ledger.stage_of(each) is some(:due | :approved) }

    for id in case.items { _ = finished.swap_remove(id) }
  }

  unfinished = remove_descriptions(ledger, finished, roots, survey, edit troubles)
  for id in finished.difference(unfinished) { ledger.close(id, Clock.now()) }
}

// An item may stay due for months, because of a case or a file that can't go yet. This notes what's
// left of it, so that a restore in that time isn't taken for more of the same.
pub fn note_remaining_files(edit ledger: Ledger, emptied: Set<Place>) {
  claim ledger.dooms_nothing_since(old ledger) and ledger.has_lineage_of(old ledger)

  for id in ledger.items.keys() {
    is_due = ledger.items[id].stage is :due | :approved
    if not is_due or ledger.verdict(id) is not :remove { continue }
    edit item = ledger.items[id]
    if not item.has_erasure_begun and not item.spots.is_empty() { continue }
    item.spots.retain(spot => not emptied.has(spot.place))
    places = item.spots.map(spot => spot.place)
    item.remaining_files = places.filter(place => not item.has_returned_to(place))
  }
}

// A description's name may say who called. One for a file that has never been seen is left, since
// it's how that file will be recognized when a slow job writes it. Returns the items that still
// have one to remove.
fn remove_descriptions(
  ledger: Ledger,
  ids: Set<Id>,
  roots: Roots,
  survey: Survey,
  edit troubles: List<Text>,
) -> Set<Id> {
  var owners = Map<Place, Id>(), removed = List<Place>()
  for place, sidecar in survey.sidecars {
    id = sidecar.description?.id else continue
    if not ids.has(id) or ledger.verdict(id) is not :remove { continue }
    if ledger.items[id].fingerprints.is_empty() { continue }
    owners[place.sidecar()] = id
    {
      roots.remove_description(place, survey)
      removed.push(place.sidecar())
    } catch e {
      troubles.push("can't remove {e.unquoted()}")
    }
  }

  gone = roots.sync_parents(removed, edit troubles)
  Set.of(owners.filter_map((place, id) => if gone.has(place) { none } else { id }))
}
