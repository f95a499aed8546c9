// Remembers whose own a file has been, since under another item's name it's matched to that item.
import ./description { Id }
import ./ledger { Ledger }
import ./matching { Match }
import ./survey { Mark, Survey }

pub fn note_renames(edit ledger: Ledger, matches: [Match], survey: Survey) {
  var superseded = Map<Mark, Id>()
  lookalikes = Map.of_pairs(matches.filter_map(file => {
    if file.basis is :same_bytes { (file.place, file.owners) } else { none }
  }))

  for id, item in ledger.items {
    for spot in item.spots {
      mark = spot.contents.mark() else continue

      // A file that moved during the survey may have been seen in both places.
      seen = survey.files.get(spot.place)
      if seen?.stat.inode != mark.inode.number or survey.has_move_from(spot.place) {
        if spot.is_spare { continue }
        ledger.former_owners.get_or_insert(mark, []).push_unique(id)
        if seen is some(file) and file.contents.fingerprint == mark.fingerprint {
          superseded[mark] = id
        }
      } else if not spot.is_spare
          and lookalikes.get(spot.place)?.has(id) == false
          and seen?.contents.fingerprint != mark.fingerprint {
        // It has no description, and has been given another item's contents.
        ledger.former_owners.get_or_insert(mark, []).push_unique(id)
      } else if ledger.former_owners.get(mark)?.has(id) == false
          and survey.sidecars.get(spot.place)?.description is some(found)
          and found.id != id {
        // Someone has seen it under another's name, and has said what it is.
        ledger.former_owners[mark] = []
      }
    }
  }

  // Once a file is back with an item, it was never the own file of those that it passed through.
  // They may keep their spots for some passes yet, so it's forgotten only when none of them does.
  for file in matches {
    mark = file.contents.mark() else continue
    edit owners = ledger.former_owners.get(mark) else continue
    _ = superseded.swap_remove(mark)
    if survey.has_move_from(file.place) { continue }
    if file.basis is :described and owners == file.owners { owners.clear() }
    if owners.find_last_where(id => file.owners.has(id)) is some(at) { owners.truncate(at + 1) }
  }

  // A file that has gone, with a copy in its place, is forgotten. A restore does that to them all.
  is_complete = ledger.is_covered_by(survey)
  for mark, edit owners in ledger.former_owners {
    owners.retain(id => {
      ledger.items[id].stage is not :erased and not (is_complete and superseded.get(mark) == id)
    })
  }

  ledger.former_owners.retain((_, owners) => not owners.is_empty())
}
