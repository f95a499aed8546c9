// Notices that a watched folder has been replaced by a copy of itself, marker and all.
import ./folders { Roots }
import ./ledger { Ledger }
import ./survey { Edition, Survey }

// Whether the folder or its marker is a new file, or its stamp has gone back.
pub spec fn is_replaced(folder: Text, ledger: Ledger, survey: Survey) -> Bool {
  ledger.editions.get(folder) is some(known)
    and survey.editions.get(folder) is some(seen)
    and (seen.top != known.top or seen.marker != known.marker or seen.stamp < known.stamp)
}

// Returns the folders that have been replaced since they were last surveyed, each with the stamp
// that it had when the copy was made.
pub fn note_replacements(edit ledger: Ledger, survey: Survey) -> Map<Text, Int> {
  claim every folder: Text {
    if is_replaced(folder, old ledger, survey) {
      result.get(folder) == survey.editions[folder].stamp
    }
  }

  refilled = refilled_folders(ledger, survey)
  var replaced = Map<Text, Int>()
  for id, seen in survey.editions {
    invariant every folder: Text {
      if _rest.has(folder) {
        ledger.editions.get(folder) == (old ledger).editions.get(folder)
      } else if is_replaced(folder, old ledger, survey) {
        replaced.get(folder) == survey.editions[folder].stamp
      }
    }

    known = ledger.editions.get(id) else seen
    if refilled.has(id) or not seen.continues(known) { replaced[id] = seen.stamp }

    // A higher stamp may not have reached the disk, and a power cut would then look like a restore.
    ledger.editions[id] = Edition { ..seen, stamp: min(seen.stamp, known.stamp) }
  }

  replaced
}

// A restore may leave the program's own files alone. It shows in a folder where copies stand in
// the place of some files, and none is the file that it was.
fn refilled_folders(ledger: Ledger, survey: Survey) -> Set<Text> {
  var with_copy = Set<Text>(), with_original = Set<Text>()
  for _, item in ledger.items {
    if item.stage is :missing(_) { continue }
    for spot in item.spots {
      if with_original.has(spot.place.folder) { continue }
      seen = survey.files.get(spot.place)?.contents else continue
      if seen.identity() == spot.contents.identity() {
        _ = with_original.add(spot.place.folder)
      } else if seen.fingerprint == spot.contents.fingerprint {
        _ = with_copy.add(spot.place.folder)
      }
    }
  }

  with_copy.difference(with_original)
}

// Gives each folder the ledger's stamp. That wipes out the sign of a restore, so the ledger has to
// be saved first.
pub fn stamp_folders(edit ledger: Ledger, roots: Roots, edit troubles: List<Text>) {
  for id, root in roots.by_id {
    if not ledger.folders.has(id) or ledger.editions[id].stamp == ledger.stamp { continue }
    {
      if root.restamp(ledger.stamp) { ledger.editions[id].stamp = ledger.stamp }
    } catch e {
      troubles.push("can't write {e.unquoted()}")
    }
  }
}
