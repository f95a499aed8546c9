// Remembers each file of a recording that was seen to leave the watched folders, until that very
// file is back. Its copies come and go, and say nothing of whether the call was deleted.
import ./description { Id }
import ./ledger { Ledger }
import ./matching { Match }
import ./survey { Contents, Survey }

pub fn note_departures(edit ledger: Ledger, matches: [Match], survey: Survey) {
  // A move doesn't say where it led, so a file counts as having left unless it's then found.
  for (id, file) in moved_files(ledger, matches, survey) {
    ledger.departed.get_or_insert(id, []).push_unique(file)
  }

  if ledger.departed.is_empty() { return }
  var by_number = Map<Int, List<Match>>()
  for _, files in ledger.departed {
    for inode in files.filter_map(file => file.inode) { by_number[inode.number] = [] }
  }

  for file in matches {
    if edit by_number.get(survey.files[file.place].stat.inode) is some(same) { same.push(file) }
  }

  for id, edit files in ledger.departed {
    files.retain(file => not is_in_sight(file, id, by_number, survey))
  }

  ledger.departed.retain((_, files) => not files.is_empty())
}

// Returns each recording's files that have been renamed, or have a link in their place.
fn moved_files(ledger: Ledger, matches: [Match], survey: Survey) -> List<(Id, Contents)> {
  if survey.renames.is_empty() and survey.links.is_empty() { return [] }
  var moved = List<(Id, Contents)>(), linked = Map<Id, List<Contents>>()
  for id, item in ledger.items {
    for spot in item.spots {
      // A later rename can't have taken a file that was already lost, but a link may come late.
      if spot.place.is_within(survey.renames) and (spot.is_spare or not item.is_lost()) {
        for owner in [id] + ledger.former_owners_of(spot.contents) {
          moved.push((owner, spot.contents))
        }
      } else if spot.place.is_within(survey.links) {
        linked.get_or_insert(id, []).push(spot.contents)
      }
    }
  }

  // A link may lead to a watched folder on another disk, where the recording is a new file.
  for file in matches {
    if file.basis is :described { _ = linked.swap_remove(file.owners[0]) }
  }

  for id, files in linked { moved.append(files.map(file => (id, file))) }
  moved.filter(((id, _)) => ledger.items[id].is_recording())
}

// Whether the survey saw a recording's file under every name that it has, since a hard link is no
// more than a copy. With no time of creation, an inode number counts only if more agrees.
fn is_in_sight(file: Contents, id: Id, by_number: Map<Int, List<Match>>, survey: Survey) -> Bool {
  inode = file.inode else return false
  names = by_number[inode.number].filter(seen => {
    seen.contents.identity() == file.identity()
      and (file.identity() is not none
        or seen.contents.fingerprint == file.fingerprint
        or seen.owners.has(id))
  })

  names.any(seen => survey.files[seen.place].names <= names.size)
}
