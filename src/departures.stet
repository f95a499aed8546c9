// Remembers each file of a recording that was seen to leave the watched folders, until that very
// file is back. Its copies come and go, and say nothing of whether the call was deleted.
import ./description { Id }
import ./ledger { Item, Ledger, Spot }
import ./matching { Match }
import ./survey { Contents, Survey }

// The ledger's spots have to be those from before this survey.
pub fn note_departures(edit ledger: Ledger, matches: [Match], survey: Survey) {
  // A rename doesn't say where it led, so a file counts as having left unless it's then found.
  var departed = ledger.departed
  for id, item in ledger.items {
    for spot in item.spots {
      if not was_moved(spot, item, survey) { continue }
      for owner in [id] + ledger.former_owners_of(spot.contents) {
        if not ledger.items[owner].is_recording() { continue }
        departed.get_or_insert(owner, []).push_unique(spot.contents)
      }
    }
  }

  if departed.is_empty() { return }
  var by_inode = Map<Int, List<Match>>()
  for _, files in departed {
    for mark in files.filter_map(file => file.mark()) { by_inode[mark.inode] = [] }
  }

  for file in matches {
    if edit by_inode.get(survey.files[file.place].stat.inode) is some(same) { same.push(file) }
  }

  for id, edit files in departed {
    files.retain(file => not is_in_sight(file, id, by_inode, survey))
  }

  departed.retain((_, files) => not files.is_empty())
  ledger.departed = departed
}

// A later rename can't have taken a file that was already lost, but an archiver's link may be late.
fn was_moved(spot: Spot, item: Item, survey: Survey) -> Bool {
  if survey.departures.is_empty() { return false }
  if item.is_lost() and not spot.is_spare { return spot.place.is_within(survey.links) }
  spot.place.is_within(survey.departures)
}

// Whether the survey saw a recording's file under every name that it has, since a hard link is no
// more than a copy. With no time of creation, an inode number counts only if more agrees.
fn is_in_sight(file: Contents, id: Id, by_inode: Map<Int, List<Match>>, survey: Survey) -> Bool {
  mark = file.mark() else return false
  names = by_inode[mark.inode].filter(seen => {
    seen.contents.identity == file.identity
      and (file.identity is not none
        or seen.contents.fingerprint == file.fingerprint
        or seen.owners.has(id))
  })

  names.any(seen => survey.files[seen.place].names <= names.size)
}
