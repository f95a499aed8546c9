// Looks up where each item is among a survey's files, and where a lost one may have got to.
import ./description { Id }
import ./ledger { Ledger, Spot }
import ./matching { Match, has_file }
import ./survey { Fingerprint, Inode, Place, Survey }

// Where one item's own files were before a survey, and where any file of it is now.
pub data Whereabouts { own_before: List<Spot>, found: List<Spot> }

pub fn Whereabouts.is_found(self) -> Bool { @found.any(spot => not spot.is_spare) }

pub fn Whereabouts.has_contents(self) -> Bool {
  @found.any(spot => spot.contents.fingerprint is not none)
}

pub fn Whereabouts.has_file_at(self, place: Place) -> Bool {
  @found.any(spot => spot.place == place)
}

// Whether it has an own file in a place where it had none.
pub fn Whereabouts.has_new_place(self) -> Bool {
  @found.any(spot => not spot.is_spare and not @own_before.any(other => other.place == spot.place))
}

// Whether it's found, but in none of the places where it was.
pub fn Whereabouts.has_moved(self) -> Bool {
  @is_found() and not @own_before.any(spot => @has_file_at(spot.place))
}

// The matched files, with their positions by each thing that they're looked up by.
pub type Files {
  all: [Match],
  by_owner: Map<Id, List<Size>> = Map(),
  by_fingerprint: Map<Fingerprint, List<Size>> = Map(),
  identities: Set<Inode> = Set(),
}

pub spec fn Files.has(self, id: Id) -> Bool {
  @by_owner.get(id) is some(positions) and not positions.is_empty()
}

pub fn Files.of(all: [Match]) -> Files {
  claim result.all == all
  claim every id: Id { result.has(id) == has_file(all, id) }

  var files = Files { all }
  for at, file in all {
    invariant every id: Id { files.has(id) == has_file(all[..at], id) }

    for done, id in file.owners {
      invariant every each: Id {
        files.has(each) == (has_file(all[..at], each) or file.owners[..done].has(each))
      }

      files.by_owner.get_or_insert(id, []).push(at)
    }

    if file.contents.identity() is some(identity) { _ = files.identities.add(identity) }
    if file.contents.fingerprint is some(fingerprint) {
      files.by_fingerprint.get_or_insert(fingerprint, []).push(at)
    }
  }

  files
}

pub fn Files.whereabouts_of(self, id: Id, before: [Spot]) -> Whereabouts {
  Whereabouts { own_before: before.filter(spot => not spot.is_spare), found: @spots_of(id, before) }
}

// Returns where an item is now. An undescribed copy is the item itself only if it appears as the
// item's own file goes. Otherwise a working copy would make every deletion look like a move.
fn Files.spots_of(self, id: Id, before: [Spot]) -> List<Spot> {
  claim result.is_empty() == not @has(id)

  positions = @by_owner.get(id) else return []
  best = positions.map(at => rank(@all[at], before)).max()
  positions.map(at => {
    file = @all[at]
    own = rank(file, before)
    Spot { place: file.place, contents: file.contents, is_spare: own != best or own == 0 }
  })
}

// How good a file's claim to be the item itself is. A known spare has none.
fn rank(file: Match, before: [Spot]) -> Int {
  if file.basis is :described { return 3 }
  if before.any(spot => not spot.is_spare and is_at(file, spot)) { return 2 }
  if before.any(spot => is_at(file, spot)) { 0 } else { 1 }
}

fn is_at(file: Match, spot: Spot) -> Bool {
  file.place == spot.place
    or (file.contents.identity() is not none
      and file.contents.identity() == spot.contents.identity())
}

// Whether a recording that wasn't found may have been moved onto a name that's described as
// something else. A working copy that's described as one has its contents too, and doesn't count.
pub fn Files.has_lookalike(self, ledger: Ledger, id: Id, spot: Spot) -> Bool {
  if spot.contents.identity() is some(identity) and @identities.has(identity) { return true }
  fingerprint = spot.contents.fingerprint else return false
  positions = @by_fingerprint.get(fingerprint) else return false
  positions.any(at => @all[at].owners.any(owner => not ledger.ancestry(owner).has(id)))
}

// Whether a file that wasn't found is still there, taken for another item. One that has stayed
// where it was, with a new description, was overwritten.
pub fn Files.has_displaced(self, spot: Spot, survey: Survey) -> Bool {
  identity = spot.contents.identity() else return false
  @identities.has(identity)
    and not (survey.sidecars.has(spot.place)
      and survey.files.get(spot.place)?.contents.identity() == identity)
}
