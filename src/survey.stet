// What one look through the watched folders found.
import bytes { Bytes }
import io
import ./description { Description }
import ./older

pub data Place { folder: Text, path: Text }  // a folder's id, and a path below it

pub fn Place.sidecar(self) -> Place { Place { ..self, path: @path + description.suffix } }

// The place that this is the sidecar of, if it has such a name.
pub fn Place.described(self) -> Place? {
  Place { ..self, path: try @path.strip_suffix(description.suffix) }
}

pub const quarantine_folder = ".dmd/quarantine"

pub fn Place.is_in_quarantine(self) -> Bool { @path.starts_with("{quarantine_folder}/") }

// How a file's name begins in the instant before it's removed.
pub const aside_prefix = ".dmd-erasing-"

pub fn Place.is_set_aside(self) -> Bool {
  (@path.cut_last('/').1 else @path).starts_with(aside_prefix)
}

// The top of a watched folder has an empty path.
pub fn Place.parent(self) -> Place {
  (before, name) = @path.cut_last('/')
  Place { ..self, path: if name is none { "" } else { before } }
}

pub fn Place.child(self, name: Str) -> Place {
  Place { ..self, path: if @path == "" { name } else { "{@path}/{name}" } }
}

// Whether this place, or a folder above it, is one of `places`.
pub fn Place.is_within(self, places: Set<Place>) -> Bool {
  not places.is_empty() and @path != "" and (places.has(self) or @parent().is_within(places))
}

// A keyed hash of a file's contents.
pub type Fingerprint = [u8; 32]

// Which file or folder something is. It keeps this when it's renamed or edited.
pub data Inode {
  number: Int,
  created: Int?,  // none if the disk keeps no times of creation
}

// A number alone is soon used again, so an inode serves as an identity only with a time of
// creation.
pub fn Inode.as_identity(self) -> Inode? {
  if @created is none { none } else { self }
}

pub data Contents {
  fingerprint: Fingerprint?,  // none for an empty file, which could be anything
  inode: Inode?,              // none if an older dmd saw it, on a disk with no times of creation
  is_being_written: Bool,
}

pub Contents is Bytes {
  version = 2
  fn upgrade(take old: older.ContentsV1) -> Contents { old.upgraded() }
}

pub fn Contents.identity(self) -> Inode? { @inode?.as_identity() }

// Tells one file, while it's unchanged, from its copies. The contents make up for a disk that keeps
// no times of creation.
pub data Mark { inode: Inode, fingerprint: Fingerprint? }

pub Mark is Bytes {
  version = 2
  fn upgrade(take old: older.MarkV1) -> Mark { old.upgraded() }
}

pub fn Contents.mark(self) -> Mark? { Mark { inode: try @inode, fingerprint: @fingerprint } }

pub data Sighting {
  stat: io.Stat,
  contents: Contents,
  names: Int = 1,  // how many hard links it has, in the watched folders or anywhere else
}

// A description file, whose description is none if it isn't valid.
pub data Sidecar { stat: io.Stat, description: Description? }

// What tells a watched folder from a copy of it. A device's number may change at a reboot, so it
// isn't here.
pub data Edition {
  top: Inode,
  marker: Inode,
  stamp: Int,  // the number in its stamp file, which a restore turns back
}

// A run that was killed may have written a stamp that it didn't live to record.
pub fn Edition.continues(self, earlier: Edition) -> Bool {
  @top == earlier.top and @marker == earlier.marker and @stamp >= earlier.stamp
}

pub data Survey {
  started: Moment,
  ended: Moment,
  folders: Map<Text, Text> = Map(),      // the id and name of each folder that was available
  editions: Map<Text, Edition> = Map(),  // of each of those, as the survey began
  files: Map<Place, Sighting> = Map(),
  sidecars: Map<Place, Sidecar> = Map(),  // by the place that they describe, which may be empty
  subfolders: Map<Place, Inode?> = Map(),  // each with its identity, if it has one
  renames: Set<Place> = Set(),  // the files and folders that a lookout heard being renamed
  links: Set<Place> = Set(),  // each may have been left in place of something that was moved
  unheard: Set<Text> = Set(),  // folders that may have had renames with no report
  nested: Set<Place> = Set(),  // where one watched folder lies inside another
  faults: List<Text> = [],  // what couldn't be seen, and why
}

// Whether what was at this place was renamed or has left a link, by itself or with its folder.
pub fn Survey.has_move_from(self, place: Place) -> Bool {
  place.is_within(@renames) or place.is_within(@links)
}

// Leaves out a folder that turns out not to be ours.
pub fn Survey.forget(edit self, folder: Str) {
  @folders.retain((id, _) => id != folder)
  @editions.retain((id, _) => id != folder)
  @files.retain((place, _) => place.folder != folder)
  @sidecars.retain((place, _) => place.folder != folder)
  @subfolders.retain((place, _) => place.folder != folder)
}
