// A watched folder is known by a marker inside it, and not by its path. A mount point whose disk
// is missing has no marker, so it can't pass for a folder that has been emptied.
import codec
import file_details
import io
import system { FsError, OpenFile }
import unix
import ./ledger { Refusal }
import ./survey { Edition, Inode, Place, Survey, aside_prefix }

const own_folder = ".dmd"
const marker = ".dmd/id"
const stamp_file = ".dmd/stamp"
pub const probe = ".dmd/probe"

// Anything else in .dmd may have been put there by a restore.
pub fn is_own_file(path: Str) -> Bool { path == marker or path == stamp_file or path == probe }

pub type Root {
  pub readonly id: Text,
  pub readonly path: Path,
  pub readonly folder: io.Folder,
  pub readonly stat: io.Stat,
  pub readonly edition: Edition,
}

pub fn Root.open(path: Path) -> Root {
  folder = io.Folder.open_to_edit(path)
  stat = folder.stat() else fail folder.error("", :missing)
  id = folder.read_text(marker, 256)
  edition = edition_of(folder)
  Root { id: id.trim(), path, folder, stat, edition }
}

fn edition_of(folder: io.Folder) -> Edition {
  stat = folder.stat() else fail folder.error("", :missing)
  file = folder.open(marker)

  // Inode numbers are used again, so a disk with no times of creation needs another sign. Nothing
  // writes to a marker, and a chmod that passes for a restore only sends recordings to a person.
  created = time_of_creation(file.handle, folder, marker)
    else file_details.metadata_of(file).changed.to_nanos()
  Edition {
    top: Inode { number: stat.inode, created: time_of_creation(folder.handle, folder, "") },
    marker: Inode { number: file.stat().inode, created },
    stamp: read_stamp(folder),
  }
}

// Returns none if the disk keeps no such times. `name` is the file's name in `folder`.
pub fn time_of_creation(file: OpenFile, folder: io.Folder, name: Str) -> Int? {
  match FileInfo.id_of(file) {
    :ok(id) => id.created
    :unsupported => none
    :failed(reason) => fail folder.error(name, reason)
  }
}

// A stamp that's missing or damaged counts as older than any other.
fn read_stamp(folder: io.Folder) -> Int {
  text = folder.read(stamp_file, 256) catch io.Error { reason: :missing | :too_large, .. } {
    return 0
  }

  text.trim().to_int() else 0
}

// Returns false if the folder has been restored since it was opened, and leaves that for the next
// survey to find.
pub fn Root.restamp(self, stamp: Int) -> Bool {
  if edition_of(@folder) != @edition { return false }
  @folder.save(stamp_file, "{stamp}\n")
  true
}

// Marks a folder as belonging to the state folder with this tag. It can't belong to two, since
// neither would know the other's holds.
pub fn Root.enroll(path: Path, tag: Str) -> Root {
  folder = io.Folder.open_to_edit(path)
  folder.make_folders(own_folder)
  if not folder.exists(marker) {
    folder.save_new(marker, "{tag}-{codec.hex(Random.bytes(8))}\n")
  }

  folder.sync(own_folder)
  root = Root.open(path)
  if not root.id.starts_with("{tag}-") {
    fail Refusal { reason: "{folder.name} is enrolled with another state folder" }
  }

  root
}

// The folders that a survey found available. They stay open, so that changes go to the very
// folders that were surveyed.
pub data Roots { by_id: Map<Text, Root> = Map() }

pub fn Roots.tops(self) -> List<io.Stat> { @by_id.map((_, root) => root.stat) }

// Nothing can be at a name that's too long, or behind a link, where no survey looks.
fn Roots.stat(self, place: Place) -> io.Stat? {
  @by_id[place.folder].folder.stat(place.path) catch io.Error { reason: :invalid | :link, .. } {
    none
  }
}

// Fails unless the place has this file, or nothing if it's none.
pub fn Roots.check_is(self, place: Place, expected: io.Stat?) {
  if @stat(place) != expected { fail @error(place, :changed) }
}

// Fails unless a file and its description are still what they were judged by.
fn Roots.check_unchanged(self, place: Place, survey: Survey) {
  folder = @by_id[place.folder].folder
  if folder.is_open_for_writing(place.path) == true { fail folder.error(place.path, :busy) }
  @check_is(place.sidecar(), survey.sidecars.get(place)?.stat)
  @check_is(place, survey.files[place].stat)
}

// It isn't durable until its parent is synced.
pub fn Roots.remove(self, place: Place) {
  @by_id[place.folder].folder.remove(place.path, durable: false)
}

// Moves the very file that the survey saw. Another could take its name at the last instant, so it's
// checked again under its new name, which nobody else uses.
pub fn Roots.move_surveyed(self, place: Place, target: Place, survey: Survey) {
  claim before Roots.move(_, from, to) {
    (from == place and to == target) or (from == target and to == place)
  }

  @check_unchanged(place, survey)
  @move(place, target)
  @check_is(target, survey.files[place].stat) catch e {
    @move(target, place)
    fail e
  }
}

// Removes the very file that the survey saw. If a crash leaves it set aside, the next survey knows
// it by its contents.
pub fn Roots.remove_surveyed(self, place: Place, survey: Survey) {
  claim before Roots.move(_, from, to) { from == place or to == place }
  claim before Roots.remove(_, removed) {
    removed == place or Roots.move(from: place, to: removed) returned _
  }

  claim if succeeds { Roots.remove returned _ }

  aside = place.parent().child("{aside_prefix}{codec.hex(Random.bytes(8))}")
  @move_surveyed(place, aside, survey)
  @remove(aside)
}

// Removes the description that the survey saw for a place, unless a file or a folder has come
// there. An earlier step of the same pass may have removed it already.
pub fn Roots.remove_description(self, place: Place, survey: Survey) {
  claim before Roots.remove(_, removed) { removed == place.sidecar() }

  if @has_file_or_folder(place) { fail @error(place, :changed) }
  if not @has(place.sidecar()) { return }
  @check_is(place.sidecar(), survey.sidecars[place].stat)
  @remove(place.sidecar())
}

// One sync covers all of a folder's changes. Returns the places whose folder was synced.
pub fn Roots.sync_parents(self, places: [Place], edit troubles: List<Text>) -> Set<Place> {
  var durable = Set<Place>()
  for parent, children in places.group_by(place => place.parent()) {
    {
      @sync(parent)
      durable.extend(children)
    } catch e {
      troubles.push("can't sync {e.unquoted()}")
    }
  }

  durable
}

// Makes a folder's names durable, or else its own absence.
fn Roots.sync(self, place: Place) {
  var nearest = place
  while nearest.path != "" and @stat(nearest)?.kind != :folder { nearest = nearest.parent() }
  @by_id[place.folder].folder.sync(nearest.path)
}

pub fn Roots.has(self, place: Place) -> Bool { @stat(place) is not none }

pub fn Roots.has_file(self, place: Place) -> Bool { @stat(place)?.kind == :file }

// A description that's named only by its suffix has nothing beside it.
pub fn Roots.has_file_or_folder(self, place: Place) -> Bool {
  place.path != "" and @stat(place)?.kind is some(:file | :folder)
}

pub fn Roots.error(self, place: Place, reason: FsError) -> io.Error {
  @by_id[place.folder].folder.error(place.path, reason)
}

// A rename that was cut short, by a power failure or on NFS, can leave a file with both names.
pub fn Roots.has_both(self, from: Place, to: Place) -> Bool {
  folder = @by_id[from.folder].folder
  folder.stat(from.path) is some(first)
    and folder.stat(to.path) is some(second)
    and first.is_same_file(second)
}

// Renames a file within its watched folder, and replaces nothing. Both parents then need a sync.
pub fn Roots.move(self, from: Place, to: Place) {
  require from.folder == to.folder
  claim before Roots.remove(_, removed) {
    removed == from and Roots.has_both(from: from, to: to) returned true
  }

  folder = @by_id[from.folder].folder
  if @has_both(from, to) { return @remove(from) }
  if to.parent().path != "" { folder.make_folders(to.parent().path) }
  folder.rename_new(from.path, to.path, durable: false)
}
