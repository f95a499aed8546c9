// Looks through a watched folder, without following links, and adds what's there to a survey.
import file_details
import io
import sha256
import system { OpenFile }
import tasks
import unix { Metadata }
import ./cache { Cache, Version }
import ./description
import ./folders { Root }
import ./survey { Contents, Inode, Place, Sidecar, Sighting, Survey }

pub type Scanner { key: List<u8>, pub cache: Cache }

pub fn Scanner.new(take key: List<u8>, take cache: Cache) -> Scanner { Scanner { key, cache } }

// One folder's scan. `tops` has all the watched folders, since one may be inside another.
pub data Scope { root: read Root, tops: [io.Stat] }

pub fn Scanner.scan(edit self, scope: Scope, edit survey: Survey) {
  @visit_folder(scope, scope.root.folder, Place { folder: scope.root.id, path: "" }, edit survey)
}

// Looks again at one file or folder that has changed since the scan began.
pub fn Scanner.rescan(edit self, scope: Scope, path: Str, edit survey: Survey) {
  place = Place { folder: scope.root.id, path }
  if not place.is_within(survey.nested) {
    @visit(scope, scope.root.folder, path, place, edit survey)
  }
}

// Whatever can't be read might be a recording that was moved there, so it counts as a fault.
fn Scanner.visit(
  edit self,
  scope: Scope,
  parent: io.Folder,
  name: Str,
  place: Place,
  edit survey: Survey,
) {
  {
    details = file_details.metadata_in(parent, name) else return
    match details.kind {
      :folder => @visit_folder(scope, parent.subfolder(name), place, edit survey)
      :file => @visit_file(parent, name, details, place, edit survey)

      // A link is what an archiver leaves in place of something that it has moved. It isn't
      // followed, so it's no valid description.
      :link => {
        _ = survey.links.add(place)
        if place.described() is some(beside) {
          survey.sidecars[beside] = Sidecar { stat: stat_of(details), description: none }
        }
      }
      :pipe | :socket | :char_device | :block_device | :unknown => {}
    }
  } catch e {
    is_reserved_for_root = place.path == "lost+found" and e.reason is :denied
    if e.reason is not :missing and not is_reserved_for_root {
      survey.faults.push("can't read {e.unquoted()}")
    }
  }
}

fn Scanner.visit_folder(
  edit self,
  scope: Scope,
  folder: io.Folder,
  place: Place,
  edit survey: Survey,
) fails io.Error {
  if place.path != "" {
    stat = folder.stat() else return
    survey.subfolders[place] = inode_of(folder.handle, stat, folder, "").as_identity()
    if scope.tops.any(top => top.is_same_file(stat)) {
      _ = survey.nested.add(place)
      return
    }

    // Without a marker of its own, it would look emptied when it's unmounted.
    if mount_of(folder) != mount_of(scope.root.folder) {
      return survey.faults.push("{folder.name} is a mount, so enroll and watch it as a folder")
    }
  }

  for name in folder.list_names() {
    if not tasks.yield_now() { fail folder.error(name, :canceled) }
    child = place.child(name)
    if not folders.is_own_file(child.path) { @visit(scope, folder, name, child, edit survey) }
  }
}

// A bind mount has its disk's device number, and an old kernel doesn't number mounts.
fn mount_of(folder: io.Folder) -> (Int, Int?) {
  mount: Int? = match FileInfo.id_of(folder.handle) {
    :ok(id) => id.mount
    :unsupported => none
    :failed(reason) => fail folder.error("", reason)
  }

  (file_details.metadata_of(folder).device, mount)
}

fn Scanner.visit_file(
  edit self,
  parent: io.Folder,
  name: Str,
  details: Metadata,
  place: Place,
  edit survey: Survey,
) {
  stat = stat_of(details)
  if place.described() is some(beside) {
    parsed = read_description(parent, name)
    survey.sidecars[beside] = Sidecar { stat, description: parsed }

    // If it's no description, it may be a recording that was given such a name.
    if parsed is not none { return }
  }

  contents = @contents_of(parent, name, stat, Version.of(place.folder, details))
  survey.files[place] = Sighting { stat, contents, names: details.links }
}

fn stat_of(details: Metadata) -> io.Stat {
  Metadata { kind, size, modified, device, inode, .. } = details
  io.Stat { kind, size, modified, device, inode }
}

fn Scanner.contents_of(
  edit self,
  parent: io.Folder,
  name: Str,
  stat: io.Stat,
  version: Version,
) -> Contents {
  if @cache.get(version) is some(known) {
    // An older dmd cached no inode unless it had a time of creation.
    return Contents { ..known, inode: Inode { number: stat.inode, created: known.inode?.created } }
  }

  read_at = Clock.now()
  contents = @read_contents(parent, name, stat)
  @cache.offer(version, contents, read_at)
  contents
}

fn read_description(parent: io.Folder, name: Str) -> description.Description? {
  text = parent.read(name, description.max_bytes) catch e {
    if e.reason is :too_large | :changed { return none }
    fail e
  }

  description.parse(text)
}

fn inode_of(file: OpenFile, stat: io.Stat, parent: io.Folder, name: Str) -> Inode {
  Inode { number: stat.inode, created: folders.time_of_creation(file, parent, name) }
}

fn Scanner.read_contents(self, parent: io.Folder, name: Str, stat: io.Stat) -> Contents {
  has_writer = parent.is_open_for_writing(name) == true
  file = parent.open(name)
  inode = inode_of(file.handle, stat, parent, name)
  var hash = sha256.Hmac.new(@key)
  file.read_with(chunk => hash.add(chunk))
  Contents {
    fingerprint: if stat.size == 0 { none } else { hash.digest().to_send() },
    inode,
    is_being_written: has_writer or file.stat() != stat,
  }
}
