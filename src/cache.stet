// The contents of the files that the latest survey saw, so that only changed ones are read again.
import bytes { Bytes }
import system { FileTime }
import unix { Metadata }
import ./survey { Contents }

// The coarsest that a disk's clock ticks.
const clock_tick = 2s

// No program can put back the time at which an inode last changed, as a restore does with the
// time of modification. The folder stands for the device, whose number may change at a reboot.
pub data Version { folder: Text, inode: Int, size: Int, modified: FileTime, changed: FileTime }

pub fn Version.of(folder: Str, details: Metadata) -> Version {
  Metadata { inode, size, modified, changed, .. } = details
  Version { folder, inode, size, modified, changed }
}

pub type Cache {
  current: Map<Version, Contents> = Map(),
  previous: Map<Version, Contents> = Map(),
  pub readonly has_grown: Bool = false,  // in this survey
}

pub Cache is Bytes {
  is_saved = true
  skip previous
  skip has_grown
}

pub fn Cache.new() -> Cache { Cache {} }

// Whatever the coming survey doesn't ask for is forgotten, unless its folder is unavailable.
pub fn Cache.begin_survey(edit self, available: Map<Text, Text>) {
  @previous = replace(edit @current, Map())
  @has_grown = false
  for version, contents in @previous {
    if not available.has(version.folder) { @current[version] = contents }
  }
}

pub fn Cache.get(edit self, version: Version) -> Contents? {
  if @current.get(version) is some(contents) { return contents }
  contents = try @previous.get(version)
  @current[version] = contents
  contents
}

// A file that changed just before it was read could change again and keep the same times.
pub fn Cache.offer(edit self, version: Version, contents: Contents, read_at: Moment) {
  if contents.is_being_written or read_at - version.changed.moment() < clock_tick { return }
  @current[version] = contents
  @has_grown = true
}
