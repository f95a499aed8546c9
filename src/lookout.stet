// Listens to the kernel's reports (inotify) about one watched folder. They tell two things that a
// scan can't: that a file moved while the scan was under way, and that a missing one was renamed.
import file_watch { TreeWatch }
import io
import system
import tasks
import unix { Change }
import ./folders { Root, probe }
import ./survey { Place, quarantine_folder }

// The names that files have been moved away from, unless the file was then deleted, as `shred -u`
// deletes one after renaming it several times.
type Trails {
  by_move: Map<Int, List<Text>> = Map(),   // moves whose other end hasn't been seen
  by_name: Map<Text, List<Text>> = Map(),  // by the name that the file has now
  overwritten: List<Text> = [],
}

fn Trails.follow(edit self, change: Change, path: Str) {
  match change.kind {
    :moved_away => {
      edit trail = @by_move.get_or_insert(change.move_id, [])
      trail.append(@by_name.swap_remove(path) else [])
      trail.push(path)
    }
    :moved_here => {
      @overwritten.append(@by_name.swap_remove(path) else [])
      if @by_move.swap_remove(change.move_id) is some(trail) { @by_name[path] = trail }
    }

    // A folder's files may have been moved out of it before it was removed.
    :removed if not change.is_folder => _ = @by_name.swap_remove(path)
    else => {}
  }
}

fn Trails.names(self) -> List<Text> {
  (@by_move.values() + @by_name.values()).flat_map(trail => trail) + @overwritten
}

// What has happened in a folder since it was last asked.
pub data News {
  arrivals: Set<Text> = Set(),  // the paths that are new, or have new contents
  has_removal: Bool = false,    // some name was removed or moved away
  has_gap: Bool = false,        // some changes were missed
}

pub type Lookout {
  pub readonly folder: Text,  // its id
  watch: TreeWatch? = none,
  top: io.Stat? = none,
  news: News = News {},
  trails: Trails = Trails {},
  pub readonly has_changed: Bool = false,  // since `reset`
  pub readonly was_deaf: Bool = false,     // since `reset`, so there may be other renames
}

pub fn Lookout.new(folder: Str) -> Lookout { Lookout { folder } }

pub fn Lookout.renames(self) -> List<Place> {
  @trails.names().map(path => Place { folder: @folder, path })
}

pub fn Lookout.reset(edit self) {
  @trails = Trails {}
  @has_changed = false
  @was_deaf = false
}

fn Lookout.lose_watch(edit self) {
  @watch = none
  @was_deaf = true
}

// Makes sure that it's this very folder that's being watched, and drops the news up to now.
pub fn Lookout.attach(edit self, root: Root) {
  if @top?.is_same_file(root.stat) != true { @watch = none }
  if @watch is not none {
    _ = @catch_up(root) catch _ {}  // It has dropped the watch.
  }

  if @watch is none {
    @watch = file_watch.watch_tree(root.path, []) catch e {
      @lose_watch()
      fail e
    }

    @top = root.stat
  }

  @news = News {}
}

// Returns all that has happened up to now. Reports come in order, so once a change of our own has
// been reported, so has every earlier one.
pub fn Lookout.catch_up(edit self, root: Root) -> News {
  // A watch that may still owe a probe is dropped, or that one would be taken for the next.
  @await_probe(root) catch e {
    @lose_watch()
    fail e
  }

  if @news.has_gap { @watch = none }
  replace(edit @news, News {})
}

fn Lookout.await_probe(edit self, root: Root) {
  if @watch is none { fail root.folder.error("", :closed) }
  root.folder.open_to_write(probe, durable: false).close()
  tasks.limit_waits(10s, () => {
    while not @news.has_gap {
      has_probe = @hear() else fail root.folder.error("", :busy)
      if has_probe { break }
    }
  })
}

// Keeps the kernel's queue from overflowing, until the task is canceled or the watch breaks.
pub fn Lookout.listen(edit self) {
  {
    while @hear() is not none {}
  } catch _ {
    // The next survey tries a new watch, and reports why if it can't have one.
    @lose_watch()
    @has_changed = true
  }
}

// Takes in one batch of reports. Returns whether it had the probe, or none if the wait ended first.
fn Lookout.hear(edit self) -> Bool? {
  edit watch = @watch else return none
  changes = try watch.next()
  var has_probe = false
  for change in changes {
    path = system.decode_file_name(change.name)
    if path == probe and change.kind is :closed_after_write { has_probe = true }
    is_housekeeping = path.starts_with(".dmd/") and not path.starts_with(quarantine_folder)
    if is_housekeeping or path.ends_with("/{probe}") { continue }
    @trails.follow(change, path)
    match change.kind {
      :written => continue  // A file is looked at when it's closed.
      :created | :moved_here | :closed_after_write => _ = @news.arrivals.add(path)
      :removed | :moved_away => @news.has_removal = true
      :metadata_changed => {}
      :unreadable | :watch_ended | :events_lost => {
        @news.has_gap = true
        @was_deaf = true
      }
    }

    @has_changed = true
  }

  has_probe
}
