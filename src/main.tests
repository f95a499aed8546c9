// Compares the whole program with a plain model of the spec, over generated histories.
import server/scenarios { count_files_containing, read_file, wait }
import ./scenes { back_up, delete, describe, dmd, move, on_disk, pending, put, swap_in, try_dmd }

with scenarios

// `lineage` has the item itself and all that it derives from.
table Thing | from: Str  | lineage: Str {
  a         | ""         | "a"
  b         | ""         | "b"
  a_text    | "a"        | "a_text a"
  b_text    | "b"        | "b_text b"
  a_clip    | "a_text"   | "a_clip a_text a"
  reel      | "a_clip b" | "reel a_clip a_text a b"
}

fn Thing.is_call(self) -> Bool { @from == "" }
fn Thing.comes_from(self, other: Thing) -> Bool { @lineage.words().has(other.name) }

type Call = a | b

table Folder | path: Str {
  calls      | "calls"
  texts      | "texts"
  quarantine | "texts/.dmd/quarantine"
}

type Action =
  | delete_call(Call)
  | delete_call_and_wait(Call)
  | swap_in_copy_without(Call)
  | relocate(Thing, Folder, with_description: Bool)
  | restore(Thing, Folder, with_description: Bool)
  | toggle_hold(Thing)
  | toggle_outage
  | approve_reel
  | wait_out_grace

type History = List<Action> where it.size <= 16
type Fate = alive | in_grace | past_grace | referred | doomed | approved | erased

data Modeled {
  path: Text? = none,
  fate: Fate = :alive,
  has_hold: Bool = false,
  in_quarantine: Int = 0,
}

data World { things: List<Modeled>, has_outage: Bool = false, names_used: Int = 0 }

fn World.is_held(self, thing: Thing) -> Bool {
  Thing.all.any(other => thing.comes_from(other) and @things[Int(other)].has_hold)
}

fn World.place(edit self, thing: Thing, folder: Folder, with_description: Bool) {
  @names_used += 1
  path = "{folder.path}/file-{@names_used}"
  if @things[Int(thing)].path is some(before) {
    move(before, path)
  } else {
    put(path, "<{thing.name}>")
  }

  if with_description { describe(path, thing.name, thing.from.words().list()) }
  @things[Int(thing)].path = path
}

fn World.act(edit self, action: Action) {
  match action {
    :delete_call(call) => if @things[Int(call)].path.take() is some(path) { delete(path) }
    :delete_call_and_wait(call) => {
      @act(:delete_call(call))
      @sweep()
      @act(:wait_out_grace)
    }
    :swap_in_copy_without(call) => if not @has_outage {
      edit modeled = @things[Int(call)]
      path = modeled.path.take() else return
      (folder, name) = path.cut('/')
      var backup = back_up(folder)
      backup.retain((each, _) => name != each)
      swap_in(backup, folder)
      on_disk(disk => disk.remove_tree("broken"))
      if modeled.fate is :alive { modeled.fate = :referred }
    }
    :relocate(thing, folder, with_description) => if @things[Int(thing)].path is not none {
      @place(thing, folder, with_description)
    }
    :restore(thing, folder, with_description) => if @things[Int(thing)].path is none {
      @place(thing, folder, with_description)
    }
    :toggle_hold(thing) => {
      edit modeled = @things[Int(thing)]
      _ = dmd(if modeled.has_hold { "release {thing.name}" } else { "hold {thing.name}" })
      modeled.has_hold = not modeled.has_hold
    }
    :toggle_outage => @has_outage = not @has_outage
    :approve_reel => {
      is_open = @things[Int(Thing.reel)].fate is :doomed and not @is_held(:reel)
      expect (try_dmd("erase reel").exit_code == 0) == is_open
      if is_open { @things[Int(Thing.reel)].fate = :approved }
    }
    :wait_out_grace => {
      wait(1h, jumps: 1)
      for edit modeled in @things {
        if modeled.fate is :in_grace { modeled.fate = :past_grace }
      }
    }
  }
}

fn World.judge_call(edit self, call: Thing) {
  Modeled { path, fate, .. } = @things[Int(call)]
  if fate is :erased { return }
  if path is not none {
    @things[Int(call)].fate = :alive
  } else if not @has_outage and fate is :alive {
    @things[Int(call)].fate = :in_grace
  } else if not @has_outage and fate is :past_grace and not @is_held(call) {
    @things[Int(call)].fate = :erased
    for thing in Thing.all {
      if thing.comes_from(call) and @things[Int(thing)].fate is :alive {
        @things[Int(thing)].fate = :doomed
      }
    }
  }
}

fn World.sweep(edit self) {
  result = try_dmd("sweep calls texts --grace 1h {if @has_outage { "" } else { "archive" }}")
  expect result.exit_code == if @has_outage { 3 } else { 0 }
  for thing in Thing.all {
    if thing.is_call() { @judge_call(thing) }
    (is_held, has_outage) = (@is_held(thing), @has_outage)
    edit modeled = @things[Int(thing)]
    has_to_go = modeled.fate is :approved or (modeled.fate is :doomed and thing is not :reel)
    path = copy modeled.path
    if not is_held and has_to_go and not has_outage {
      (modeled.path, modeled.fate) = (none, :erased)
    } else if not is_held and modeled.fate is :erased and modeled.path.take() is not none {
      modeled.in_quarantine += 1
    }

    if modeled.fate is :referred {
      expect pending().any(line => line.starts_with("decide {thing.name}:"))
    }

    is_there = modeled.path is not none
    if path is some(known) { expect (read_file(known) is not none) == is_there }
    expect count_files_containing("<{thing.name}>")
      == modeled.in_quarantine + (if is_there { 1 } else { 0 })
  }
}

test "every file is where a plain model says" (history: History) {
  set_time_limit(120s)
  scenarios.run(main, autostart: false, files: [("archive/readme", "old calls")], () => {
    var world = World { things: Thing.all.map(_ => Modeled {}) }
    for thing in Thing.all {
      world.place(thing, if thing.is_call() { :calls } else { :texts }, true)
    }

    _ = dmd("enroll calls texts archive")
    world.sweep()
    for action in history {
      world.act(action)
      world.sweep()
    }
  })
}

test "a wrong command line exits with 2" {
  scenarios.run(main, autostart: false, () => {
    expect try_dmd(each("", "sweep", "sweep calls --grace 0s", "hold a/b")).exit_code == 2
  })
}
