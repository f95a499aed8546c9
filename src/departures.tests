import file_details
import server/scenarios { read_file, wait }
import ./scenes {
  back_up, delete, describe, dmd, events, move, on_disk, pending, put, put_item, settled_watcher,
  swap_in, sweep, with_two_calls,
}

with scenarios

const sound = "the words of c1"

// Leaves the watcher time to see a change, and to end any grace period that it starts.
fn settle() { wait(5s) }

fn move_both(from: Str, to: Str) {
  for end in ["", ".lineage.json"] { move("{from}{end}", "{to}{end}") }
  settle()
}

fn remove(path: Str) {
  delete(path)
  settle()
}

fn has_transcript() -> Bool { read_file("texts/1.txt") is not none }

fn expect_question() {
  expect has_transcript() and pending().any(line => line.starts_with("decide c1:"))
}

test "deleting a scratch copy of an archived call goes to a person, even after keep" {
  with_two_calls(() => {
    put("work/scratch.wav", sound)
    watcher = settled_watcher("--grace 1s")
    move_both("calls/1.wav", "out/1.wav")
    expect events(watcher.stdout()) == "referred c1"
    _ = dmd("keep c1")
    remove("work/scratch.wav")
    expect events(watcher.stdout()) == "referred c1, referred c1"
    expect_question()
    _ = dmd("erase c1")
    settle()
    expect events(watcher.stdout()).ends_with("erased t1")
  })
}

test "so does deleting a copy that was brought back, but not the moved file itself" {
  with_two_calls(() => {
    _ = settled_watcher("--grace 1s")
    for n in [1, 2] { move_both("calls/{n}.wav", "out/{n}.wav") }
    if each(true, false) {
      for n in [1, 2] { _ = dmd("keep c{n}") }
    }

    put("work/listen.wav", sound)
    settle()
    remove("work/listen.wav")
    move_both("out/2.wav", "calls/2.wav")
    remove("calls/2.wav")
    expect events(dmd("record")).ends_with("deleted c2, erased t2")
    expect_question()
  })
}

test "so does deleting the second of two described files" {
  with_two_calls(() => {
    put("work/1.opus", "compressed")
    describe("work/1.opus", "c1")
    watcher = settled_watcher("--grace 1s")
    move_both("calls/1.wav", "out/1.wav")
    expect watcher.stdout() == ""
    remove("work/1.opus")
    expect_question()
  })
}

test "a request still deletes an archived call that was kept" {
  with_two_calls(() => {
    put("work/scratch.wav", sound)
    _ = settled_watcher("--grace 1s")
    move_both("calls/1.wav", "out/1.wav")
    for command in ["keep c1", "request c1"] { _ = dmd(command) }
    settle()
    expect events(dmd("record")).ends_with("deleted c1, erased c1, erased t1, completed c1")
  })
}

test "a deletion counts as usual once a copy of the watched folder has been swapped in" {
  with_two_calls(() => {
    _ = settled_watcher("--grace 1s")
    swap_in(back_up("calls"), "calls")
    wait(6m)
    remove("calls/1.wav")
    expect events(dmd("record")) == "deleted c1, erased t1"
  })
}

test "and once a copy has been renamed to be a working copy" {
  with_two_calls(() => {
    put("work/scratch.wav", sound)
    _ = settled_watcher("--grace 1s")
    describe("work/w.wav", "w", ["c1"])
    move("work/scratch.wav", "work/w.wav")
    settle()
    remove("calls/1.wav")
    expect events(dmd("record")) == "deleted c1, erased t1, erased w"
  })
}

// The first two have descriptions of c1, and the last two aren't watched.
table Name | path: Str        | is_watched: Bool {
  own      | "calls/1.wav"    | true
  second   | "work/1.wav"     | true
  scratch  | "work/scratch"   | true
  loose    | "texts/loose"    | true
  archive  | "out/1.wav"      | false
  cold     | "out/cold/1.wav" | false
}

type Action = rename | make_copy | hard_link | remove | keep | restart

// `from` chooses among the names that are in use, and `to` among the others.
data Step { action: Action, from: u8, to: u8 }
type History = [Step; 8]

// Each file has a number, which it keeps when it's renamed.
data Files { by_name: Map<Name, Int>, departed: Set<Int> = Set() }

fn Files.names_of(self, file: Int) -> List<Name> {
  @by_name.keys().filter(name => @by_name[name] == file)
}

fn Files.change(edit self, step: Step, new_file: Int) {
  used = @by_name.keys().filter(name => name.is_watched or step.action is not :remove)
  free = Name.all.filter(name => not @by_name.has(name))
  if used.is_empty() or free.is_empty() { return }
  (from, to) = (used[step.from % used.size], free[step.to % free.size])
  file = @by_name[from]
  match step.action {
    :rename => {
      move(from.path, to.path)
      _ = @by_name.swap_remove(from)
      @by_name[to] = file
      if from.is_watched { _ = @departed.add(file) }
    }
    :make_copy => {
      put(to.path, sound)
      @by_name[to] = new_file
    }
    :hard_link => {
      on_disk(disk => file_details.make_hard_link_in(disk, from.path, to.path))
      @by_name[to] = file
    }
    :remove => {
      delete(from.path)
      _ = @by_name.swap_remove(from)
    }
    :keep | :restart => {}
  }

  // It's back, or never left, if it has no name outside.
  if @names_of(file).all(name => name.is_watched) { _ = @departed.swap_remove(file) }
  settle()
}

fn keep_if_asked() {
  if pending().any(line => line.starts_with("decide c1:")) { _ = dmd("keep c1") }
}

test "whatever befalls its files, a call's loss erases just if none was seen to leave for good" (
  history: History,
) {
  set_time_limit(120s)
  with_two_calls(() => {
    describe(Name.second.path, "c1")
    put(Name.scratch.path, sound)
    put("out/cold/readme", "old calls")
    var watcher = settled_watcher("--grace 1s")
    var files = Files { by_name: Map.of_pairs([(Name.own, -1), (Name.scratch, -2)]) }
    for at, step in history {
      match step.action {
        :keep => keep_if_asked()
        :restart => {
          watcher.signal(:term)
          expect watcher.wait_for_exit(5s) == 0
          watcher = settled_watcher("--grace 1s")
        }
        else => files.change(step, at)
      }

      if not has_transcript() {
        expect files.departed.is_empty() and not files.by_name.any((name, _) => name.is_watched)
        return
      }
    }

    // A copy is left as its only watched file, every question is answered, and that copy goes.
    put_item("calls/last.wav", "c1")
    settle()
    for name in files.by_name.keys().filter(name => name.is_watched) { remove(name.path) }
    keep_if_asked()
    remove("calls/last.wav")
    if files.departed.is_empty() { expect not has_transcript() } else { expect_question() }
  })
}

test "an archiver's link counts as such a move, even one that comes during the grace period" {
  with_two_calls(() => {
    move("calls/1.wav", "out/1.wav")
    if each(false, true) { expect sweep() == "missing c1" }
    on_disk(disk => file_details.make_symlink_below(disk, "calls/1.wav", "../out/1.wav"))
    expect sweep() == "referred c1"
    _ = dmd("keep c1")
    put("work/listen.wav", sound)
    expect sweep() == ""
    delete("work/listen.wav")
    expect sweep() == "referred c1"
  })
}

test "so does a move out by way of another item's name" {
  with_two_calls(() => {
    put("work/scratch.wav", sound)
    describe("work/w.wav", "w", ["c1"])
    _ = settled_watcher("--grace 1s")
    for (from, to) in [("calls/1.wav", "work/w.wav"), ("work/w.wav", "out/1.wav")] {
      move(from, to)
      settle()
    }

    _ = dmd("keep c1")
    remove("work/scratch.wav")
    expect_question()
  })
}

test "a link isn't a way out if the call was moved to a watched folder on another disk" {
  with_two_calls(() => {
    watcher = settled_watcher("--grace 1s")
    is_renamed = each(false, true)
    put_item("work/1.wav", "c1")
    if is_renamed { move("calls/1.wav", "out/1.wav") } else { delete("calls/1.wav") }
    on_disk(disk => file_details.make_symlink_below(disk, "calls/1.wav", "../work/1.wav"))
    settle()
    remove("work/1.wav")
    expect events(watcher.stdout()).ends_with(if is_renamed { "referred c1" } else { "erased t1" })
  })
}
