import file_details
import io
import system { FileTime }
import server/scenarios { main_host, wait }
import ./scenes {
  back_up, delete, describe, dmd, events, files_in, move, on_disk, overwrite, pending, put,
  put_item, start_watcher, sweep, sweep_after, troubled_sweep_after, try_dmd, unpack, while_open,
  with_center,
}
import ./description { Description }
import ./survey { Contents, Edition, Inode, Place, Sidecar, Sighting }

with scenarios

test "a deleted recording goes missing, with or without its description" {
  with_center(() => {
    delete("calls/a.wav")
    if each(false, true) { delete("calls/a.wav.lineage.json") }
    expect sweep() == "missing a" and sweep_after(59m) == ""
  })
}

test "a recording is followed to another folder, even without its description" {
  with_center(() => {
    move("calls/a.wav", "texts/old/renamed.wav")
    expect sweep() == "moved a" and sweep_after(2h) == ""
    put("texts/old/renamed.wav", "retagged")
    expect sweep() == ""
    move("texts/old/renamed.wav", "calls/back.wav")
    expect sweep() == "moved a" and sweep_after(2h) == "" and pending() == []
  })
}

test "a recording is followed by its description when its contents change" {
  with_center(() => {
    put("texts/a.opus", "compressed")
    describe("texts/a.opus", "a")
    delete("calls/a.wav")
    expect sweep() == "moved a" and sweep_after(2h) == ""
  })
}

test "a recording that was never seen isn't missing" {
  with_center(() => {
    describe("calls/c.wav", "c")
    put_item("texts/c.txt", "c-text", ["c"])
    expect sweep() == "" and sweep_after(2h) == ""
  })
}

test "nothing goes missing while a folder is unavailable" {
  with_center(() => {
    move("calls/a.wav", "texts/a.wav")
    move("texts", "unmounted/texts")
    if each(false, true) { on_disk(disk => disk.make_folders("texts")) }
    expect troubled_sweep_after(1s) == "" and troubled_sweep_after(2h) == ""
    expect pending().has("trouble: erasure is paused: texts is unavailable")
    on_disk(disk => disk.rename("unmounted/texts", "texts"))
    expect sweep() == "moved a" and pending() == []
  })
}

test "a grace period doesn't end while something can't be read" {
  with_center(() => {
    delete("calls/a.wav")
    expect sweep() == "missing a"
    main_host().edit_disk(disk => disk.denied = ["texts/clips"])
    expect troubled_sweep_after(2h) == ""
  })
}

test "a recording that may not have been deleted goes to a person" {
  with_center(() => {
    match each(0..3) {
      0 => {  // An archiver leaves a link.
        move("calls/a.wav", "cold/a.wav")
        on_disk(disk => file_details.make_symlink_below(disk, "calls/a.wav", "../cold/a.wav"))
      }
      1 => move("calls/a.wav", "texts/b.txt")
      else => {
        put("texts/copy.wav", "the words of a")
        expect sweep() == ""
        delete("calls/a.wav")
      }
    }

    expect sweep() == "referred a" and sweep_after(2h) == ""
  })
}

test "a recording goes to a person if an archiver's link comes during its grace period" {
  with_center(() => {
    move("calls/a.wav", "calls/may/a.wav")
    _ = sweep()
    (name, target) = each(("may", "../cold/may"), ("may/a.wav", "../../cold/may/a.wav"))
    move("calls/{name}", "cold/{name}")
    expect sweep() == "missing a"
    on_disk(disk => file_details.make_symlink_below(disk, "calls/{name}", target))
    wait(1h, jumps: 1)
    expect events(try_dmd("sweep calls texts --grace 1h").stdout) == "referred a"
    expect sweep_after(2h) == "" and files_in("texts") == "a.txt b.txt clips/a.txt"
  })
}

test "renaming the folder that a deleted recording was in doesn't end its grace period" {
  with_center(() => {
    move("calls/a.wav", "calls/today/a.wav")
    _ = start_watcher("--grace 20s")
    wait(2s)
    delete("calls/today/a.wav")
    wait(5s)
    move("calls/today", "calls/monday")
    wait(20s)
    expect files_in("texts") == "b.txt"
  })
}

test "an undescribed copy that came with its recording doesn't hide a deletion" {
  with_center(() => {
    put_item("calls/c.wav", "c")
    put("texts/copy.wav", "the words of c")
    expect sweep() == ""
    delete("calls/c.wav")
    expect sweep() == "referred c"
  })
}

test "a later copy or a restore doesn't answer a question about a recording" {
  with_center(() => {
    put("texts/copy.wav", "the words of a")
    _ = sweep()
    delete("calls/a.wav")
    expect sweep() == "referred a"
    put(each("texts/another.wav", "calls/a.wav"), "the words of a")
    _ = sweep()
    expect sweep_after(2h) == "" and pending().any(line => line.starts_with("decide a:"))
  })
}

test "a slow move answers its own question, once the copy is described" {
  with_center(() => {
    put("texts/copy.wav", "the words of a")
    _ = sweep()
    delete("calls/a.wav")
    expect sweep() == "referred a"
    move("calls/a.wav.lineage.json", "texts/copy.wav.lineage.json")
    expect sweep() == "moved a" and pending() == []
  })
}

type Slot = Int where 0 <= it <= 2
type Step = add_copy(Slot) | remove_copy(Slot) | restore | delete | wait
type Steps = List<Step> where it.size <= 6

fn take_step(step: Step) {
  match step {
    :add_copy(slot) => put("texts/copy-{slot}", "the words of c")
    :remove_copy(slot) => delete("texts/copy-{slot}")
    :restore => put_item("calls/c.wav", "c")
    :delete => delete("calls/c.wav")
    :wait => wait(1h, jumps: 1)
  }
}

test "whatever copies come and go, a deletion is carried out or waits for a person" (
  first_copy: Slot?,
  second_copy: Slot?,
  steps: Steps,
) {
  set_time_limit(120s)
  with_center(() => {
    put_item("calls/c.wav", "c")
    if first_copy is some(slot) { take_step(:add_copy(slot)) }
    _ = sweep()
    if second_copy is some(slot) {
      take_step(:add_copy(slot))
      _ = sweep()
    }

    for step in [Step.delete] + steps {
      take_step(step)
      _ = sweep()
      is_pending = pending().any(line => line.cut(':').0 is "missing c" | "decide c")
      expect is_pending or events(dmd("record")).contains("deleted c")
    }
  })
}

test "a described working copy doesn't hide a deletion" {
  with_center(() => {
    put("texts/copy.wav", "the words of a")
    describe("texts/copy.wav", "a-copy", ["a"])
    delete("calls/a.wav")
    expect sweep() == "missing a"
  })
}

test "a recording that comes back in its grace period goes to a person" {
  with_center(() => {
    delete("calls/a.wav")
    expect sweep() == "missing a"
    put_item("calls/a.wav", "a")
    expect sweep_after(2h) == "referred a" and sweep_after(2h) == ""
    expect pending()
      == ["decide a: it seemed to be deleted, and then came back", "  seen at calls/a.wav"]
  })
}

test "a recording that a folder comes back without goes to a person" {
  with_center(() => {
    move("calls", "unmounted/calls")
    _ = troubled_sweep_after(1s)
    delete("unmounted/calls/a.wav")
    on_disk(disk => disk.rename("unmounted/calls", "calls"))
    expect sweep() == "referred a" and sweep_after(2h) == ""
    delete("calls/b.wav")
    expect sweep() == "missing b"
  })
}

test "a recording that was last seen empty goes to a person" {
  with_center(() => {
    put("calls/a.wav", "")
    expect sweep() == "referred a"
    if each(false, true) { _ = dmd("keep a") }
    delete("calls/a.wav")
    expect sweep() == "referred a" and sweep_after(2h) == ""
  })
}

test "a deleted recording that comes back empty is asked about once, whatever it's then given" {
  with_center(() => {
    delete("calls/a.wav")
    _ = sweep()
    put("calls/a.wav", "")
    expect sweep() == "referred a"
    expect pending()[0] == "decide a: it seemed to be deleted, and then came back emptied"
    if each(false, true) {
      _ = dmd("keep a")
      expect sweep() == "" and pending() == []
    } else {
      overwrite("calls/a.wav", "the words of a")
      expect sweep() == "" and pending()[0].starts_with("decide a:")
    }
  })
}

test "an emptied recording goes to a person, and is erased only if they say so" {
  with_center(() => {
    overwrite("calls/a.wav", "")
    if each(false, true) {
      put("texts/copy.wav", "the words of a")
      expect sweep() == ""
      delete("texts/copy.wav")
    }

    expect sweep() == "referred a" and sweep_after(2h) == ""
    expect pending()[..2] == ["decide a: it was emptied", "  seen at calls/a.wav"]
    expect events(dmd("erase a")) == "deleted a"
    expect sweep() == "erased a, erased a-text, erased a-clip"
    expect files_in("calls") == "b.wav" and files_in("texts") == "b.txt"
  })
}

test "the question about an emptied recording ends when it has contents, or is kept" {
  with_center(() => {
    for path in ["calls/a.wav", "calls/b.wav"] { overwrite(path, "") }
    expect sweep() == "referred a, referred b"
    overwrite("calls/a.wav", "the words of a")
    _ = dmd("keep b")
    for _ in 0..2 { expect sweep_after(1h) == "" and pending() == [] }
    expect files_in("calls") == "a.wav b.wav" and files_in("texts") == "a.txt b.txt clips/a.txt"
  })
}

// The recording c may have a described file in each folder.
table Side | path: Str {
  calls    | "calls/c.wav"
  texts    | "texts/c.wav"
}

type Change = fill(Side) | empty(Side) | begin_writing(Side) | remove_second | keep | look_away
type Changes = [Change; 10]

test "a recording is asked about just while it has lost all its contents, and wasn't kept so" (
  changes: Changes,
) {
  set_time_limit(120s)
  with_center(() => {
    for side in Side.all { describe(side.path, "c") }
    put_item("texts/c.txt", "c-text", ["c"])
    put(Side.calls.path, "")
    _ = sweep()

    var filled = Set<Side>(), has_had_contents = false, is_asked = false
    for change in changes {
      var printed = ""
      match change {
        :fill(side) => {
          overwrite(side.path, "the sound of c")
          _ = filled.add(side)
        }
        :empty(side) | :begin_writing(side) => {
          overwrite(side.path, "")
          _ = filled.swap_remove(side)
        }
        :remove_second => {
          delete(Side.texts.path)
          _ = filled.swap_remove(:texts)
        }
        :keep => {
          expect (try_dmd("keep c").exit_code == 0) == is_asked
          if is_asked { (has_had_contents, is_asked) = (false, false) }
        }
        :look_away => expect try_dmd("sweep calls").stdout == ""
      }

      if change is :begin_writing(side) {
        while_open(side.path, () => { printed = sweep_after(1h) })
      } else {
        printed = sweep_after(1h)
      }

      is_emptied = has_had_contents and filled.is_empty() and change is not :begin_writing(_)
      expect printed == if is_emptied and not is_asked { "referred c" } else { "" }
      has_had_contents = has_had_contents or not filled.is_empty()
      is_asked = is_emptied or (is_asked and filled.is_empty())
      expect pending().has("decide c: it was emptied") == is_asked
      expect files_in("texts").contains("c.txt")
    }
  })
}

test "nothing goes missing while a copy of a folder is watched beside it" {
  with_center(() => {
    unpack(back_up("calls"), "copy")
    delete("copy/a.wav")
    result = try_dmd("sweep copy calls texts")
    expect result.stderr == "dmd: erasure is paused: calls has the same marker as copy\n"
    expect events(result.stdout) == "" and sweep() == ""
  })
}

// The simulated disk keeps no times of creation, so surveys that have them are made by hand.
data Seen { id: Id, inode: Int, bytes: u8, is_being_written: Bool = false }

fn survey_of(files: [Seen]) -> Survey {
  var survey = Survey { started: Moment.epoch(), ended: Moment.epoch() }
  survey.folders["one"] = "calls"
  top = Inode { number: 0, created: 0 }
  survey.editions["one"] = Edition { top, marker: top, stamp: 0 }
  for Seen { id, inode, bytes, is_being_written } in files {
    place = Place { folder: "one", path: id }
    stat = io.Stat { kind: :file, size: 1, modified: FileTime.from_seconds(0), device: 0, inode }
    identity = Inode { number: inode, created: 0 }
    contents = Contents { fingerprint: [bytes; 32], inode: identity, is_being_written }
    survey.files[place] = Sighting { stat, contents }
    survey.sidecars[place] = Sidecar { stat, description: Description { id, kind: :recording } }
  }

  survey
}

// The stage of a, after one survey has seen it beside b, and the next has seen only b.
fn stage_after(a: Seen, later_b: Seen) -> Stage {
  var ledger = Ledger {}
  _ = track(edit ledger, survey_of([a, Seen { id: "b", inode: 2, bytes: 2 }]), 1h)
  _ = track(edit ledger, survey_of([later_b]), 1h)
  ledger.items["a"].stage
}

test "inodes tell a deletion from a move onto another name, and from a refilled folder" {
  (a, b) = (Seen { id: "a", inode: 1, bytes: 1 }, Seen { id: "b", inode: 2, bytes: 2 })
  expect stage_after(a, b) is :missing(_)
  expect stage_after(a, Seen { ..b, inode: 3, bytes: 3 }) is :missing(_)  // b was rewritten.
  expect stage_after(a, Seen { ..b, inode: 1, bytes: 3 }) == :unclear(:copy_remains)
  expect stage_after(a, Seen { ..b, inode: 3 }) == :unclear(:moved_away)
  expect stage_after(Seen { ..a, is_being_written: true }, b) == :unclear(:moved_away)
}
