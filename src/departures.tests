import server/scenarios { HostProcess, read_file, start_command, wait }
import ./scenes {
  back_up, delete, describe, dmd, events, move, pending, put, put_item, swap_in, with_two_calls,
}

with scenarios

const sound = "the words of c1"

fn start_watcher() -> HostProcess {
  watcher = start_command("--state state watch calls texts work --grace 1s")
  wait(2s)
  watcher
}

// Leaves the watcher time to see a change, and to end any grace period that it starts.
fn settle() { wait(5s) }

fn move_both(from: Str, to: Str) {
  for end in ["", ".lineage.json"] { move("{from}{end}", "{to}{end}") }
  settle()
}

fn remove(path: Str) {
  delete(path)
  settle()
}

fn has_transcript() -> Bool { read_file("texts/1.txt") is not none }

fn expect_question() {
  expect has_transcript() and pending().any(line => line.starts_with("decide c1:"))
}

test "deleting a scratch copy of an archived call goes to a person, even after keep" {
  with_two_calls(() => {
    put("work/scratch.wav", sound)
    watcher = start_watcher()
    move_both("calls/1.wav", "out/1.wav")
    expect events(watcher.stdout()) == "referred c1"
    _ = dmd("keep c1")
    remove("work/scratch.wav")
    expect events(watcher.stdout()) == "referred c1, referred c1"
    expect_question()
    _ = dmd("erase c1")
    settle()
    expect events(watcher.stdout()).ends_with("erased t1")
  })
}

test "so does deleting a copy that was brought back, but not the moved file itself" {
  with_two_calls(() => {
    _ = start_watcher()
    for n in [1, 2] { move_both("calls/{n}.wav", "out/{n}.wav") }
    if each(true, false) {
      for n in [1, 2] { _ = dmd("keep c{n}") }
    }

    put("work/listen.wav", sound)
    settle()
    remove("work/listen.wav")
    move_both("out/2.wav", "calls/2.wav")
    remove("calls/2.wav")
    expect events(dmd("record")).ends_with("deleted c2, erased t2")
    expect_question()
  })
}

test "so does deleting the second of two described files" {
  with_two_calls(() => {
    put("work/1.opus", "compressed")
    describe("work/1.opus", "c1")
    watcher = start_watcher()
    move_both("calls/1.wav", "out/1.wav")
    expect watcher.stdout() == ""
    remove("work/1.opus")
    expect_question()
  })
}

test "a request still deletes an archived call that was kept" {
  with_two_calls(() => {
    put("work/scratch.wav", sound)
    _ = start_watcher()
    move_both("calls/1.wav", "out/1.wav")
    for command in ["keep c1", "request c1"] { _ = dmd(command) }
    settle()
    expect events(dmd("record")).ends_with("deleted c1, erased c1, erased t1, completed c1")
  })
}

test "a deletion counts as usual once a copy of the watched folder has been swapped in" {
  with_two_calls(() => {
    _ = start_watcher()
    swap_in(back_up("calls"), "calls")
    wait(6m)
    remove("calls/1.wav")
    expect events(dmd("record")) == "deleted c1, erased t1"
  })
}

test "and once a copy has been renamed to be a working copy" {
  with_two_calls(() => {
    put("work/scratch.wav", sound)
    _ = start_watcher()
    describe("work/w.wav", "w", ["c1"])
    move("work/scratch.wav", "work/w.wav")
    settle()
    remove("calls/1.wav")
    expect events(dmd("record")) == "deleted c1, erased t1, erased w"
  })
}
