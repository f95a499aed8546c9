import sim
import server/scenarios { read_file, wait }
import ./scenes {
  back_up, delete, dmd, events, move, put, put_item, sweep, sweep_after, sweep_command, try_dmd,
  unpack, with_center,
}

with scenarios

const max_operations = 260

// Runs a sweep, and makes a change just before each of its file operations in turn.
fn sweep_interrupted_by(change: concurrent fn()) -> Text {
  operation = each(1..=max_operations)
  (result, changed) =
    sim.pause_at_file_operation(operation, 5s, () => try_dmd(sweep_command()), _ => change())
  if operation == max_operations { expect changed is none }
  if changed is none { change() }  // The sweep had fewer operations, so the change comes after it.
  events(result.stdout)
}

test "a recording that moves during a sweep is never missed" {
  set_time_limit(120s)
  with_center(() => {
    move("calls/a.wav", "texts/z/a.wav")
    _ = sweep()
    is_renamed = each(false, true)
    printed = sweep_interrupted_by(() => if is_renamed {
      move("texts/z/a.wav", "calls/0/a.wav")
    } else {
      put("calls/0/a.wav", "the words of a")
      delete("texts/z/a.wav")
    })

    expect printed is "" | "moved a"
  })
}

test "a folder that's unmounted during a sweep doesn't look emptied" {
  set_time_limit(120s)
  with_center(() => {
    printed = sweep_interrupted_by(() => {
      move("calls", "unmounted/calls")
      put("calls/mount-point", "")
    })

    expect printed == ""
  })
}

test "a backup that's unpacked in its folder's place during a sweep sets off no erasure" {
  set_time_limit(120s)
  with_center(() => {
    backup = back_up("calls")
    put_item("calls/c.wav", "c")
    _ = sweep()
    _ = sweep_interrupted_by(() => {
      for name, _ in back_up("calls") { delete("calls/{name}") }
      unpack(backup, "calls")
    })

    _ = sweep_after(1h)
    expect events(dmd("record")) == "referred c"
  })
}

test "a held file that takes a due file's name during the sweep isn't removed" {
  set_time_limit(120s)
  with_center(() => {
    _ = dmd("hold b")
    delete("calls/a.wav")
    _ = sweep()
    wait(1h, jumps: 1)
    _ = sweep_interrupted_by(() => move("texts/b.txt", "texts/a.txt"))
    expect read_file("texts/a.txt") == "the words of b-text"
  })
}

test "a held file that takes a restored file's name during the sweep isn't quarantined" {
  set_time_limit(120s)
  with_center(() => {
    _ = dmd("hold b")
    delete("calls/a.wav")
    _ = sweep()
    _ = sweep_after(1h)
    put_item("texts/a.txt", "a-text", ["a"])
    _ = sweep_interrupted_by(() => move("texts/b.txt", "texts/a.txt"))
    expect read_file("texts/a.txt") == "the words of b-text"
  })
}
