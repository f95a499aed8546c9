import file_details
import server/scenarios
import ./scenes { delete, dmd, move, on_disk, pending, put, sweep, sweep_after, with_center }

with scenarios

fn leave_link(path: Str) {
  on_disk(disk => file_details.make_symlink_below(disk, path, "cold"))
}

test "a copy is erased though its name is too long to have a description" {
  with_center(() => {
    put("texts/{"x".repeat(250)}", "the words of a-text")
    delete("calls/a.wav")
    _ = sweep()
    expect sweep_after(1h) == "deleted a, erased a-text, erased a-clip"
  })
}

test "a person's erasure of a recording is finished though a link is in its place" {
  with_center(() => {
    move("calls/a.wav", "cold/a.wav")
    leave_link("calls/a.wav")
    expect sweep() == "referred a"
    _ = dmd("erase a")
    expect sweep() == "erased a-text, erased a-clip" and pending() == []
  })
}

test "a purge is recorded though a link has taken the place of its file's old folder" {
  with_center(() => {
    delete("calls/a.wav")
    _ = sweep()
    _ = sweep_after(1h)
    put("texts/restored/may/a.txt", "the words of a-text")
    _ = sweep()
    move("texts/restored", "cold/restored")
    leave_link("texts/restored")
    _ = dmd("purge 1")
    expect sweep() == "purged a-text" and pending() == []
  })
}
