import file_details
import server/scenarios { count_files_containing, wait }
import ./scenes {
  troubled_sweep_after, delete, describe, sweep_command, try_dmd, dmd, move, on_disk, pending, put,
  sweep, sweep_after, with_center,
}

with scenarios

fn leave_link(path: Str) {
  on_disk(disk => file_details.make_symlink_below(disk, path, "cold"))
}

test "a copy is erased though its name is too long to have a description" {
  with_center(() => {
    put("texts/{"x".repeat(250)}", "the words of a-text")
    delete("calls/a.wav")
    _ = sweep()
    expect sweep_after(1h) == "deleted a, erased a-text, erased a-clip"
  })
}

test "a person's erasure of a recording is finished though a link is in its place" {
  with_center(() => {
    move("calls/a.wav", "cold/a.wav")
    leave_link("calls/a.wav")
    expect sweep() == "referred a"
    _ = dmd("erase a")
    expect sweep() == "moved_out a, erased a-text, erased a-clip" and pending() == []
  })
}

test "a purge is recorded though a link has taken the place of its file's old folder" {
  with_center(() => {
    delete("calls/a.wav")
    _ = sweep()
    _ = sweep_after(1h)
    put("texts/restored/may/a.txt", "the words of a-text")
    _ = sweep()
    move("texts/restored", "cold/restored")
    leave_link("texts/restored")
    _ = dmd("purge 1")
    expect sweep() == "purged a-text" and pending() == []
  })
}

// What may stand where a file or its folder used to be.
type Squatter = nothing | link | folder | link_above | file_above

fn squat(squatter: Squatter, path: Str) {
  if squatter is :link_above | :file_above { on_disk(disk => disk.remove_tree("texts/odd")) }
  match squatter {
    :nothing => {}
    :link => leave_link(path)
    :folder => on_disk(disk => disk.make_folders(path))
    :link_above => leave_link("texts/odd")
    :file_above => put("texts/odd", "a rota")
  }
}

test "whatever a file's name, and whatever takes its place, its erasure and its purge finish" {
  set_time_limit(120s)
  with_center(() => {
    name = each("a", "a\\b\nc", ".lineage.json", "x".repeat(241), "x".repeat(255))
    squatter = each(Squatter.all)
    path = "texts/odd/deep/{name}"
    put(path, "the words of a-text")
    _ = try_dmd(sweep_command())
    for bare in ["", ".", ".."] { describe("texts/clips/{bare}", "a-text", ["a"]) }
    delete("texts/a.txt")
    if squatter is :link | :folder { squat(squatter, "texts/a.txt") }
    delete("calls/a.wav")
    _ = try_dmd(sweep_command())
    wait(1h, jumps: 1)
    _ = try_dmd(sweep_command())
    expect count_files_containing("words of a") == 0
    if squatter is :folder {
      // It has a description, so the erasure waits for it.
      expect pending().has("due a-text: it's waiting to be erased")
      delete("texts/a.txt")
      expect sweep() == "erased a-text"
    }

    put(path, "the words of a-text")
    _ = try_dmd(sweep_command())
    squat(squatter, path)
    _ = dmd("purge 1")
    if name == ".lineage.json" and squatter is :link {
      expect troubled_sweep_after(1s) == "purged a-text"
      expect pending() == ["trouble: {path} isn't a valid description"]
    } else {
      expect sweep() == "purged a-text" and pending() == []
    }

    expect count_files_containing("words of a") == 0 and count_files_containing(`"a-text"`) == 0
  })
}
