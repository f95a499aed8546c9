import file_details
import server/scenarios { main_host }
import ./scenes {
  delete, describe, move, on_disk, pending, put, put_item, sweep, sweep_after, troubled_sweep_after,
  with_center,
}

with scenarios

test "a deleted recording goes missing, with or without its description" {
  with_center(() => {
    delete("calls/a.wav")
    if each(false, true) { delete("calls/a.wav.lineage.json") }
    expect sweep() == "missing a" and sweep_after(59m) == ""
  })
}

test "a recording is followed to another folder, even without its description" {
  with_center(() => {
    move("calls/a.wav", "texts/old/renamed.wav")
    expect sweep() == "moved a" and sweep_after(2h) == ""
    put("texts/old/renamed.wav", "retagged")
    expect sweep() == ""
    move("texts/old/renamed.wav", "calls/back.wav")
    expect sweep() == "moved a" and sweep_after(2h) == "" and pending() == []
  })
}

test "a recording is followed by its description when its contents change" {
  with_center(() => {
    put("texts/a.opus", "compressed")
    describe("texts/a.opus", "a")
    delete("calls/a.wav")
    expect sweep() == "moved a" and sweep_after(2h) == ""
  })
}

test "a recording that was never seen isn't missing" {
  with_center(() => {
    describe("calls/c.wav", "c")
    put_item("texts/c.txt", "c-text", ["c"])
    expect sweep() == "" and sweep_after(2h) == ""
  })
}

test "nothing goes missing while a folder is unavailable" {
  with_center(() => {
    move("calls/a.wav", "texts/a.wav")
    move("texts", "unmounted/texts")
    if each(false, true) { on_disk(disk => disk.make_folders("texts")) }
    expect troubled_sweep_after(1s) == "" and troubled_sweep_after(2h) == ""
    expect pending().has("trouble: erasure is paused: texts is unavailable")
    on_disk(disk => disk.rename("unmounted/texts", "texts"))
    expect sweep() == "moved a" and pending() == []
  })
}

test "a grace period doesn't end while something can't be read" {
  with_center(() => {
    delete("calls/a.wav")
    expect sweep() == "missing a"
    main_host().edit_disk(disk => disk.denied = ["texts/clips"])
    expect troubled_sweep_after(2h) == ""
  })
}

test "a recording that may not have been deleted goes to a person" {
  with_center(() => {
    match each(0..3) {
      0 => {  // An archiver leaves a link.
        move("calls/a.wav", "cold/a.wav")
        on_disk(disk => file_details.make_symlink_below(disk, "calls/a.wav", "../cold/a.wav"))
      }
      1 => move("calls/a.wav", "texts/b.txt")
      else => {
        put("texts/copy.wav", "the words of a")
        expect sweep() == ""
        delete("calls/a.wav")
      }
    }

    expect sweep() == "referred a" and sweep_after(2h) == ""
  })
}

test "a described working copy doesn't hide a deletion" {
  with_center(() => {
    put("texts/copy.wav", "the words of a")
    describe("texts/copy.wav", "a-copy", ["a"])
    delete("calls/a.wav")
    expect sweep() == "missing a"
  })
}

test "a recording that comes back in its grace period goes to a person" {
  with_center(() => {
    delete("calls/a.wav")
    expect sweep() == "missing a"
    put_item("calls/a.wav", "a")
    expect sweep_after(2h) == "referred a" and sweep_after(2h) == ""
    expect pending() == [
      "decide a: it was deleted, and came back during the grace period",
      "  seen at calls/a.wav",
    ]
  })
}

test "a recording that a folder comes back without goes to a person" {
  with_center(() => {
    move("calls", "unmounted/calls")
    _ = troubled_sweep_after(1s)
    delete("unmounted/calls/a.wav")
    on_disk(disk => disk.rename("unmounted/calls", "calls"))
    expect sweep() == "referred a" and sweep_after(2h) == ""
    delete("calls/b.wav")
    expect sweep() == "missing b"
  })
}
