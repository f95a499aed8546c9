import server/scenarios { read_file }
import ./scenes {
  delete, describe, dmd, events, files_in, on_disk, pending, put, put_item, sweep, sweep_after,
  troubled_sweep_after, with_center,
}

with scenarios

const trouble = "trouble: texts/work is described, but it's a folder"

fn put_clips() {
  for name in ["1", "2"] { put("texts/work/{name}", "a clip") }
}

fn remove_clips() { on_disk(disk => disk.remove_tree("texts/work")) }

test "a described folder is trouble, and keeps its item due until it has gone" {
  with_center(() => {
    put_clips()
    describe("texts/work", "a-work", ["a"])
    expect troubled_sweep_after(1s) == "" and pending() == [trouble]
    delete("calls/a.wav")
    expect troubled_sweep_after(1s) == "missing a"
    expect troubled_sweep_after(1h) == "deleted a, erased a-text, erased a-clip"
    expect files_in("texts") == "b.txt work/1 work/2" and not dmd("record").contains("a-work")
    expect pending() == [trouble, "due a-work: it's waiting to be erased", "  seen at texts/work"]
    remove_clips()
    expect sweep() == "not_found a-work"
  })
}

test "a case of the item isn't recorded as not found either" {
  with_center(() => {
    delete("calls/a.wav")
    _ = sweep()
    _ = sweep_after(1h)
    put_item("texts/work", "a-text", ["a"])
    _ = sweep()
    delete("texts/.dmd/quarantine/1")
    put_clips()
    _ = dmd("purge 1")
    expect troubled_sweep_after(1s) == "" and pending()[0] == trouble
    remove_clips()
    expect sweep() == "not_found a-text" and read_file("texts/work.lineage.json") is none
  })
}

test "a described folder of several calls is referred, like a file" {
  with_center(() => {
    put_clips()
    describe("texts/work", "reel", ["a", "b"])
    delete("calls/a.wav")
    _ = troubled_sweep_after(1s)
    expect troubled_sweep_after(1h) == "deleted a, referred reel, erased a-text, erased a-clip"
    expect events(dmd("erase reel")) == "approved reel" and troubled_sweep_after(1s) == ""
  })
}
