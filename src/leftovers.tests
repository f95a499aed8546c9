import server/scenarios
import ./scenes {
  delete, delete_for_good, describe, dmd, on_disk, pending, put, put_item, sweep,
  troubled_sweep_after, with_center,
}

with scenarios

fn shown(id: Str, paths: [Str]) -> List<Text> {
  ["leftover {id}: its description is still there"]
    + paths.map(path => "  seen at {path}.lineage.json")
}

test "the description of an item that was taken away while it waited is shown until it goes" {
  with_center(() => {
    is_held = each(true, false)
    sources: List<Str> = if is_held { ["a-text"] } else { ["a", "b"] }
    put_item("texts/smith.txt", "e", sources)
    _ = sweep()
    if is_held { _ = dmd("hold e") }
    _ = delete_for_good(["calls/a.wav"])
    delete("texts/smith.txt")
    expect sweep() == "not_found e"
    if is_held { _ = dmd("release e") }
    expect sweep() == "" and pending() == shown("e", ["texts/smith.txt"])
    delete("texts/smith.txt.lineage.json")
    expect sweep() == "" and pending() == [] and not dmd("record").contains("smith")
  })
}

test "so is each one that's restored alone, unless it waits for a case" {
  with_center(() => {
    _ = delete_for_good(["calls/a.wav"])
    for path in ["texts/1", "texts/2"] { describe(path, "a-text", ["a"]) }
    expect sweep() == "" and pending() == shown("a-text", ["texts/1", "texts/2"])
    put("texts/1", "a slow job's output")
    expect sweep() == "reappeared a-text, quarantined a-text"
    expect pending()[..3] == shown("a-text", ["texts/2"]) + ["case 1: a-text is in quarantine"]
    _ = dmd("purge 1")
    expect sweep() == "purged a-text" and pending() == shown("a-text", ["texts/2"])
  })
}

test "one is still shown while its folder is away" {
  with_center(() => {
    _ = delete_for_good(["calls/a.wav"])
    describe("calls/a.wav", "a")
    _ = sweep()
    on_disk(disk => disk.rename("calls", "unmounted"))
    _ = troubled_sweep_after(1s)
    expect pending().last_items(2) == shown("a", ["calls/a.wav"])
  })
}
