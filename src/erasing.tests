import server/scenarios { count_files_containing, power_loss, read_file }
import ./scenes {
  delete, describe, dmd, events, files_in, move, pending, put, put_item, sweep, sweep_after,
  sweep_command, troubled_sweep_after, try_dmd, with_center,
}

with scenarios

test "a deletion reaches every dependent after the grace period, and nothing else" {
  with_center(() => {
    put("texts/scratch/undescribed", "the words of a-text")
    put("texts/unrelated", "a rota")
    delete("calls/a.wav")
    expect sweep() == "missing a" and sweep_after(59m) == ""
    expect files_in("texts") == "a.txt b.txt clips/a.txt scratch/undescribed unrelated"
    expect sweep_after(1m) == "deleted a, erased a-text, erased a-clip"
    expect files_in("texts") == "b.txt unrelated" and files_in("calls") == "b.wav"
    expect read_file("calls/a.wav.lineage.json") is none
      and read_file("texts/a.txt.lineage.json") is none
    expect sweep() == "" and pending() == []
  })
}

test "the record has ids and times, and no file keeps the contents or the names" {
  with_center(() => {
    put_item("texts/ann-lee.txt", "a-note", ["a"])
    delete("calls/a.wav")
    _ = sweep()
    expect count_files_containing("words of a") == 3 and count_files_containing("ann-lee") > 0
    _ = sweep_after(1h)
    expect count_files_containing("words of a") == 0 and count_files_containing("ann-lee") == 0
    expect dmd("record").lines().map(line => line.cut(',').1 else "") == [
      `"event":"deleted","item":"a","kind":"recording","calls":["a"]}`,
      `"event":"erased","item":"a-text","kind":"excerpt","calls":["a"]}`,
      `"event":"erased","item":"a-clip","kind":"excerpt","calls":["a"]}`,
      `"event":"erased","item":"a-note","kind":"excerpt","calls":["a"]}`,
    ]
  })
}

test "an excerpt goes even though the transcript between was deleted long before" {
  with_center(() => {
    for path in ["texts/a.txt", "texts/a.txt.lineage.json", "calls/a.wav"] { delete(path) }
    expect sweep() == "missing a"
    expect sweep_after(1h) == "deleted a, not_found a-text, erased a-clip"
  })
}

test "another call's transcript stays, though it has the same words" {
  with_center(() => {
    for path in ["texts/a.txt", "texts/b.txt", "texts/whose.txt"] { put(path, "[no speech]") }
    delete("calls/a.wav")
    _ = sweep()
    expect troubled_sweep_after(1h) == "deleted a, erased a-clip"
    expect files_in("texts") == "b.txt whose.txt"
    expect pending()[0]
      == "trouble: texts/whose.txt matches both something erased and something kept"
    describe("texts/whose.txt", "b-copy", ["b"])
    expect sweep() == "erased a-text"
  })
}

test "a recording that was moved onto a dependent's name isn't removed in its place" {
  with_center(() => {
    move("calls/b.wav", "texts/a.txt")
    delete("calls/a.wav")
    expect sweep() == "missing a, referred b"
    _ = troubled_sweep_after(1h)
    expect read_file("texts/a.txt") == "the words of b"
  })
}

test "a living item of several calls isn't removed under a dependent's name" {
  with_center(() => {
    put_item("calls/c.wav", "c")
    put_item("texts/reel.txt", "reel", ["b", "c"])
    delete("calls/a.wav")
    _ = sweep()
    move("texts/reel.txt", "texts/a.txt")
    _ = troubled_sweep_after(1h)
    expect read_file("texts/a.txt") == "the words of reel"
  })
}

test "whatever fails, an erasure is finished and recorded once" {
  with_center(() => {
    delete("calls/a.wav")
    _ = sweep()
    scenarios.wait(1h, jumps: 1)
    _ = simulate(() => try_dmd(sweep_command))
    _ = sweep_after(24h * 400)
    power_loss()
    expect files_in("texts") == "b.txt" and files_in("calls") == "b.wav"
    expect events(dmd("record")).split_text(", ").list().sorted()
      == ["deleted a", "erased a-clip", "erased a-text"]
  })
}

test "an edited, undescribed recording isn't removed under a dependent's name either" {
  with_center(() => {
    delete("calls/b.wav.lineage.json")
    put("calls/b.wav", "retagged")
    delete("calls/a.wav")
    _ = sweep()
    move("calls/b.wav", "texts/a.txt")
    _ = troubled_sweep_after(1h)
    expect read_file("texts/a.txt") == "retagged"
  })
}

test "an item that's taken away while it waits isn't recorded as erased" {
  with_center(() => {
    is_held = each(false, true)
    sources: List<Str> = if is_held { ["a"] } else { ["a", "b"] }
    put_item("texts/note.txt", "note", sources)
    if is_held { _ = dmd("hold note") }
    delete("calls/a.wav")
    _ = sweep()
    _ = sweep_after(1h)
    move("texts/note.txt", "lawyers/note.txt")
    expect sweep() == "not_found note"
  })
}
