import file_details
import server/scenarios { count_files_containing, power_loss, read_file }
import ./scenes {
  delete, describe, dmd, events, files_in, move, on_disk, pending, put, put_item, sweep,
  sweep_after, sweep_command, troubled_sweep_after, try_dmd, while_open, with_center,
  with_two_calls,
}

with scenarios

test "a deletion reaches every dependent after the grace period, and nothing else" {
  with_center(() => {
    put("texts/scratch/undescribed", "the words of a-text")
    put("texts/unrelated", "a rota")
    delete("calls/a.wav")
    expect sweep() == "missing a" and sweep_after(59m) == ""
    expect files_in("texts") == "a.txt b.txt clips/a.txt scratch/undescribed unrelated"
    expect sweep_after(1m) == "deleted a, erased a-text, erased a-clip"
    expect files_in("texts") == "b.txt unrelated" and files_in("calls") == "b.wav"
    expect read_file("calls/a.wav.lineage.json") is none
      and read_file("texts/a.txt.lineage.json") is none
    expect sweep() == "" and pending() == []
  })
}

test "the record has ids and times, and no file keeps the contents or the names" {
  with_center(() => {
    put_item("texts/ann-lee.txt", "a-note", ["a"])
    delete("calls/a.wav")
    _ = sweep()
    expect count_files_containing("words of a") == 3 and count_files_containing("ann-lee") > 0
    _ = sweep_after(1h)
    expect count_files_containing("words of a") == 0 and count_files_containing("ann-lee") == 0
    expect dmd("record").lines().map(line => line.cut(',').1 else "") == [
      `"event":"deleted","item":"a","kind":"recording","calls":["a"]}`,
      `"event":"erased","item":"a-text","kind":"excerpt","calls":["a"]}`,
      `"event":"erased","item":"a-clip","kind":"excerpt","calls":["a"]}`,
      `"event":"erased","item":"a-note","kind":"excerpt","calls":["a"]}`,
    ]
  })
}

test "an excerpt goes even though the transcript between was deleted long before" {
  with_center(() => {
    for path in ["texts/a.txt", "texts/a.txt.lineage.json", "calls/a.wav"] { delete(path) }
    expect sweep() == "missing a"
    expect sweep_after(1h) == "deleted a, not_found a-text, erased a-clip"
  })
}

test "another call's transcript stays, though it has the same words" {
  with_center(() => {
    for path in ["texts/a.txt", "texts/b.txt", "texts/whose.txt"] { put(path, "[no speech]") }
    delete("calls/a.wav")
    _ = sweep()
    expect troubled_sweep_after(1h) == "deleted a, erased a-clip"
    expect files_in("texts") == "b.txt whose.txt"
    expect pending()[0]
      == "trouble: texts/whose.txt matches both something erased and something kept"
    describe("texts/whose.txt", "b-copy", ["b"])
    expect sweep() == "erased a-text"
  })
}

test "a recording that was moved onto a dependent's name isn't removed in its place" {
  with_center(() => {
    move("calls/b.wav", "texts/a.txt")
    delete("calls/a.wav")
    expect sweep() == "missing a, referred b"
    _ = troubled_sweep_after(1h)
    expect read_file("texts/a.txt") == "the words of b"
  })
}

test "a living item of several calls isn't removed under a dependent's name" {
  with_center(() => {
    put_item("calls/c.wav", "c")
    put_item("texts/reel.txt", "reel", ["b", "c"])
    delete("calls/a.wav")
    _ = sweep()
    move("texts/reel.txt", "texts/a.txt")
    _ = troubled_sweep_after(1h)
    expect read_file("texts/a.txt") == "the words of reel"
  })
}

test "whatever fails, an erasure is finished and recorded once" {
  with_center(() => {
    delete("calls/a.wav")
    _ = sweep()
    scenarios.wait(1h, jumps: 1)
    _ = simulate(() => try_dmd(sweep_command()))
    _ = sweep_after(24h * 400)
    power_loss()
    expect files_in("texts") == "b.txt" and files_in("calls") == "b.wav"
    expect events(dmd("record")).split_text(", ").list().sorted()
      == ["deleted a", "erased a-clip", "erased a-text"]
  })
}

test "an edited, undescribed recording isn't removed under a dependent's name either" {
  with_center(() => {
    delete("calls/b.wav.lineage.json")
    put("calls/b.wav", "retagged")
    delete("calls/a.wav")
    _ = sweep()
    move("calls/b.wav", "texts/a.txt")
    _ = troubled_sweep_after(1h)
    expect read_file("texts/a.txt") == "retagged"
  })
}

test "an item that's taken away while it waits isn't recorded as erased" {
  with_center(() => {
    is_held = each(false, true)
    sources: List<Str> = if is_held { ["a"] } else { ["a", "b"] }
    put_item("texts/note.txt", "note", sources)
    delete("calls/a.wav")
    _ = sweep()
    if is_held { _ = dmd("hold note") }
    _ = sweep_after(1h)
    move("texts/note.txt", "lawyers/note.txt")
    expect sweep() == "not_found note"
  })
}

// What may be in the way of erasing the item `note`, which can have several files.
data Obstacles {
  is_held: Bool,
  is_shared: Bool,
  is_locked: Bool,        // nothing in its first file's folder can be removed
  has_edited_file: Bool,  // which has no description
  has_twin: Bool,         // a file that may be another call's transcript
}

type Slot = Int where 0 <= it <= 2

type Step =
  | write(Slot, with_description: Bool)
  | write_edited(Slot)
  | take_away(Slot)
  | release
  | approve
  | purge
  | lock

type History = [Step; 12]

const note_words = "the words of note"
const edited_words = "the words of note, edited"
const twin_words = "[no speech]"

fn path_of(slot: Slot) -> Text { "texts/{slot}/note.txt" }

fn Obstacles.describe(self, path: Str) {
  if @is_shared { describe(path, "note", ["a", "b"]) } else { describe(path, "note", ["a"]) }
}

fn set_lock(is_locked: Bool) {
  mode = if is_locked { 0x140 } else { 0x1c0 }
  on_disk(disk => file_details.set_metadata(disk, "texts/0", mode))
}

// Its call has been missing for the whole grace period.
fn with_note_due(obstacles: Obstacles, scene: fn()) {
  with_center(() => {
    put(path_of(0), note_words)
    obstacles.describe(path_of(0))
    if obstacles.has_edited_file { put("texts/draft.txt", note_words) }
    if obstacles.has_twin {
      for path in ["texts/old.txt", "texts/b.txt", "texts/whose.txt"] { put(path, twin_words) }
      obstacles.describe("texts/old.txt")
    }

    delete("calls/a.wav")
    _ = sweep()
    if obstacles.has_edited_file { put("texts/draft.txt", edited_words) }
    if obstacles.is_held { _ = dmd("hold note") }
    set_lock(obstacles.is_locked)
    scenarios.wait(1h, jumps: 1)
    scene()
  })
}

fn Obstacles.act(edit self, step: Step) {
  set_lock(false)
  match step {
    :write(slot, with_description) => {
      put(path_of(slot), note_words)
      if with_description { @describe(path_of(slot)) }
    }
    :write_edited(slot) => put(path_of(slot), edited_words)
    :take_away(slot) => delete(path_of(slot))
    :release => _ = try_dmd("release note")
    :approve => _ = try_dmd("erase note")
    :purge => _ = try_dmd("purge 1")
    :lock => @is_locked = not @is_locked
  }

  set_lock(@is_locked)
}

fn count_notes() -> Int {
  count_files_containing(note_words) + count_files_containing(twin_words)
}

test "an item that's taken away after its removal failed isn't recorded as erased" {
  with_center(() => {
    move("texts/a.txt", path_of(0))
    delete("calls/a.wav")
    _ = sweep()
    set_lock(true)
    expect troubled_sweep_after(1h) == "deleted a, erased a-clip"
    set_lock(false)
    move(path_of(0), "lawyers/a.txt")
    expect sweep() == "not_found a-text"
  })
}

test "an item is recorded as erased only if the program has removed a file of it" (
  given: Obstacles,
  history: History,
) {
  set_time_limit(120s)
  with_note_due(given, () => {
    var obstacles = given, has_removed = false
    for step in history {
      obstacles.act(step)
      before = count_notes()
      printed = events(try_dmd(sweep_command()).stdout)
      has_removed = has_removed or count_notes() < before
      expect has_removed or not printed.contains("erased note")
    }
  })
}

test "once an erasure has begun, whatever comes back is reported and kept for a person" (
  given: Obstacles,
  history: History,
) {
  set_time_limit(120s)
  with_note_due(given, () => {
    var obstacles = given, has_begun = false
    for step in history {
      had_file = [0, 1, 2].map(slot => read_file(path_of(slot)) is not none)
      obstacles.act(step)
      before = count_notes()
      printed = events(try_dmd(sweep_command()).stdout)
      is_known = step is :write(_, _) or given.has_edited_file
      if has_begun and is_known and step is :write(slot, _) | :write_edited(slot) {
        if not had_file[slot] and not obstacles.is_locked {
          expect printed.contains("reappeared note") and printed.contains("quarantined note")
          expect read_file(path_of(slot)) is none and count_notes() == before
        }
      }

      has_begun = has_begun or count_notes() < before or printed.contains("quarantined note")
    }
  })
}

test "a due file that's open for writing is trouble, and goes once it's closed" {
  with_two_calls(() => {
    while_open("texts/1.txt", () => {
      delete("calls/1.wav")
      _ = sweep()
      expect troubled_sweep_after(1h) == "deleted c1"
      expect pending() == [
        "trouble: texts/1.txt has to go, but it's still being written",
        "due t1: it's waiting to be erased",
        "  seen at texts/1.txt",
      ]
    })

    expect sweep() == "erased t1"
  })
}
