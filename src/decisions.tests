import sim
import tasks
import server/scenarios { power_loss, read_file, wait }
import ./scenes {
  delete, describe, dmd, events, files_in, move, pending, put, put_item, refused, sweep,
  sweep_after, troubled_sweep_after, try_dmd, with_center, with_two_calls,
}

with scenarios

test "a hold keeps an item and what derives from it, until it's released" {
  with_center(() => {
    put_item("texts/note.txt", "a-note", ["a"])
    expect events(dmd("hold a-text")) == "held a-text" and dmd("hold a-text") == ""
    power_loss()
    delete("calls/a.wav")
    expect sweep() == "missing a" and sweep_after(1h) == "deleted a, erased a-note"
    expect files_in("texts") == "a.txt b.txt clips/a.txt"
    expect pending().has("due a-clip: it's kept by a hold")
    expect try_dmd("release a-clip") == refused("there's no hold on a-clip")
    expect dmd("release a-text").contains(`"user":0`)
    expect sweep() == "erased a-text, erased a-clip"
  })
}

test "the deletion of a held recording doesn't become final" {
  with_center(() => {
    _ = dmd("hold a")
    delete("calls/a.wav")
    expect sweep() == "missing a" and sweep_after(2h) == ""
    _ = dmd("release a")
    expect sweep() == "deleted a, erased a-text, erased a-clip"
  })
}

test "an item can be held before it's seen" {
  with_center(() => {
    delete("calls/a.wav")
    _ = sweep()
    put_item("texts/note.txt", "a-note", ["a"])
    expect try_dmd("hold a-note").stderr
      == "dmd: no item a-note has been seen, so check its spelling\n"
    _ = sweep_after(1h)
    expect files_in("texts") == "b.txt note.txt"
  })
}

test "a held file stays when it's moved onto the name of one that's due" {
  with_center(() => {
    _ = dmd("hold b")
    move("texts/b.txt", "texts/a.txt")
    delete("calls/a.wav")
    _ = sweep()
    _ = troubled_sweep_after(1h)
    expect files_in("texts") == "a.txt"
  })
}

test "holds that race with a sweep are all kept, and nothing is removed once it's held" {
  with_center(() => {
    delete("calls/a.wav")
    _ = sweep()
    wait(1h, jumps: 1)
    (_, when_held, _) = simulate(
      only: [],
      () => tasks.all(
        () => sweep(),
        () => {
          wait(10ms * Sim.below(10))
          _ = dmd("hold a-text")
          files_in("texts")
        },
        () => dmd("hold b"),
      ),
    )

    _ = sweep()
    expect files_in("texts") == when_held
    expect pending().has("hold a-text") and pending().has("hold b")
  })
}

fn with_reel_due(scene: fn()) {
  with_center(() => {
    put_item("texts/reel.txt", "reel", ["a-clip", "b"])
    delete("calls/a.wav")
    _ = sweep()
    expect sweep_after(1h) == "deleted a, referred reel, erased a-text, erased a-clip"
    scene()
  })
}

test "what derives from several calls waits for a person" {
  with_reel_due(() => {
    expect sweep_after(24h * 365) == ""
    expect pending()
      == ["decide reel: it derives from several calls: a b", "  seen at texts/reel.txt"]
    delete("calls/b.wav")
    expect sweep() == "missing b" and sweep_after(1h) == "deleted b, erased b-text"
    expect events(dmd("erase reel")) == "approved reel"
    expect sweep() == "erased reel" and files_in("texts") == ""
  })
}

test "what a person keeps is referred again when another of its calls is deleted" {
  with_reel_due(() => {
    expect events(dmd("keep reel")) == "kept reel" and sweep() == "" and pending() == []
    delete("calls/b.wav")
    expect sweep() == "missing b" and sweep_after(1h) == "deleted b, referred reel, erased b-text"
  })
}

test "a hold on the other call outranks a person's approval" {
  with_reel_due(() => {
    _ = dmd("erase reel")
    _ = dmd("hold b")
    expect sweep() == "" and files_in("texts") == "b.txt reel.txt"
    expect try_dmd("erase reel") == refused("reel is covered by a hold")
  })
}

test "a person says whether an undescribed copy was a move" {
  with_center(() => {
    put("texts/copy.wav", "the words of a")
    _ = sweep()
    delete("calls/a.wav")
    expect sweep() == "referred a"
    if each(false, true) {
      _ = dmd("erase a")
      expect sweep() == "erased a, erased a-text, erased a-clip" and files_in("texts") == "b.txt"
    } else {
      _ = dmd("keep a")
      expect sweep() == "" and sweep_after(2h) == "" and pending() == []
      delete("texts/copy.wav")
      expect sweep() == "missing a"
    }
  })
}

test "only an open question can be decided" {
  with_center(() => {
    command = each("erase", "keep")
    expect try_dmd("{command} a") == refused("a isn't waiting for a decision")
    expect try_dmd("{command} a-text") == refused("a-text isn't waiting for a decision")
    expect try_dmd("{command} z") == refused("no item z has been seen")
  })
}

test "retiring a folder lets erasure go on, and sets none off" {
  with_center(() => {
    put_item("old/c.wav", "c")
    put_item("texts/c.txt", "c-text", ["c"])
    _ = dmd("enroll old")
    _ = dmd("sweep calls texts old")
    move("calls/a.wav", "old/a.wav")
    expect troubled_sweep_after(1s) == ""
    id = "{dmd("status").lines()[2].cut(':').0.trim_prefix("folder ")}"
    expect events(dmd("retire {id}")) == "referred c"
    expect sweep() == "referred a" and sweep_after(2h) == ""
    expect try_dmd("sweep calls texts old").stderr == "dmd: erasure is paused: old isn't enrolled\n"
    delete("calls/b.wav")
    expect sweep() == "missing b" and sweep_after(1h) == "deleted b, erased b-text"
  })
}

test "a folder that isn't enrolled can't be retired" {
  with_two_calls(() => {
    expect try_dmd("retire nowhere") == refused("no enrolled folder has the id nowhere")
    expect dmd("record") == ""
  })
}

test "retiring a folder ends the trouble and the leftovers that were in it" {
  with_center(() => {
    delete("calls/a.wav")
    _ = sweep()
    _ = sweep_after(1h)
    put("texts/b.txt", "the words of a-text")
    describe("texts/clips", "b-work", ["b"])
    describe("texts/a.txt", "a-text", ["a"])
    expect troubled_sweep_after(1s) == "reappeared a-text" and pending().size == 4
    _ = dmd("retire {dmd("status").lines()[1].cut(':').0.trim_prefix("folder ")}")
    expect not pending().any(line => line.starts_with("leftover "))
    expect dmd("sweep calls") == "" and pending() == []
  })
}

// Nothing describes c.
fn with_unseen_call(scene: fn()) {
  with_center(() => {
    put_item("texts/c.txt", "c-text", ["c"])
    put_item("texts/reel.txt", "reel", ["c-text", "b"])
    expect sweep() == "" and sweep_after(1h) == ""
    scene()
  })
}

const unseen_c = "unseen c: files derive from it, but nothing describes it"

test "a call that was never seen is shown, and a person can erase it" {
  with_unseen_call(() => {
    expect pending() == [unseen_c]
    expect try_dmd("erase d") == refused("no item d has been seen")
    printed = dmd("erase c")
    expect events(printed) == "deleted c, referred reel" and printed.contains(`"user":0`)
    expect sweep() == "erased c-text"
    expect files_in("texts") == "a.txt b.txt clips/a.txt reel.txt"
    expect pending()
      == ["decide reel: it derives from several calls: b c", "  seen at texts/reel.txt"]
    put_item("calls/c.wav", "c")
    expect sweep() == "reappeared c, quarantined c"
  })
}

test "holds protect what derives from a call that was never seen" {
  with_unseen_call(() => {
    expect try_dmd("hold c").exit_code == 0
    expect try_dmd("erase c") == refused("c is covered by a hold") and sweep() == ""
    _ = dmd("release c")
    _ = dmd("hold c-text")
    _ = dmd("erase c")
    expect sweep() == "" and files_in("texts").contains("c.txt")
    _ = dmd("release c-text")
    expect sweep() == "erased c-text"
  })
}

test "whatever is described as an erased, unseen call is quarantined, and undoes no decision" {
  with_unseen_call(() => {
    _ = dmd("hold c-text")
    _ = dmd("erase c")
    if each(false, true) { _ = sweep() }
    for _ in 0..2 {
      sources: List<Str> = if each(false, true) { ["b"] } else { [] }
      put_item("calls/c", "c", sources)
      expect sweep() == "reappeared c, quarantined c"
    }

    put_item("calls/c", "c", ["b"])
    put_item("texts/late.txt", "late", ["c"])
    _ = dmd("release c-text")
    expect sweep()
      == "reappeared c, reappeared late, quarantined c, quarantined late, erased c-text"
    expect pending()[0] == "decide reel: it derives from several calls: b c"
  })
}

test "an erased, unseen call that turns out to derive from a held one is held too" {
  with_unseen_call(() => {
    _ = dmd("hold a")
    _ = dmd("erase c")
    put_item("texts/c", "c", ["a"])
    expect sweep() == "reappeared c" and files_in("texts").contains(" c c.txt ")
  })
}

test "reinstating an erased, unseen call calls off what was still due" {
  with_unseen_call(() => {
    _ = dmd("erase c")
    put_item("calls/c.wav", "c")
    _ = sweep()
    _ = dmd("reinstate 1")
    expect sweep() == "reinstated c" and sweep() == "" and pending() == []
    expect files_in("calls") == "a.wav b.wav c.wav"
  })
}

test "a call is shown as unseen only while a file derives from it, in quarantine or not" {
  with_unseen_call(() => {
    for path in ["texts/c.txt", "texts/reel.txt", "calls/a.wav"] { delete(path) }
    expect sweep() == "missing a" and not pending().has(unseen_c)
    _ = sweep_after(1h)
    put_item("texts/late.txt", "late", ["a", "c"])
    expect sweep() == "reappeared late, quarantined late" and pending().has(unseen_c)
    _ = dmd("purge 1")
    expect sweep() == "purged late" and pending() == []
    expect events(dmd("erase c")) == "deleted c"
  })
}

// Only b and the numbered items are described. An item may name itself, or a later one.
type Source = b | x | y | item0 | item1 | item2 | item3
type Sources = List<Source> where 1 <= it.size <= 3
data Derived { from: Sources, has_file: Bool }
type Lineage = List<Derived> where it.size <= 4

// The ids that an item leads back to, and that aren't items of the lineage.
fn origins_of(lineage: Lineage, id: Str, depth: Int = 4) -> List<Text> {
  number = id.strip_prefix("item")?.to_int() else return ["{id}"]
  item = lineage.get(number) else return ["{id}"]
  if depth == 0 { return [] }
  item.from.flat_map(source => origins_of(lineage, source.name, depth - 1))
}

fn ids_shown_as(word: Str) -> List<Text> {
  pending().filter_map(line => line.strip_prefix("{word} ").map(rest => "{rest.cut(':').0}"))
}

test "every file that derives from a call can be erased by following the status" (
  lineage: Lineage,
) {
  set_time_limit(120s)
  with_center(() => {
    var unseen = Set<Text>()
    for at, item in lineage {
      describe("texts/item{at}", "item{at}", item.from.map(source => source.name))
      if not item.has_file { continue }
      put("texts/item{at}", "the words of item{at}")
      unseen.extend(origins_of(lineage, "item{at}").filter(id => id != "b"))
    }

    expect sweep() == "" and sweep_after(1h) == ""
    expect ids_shown_as("unseen").sorted() == unseen.keys().sorted()

    delete("calls/b.wav")
    _ = sweep()
    for id in unseen { _ = dmd("erase {id}") }
    _ = sweep_after(1h)
    for id in ids_shown_as("decide") { _ = dmd("erase {id}") }
    _ = sweep()
    var leftovers = List<Text>()
    for at, item in lineage {
      calls = origins_of(lineage, "item{at}")
      expect (read_file("texts/item{at}") is not none) == (item.has_file and calls.is_empty())
      is_erased = calls.any(call => call == "b" or unseen.has(call))
      if is_erased and not item.has_file { leftovers.push("item{at}") }
    }

    expect ids_shown_as("leftover").sorted() == leftovers
    for id in leftovers { delete("texts/{id}.lineage.json") }
    expect sweep() == "" and pending() == []
  })
}
