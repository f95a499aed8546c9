import server/scenarios { main_host, read_file }
import ./scenes {
  delete, delete_for_good, describe, dmd, events, files_in, move, overwrite, pending, put, refused,
  sweep, sweep_after, sweep_command, troubled_sweep_after, try_dmd, while_open, with_center,
}

with scenarios

const erased_words = "the words of a-text"

fn with_first_call_erased(scene: fn()) {
  with_center(() => {
    _ = delete_for_good(["calls/a.wav"])
    scene()
  })
}

fn with_words_restored(scene: fn()) {
  with_first_call_erased(() => {
    is_in_place = each(false, true)
    if is_in_place {
      overwrite("texts/b.txt", erased_words)
    } else {
      put("texts/b.txt", erased_words)
    }

    expect troubled_sweep_after(1s) == "reappeared a-text" and troubled_sweep_after(1h) == ""
    expect pending()
      == ["trouble: texts/b.txt is described as b-text, but has the erased contents of a-text"]
    scene()
  })
}

test "erased words under a living item's description are trouble until a person keeps them" {
  with_words_restored(() => {
    expect try_dmd("keep a-text") == refused("a-text isn't waiting for a decision")
    expect events(dmd("keep b-text")) == "kept b-text" and pending() == []
    expect sweep() == "" and read_file("texts/b.txt") == erased_words
    expect events(dmd("record")).ends_with("erased a-clip, reappeared a-text, kept b-text")
  })
}

test "or until they go" {
  with_words_restored(() => {
    if each(false, true) { put("texts/b.txt", "corrected") } else { delete("texts/b.txt") }
    expect sweep() == "" and pending() == []
    expect try_dmd("keep b-text") == refused("b-text isn't waiting for a decision")
  })
}

test "they don't pause erasure, or save another copy from quarantine" {
  with_words_restored(() => {
    put("texts/copy", erased_words)
    delete("calls/b.wav")
    expect troubled_sweep_after(1s) == "missing b, reappeared a-text, quarantined a-text"
    expect sweep_after(1h) == "deleted b, erased b-text" and files_in("texts") == ""
  })
}

test "a new item's first contents are taken at its description's word" {
  with_first_call_erased(() => {
    for path in ["texts/c.txt", "texts/d.txt"] {
      put(path, erased_words)
      describe(path, "b-note", ["b"])
    }

    expect sweep() == "" and sweep() == "" and pending() == []
  })
}

test "stock words are reported once for each erased item, however many files get them" {
  with_center(() => {
    ids = List.filled_by(12, n => "n{n.zero_pad(2)}")
    for id in ids {
      put("texts/{id}", "[no speech]")
      describe("texts/{id}", id, ["a"])
    }

    delete("calls/a.wav")
    _ = sweep()
    _ = sweep_after(1h)
    for path in ["calls/b.wav", "texts/b.txt"] { put(path, "[no speech]") }
    expect troubled_sweep_after(1s) == ids.map(id => "reappeared {id}").join(", ")
    expect pending().size == 2 and pending()[1].ends_with("of {ids[..10].join(" or ")}")
  })
}

test "they're reported once though a pass can't read the description beside them" {
  with_first_call_erased(() => {
    put("texts/b.txt", erased_words)
    if each(false, true) { _ = troubled_sweep_after(1s) }
    main_host().edit_disk(disk => disk.denied = ["texts/b.txt.lineage.json"])
    _ = troubled_sweep_after(1s)
    main_host().edit_disk(disk => disk.denied = [])
    expect troubled_sweep_after(1s) == "" and read_file("texts/b.txt") == erased_words
    expect events(dmd("record")).ends_with("erased a-clip, reappeared a-text")
  })
}

table Words | text: Str {
  empty     | ""
  own       | "the words of b-text"
  corrected | "corrected"
  erased    | "the words of a-text"
  clip      | "the words of a-clip"
}

type Step = write(Words) | begin_writing(Words) | keep | hold | look_away
type History = [Step; 10]

test "whatever a living file is given, erased words in it are reported once, and shown until kept" (
  early: Words,
  history: History,
) {
  set_time_limit(120s)
  with_center(() => {
    put("texts/b.txt", early.text)
    delete("calls/a.wav")
    _ = sweep()
    _ = sweep_after(1h)

    var words = early, accepted = Set.of([early]), is_shown = false
    for step in history {
      if step is :write(next) | :begin_writing(next) and next != words {
        overwrite("texts/b.txt", next.text)
        (words, is_shown) = (next, false)
      }

      var printed = ""
      match step {
        :write(_) => printed = try_dmd(sweep_command()).stdout
        :begin_writing(_) =>
          while_open("texts/b.txt", () => { printed = try_dmd(sweep_command()).stdout })
        :keep => {
          expect (try_dmd("keep b-text").exit_code == 0) == is_shown
          if is_shown { _ = accepted.add(words) }
          is_shown = false
        }
        :hold => _ = dmd("hold b")
        :look_away => printed = try_dmd("sweep calls").stdout
      }

      if step is :write(_)
          and not is_shown
          and not accepted.has(words)
          and words is :erased | :clip {
        expect events(printed) == "reappeared {words.text.trim_prefix("the words of ")}"
        is_shown = true
      } else {
        expect printed == ""
      }

      expect pending().count(line => line.starts_with("trouble: texts/b.txt "))
        == (if is_shown { 1 } else { 0 })
      expect read_file("texts/b.txt") == words.text
    }
  })
}

test "words that are restored while a case keeps their item due are reported too" {
  with_center(() => {
    delete("texts/a.txt.lineage.json")
    put("texts/a.txt", "something new")
    delete("calls/a.wav")
    _ = sweep()
    expect sweep_after(1h) == "deleted a, quarantined a-text, erased a-clip"
    put("texts/b.txt", each(erased_words, "something new"))
    expect troubled_sweep_after(1s) == "reappeared a-text"
  })
}

test "words that were renamed onto a living name are reported once they're erased" {
  with_center(() => {
    move("texts/a.txt", "texts/b.txt")
    delete("calls/a.wav")
    _ = sweep()
    expect sweep_after(1h) == "deleted a, not_found a-text, erased a-clip"
    expect troubled_sweep_after(1s) == "reappeared a-text"
  })
}

test "whatever fails, an erased recording that's restored over a living one is recorded once" {
  set_time_limit(120s)
  with_first_call_erased(() => {
    put("calls/b.wav", "the words of a")
    if each(false, true) { _ = troubled_sweep_after(1s) }
    _ = simulate(() => try_dmd(sweep_command()))
    _ = troubled_sweep_after(1s)
    expect events(dmd("record")).ends_with("erased a-clip, reappeared a")
  })
}
