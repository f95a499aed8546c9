import server/scenarios { count_files_containing, read_file, read_file_bytes, wait }
import ./scenes {
  back_up, swap_in, delete, describe, dmd, files_in, move, overwrite, pending, put, put_item, sweep,
  sweep_after, sweep_command, troubled_sweep_after, try_dmd, with_center,
}

with scenarios

const conflict = "trouble: texts/a.txt matches both something erased and something kept"

// The call a is deleted, and the transcript of b has the name of a's.
fn with_name_taken(scene: fn()) {
  with_center(() => {
    delete("calls/a.wav")
    _ = sweep()
    move("texts/b.txt", "texts/a.txt")
    if each(false, true) { expect sweep() == "" }
    expect troubled_sweep_after(1h) == "deleted a, erased a-clip" and troubled_sweep_after(1h) == ""
    expect read_file("texts/a.txt") == "the words of b-text" and pending()[0] == conflict
    scene()
  })
}

test "a living transcript under a due name stays until it's moved" {
  with_name_taken(() => {
    name = each("b.txt", "undescribed.txt")
    move("texts/a.txt", "texts/{name}")
    expect sweep() == "not_found a-text" and pending() == [] and files_in("texts") == name
  })
}

test "or until it's described, or deleted" {
  with_name_taken(() => {
    if each(false, true) { describe("texts/a.txt", "b-text", ["b"]) } else { delete("texts/a.txt") }
    expect sweep() == "not_found a-text" and pending() == []
  })
}

test "it goes when its own call does" {
  with_name_taken(() => {
    delete("calls/b.wav")
    expect troubled_sweep_after(1s) == "missing b"
    expect sweep_after(1h) == "deleted b, erased a-text, not_found b-text"
    expect files_in("texts") == ""
  })
}

test "a scratch file that's described anew goes with its new call" {
  with_center(() => {
    put_item("texts/w", "b-work", ["b"])
    _ = sweep()
    if each(true, false) { overwrite("texts/w", "new text") }
    describe("texts/w", "a-work", ["a"])
    _ = sweep()
    delete("calls/a.wav")
    _ = sweep()
    expect sweep_after(1h) == "deleted a, erased a-text, erased a-clip, erased a-work"
    expect files_in("texts") == "b.txt" and pending() == []
  })
}

test "the words of a living transcript that has gone don't protect another file" {
  with_center(() => {
    put("texts/a.txt", "the words of b-text")
    for path in ["texts/b.txt", "calls/a.wav"] { delete(path) }
    _ = sweep()
    expect sweep_after(1h) == "deleted a, erased a-text, erased a-clip"
  })
}

test "it stays though a copy has taken its place" {
  with_center(() => {
    delete("calls/a.wav")
    _ = sweep()
    move("texts/b.txt", "texts/a.txt")
    put("texts/b.txt", "the words of b-text")
    expect troubled_sweep_after(1h) == "deleted a, erased a-clip" and pending()[0] == conflict
  })
}

test "a file that's renamed back during an outage isn't kept for the item that it passed through" {
  with_center(() => {
    move("texts/a.txt", "texts/b.txt")
    _ = sweep()
    move("texts/b.txt", "texts/a.txt")
    _ = try_dmd("sweep texts")
    _ = sweep()
    delete("calls/a.wav")
    _ = sweep()
    expect sweep_after(1h) == "deleted a, erased a-text, erased a-clip"
  })
}

test "the files that a restore replaces don't pile up in the ledger" {
  with_center(() => {
    before = read_file_bytes("state/ledger")?.size else panic("it was saved")
    for _ in 0..10 {
      swap_in(back_up("texts"), "texts")
      expect sweep() == ""
    }

    // Its inode numbers may have got longer, but it hasn't gained a single fingerprint.
    expect read_file_bytes("state/ledger")?.size is some(after) and after < before + 32
  })
}

// The first four have descriptions, and `outside` isn't watched.
table Name | path: Str {
  own      | "texts/b.txt"
  living   | "texts/c.txt"
  due      | "texts/a.txt"
  erased   | "texts/late.txt"
  loose    | "calls/loose"
  outside  | "elsewhere/b.txt"
}

type Step = rename(Name) | rewrite_own | make_copy | sweep | sweep_without_calls | wait
type History = [Step; 10]

test "whatever names a living item's file takes, it stays, and goes only with its own call" (
  has_same_words: Bool,
  history: History,
) {
  set_time_limit(120s)
  with_center(() => {
    words = "the words of b-text"
    put_item("calls/c.wav", "c")
    put_item(Name.living.path, "c-text", ["c"])
    describe(Name.erased.path, "late", ["x"])
    if has_same_words { put(Name.due.path, words) }
    delete("calls/a.wav")
    _ = sweep()
    _ = dmd("erase x")

    var at = Name.own
    for step in history {
      match step {
        :rename(name) => {
          if name != at { move(at.path, name.path) }
          at = name
        }
        :rewrite_own => if at is not :own { put(Name.own.path, "a later version") }
        :make_copy => put("texts/copy", words)
        :sweep => _ = try_dmd(sweep_command())
        :sweep_without_calls => _ = try_dmd("sweep texts --grace 1h")
        :wait => wait(1h, jumps: 1)
      }

      expect read_file(at.path) == words
    }

    if at is not :own { move(at.path, Name.own.path) }
    delete("texts/copy")
    _ = sweep_after(1h)
    expect read_file(Name.due.path) is none and read_file(Name.own.path) == words
    delete("calls/b.wav")
    _ = sweep()
    _ = sweep_after(1h)
    expect count_files_containing(words) == 0
  })
}
