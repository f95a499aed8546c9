import file_details
import server/scenarios { read_file_bytes }
import ./scenes {
  account, delete, delete_for_good, describe, dmd, on_disk, put, put_item, refused, sweep,
  sweep_after, troubled_sweep_after, try_dmd, with_center, with_two_calls,
}

with scenarios

test "an account has the call and then its dependents in order of id, and changes nothing" {
  with_center(() => {
    before = read_file_bytes("state/ledger")
    expect dmd("account a")
      == "a recording: remains\na-clip excerpt: remains\na-text excerpt: remains\n"
    expect read_file_bytes("state/ledger") == before
  })
}

test "only a recording or an unseen id has one" {
  with_center(() => {
    put_item("texts/reel.txt", "reel", ["x", "reel"])
    _ = sweep()
    expect dmd("account x") == "x recording: remains\nreel excerpt: remains\n"
    id = each("a-text", "z")
    expect try_dmd("account {id}") == refused("{id} isn't a call")
  })
}

test "what's gone has the record's last word for it" {
  with_center(() => {
    put_item("texts/note.txt", "a-note", ["a"])
    put_item("texts/taken.txt", "a-taken", ["a"])
    _ = sweep()
    for path in ["texts/note.txt", "texts/taken.txt"] { delete(path) }
    on_disk(disk => file_details.make_symlink_below(disk, "texts/taken.txt", "../cold"))
    _ = delete_for_good(["calls/a.wav"])
    put_item("texts/a.txt", "a-text", ["a"])
    _ = sweep()
    expect account("a").ends_with("a-text quarantined")
    _ = dmd("purge 1")
    _ = sweep()
    expect account("a")
      == "a deleted, a-clip erased, a-note not_found, a-taken moved_out, a-text purged"
  })
}

test "a held excerpt and a restored transcript are both in their call's account" {
  with_center(() => {
    _ = dmd("hold a-clip")
    _ = delete_for_good(["calls/a.wav"])
    put_item("texts/a.txt", "a-text", ["a"])
    _ = sweep()
    expect account("a") == "a deleted, a-clip held, a-text quarantined"
    _ = dmd("reinstate 1")
    _ = sweep()
    _ = dmd("hold a")
    expect account("a") == "a deleted, a-clip held, a-text kept"
  })
}

test "an item is kept only in spite of the calls that it was kept from, and until it's erased" {
  with_center(() => {
    put_item("texts/reel.txt", "reel", ["a", "b"])
    _ = delete_for_good(["calls/a.wav"])
    expect account("a").ends_with("reel decide")
    _ = dmd("keep reel")
    expect account("a").ends_with("reel kept") and account("b").ends_with("reel remains")
    delete("calls/b.wav")
    _ = sweep()
    _ = sweep_after(1h)
    expect account("a").ends_with("reel kept") and account("b").ends_with("reel decide")
    _ = dmd("erase reel")
    _ = sweep()
    expect account("a").ends_with("reel erased")
    put_item("texts/reel.txt", "reel", ["a", "b"])
    _ = sweep()
    expect account("a").ends_with("reel quarantined")
  })
}

test "a reinstated call is a living one again" {
  with_center(() => {
    _ = delete_for_good(["calls/a.wav"])
    put_item("calls/a.wav", "a")
    _ = sweep()
    _ = dmd("reinstate 1")
    _ = sweep()
    expect account("a") == "a remains, a-clip erased, a-text erased"
  })
}

test "a late item that only had a description is a leftover, and then isn't found" {
  with_center(() => {
    _ = delete_for_good(["calls/a.wav"])
    describe("texts/late.txt", "late", ["a-clip"])
    expect sweep() == "" and account("a").ends_with("late leftover")
    delete("texts/late.txt.lineage.json")
    expect sweep() == "" and account("a").ends_with("late not_found")
  })
}

test "an erased item remains while it has a described folder, or its words are in a living file" {
  with_center(() => {
    _ = delete_for_good(["calls/a.wav"])
    describe("texts/a.txt", "a-text", ["a"])
    if each(false, true) {
      put("texts/a.txt/1", "a clip")
    } else {
      put("texts/b.txt", "the words of a-text")
    }

    _ = troubled_sweep_after(1s)
    expect account("a") == "a deleted, a-clip erased, a-text remains"
  })
}

test "stock words in a living file count for every erased item that had them, until they're kept" {
  with_center(() => {
    for n in 0..12 {
      put("texts/n{n}", "[no speech]")
      describe("texts/n{n}", "n{n}", ["a"])
    }

    _ = delete_for_good(["calls/a.wav"])
    put("texts/b.txt", "[no speech]")
    _ = troubled_sweep_after(1s)
    expect account("a").count("remains") == 12
    _ = dmd("keep b-text")
    expect account("a").count("remains") == 0
  })
}

test "items that derive from each other go with their call, and each has one line" {
  with_two_calls(() => {
    put_item("work/a", "a", ["t1", "b"])
    put("work/b", "the words of b")
    put("work/b.lineage.json", `{"id":"b","kind":"working_copy","from":["a"]}`)
    _ = sweep()
    _ = delete_for_good(["calls/1.wav"])
    expect dmd("account c1").lines() == [
      "c1 recording: deleted",
      "a excerpt: erased",
      "b working_copy: erased",
      "t1 transcript: erased",
    ]
  })
}
