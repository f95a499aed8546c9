// Whose file a case's becomes when it's put back.
import server/scenarios { main_host, read_file, wait }
import ./scenes {
  account, delete, delete_for_good, describe, dmd, events, files_in, pending, put, put_item,
  put_transcript, refused, sweep, sweep_command, try_dmd, with_two_calls,
}

with scenarios

// The erased t1 and t2 once said `pending`, and so does texts/3.txt, which is case 1.
fn with_placeholder_mistaken(scene: fn()) {
  with_two_calls(() => {
    for n in [1, 2] { put("texts/{n}.txt", "pending") }
    _ = sweep()
    for n in [1, 2] { put_transcript(n) }
    _ = delete_for_good(["calls/1.wav", "calls/2.wav"])
    put_item("calls/3.wav", "c3")
    put("texts/3.txt", "pending")
    expect sweep() == "reappeared t1, reappeared t2, quarantined t1, quarantined t2"
    scene()
  })
}

test "a file goes back as the living item that's described at its name, and others stay erased" {
  with_placeholder_mistaken(() => {
    describe("texts/3.txt", "t3", ["c3"])
    _ = dmd("reinstate 1")
    expect sweep() == "reinstated t3"
    for n in [1, 2] { put_transcript(n) }
    expect sweep() == "reappeared t1, reappeared t2, quarantined t1, quarantined t2"
    expect files_in("texts") == "3.txt"
  })
}

test "a held call's transcript that was taken for an erased one waits, and goes back as itself" {
  with_two_calls(() => {
    put("texts/1.txt", "[no speech]")
    _ = delete_for_good(["calls/1.wav"])
    put_item("calls/3.wav", "c3")
    _ = sweep()
    _ = dmd("hold c3")
    put("texts/3.txt", "[no speech]")
    _ = sweep()
    describe("texts/3.txt", "t3", ["c3"])
    _ = sweep()
    wait(2s)
    expect dmd("{sweep_command()} --purge-after 1s") == ""
    _ = dmd("reinstate 1")
    printed = dmd(sweep_command())
    expect events(printed) == "reinstated t3" and printed.contains(`"case":1`)
    expect read_file("texts/3.txt") == "[no speech]" and account("c1") == "c1 deleted, t1 erased"
    expect sweep() == "" and pending() == ["hold c3"]
  })
}

test "with no description, it goes back as each item that it was taken for" {
  with_placeholder_mistaken(() => {
    _ = dmd("reinstate 1")
    expect sweep() == "reinstated t1, reinstated t2" and account("c1") == "c1 deleted, t1 kept"
  })
}

// What a case's name may be described as. The first three once said `pending`, and the last two
// are living items that have had other contents.
table Label | from: List<Text> | is_erased: Bool {
  c1        | []               | true
  t1        | ["c1"]           | true
  t2        | ["c2"]           | true
  t4        | ["c4"]           | true
  late      | ["c4"]           | true
  c3        | []               | false
  t3        | ["c5"]           | false
  reel      | ["c5", "c3"]     | false
  c5        | []               | false
  t5        | ["c5"]           | false
}

const watched: List<Label> = [:c1, :t1, :t2, :t4]

// Case 1 is of c1, t1 or t2, and a person has described its name and said to reinstate it.
fn with_file_returning(label: Label, scene: fn()) {
  with_two_calls(() => {
    for path in ["calls/1.wav", "texts/1.txt", "texts/2.txt"] { put(path, "pending") }
    _ = sweep()
    for n in [1, 2, 4, 5] {
      put_item("calls/{n}.wav", "c{n}")
      put_transcript(n)
    }

    _ = sweep()
    _ = delete_for_good(["calls/1.wav", "calls/2.wav", "calls/4.wav"])
    put("work/file", "pending")
    expect sweep().ends_with("quarantined c1, quarantined t1, quarantined t2")
    describe("work/file", label.name, label.from.map(id => id[..]))
    _ = dmd("reinstate 1")
    scene()
  })
}

fn expect_watch_goes_on(label: Label) {
  expect events(dmd("record")).split_text(", ").filter(event => event.starts_with("reinstated"))
    == ["reinstated {label.name}"]

  // An erased item that the case wasn't opened for gets a case of its own.
  is_back = not label.is_erased or label is :c1 | :t1 | :t2
  expect sweep() == if is_back { "" } else { "reappeared {label.name}, quarantined {label.name}" }
  expect (read_file("work/file") == "pending") == is_back
  for other in watched.filter(each => each != label) {
    put("work/restored", "the words of {other.name}")
    expect sweep() == "reappeared {other.name}, quarantined {other.name}"
  }
}

test "whatever item a file goes back under, every other erased one is still watched for" {
  set_time_limit(120s)
  label = each(Label.all)
  with_file_returning(label, () => {
    _ = sweep()
    expect_watch_goes_on(label)
  })
}

test "whatever fails, a file goes back as a living item's, and is never taken for erased again" {
  set_time_limit(120s)
  label = each(Label.c3, Label.t5)
  with_file_returning(label, () => {
    _ = simulate(() => try_dmd(sweep_command()))
    _ = sweep()
    expect not events(dmd("record")).contains("reappeared {label.name}")
    expect_watch_goes_on(label)
  })
}

test "a file waits for a description that can't be read" {
  with_file_returning(:t3, () => {
    main_host().edit_disk(disk => disk.denied = ["work/file.lineage.json"])
    expect try_dmd(sweep_command()).stdout == ""
    main_host().edit_disk(disk => disk.denied = [])
    _ = sweep()
    expect_watch_goes_on(:t3)
  })
}

test "a due item is recorded as erased only if a file that was really its own has gone" {
  with_two_calls(() => {
    has_other_file = each(false, true)
    if has_other_file { put("work/copy", "the words of t1") }
    delete("texts/1.txt.lineage.json")
    put("texts/1.txt", "the words of a note")
    _ = delete_for_good(["calls/1.wav"])
    describe("texts/1.txt", "note", ["c2"])
    _ = dmd("reinstate 1")
    expect sweep() == "reinstated note, {if has_other_file { "erased" } else { "not_found" }} t1"
    expect sweep() == "" and files_in("texts") == "1.txt 2.txt"
  })
}

test "a requested call's case can't go back as another call until the request is withdrawn" {
  with_two_calls(() => {
    _ = delete_for_good(["calls/1.wav"])
    put_item("calls/1.wav", "c1")
    expect sweep() == "reappeared c1, quarantined c1"
    _ = dmd("request c1")
    describe("calls/1.wav", "c3")
    _ = sweep()
    expect try_dmd("reinstate 1") == refused("a request names c1")
    for command in ["withdraw 1", "reinstate 1"] { _ = dmd(command) }
    expect sweep() == "reinstated c3"
  })
}
