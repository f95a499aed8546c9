import server/scenarios { count_files_containing, power_loss, read_file }
import ./scenes {
  Backup, back_up, delete, delete_for_good, describe, dmd, events, files_in, move, on_disk, pending,
  put, put_item, refused, sweep, sweep_after, sweep_command, troubled_sweep_after, try_dmd, unpack,
  with_center,
}

with scenarios

// The call a is erased, and so is a-text, which had two versions.
fn with_versions_erased(scene: fn()) {
  with_center(() => {
    put("texts/a.txt", "a corrected transcript")
    expect delete_for_good(["calls/a.wav"]) == "deleted a, erased a-text, erased a-clip"
    scene()
  })
}

test "a restore is quarantined, and purged only when a person says so" {
  with_versions_erased(() => {
    put_item("calls/a.wav", "a")
    expect sweep() == "reappeared a, quarantined a" and sweep_after(24h * 365) == ""
    expect files_in("calls") == "b.wav" and read_file("calls/.dmd/quarantine/1") == "the words of a"
    expect pending() == [
      "case 1: a is in quarantine",
      "  found at calls/a.wav",
      "  kept at calls/.dmd/quarantine/1",
    ]
    _ = dmd("purge 1")
    expect sweep() == "purged a" and pending() == []
    expect count_files_containing("words of a") == 0
      and read_file("calls/a.wav.lineage.json") is none
    expect try_dmd("purge 1") == refused("case 1 isn't in quarantine")
  })
}

test "an old version is caught under any name, without its description, each time that it comes" {
  with_versions_erased(() => {
    for _ in 0..2 {
      put("calls/restored/0001", "the words of a-text")
      expect sweep() == "reappeared a-text, quarantined a-text" and files_in("calls") == "b.wav"
    }
  })
}

test "a slow job's output is caught, whichever of its two files comes first" {
  with_versions_erased(() => {
    is_described_first = each(false, true)
    sources: List<Str> = if each(false, true) { ["a-clip"] } else { ["a", "b"] }
    if is_described_first {
      describe("texts/late.txt", "late", sources)
    } else {
      put("texts/late.txt", "new")
    }

    expect sweep() == ""
    if is_described_first {
      put("texts/late.txt", "new")
    } else {
      describe("texts/late.txt", "late", sources)
    }

    expect sweep() == "reappeared late, quarantined late" and files_in("texts") == "b.txt"
  })
}

test "a job that described its output before the erasure is caught when it writes it" {
  with_center(() => {
    describe("texts/late.txt", "late", ["a"])
    delete("calls/a.wav")
    _ = sweep()
    expect sweep_after(1h).ends_with("not_found late")
    put("texts/late.txt", "new")
    expect sweep() == "reappeared late, quarantined late"
  })
}

test "an erased recording is caught under a new id, along with its new transcript" {
  with_versions_erased(() => {
    put("calls/c.wav", "the words of a")
    describe("calls/c.wav", "c")
    put_item("texts/c.txt", "c-text", ["c"])
    expect sweep() == "reappeared c, reappeared c-text, quarantined c, quarantined c-text"
  })
}

test "a held item that reappears is reported, and stays where it is until its release" {
  with_versions_erased(() => {
    _ = dmd("hold a")
    put_item("texts/a.txt", "a-text", ["a"])
    expect sweep() == "reappeared a-text" and sweep() == "" and files_in("texts") == "a.txt b.txt"
    expect pending()
      == ["hold a", "reappeared a-text: it isn't in quarantine", "  seen at texts/a.txt"]
    _ = dmd("release a")
    expect sweep() == "quarantined a-text"
  })
}

test "a hold stops a move into quarantine, even one that was already begun" {
  with_versions_erased(() => {
    put("calls/.dmd/quarantine", "")  // It's in the way of the folder.
    put_item("calls/a.wav", "a")
    expect troubled_sweep_after(1s) == "reappeared a"
    expect pending().has("case 1: a is to be quarantined")
    delete("calls/.dmd/quarantine")
    _ = dmd("hold a")
    expect sweep() == "" and files_in("calls") == "a.wav b.wav"
    expect pending() == ["hold a", "reappeared a: it isn't in quarantine", "  seen at calls/a.wav"]
  })
}

test "a hold stops a purge, even one that was already asked for" {
  with_versions_erased(() => {
    put_item("calls/a.wav", "a")
    _ = sweep()
    _ = dmd("purge 1")
    _ = dmd("hold a")
    expect sweep() == "" and read_file("calls/.dmd/quarantine/1") is not none
    expect try_dmd("purge 1") == refused("a is covered by a hold")
  })
}

test "a hold stops the purge of its item's only file, though the case is another item's" {
  with_versions_erased(() => {
    describe("texts/a.txt", "a-text", ["a"])
    put("texts/a.txt", "the words of b-text")  // It's moved there from another disk.
    delete("texts/b.txt")
    expect sweep() == "reappeared a-text, quarantined a-text"
    is_asked_first = each(false, true)
    if is_asked_first { _ = dmd("purge 1") }
    _ = dmd("hold b")
    expect try_dmd("purge 1") == refused("case 1 may be all that's left of a held item")
    expect sweep() == "" and count_files_containing("words of b-text") == 1
  })
}

test "two cases that share a description can be purged in one pass" {
  with_versions_erased(() => {
    for _ in 0..2 {
      put_item("calls/a.wav", "a")
      _ = sweep()
    }

    for case in [1, 2] { _ = dmd("purge {case}") }
    expect sweep() == "purged a, purged a" and read_file("calls/a.wav.lineage.json") is none
  })
}

test "a purge that takes a due item's description with it is no trouble" {
  with_versions_erased(() => {
    for folder in ["calls", "texts"] {
      put_item("{folder}/a.wav", "a")
      _ = sweep()
    }

    _ = dmd("reinstate 1")
    _ = sweep()
    delete("calls/a.wav")
    expect sweep() == "missing a" and sweep_after(1h) == "deleted a"
    _ = dmd("purge 2")
    expect sweep() == "purged a" and pending() == []
  })
}

test "a file that's only probably a dependent is quarantined, and not removed" {
  with_center(() => {
    if each(false, true) {
      put("texts/a.txt.lineage.json", `{"id": "a-text", "hold": true}`)
    } else {
      delete("texts/a.txt.lineage.json")
      put("texts/a.txt", "something new")
    }

    delete("calls/a.wav")
    _ = try_dmd(sweep_command())
    scenarios.wait(1h, jumps: 1)
    expect events(try_dmd(sweep_command()).stdout) == "deleted a, quarantined a-text, erased a-clip"
    _ = dmd("purge 1")
    expect events(try_dmd(sweep_command()).stdout) == "purged a-text, erased a-text"
  })
}

// An edited file of a-text is case 1, so a-text is still due.
fn with_edit_quarantined(scene: fn()) {
  with_center(() => {
    delete("texts/a.txt.lineage.json")
    put("texts/a.txt", "something new")
    expect delete_for_good(["calls/a.wav"]) == "deleted a, quarantined a-text, erased a-clip"
    scene()
  })
}

test "a restore is quarantined and reported while an earlier case is still open" {
  with_edit_quarantined(() => {
    put_item("texts/a.txt", "a-text", ["a"])
    expect sweep() == "reappeared a-text, quarantined a-text" and sweep() == ""
    expect read_file("texts/.dmd/quarantine/2") == "the words of a-text"
    for case in [1, 2] { _ = dmd("purge {case}") }
    expect sweep() == "purged a-text, purged a-text, erased a-text" and pending() == []
  })
}

test "a copy of a quarantined file is caught, even if no description ever vouched for it" {
  with_edit_quarantined(() => {
    put("calls/restored", "something new")
    expect sweep() == "reappeared a-text, quarantined a-text"
  })
}

test "reinstating a file never replaces another" {
  with_versions_erased(() => {
    put_item("texts/a.txt", "a-text", ["a"])
    _ = sweep()
    put_item("texts/a.txt", "b-note", ["b"])
    _ = dmd("reinstate 1")
    expect troubled_sweep_after(1s) == "" and read_file("texts/a.txt") == "the words of b-note"
  })
}

test "whatever fails, a restore is quarantined and recorded once" {
  with_versions_erased(() => {
    put_item("calls/a.wav", "a")
    _ = simulate(() => try_dmd(sweep_command()))
    _ = sweep()
    power_loss()
    expect files_in("calls") == "b.wav" and count_files_containing("words of a") == 1
    expect events(dmd("record")).ends_with("erased a-clip, reappeared a, quarantined a")
  })
}

test "whatever fails, a reinstated file comes back and stays" {
  with_versions_erased(() => {
    put_item("texts/a.txt", "a-text", ["a"])
    _ = sweep()
    _ = dmd("reinstate 1")
    _ = simulate(() => try_dmd(sweep_command()))
    _ = sweep()
    power_loss()
    expect sweep() == "" and read_file("texts/a.txt") == "the words of a-text" and pending() == []
    expect events(dmd("record")).ends_with("reinstated a-text")
  })
}

test "reinstating a recording saves what was still due" {
  with_center(() => {
    _ = dmd("hold a-text")
    delete("calls/a.wav")
    expect sweep() == "missing a" and sweep_after(1h) == "deleted a"
    put_item("calls/a.wav", "a")
    _ = sweep()
    _ = dmd("reinstate 1")
    expect sweep() == "reinstated a"
    _ = dmd("release a-text")
    expect sweep() == "" and pending() == [] and files_in("texts") == "a.txt b.txt clips/a.txt"
  })
}

// The call a is case 1. A hold has kept a-text and a-clip, and a person has agreed to erase reel.
fn with_dependents_due(scene: fn()) {
  with_center(() => {
    put_item("texts/reel.txt", "reel", ["a", "b"])
    _ = dmd("hold a-text")
    delete("calls/a.wav")
    expect sweep() == "missing a" and sweep_after(1h) == "deleted a, referred reel"
    put_item("calls/a.wav", "a")
    _ = sweep()
    for command in ["erase reel", "reinstate 1", "release a-text"] { _ = dmd(command) }
    scene()
    expect pending() == [] and sweep() == ""
    expect files_in("texts") == "a.txt b.txt clips/a.txt reel.txt"
  })
}

test "the pass that reinstates a recording erases nothing on its account" {
  with_dependents_due(() => { expect sweep() == "reinstated a" })
}

test "nothing is erased on account of a recording whose reinstatement is stuck" {
  with_dependents_due(() => {
    put_item("calls/a.wav", "c")
    expect troubled_sweep_after(1s) == ""
    move("calls/a.wav", "calls/c.wav")
    describe("calls/c.wav", "c")
    describe("calls/a.wav", "a")
    expect sweep() == "moved c, reinstated a"
  })
}

test "whatever fails, nothing is erased on account of a recording that's being reinstated" {
  with_dependents_due(() => {
    _ = simulate(() => try_dmd(sweep_command()))
    _ = sweep()
  })
}

test "a transcript that was reinstated before its call goes when that call is deleted again" {
  with_versions_erased(() => {
    put_item("texts/a.txt", "a-text", ["a"])
    _ = sweep()
    put_item("calls/a.wav", "a")
    _ = sweep()
    for case in [1, 2] { _ = dmd("reinstate {case}") }
    expect sweep() == "reinstated a-text, reinstated a" and sweep() == ""
    delete("calls/a.wav")
    expect sweep() == "missing a" and sweep_after(1h) == "deleted a, erased a-text"
  })
}

test "a reinstated recording that's deleted before the next pass goes missing" {
  with_versions_erased(() => {
    put_item("calls/a.wav", "a")
    put_item("texts/a.txt", "a-text", ["a"])
    _ = sweep()
    for case in [1, 2] { _ = dmd("reinstate {case}") }
    _ = sweep()
    delete("calls/a.wav")
    expect sweep() == "missing a" and sweep_after(1h) == "deleted a, erased a-text"
  })
}

test "a reinstated recording that goes with a restore before the next pass goes to a person" {
  with_versions_erased(() => {
    backup = back_up("calls")
    put_item("calls/a.wav", "a")
    _ = sweep()
    _ = dmd("reinstate 1")
    _ = sweep()
    delete("calls/a.wav")
    put("calls/.dmd/stamp", backup[".dmd/stamp"])
    expect sweep() == "referred a"
  })
}

test "a reinstated file is still followed if no description ever vouched for it" {
  with_center(() => {
    delete("texts/a.txt.lineage.json")
    put("texts/a.txt", "something new")
    delete("calls/a.wav")
    _ = sweep()
    _ = sweep_after(1h)
    put_item("calls/a.wav", "a")
    _ = sweep()
    for case in [1, 2] { _ = dmd("reinstate {case}") }
    expect sweep() == "reinstated a-text, reinstated a"
    delete("calls/a.wav")
    expect sweep() == "missing a" and sweep_after(1h) == "deleted a, quarantined a-text"
  })
}

// A backup of texts is taken while a-text is case 1, which is then purged.
fn after_purge(scene: fn(Backup)) {
  with_versions_erased(() => {
    put_item("texts/a.txt", "a-text", ["a"])
    _ = sweep()
    backup = back_up("texts")
    _ = dmd("purge 1")
    expect sweep() == "purged a-text"
    scene(backup)
  })
}

test "a purged file that's restored to the quarantine becomes a new case" {
  after_purge(backup => {
    unpack(backup, "texts")
    expect sweep() == "reappeared a-text, quarantined a-text" and sweep() == ""
    expect pending() == [
      "leftover a-text: its description is still there",
      "  seen at texts/a.txt.lineage.json",
      "case 2: a-text is in quarantine",
      "  found at texts/.dmd/quarantine/1",
      "  kept at texts/.dmd/quarantine/2",
    ]
    _ = dmd("purge 2")
    expect sweep() == "purged a-text" and count_files_containing("words of a") == 0
  })
}

test "a held file that's restored to the quarantine is reported, and stays until its release" {
  after_purge(backup => {
    _ = dmd("hold a-text")
    unpack(backup, "texts")
    expect sweep() == "reappeared a-text" and pending().has("  seen at texts/.dmd/quarantine/1")
    expect read_file("texts/.dmd/quarantine/1") == "the words of a-text"
    _ = dmd("release a-text")
    expect sweep() == "quarantined a-text" and pending()[2] == "case 2: a-text is in quarantine"
  })
}

test "an unknown file in the quarantine is left alone and reported, and erasure goes on" {
  with_center(() => {
    put("texts/.dmd/quarantine/1", "a rota")
    delete("calls/a.wav")
    expect troubled_sweep_after(1s) == "missing a"
    expect troubled_sweep_after(1h) == "deleted a, erased a-text, erased a-clip"
    expect pending()
      == ["trouble: texts/.dmd/quarantine/1 belongs to no case, and isn't recognized"]
    expect read_file("texts/.dmd/quarantine/1") == "a rota"
  })
}

test "a case whose file has gone is trouble, and isn't recorded as purged" {
  with_versions_erased(() => {
    put_item("texts/a.txt", "a-text", ["a"])
    _ = sweep()
    delete("texts/.dmd/quarantine/1")
    if each(false, true) {
      expect troubled_sweep_after(1s) == ""
      expect pending() == [
        "trouble: case 1 has lost its file, texts/.dmd/quarantine/1",
        "case 1: a-text has gone from quarantine",
        "  found at texts/a.txt",
      ]
    }

    _ = dmd("purge 1")
    expect sweep() == "not_found a-text" and pending() == []
    record = dmd("record")
    expect record.ends_with(`"case":1,"user":0}` + "\n") and not record.contains("purged")
  })
}

test "a file that was found in the quarantine is reinstated at the top, and replaces nothing" {
  after_purge(backup => {
    unpack(backup, "texts")
    put("texts/1", "a rota")
    _ = sweep()
    _ = dmd("reinstate 2")
    _ = simulate(() => try_dmd(sweep_command()))
    _ = sweep()
    expect sweep() == "" and pending() == [] and files_in("texts") == "1 b.txt reinstated-2"
    expect read_file("texts/reinstated-2") == "the words of a-text"
  })
}

test "a living item's copy in the quarantine goes when that item does" {
  with_center(() => {
    put("texts/.dmd/quarantine/1", "the words of a-text")
    expect sweep() == "" and pending() == []
    delete("calls/a.wav")
    expect sweep() == "missing a" and sweep_after(1h) == "deleted a, erased a-text, erased a-clip"
    expect count_files_containing("words of a") == 0
  })
}

test "a file that takes the name of a case's file is neither purged nor reinstated" {
  with_versions_erased(() => {
    put_item("texts/a.txt", "a-text", ["a"])
    _ = sweep()
    _ = dmd("hold b")
    move("texts/b.txt", "texts/.dmd/quarantine/1")
    _ = dmd(each("purge 1", "reinstate 1"))
    _ = try_dmd(sweep_command())
    expect read_file("texts/.dmd/quarantine/1") == "the words of b-text"
  })
}

test "a lost file isn't recorded as reinstated because another has its old name" {
  with_versions_erased(() => {
    put_item("texts/a.txt", "a-text", ["a"])
    _ = sweep()
    delete("texts/.dmd/quarantine/1")
    put_item("texts/a.txt", "b-note", ["b"])
    _ = dmd("reinstate 1")
    expect troubled_sweep_after(1s) == ""
    _ = dmd("purge 1")
    expect sweep() == "not_found a-text"
  })
}

test "a case stops being trouble when a restore brings its file back" {
  with_versions_erased(() => {
    put_item("texts/a.txt", "a-text", ["a"])
    _ = sweep()
    backup = back_up("texts")
    on_disk(disk => disk.remove_tree("texts/.dmd/quarantine"))
    _ = troubled_sweep_after(1s)
    unpack(backup, "texts")
    expect sweep() == "" and pending()[0] == "case 1: a-text is in quarantine"
  })
}

test "an item isn't recorded as erased if its only file was lost from the quarantine" {
  with_center(() => {
    delete("texts/a.txt.lineage.json")
    put("texts/a.txt", "something new")
    delete("calls/a.wav")
    _ = sweep()
    expect sweep_after(1h) == "deleted a, quarantined a-text, erased a-clip"
    delete("texts/.dmd/quarantine/1")
    _ = dmd("purge 1")
    expect sweep() == "not_found a-text, not_found a-text" and pending() == []
  })
}

test "a purged file is caught when it's restored, even if no description ever vouched for it" {
  with_center(() => {
    delete("texts/a.txt.lineage.json")
    put("texts/a.txt", "something new")
    delete("calls/a.wav")
    _ = sweep()
    _ = sweep_after(1h)
    _ = dmd("purge 1")
    expect sweep() == "purged a-text, erased a-text"
    put(each("texts/a.txt", "texts/.dmd/quarantine/1"), "something new")
    expect sweep() == "reappeared a-text, quarantined a-text"
  })
}

test "whatever fails, a purge is recorded as one" {
  with_versions_erased(() => {
    put_item("calls/a.wav", "a")
    _ = sweep()
    _ = dmd("purge 1")
    _ = simulate(() => try_dmd(sweep_command()))
    _ = sweep()
    power_loss()
    expect count_files_containing("words of a") == 0
    expect events(dmd("record")).ends_with("quarantined a, purged a")
  })
}

table Filling | text: Str {
  transcript  | "the words of a-text"
  clip        | "the words of a-clip"
  rota        | "a rota"
}

type Number = Int where 1 <= it <= 4

table Corner | path: Str {
  quarantine | ".dmd/quarantine"
  below      | ".dmd/quarantine/old"
  beside     | ".dmd/old"
  outside    | "restored"
}

type Action = write(Filling, Corner, Number) | take_away(Number) | back_up | unpack | purge(Number)
type History = List<Action> where it.size <= 10

fn copies_of(filling: Filling) -> List<Text> {
  back_up("texts").filter_map((name, text) => if text == filling.text { name } else { none })
}

fn count_erased_copies() -> Int { copies_of(:transcript).size + copies_of(:clip).size }

// Sweeps, and checks the status and the events against what's really on the disk.
fn expect_true_account() {
  (rotas, copies) = (copies_of(:rota), count_erased_copies())
  printed = events(try_dmd(sweep_command()).stdout)
  expect printed.count("purged") == copies - count_erased_copies() and copies_of(:rota) == rotas

  status = pending()
  for (filling, id) in [(Filling.transcript, "a-text"), (Filling.clip, "a-clip")] {
    cases = status.filter(line => line.ends_with(": {id} is in quarantine"))
    cells = cases.map(line => ".dmd/quarantine/{line.cut(':').0.trim_prefix("case ")}")
    expect copies_of(filling).sorted() == cells.sorted()
  }

  for name in rotas.filter(name => name.starts_with(".dmd/quarantine/")) {
    expect status.any(line => line.starts_with("trouble: texts/{name} "))
  }
}

test "whatever befalls the quarantine, each erased file has a case, and no other is touched" (
  history: History,
) {
  set_time_limit(120s)
  with_versions_erased(() => {
    put_item("texts/a.txt", "a-text", ["a"])
    _ = sweep()
    var backup = back_up("texts")
    for action in history {
      match action {
        :write(filling, corner, number) => put("texts/{corner.path}/{number}", filling.text)
        :take_away(number) => delete("texts/.dmd/quarantine/{number}")
        :back_up => backup = back_up("texts")
        :unpack => unpack(backup, "texts")
        :purge(number) => _ = try_dmd("purge {number}")
      }

      expect_true_account()
    }
  })
}

type Name = own | due | erased | loose
type HoldStep = rename(Name) | hold | sweep | purge(Number)
type HoldSteps = List<HoldStep> where it.size <= 8

test "whatever name a file takes, once it's held it's neither moved nor purged" (
  early: HoldSteps,
  late: HoldSteps,
) {
  set_time_limit(120s)
  with_center(() => {
    put_item("texts/own", "own", ["b"])
    put_item("texts/due", "due", ["a"])
    put("texts/due.copy", "the words of due")
    _ = sweep()
    put("texts/due.copy", "an edited copy, whose case keeps it due")
    delete("calls/a.wav")
    _ = sweep()
    _ = sweep_after(1h)
    describe("texts/erased", "a-text", ["a"])

    var path = "texts/own", is_held = false
    for step in early + [HoldStep.sweep, HoldStep.hold] + late + [HoldStep.sweep] {
      (is_in_place, copies) = (read_file(path) is not none, count_files_containing("words of own"))
      match step {
        :rename(name) => if is_in_place and path != "texts/{name.name}" {
          move(path, "texts/{name.name}")
          path = "texts/{name.name}"
        }
        :hold => is_held = try_dmd("hold b").exit_code == 0
        :sweep => _ = try_dmd(sweep_command())
        :purge(number) => _ = try_dmd("purge {number}")
      }

      if is_held {
        expect (read_file(path) is not none) == is_in_place
        expect count_files_containing("words of own") == copies
      }
    }
  })
}
