import file_details
import server/scenarios {
  main_host, count_files_containing, power_loss, read_file, start_command, wait,
}
import ./scenes {
  account, back_up, delete, delete_for_good, describe, dmd, edit_ledger, events, files_in, move,
  on_disk, overwrite, pending, put, put_item, put_transcript, start_watcher, sweep, sweep_command,
  timeless, troubled, try_dmd, unpack, while_open, with_two_calls,
}

with scenarios

const first_cell = "texts/.dmd/quarantine/1"

fn expiring(period: Str) -> Text { "{sweep_command()} --purge-after {period}" }

fn expire(period: Str) -> Text { events(dmd(expiring(period))) }

fn lapse() -> Text {
  wait(2s)
  expire("1s")
}

fn cases() -> List<Text> { pending().filter(line => line.starts_with("case ")) }

// The transcript t1 has been erased and restored, and is case 1.
fn with_case(scene: fn()) {
  with_two_calls(() => {
    expect delete_for_good(["calls/1.wav"]) == "deleted c1, erased t1"
    put_transcript(1)
    expect sweep() == "reappeared t1, quarantined t1"
    scene()
  })
}

fn expect_first_case_stays() {
  expect cases()[0] == "case 1: t1 is in quarantine" and read_file(first_cell) == "the words of t1"
}

test "an unanswered case is purged once its period has passed, and no user is named" {
  with_case(() => {
    wait(2s)
    expect sweep() == "" and expire("1h") == ""
    printed = dmd(expiring("1s"))
    expect printed.cut(',').1
      == `"event":"purged","item":"t1","kind":"transcript","calls":["c1"],"case":1}` + "\n"
    expect dmd("record").ends_with(printed) and pending() == []
    expect read_file(first_cell) is none and read_file("texts/1.txt.lineage.json") is none
    expect files_in("calls") == "2.wav" and files_in("texts") == "2.txt"
  })
}

test "each case has its own period" {
  with_case(() => {
    wait(4s)
    put("work/again", "the words of t1")
    expect expire("3s") == "reappeared t1, purged t1, quarantined t1"
    expect expire("3s") == "" and cases() == ["case 2: t1 is in quarantine"]
    wait(4s)
    expect expire("3s") == "purged t1" and count_files_containing("words of t1") == 0
  })
}

test "a case doesn't expire in the last second of its period" {
  with_case(() => {
    wait(168h - 1s, jumps: 1)
    expect expire("168h") == ""
    wait(1s)
    expect expire("168h") == "purged t1"
  })
}

test "a case that was given to reinstate has been answered" {
  with_case(() => {
    _ = dmd("reinstate 1")
    wait(2s)
    expect expire("1s") == "reinstated t1" and read_file("texts/1.txt") == "the words of t1"
  })
}

test "so has one whose file can't be put back yet" {
  with_case(() => {
    put_item("texts/1.txt", "note", ["c2"])
    _ = dmd("reinstate 1")
    wait(2s)
    result = try_dmd(expiring("1s"))
    expect (result.exit_code, result.stdout) == (3, "") and read_file(first_cell) is not none
    expect cases() == ["case 1: t1 is to be reinstated"]
  })
}

test "a person's purge names its user, though the case would have expired" {
  with_case(() => {
    _ = dmd("purge 1")
    wait(2s)
    printed = dmd(expiring("1s"))
    expect events(printed) == "purged t1" and printed.ends_with(`"case":1,"user":0}` + "\n")
  })
}

test "no case expires while erasure is paused, and the option doesn't outlast its run" {
  with_case(() => {
    on_disk(disk => disk.rename("work", "away"))
    wait(2s)
    expect try_dmd(expiring("1s")).exit_code == 3
    expect_first_case_stays()
    on_disk(disk => disk.rename("away", "work"))
    expect sweep() == ""
    expect_first_case_stays()
    expect expire("1s") == "purged t1"
  })
}

test "a case whose file has gone doesn't expire" {
  with_case(() => {
    if each(false, true) { delete(first_cell) } else { put(first_cell, "a rota") }
    wait(2s)
    result = try_dmd(expiring("1s"))
    expect (result.exit_code, result.stdout) == (3, "")
    expect cases() == ["case 1: t1 has gone from quarantine"]
    _ = dmd("purge 1")
    printed = try_dmd(expiring("1s")).stdout
    expect events(printed) == "not_found t1" and printed.ends_with(`"user":0}` + "\n")
  })
}

test "it does once a restore has brought that file back" {
  with_case(() => {
    backup = back_up("texts")
    delete(first_cell)
    wait(2s)
    _ = try_dmd(expiring("1s"))
    unpack(backup, "texts")
    expect expire("1s") == "purged t1" and pending() == []
  })
}

test "the pass in which a case expires can complete a request" {
  with_case(() => {
    _ = dmd("request c1")
    wait(2s)
    expect expire("1s") == "purged t1, completed c1"
    expect dmd("receipt 1").lines().map(timeless)
      == ["request 1: complete at TIME", "c1 recording: deleted", "t1 transcript: purged"]
  })
}

test "a period has to be a duration of at least a second" {
  with_case(() => {
    wait(2s)
    (command, period) = (each("sweep", "watch"), each("0s", "999ms", "soon"))
    expect try_dmd("{command} calls texts work --purge-after {period}").exit_code == 2
    expect_first_case_stays()
  })
}

// A described folder keeps an item due until a new file of it is case 1, which then does so.
fn interrupt_erasure(path: Str, id: Str, from: [Str]) {
  put("work/folder/notes", "a rota")
  describe("work/folder", id, from)
  _ = troubled(sweep_command())
  put(path, "something new")
  on_disk(disk => disk.remove_tree("work/folder"))
  delete("work/folder.lineage.json")
  expect sweep() == "reappeared {id}, quarantined {id}"
}

fn with_erasure_interrupted(scene: fn()) {
  with_two_calls(() => {
    delete("calls/1.wav")
    _ = sweep()
    wait(1h, jumps: 1)
    interrupt_erasure("texts/1.txt", "t1", ["c1"])
    scene()
  })
}

test "an expiry finishes an erasure, and its contents are recognized if they come back" {
  with_erasure_interrupted(() => {
    wait(2s)
    expect expire("1s") == "purged t1, erased t1" and account("c1") == "c1 deleted, t1 erased"
    put("work/restored", "something new")
    expect expire("1s") == "reappeared t1, quarantined t1"
  })
}

test "a held case doesn't expire until its release" {
  with_case(() => {
    held = each("t1", "c1")
    _ = dmd("hold {held}")
    wait(2s)
    expect expire("1s") == ""
    expect_first_case_stays()
    _ = dmd("release {held}")
    expect expire("1s") == "purged t1"
  })
}

test "a case of several calls waits for a person, while the others expire" {
  with_case(() => {
    put_item("work/mix", "mix", ["t1", each("c2", "unseen")])
    expect sweep() == "reappeared mix, quarantined mix"
    wait(2s)
    expect expire("1s") == "purged t1" and cases() == ["case 2: mix is in quarantine"]
    _ = dmd("purge 2")
    expect sweep() == "purged mix"
  })
}

test "an erase of such an item counts only until it has been carried out" {
  with_two_calls(() => {
    put_item("work/mix", "mix", ["c1", "c2"])
    _ = delete_for_good(["calls/1.wav"])
    _ = dmd("erase mix")
    interrupt_erasure("work/mix", "mix", ["c1", "c2"])
    wait(2s)
    expect expire("1s") == "purged mix, erased mix"
    put_item("work/mix", "mix", ["c1", "c2"])
    _ = sweep()
    wait(2s)
    expect expire("1s") == "" and cases() == ["case 2: mix is in quarantine"]
  })
}

test "a case doesn't expire if it may be all that's left of an item that has to stay" {
  with_case(() => {
    is_held = each(false, true)
    sources: List<Str> = each([], ["c2"], ["c2", "unseen"])
    put_item("work/other", "other", sources)
    describe("work/1.txt", "t1", ["c1"])
    put("work/1.txt", "the words of other")  // It's being moved there from another disk.
    expect sweep() == "reappeared t1, quarantined t1"
    delete("work/other")
    if is_held { _ = dmd("hold other") }
    wait(2s)
    expect expire("1s") == if sources.is_empty() { "missing other, purged t1" } else { "purged t1" }
    expect count_files_containing("words of other") == 1
  })
}

// The call c1 is restored as case 2, and a person says to reinstate it.
fn reinstate_first_call() {
  put_item("calls/1.wav", "c1")
  expect sweep() == "reappeared c1, quarantined c1"
  _ = dmd("reinstate 2")
  wait(2s)
}

fn with_either_case(scene: fn()) {
  if each(false, true) { with_case(scene) } else { with_erasure_interrupted(scene) }
}

test "a reinstated call's transcript doesn't expire until the call's next deletion is final" {
  with_either_case(() => {
    reinstate_first_call()
    expect expire("1s") == "reinstated c1" and expire("1s") == ""
    delete("calls/1.wav")
    expect expire("1s") == "missing c1" and cases() == ["case 1: t1 is in quarantine"]
    wait(1h, jumps: 1)
    expect expire("1s").starts_with("deleted c1, purged t1") and cases() == []
  })
}

test "an erased transcript expires if a request holds its call's reinstatement back" {
  with_case(() => {
    reinstate_first_call()
    _ = dmd("request c1")
    expect expire("1s") == "purged t1"
    expect cases() == ["case 2: c1 can't be reinstated while it's requested"]
  })
}

test "one whose erasure that reinstatement would call off doesn't" {
  with_erasure_interrupted(() => {
    reinstate_first_call()
    _ = dmd("request c1")
    expect expire("1s") == "" and read_file(first_cell) == "something new"
  })
}

test "reinstating one case of a transcript doesn't answer another" {
  with_case(() => {
    put("work/again", "the words of t1")
    _ = sweep()
    _ = dmd("reinstate 1")
    if each(false, true) { _ = sweep() }
    wait(2s)
    expect expire("1s").ends_with("purged t1") and pending() == []
    expect read_file("texts/1.txt") == "the words of t1" and files_in("work") == ""
  })
}

test "but that one waits if it's then all that's left of the transcript" {
  with_case(() => {
    put("work/again", "the words of t1")
    _ = sweep()
    _ = dmd("reinstate 1")
    _ = sweep()
    delete("texts/1.txt")
    expect lapse() == "" and cases() == ["case 2: t1 is in quarantine"]
  })
}

test "a restored call expires, but not under a new id" {
  with_case(() => {
    ids: List<Str> = each(["c1"], ["c3"], ["c1", "c3"])
    for id in ids {
      put("calls/{id}.wav", "the words of c1")
      describe("calls/{id}.wav", id)
    }

    _ = sweep()
    expect lapse() == if ids.has("c1") { "purged t1, purged c1" } else { "purged t1" }
    expect count_files_containing("words of c1") == ids.count(id => id == "c3")
  })
}

test "an erased, unseen id doesn't expire if it turns out to be part of a living call" {
  with_two_calls(() => {
    put_item("work/clip", "clip", ["x"])
    _ = sweep()
    _ = dmd("erase x")
    _ = sweep()
    put_item("work/x", "x", ["c2"])
    expect sweep() == "reappeared x, quarantined x"
    wait(2s)
    expect expire("1s") == "" and cases() == ["case 1: x is in quarantine"]
  })
}

fn expect_purged_by_nobody() {
  record = dmd("record")
  expect events(record).ends_with("quarantined t1, purged t1")
  expect record.ends_with(`"case":1}` + "\n") and pending() == []
  expect read_file(first_cell) is none and read_file("texts/1.txt.lineage.json") is none
}

test "whatever fails, an expiry is recorded once, and no run without the option removes its file" {
  set_time_limit(120s)
  with_case(() => {
    wait(2s)
    _ = simulate(() => try_dmd(expiring("1s")))
    is_there = read_file(first_cell) is not none
    _ = sweep()
    power_loss()
    if is_there {
      expect_first_case_stays()
      expect expire("1s") == "purged t1"
    }

    expect_purged_by_nobody()
  })
}

// Runs a sweep in which case 1 is to expire, and can remove nothing from this folder.
fn expire_in_vain(folder: Str) {
  wait(2s)
  on_disk(disk => file_details.set_metadata(disk, folder, mode: 0o500))
  result = try_dmd(expiring("1s"))
  expect (result.exit_code, result.stdout) == (3, "") and result.stderr.contains("case 1 is stuck")
  on_disk(disk => file_details.set_metadata(disk, folder, mode: 0o700))
}

test "a file that an expiry couldn't remove isn't recorded as purged when it's taken away" {
  with_case(() => {
    expire_in_vain("texts/.dmd/quarantine")
    expect_first_case_stays()
    delete(first_cell)
    expect try_dmd(expiring("1s")).stdout == ""
      and cases() == ["case 1: t1 has gone from quarantine"]
  })
}

test "an expiry that has removed its file names no user, whoever answers the case afterward" {
  with_case(() => {
    expire_in_vain("texts")
    if each(false, true) {
      _ = dmd("reinstate 1")
      expect try_dmd(sweep_command()).exit_code == 3
    }

    _ = dmd("purge 1")
    expect sweep() == "purged t1"
    expect_purged_by_nobody()
  })
}

test "the rest of that expiry waits for a complete pass, and for a hold" {
  with_case(() => {
    expire_in_vain("texts")
    expect try_dmd("sweep calls texts --purge-after 1s").stdout == ""
    _ = dmd("hold c1")
    expect try_dmd(sweep_command()).stdout == ""
      and read_file("texts/1.txt.lineage.json") is not none
    _ = dmd("release c1")
    expect sweep() == "purged t1" and read_file("texts/1.txt.lineage.json") is none
  })
}

test "a reinstate that's given as its case expires is either obeyed or refused" {
  with_case(() => {
    wait(2s)
    sweeper = start_command("--state state {expiring("1s")}")
    wait(5ms * each(0..30))
    is_accepted = try_dmd("reinstate 1").exit_code == 0
    expect sweeper.wait_for_exit(5s) == 0
    _ = sweep()
    if is_accepted {
      expect read_file("texts/1.txt") == "the words of t1" and pending() == []
    } else {
      expect_purged_by_nobody()
    }
  })
}

test "the watcher purges each case when its period ends, with no change to wake it" {
  with_case(() => {
    watcher = start_watcher("--purge-after 3s")
    wait(2500ms)
    expect_first_case_stays()
    wait(2s)
    expect events(watcher.stdout()) == "purged t1"
    put_transcript(1)
    wait(3s)
    expect cases() == ["case 2: t1 is in quarantine"]
    wait(3s)
    expect events(watcher.stdout()) == "purged t1, reappeared t1, quarantined t1, purged t1"
  })
}

test "it keeps to both a grace period and a case's period, whichever ends first" {
  with_case(() => {
    (grace, period) = each((10s, 20s), (20s, 10s))
    delete("calls/2.wav")
    watcher = start_watcher("--grace {grace} --purge-after {period}")
    wait(13s)
    expect events(watcher.stdout())
      == if grace < period { "missing c2, deleted c2, erased t2" } else { "missing c2, purged t1" }
    wait(10s)
    expect pending() == []
  })
}

test "a watcher without the option purges nothing, though an earlier one had it" {
  with_case(() => {
    first = start_watcher("--purge-after 10s")
    wait(5s)
    first.signal(:term)
    expect first.wait_for_exit(5s) == 0
    _ = start_watcher("--rescan 10s")
    wait(1m)
    expect_first_case_stays()
  })
}

test "a watcher rests while an overdue case is held, and purges it on its release" {
  with_case(() => {
    _ = dmd("hold t1")
    watcher = start_watcher("--purge-after 3s")
    wait(10s)
    changes = main_host().edit_disk(disk => disk.changes_tried)
    wait(1m)
    expect main_host().edit_disk(disk => disk.changes_tried) == changes
    _ = dmd("release t1")
    wait(2s)
    expect events(watcher.stdout()) == "purged t1"
  })
}

// The deleted call c1 was a hang-up, so its file was only what every call's begins with.
const header = "the words of c1"

fn with_hang_up_deleted(scene: fn()) {
  with_two_calls(() => {
    _ = delete_for_good(["calls/1.wav"])
    scene()
  })
}

test "a new call isn't judged while it's still being recorded" {
  with_hang_up_deleted(() => {
    describe("calls/3.wav", "c3")
    put("calls/3.wav", header)
    while_open("calls/3.wav", () => { expect sweep() == "" })
    overwrite("calls/3.wav", "{header}, and more")
    put_transcript(3)
    expect sweep() == "" and lapse() == ""
    expect files_in("calls") == "2.wav 3.wav" and files_in("texts") == "2.txt 3.txt"
  })
}

test "a closed one with an erased call's contents is quarantined, and waits for a person" {
  with_hang_up_deleted(() => {
    describe("calls/9.wav", "c9")
    put("calls/9.wav", header)
    put_transcript(9)
    expect sweep() == "reappeared c9, reappeared t9, quarantined c9, quarantined t9"
    expect lapse() == "" and cases().size == 2
    for case in [1, 2] { _ = dmd("reinstate {case}") }
    expect sweep() == "reinstated c9, reinstated t9" and sweep() == ""
    expect files_in("calls") == "2.wav 9.wav" and files_in("texts") == "2.txt 9.txt"
    expect account("c1") == "c1 deleted, t1 erased"
  })
}

// What a recorder and its jobs do for the new call c3, and what a person does with its own case.
type Recording = write(is_whole: Bool, is_open: Bool) | transcribe | clip | purge_call
type Recordings = [Recording; 6]

test "a call that nobody has deleted is judged by its first closed file, and none of it expires" (
  steps: Recordings,
) {
  set_time_limit(120s)
  with_hang_up_deleted(() => {
    describe("calls/3.wav", "c3")
    var is_taken_for_c1: Bool? = none, is_recording = false, printed = ""
    for step in steps {
      match step {
        :write(is_whole, is_open) => {
          if is_taken_for_c1 is not none { continue }
          overwrite("calls/3.wav", if is_whole { "{header}, and more" } else { header })
          is_recording = is_open
          if not is_open { is_taken_for_c1 = not is_whole }
        }
        :transcribe => put_transcript(3)
        :clip => put_item("work/clip", "clip", ["t3", "c3"])
        :purge_call => if cases().first() == "case 1: c3 is in quarantine" {
          _ = dmd("purge 1")
          expect sweep() == "purged c3"
        }
      }

      for _ in 0..2 {
        if is_recording {
          while_open("calls/3.wav", () => { printed += lapse() })
        } else {
          printed += lapse()
        }
      }
    }

    expect not printed.contains("purged")
    if is_taken_for_c1 == true {
      expect printed.count("reappeared c3") == 1 and printed.contains("quarantined c3")
    } else {
      expect printed == ""
    }
  })
}

test "an import is judged when it's closed, and its cases expire once it has really been deleted" {
  with_hang_up_deleted(() => {
    describe("calls/9.wav", "c9")
    put("calls/9.wav", header)
    put_transcript(9)
    while_open("calls/9.wav", () => { expect sweep() == "" })
    expect sweep() == "reappeared c9, quarantined c9, quarantined t9"
    _ = dmd("reinstate 1")
    expect lapse() == "reinstated c9"
    delete("calls/9.wav")
    expect lapse() == "missing c9"
    wait(1h, jumps: 1)
    expect lapse() == "deleted c9, purged t9"
  })
}

const stock_words = "[no speech]"

// The held call c3 has a transcript with no description yet, which is taken for t1 as case 1.
fn with_transcript_mistaken(scene: fn()) {
  with_two_calls(() => {
    put("texts/1.txt", stock_words)
    _ = delete_for_good(["calls/1.wav"])
    put_item("calls/3.wav", "c3")
    _ = sweep()
    _ = dmd("hold c3")
    put("texts/3.txt", stock_words)
    expect sweep() == "reappeared t1, quarantined t1"
    scene()
  })
}

test "a case waits if another item is then described at its name, and has no file" {
  with_transcript_mistaken(() => {
    describe("texts/3.txt", "t3", ["c3"])
    if each(false, true) { _ = sweep() }
    expect lapse() == "" and cases() == ["case 1: t1 is in quarantine"]
    _ = dmd("purge 1")
    expect sweep() == "purged t1"
  })
}

test "it expires once that item has a file" {
  with_transcript_mistaken(() => {
    describe("texts/3.txt", "t3", ["c3"])
    _ = sweep()
    put_transcript(3)
    expect lapse() == "purged t1" and read_file("texts/3.txt") == "the words of t3"
  })
}

test "a case waits if a living item's own file was edited, and renamed to its name" {
  with_case(() => {
    overwrite("texts/2.txt", "the words of t2, corrected")
    move("texts/2.txt", "texts/1.txt")
    expect sweep() == "reappeared t1, quarantined t1"
    if each(false, true) { _ = dmd("hold c2") }
    expect lapse() == "purged t1" and cases() == ["case 2: t1 is in quarantine"]
  })
}

test "so does one whose file lost its description, and was given erased words where it lay" {
  with_transcript_mistaken(() => {
    delete("texts/2.txt.lineage.json")
    overwrite("texts/2.txt", stock_words)
    expect sweep() == "reappeared t1, quarantined t1"
    expect lapse() == "purged t1" and cases() == ["case 2: t1 is in quarantine"]
  })
}

test "a case waits if its file had an invalid description, while the others expire" {
  with_two_calls(() => {
    put_item("work/e", "e", ["t1"])
    _ = sweep()
    _ = dmd("hold c2")
    put("work/e.lineage.json", `{"id":"e","kind":"excerpt","from":["t1","t2"],"author":"Ann"}`)
    delete("calls/1.wav")
    _ = troubled(sweep_command())
    wait(1h, jumps: 1)
    expect troubled(sweep_command()) == "deleted c1, quarantined e, erased t1"
    put_transcript(1)
    expect troubled(sweep_command()) == "reappeared t1, quarantined t1"
    wait(2s)
    expect troubled(expiring("1s")) == "purged t1" and cases() == ["case 1: e is in quarantine"]
    _ = dmd("purge 1")
    expect troubled(sweep_command()) == "purged e, erased e"
  })
}

test "so does one whose file had no description, and contents that its item never had" {
  with_two_calls(() => {
    delete("texts/1.txt.lineage.json")
    put("texts/1.txt", "something new")
    expect delete_for_good(["calls/1.wav"]) == "deleted c1, quarantined t1"
    expect lapse() == "" and read_file(first_cell) == "something new"
  })
}

// How the only file of the living item x comes to a name where it may be taken for t1.
table Arrival        | words: Str                  | was_seen_before: Bool {
  stock_words        | "[no speech]"               | false
  new_words          | "the words of x"            | false
  edited_and_renamed | "the words of x, corrected" | true
  from_another_disk  | "the words of x"            | true
}

type Label = nothing | invalid | erased | own
type Sequel = label(Label) | hold | sweep | lapse
type Sequels = [Sequel; 5]

fn apply_label(label: Label) {
  match label {
    :nothing => delete("work/file.lineage.json")
    :invalid => put("work/file.lineage.json", `{"id":"x","from":["c2"],"hold":true}`)
    :erased => describe("work/file", "t1", ["c1"])
    :own => describe("work/file", "x", ["c2"])
  }
}

test "a living item's last file expires in another's case only if no pass had a sign of that" (
  sequels: Sequels,
) {
  set_time_limit(120s)
  with_two_calls(() => {
    (arrival, first) = (each(Arrival.all), each(Label.all))
    put("texts/1.txt", stock_words)
    if arrival.was_seen_before { put_item("texts/x", "x", ["c2"]) }
    _ = delete_for_good(["calls/1.wav"])
    if arrival is :edited_and_renamed {
      overwrite("texts/x", arrival.words)
      move("texts/x", "work/file")
    } else {
      put("work/file", arrival.words)
      delete("texts/x")
    }

    apply_label(first)
    _ = try_dmd(sweep_command())
    var label = first, is_there = true
    var has_sign =
      read_file("work/file") is not none or arrival.was_seen_before or first is :invalid
    for sequel in sequels[..] + [Sequel.lapse] {
      match sequel {
        :label(next) => if read_file("work/file") is none {
          apply_label(next)
          label = next
        }
        :hold => _ = try_dmd("hold c2")
        :sweep => _ = try_dmd(sweep_command())
        :lapse => {
          wait(2s)
          _ = try_dmd(expiring("1s"))
        }
      }

      if sequel is :sweep | :lapse and label is :own { has_sign = true }
      if sequel is :lapse and not has_sign and label is not :invalid { is_there = false }
      expect count_files_containing(arrival.words) == if is_there { 1 } else { 0 }
    }
  })
}

test "a case that an older dmd opened expires only if its item had had those contents" {
  with_two_calls(() => {
    delete("texts/1.txt.lineage.json")
    put("texts/1.txt", "something new")
    _ = delete_for_good(["calls/1.wav"])
    put("work/again", "the words of t1")
    _ = sweep()
    edit_ledger(ledger => for _, edit case in ledger.cases { case.is_certain = none })
    expect lapse() == "purged t1" and read_file(first_cell) == "something new"
  })
}

test "a case waits if its file's description became invalid before it could be moved" {
  with_hang_up_deleted(() => {
    put("texts/.dmd/quarantine", "")  // It's in the way of the folder.
    put_transcript(1)
    _ = troubled(sweep_command())
    delete("texts/.dmd/quarantine")
    put("texts/1.txt.lineage.json", "garbled")
    expect troubled(sweep_command()) == "quarantined t1"
    delete("texts/1.txt.lineage.json")
    expect lapse() == ""
  })
}

test "a case waits if it's then described as deriving from an import" {
  with_transcript_mistaken(() => {
    put("calls/9.wav", header)
    describe("calls/9.wav", "c9")
    describe("texts/3.txt", "t9", ["c9"])
    _ = sweep()
    expect lapse() == "" and cases().size == 2
  })
}
