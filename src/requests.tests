import file_details
import sim
import tasks
import time
import server/scenarios { checkpoint, main_host, power_loss, read_file, wait }
import ./scenes {
  account, delete, describe, dmd, edit_ledger, events, files_in, move, on_disk, overwrite, pending,
  put, put_item, put_transcript, refused, settled_watcher, states, sweep, sweep_after,
  sweep_command, timeless, troubled, try_dmd, while_open, with_two_calls,
}

with scenarios

fn files() -> Text { ["calls", "texts", "work"].map(files_in).join(" ").trim() }

const all_files = "1.wav 2.wav 1.txt 2.txt"

fn now() -> Moment { Moment.from_ms(checkpoint().at) }

fn printed_receipt(number: Int) -> List<Text> { dmd("receipt {number}").lines().map(timeless) }

fn is_complete(number: Int) -> Bool { printed_receipt(number)[0].contains(": complete at ") }

// The record's entries about requests, without their times.
fn recorded() -> List<Text> {
  dmd("record")
    .lines()
    .filter(line => line.contains(`"request":`))
    .map(line => "{line.cut(',').1 else ""}")
}

test "a request with any id that isn't a call is refused whole, and so is an unknown number" {
  with_two_calls(() => {
    expect try_dmd("request c1 t2") == refused("t2 isn't a call")
    expect try_dmd("request c1 c9") == refused("c9 isn't a call")
    expect try_dmd("account t1") == refused("t1 isn't a call")
    for command in ["receipt", "withdraw"] {
      for n in [1, 0, -1] {
        expect try_dmd("{command} {n}") == refused("there's no request {n}")
      }
    }

    expect dmd("record") == ""
    expect try_dmd("request").exit_code == 2 and try_dmd("request c1 --within 0s").exit_code == 2
    expect dmd("request c2 c1 c2") == "request 1\n"
    expect printed_receipt(1) == [
      "request 1: open until TIME",
      "c2 recording: remains",
      "t2 transcript: remains",
      "c1 recording: remains",
      "t1 transcript: remains",
    ]
    expect events(dmd("record")) == "requested c2, requested c1"
  })
}

test "a request is open for 30 days, or as long as it's given, and then it's overdue" {
  with_two_calls(() => {
    (option, allowed) = each(("", 30 * 24h), ("--within 2h", 2h))
    before = now()
    _ = dmd("request c1 {option}")
    deadline =
      time.parse(pending()[0].trim_prefix("request 1: open until ")) else panic("it's a time")
    expect before + allowed <= deadline <= now() + allowed
    wait(allowed - 1s, jumps: 1)
    expect pending() == ["request 1: open until {deadline}"]
    wait(1s)
    expect pending() == ["request 1: overdue since {deadline}"]
    expect dmd("receipt 1").lines()[0] == pending()[0]
  })
}

test "a request can be withdrawn once, and its number isn't used again" {
  with_two_calls(() => {
    put_item("texts/x.txt", "x-text", ["x"])
    _ = sweep()
    _ = dmd("request c1 x")
    expect events(dmd("withdraw 1")) == "withdrawn c1, withdrawn x" and pending().size == 1
    expect try_dmd("withdraw 1") == refused("request 1 has already been withdrawn")
    expect printed_receipt(1)[0] == "request 1: withdrawn at TIME"
    expect recorded() == [
      `"event":"requested","item":"c1","kind":"recording","calls":["c1"],"request":1,"user":0}`,
      `"event":"requested","item":"x","kind":"recording","calls":["x"],"request":1,"user":0}`,
      `"event":"withdrawn","item":"c1","kind":"recording","calls":["c1"],"request":1,"user":0}`,
      `"event":"withdrawn","item":"x","kind":"recording","calls":["x"],"request":1,"user":0}`,
    ]
    expect dmd("request c1") == "request 2\n"
  })
}

test "a receipt says when the last pass was incomplete" {
  with_two_calls(() => {
    _ = try_dmd("sweep calls texts")
    _ = dmd("request c1")
    expect printed_receipt(1).last() == "unchecked: erasure is paused"
    put("texts/odd.lineage.json", "This is trouble, but it pauses nothing.")
    expect try_dmd(sweep_command()).exit_code == 3 and printed_receipt(1)[3..] == [unchecked]
  })
}

test "it says so whatever the wording of that pass's trouble" {
  with_two_calls(() => {
    _ = troubled("sweep calls texts")
    _ = dmd("request c1")
    edit_ledger(ledger => { ledger.troubles = ["work is away"] })
    expect printed_receipt(1).last() == "unchecked: erasure is paused"
  })
}

test "a requested call goes with its dependents once the grace period is over, wherever it is" {
  with_two_calls(() => {
    expect account("c1") == "c1 remains, t1 remains" and dmd("request c1") == "request 1\n"
    wait(59m, jumps: 1)
    expect sweep() == "" and files() == all_files
    expect pending().map(timeless) == ["request 1: open until TIME"]
    for end in ["", ".lineage.json"] { move("calls/1.wav{end}", "texts/old.wav{end}") }
    wait(1m)
    expect sweep() == "moved c1, deleted c1, erased c1, erased t1, completed c1"
    expect files() == "2.wav 2.txt"
    for name in ["old.wav", "1.txt"] { expect read_file("texts/{name}.lineage.json") is none }
    expect printed_receipt(1)
      == ["request 1: complete at TIME", "c1 recording: erased", "t1 transcript: erased"]
    expect pending() == []
      and recorded() == [
        `"event":"requested","item":"c1","kind":"recording","calls":["c1"],"request":1,"user":0}`,
        `"event":"completed","item":"c1","kind":"recording","calls":["c1"],"request":1}`,
      ]
    receipt = dmd("receipt 1")
    expect sweep_after(1h) == "" and dmd("receipt 1") == receipt
  })
}

test "a withdrawn request deletes nothing, and doesn't save a call from another" {
  with_two_calls(() => {
    for command in ["request c1 c2", "request c2", "withdraw 1"] { _ = dmd(command) }
    _ = sweep_after(1h)
    expect files() == "1.wav 1.txt" and printed_receipt(2)[0] == "request 2: complete at TIME"
    expect try_dmd("withdraw 1").exit_code == 1
    expect printed_receipt(1)[0] == "request 1: withdrawn at TIME"
  })
}

test "withdrawing a request doesn't call off a deletion that's already final" {
  with_two_calls(() => {
    for command in ["hold t1", "request c1"] { _ = dmd(command) }
    expect sweep_after(1h) == "deleted c1, erased c1"
    for command in ["withdraw 1", "release t1"] { _ = dmd(command) }
    expect sweep() == "erased t1"
  })
}

test "a held call waits for its release, and being overdue is no trouble" {
  with_two_calls(() => {
    for command in ["hold c1", "request c1 --within 1s"] { _ = dmd(command) }
    expect sweep_after(1h) == "" and files() == all_files
    expect pending().map(timeless) == ["hold c1", "request 1: overdue since TIME"]
    expect account("c1") == "c1 held, t1 held"
    _ = dmd("release c1")
    expect sweep() == "deleted c1, erased c1, erased t1, completed c1"
  })
}

test "an item of several calls goes to a person, though the request names them all" {
  with_two_calls(() => {
    put_item("work/m", "m", ["t1", "t2"])
    _ = sweep()
    _ = dmd("request c1 c2")
    expect sweep_after(1h).starts_with("deleted c1, deleted c2, referred m, erased")
      and files() == "m"
    expect states(dmd("receipt 1").lines()[1..])
      == "c1 erased, m decide, t1 erased, c2 erased, m decide, t2 erased"
    expect printed_receipt(1)[0] == "request 1: open until TIME"
    _ = dmd("keep m")
    expect printed_receipt(1)[0] == "request 1: open until TIME"
    expect sweep() == "completed c1, completed c2"
    expect printed_receipt(1)[0] == "request 1: complete at TIME, 1 kept"
  })
}

test "a request waits for a complete pass" {
  with_two_calls(() => {
    _ = dmd("request c1")
    on_disk(disk => disk.rename("work", "away"))
    wait(1h, jumps: 1)
    expect try_dmd(sweep_command()).stdout == ""
    expect printed_receipt(1) == [
      "request 1: open until TIME",
      "c1 recording: remains",
      "t1 transcript: remains",
      "unchecked: erasure is paused",
    ]
    on_disk(disk => disk.rename("away", "work"))
    expect files() == all_files and sweep() == "deleted c1, erased c1, erased t1, completed c1"
    expect printed_receipt(1).size == 3
  })
}

test "a call that's then deleted by hand goes when the request's grace period ends" {
  with_two_calls(() => {
    _ = dmd("request c1")
    wait(30m, jumps: 1)
    delete("calls/1.wav")
    expect sweep() == "missing c1"
    wait(30m, jumps: 1)
    expect sweep() == "deleted c1, erased t1, completed c1"
    expect account("c1") == "c1 deleted, t1 erased"
  })
}

test "an unseen call is deleted too, and a dependent that has only just come is erased with it" {
  with_two_calls(() => {
    put_item("work/x", "x-text", ["x"])
    _ = sweep()
    _ = dmd("request x")
    put_item("work/clip", "x-clip", ["x-text"])
    expect sweep_after(1h) == "deleted x, erased x-text, erased x-clip, completed x"
    expect files() == all_files
    put_item("calls/x.wav", "x")
    expect sweep() == "reappeared x, reopened x, quarantined x"
  })
}

test "an unseen id that turns out to be part of another call isn't deleted" {
  with_two_calls(() => {
    put_item("work/clip", "clip", ["x"])
    _ = sweep()
    _ = dmd("request x")
    put_item("work/x", "x", ["c2"])
    expect sweep_after(1h) == "" and files() == "{all_files} clip x"
    expect states(dmd("receipt 1").lines()[1..]) == "x remains, clip remains"
  })
}

test "the watcher wakes for a request, and a call that may be elsewhere waits for erase" {
  with_two_calls(() => {
    watcher = settled_watcher("--grace 2s")
    move("calls/1.wav", "outside/1.wav")
    move("texts/2.txt", "outside/2.txt")
    wait(5s)
    expect events(watcher.stdout()) == "referred c1, moved_out t2"
    _ = dmd("request c1 c2")
    wait(10s)
    expect files() == "1.txt"
    expect states(dmd("receipt 1").lines()[1..]) == "c1 decide, t1 remains, c2 erased, t2 moved_out"
    expect try_dmd("keep c1") == refused("a request names c1")
    _ = dmd("erase c1")
    wait(3s)
    expect account("c1") == "c1 deleted, t1 erased" and is_complete(1)
  })
}

fn with_request_complete(scene: fn()) {
  with_two_calls(() => {
    _ = dmd("request c1")
    _ = sweep_after(1h)
    expect is_complete(1)
    scene()
  })
}

fn restore_description() {
  put_transcript(1)
  delete("texts/1.txt")
}

test "a restore reopens a request with its old deadline, until all of it has gone again" {
  with_two_calls(() => {
    _ = dmd("request c1")
    open = pending()[0]
    _ = sweep_after(1h)
    put_item("calls/1.wav", "c1")
    expect sweep() == "reappeared c1, reopened c1, quarantined c1"
    expect dmd("receipt 1") == "{open}\nc1 recording: quarantined\nt1 transcript: erased\n"
    expect try_dmd("reinstate 1") == refused("a request names c1")
    _ = dmd("purge 1")
    expect sweep() == "purged c1, completed c1" and account("c1") == "c1 purged, t1 erased"
    restore_description()
    expect sweep() == "reopened c1"
    expect dmd("receipt 1") == "{open}\nc1 recording: purged\nt1 transcript: leftover\n"
    delete("texts/1.txt.lineage.json")
    expect sweep() == "completed c1" and is_complete(1)
  })
}

test "an incomplete pass reopens a request, and can't complete one" {
  with_request_complete(() => {
    put_item("texts/late", "late", ["t1"])
    expect events(try_dmd("sweep calls texts").stdout).contains("reopened c1")
    _ = dmd("purge 1")
    expect events(try_dmd("sweep calls texts").stdout) == "purged late" and not is_complete(1)
    expect sweep() == "completed c1"
  })
}

test "a complete request can be withdrawn, and is then never reopened" {
  with_request_complete(() => {
    _ = dmd("withdraw 1")
    put_transcript(1)
    expect sweep() == "reappeared t1, quarantined t1"
    expect printed_receipt(1)[0] == "request 1: withdrawn at TIME"
  })
}

test "a request for a call that has already gone is complete after the next pass" {
  with_request_complete(() => {
    _ = dmd("request c1")
    expect not is_complete(2) and sweep() == "completed c1" and is_complete(2)
  })
}

test "whatever fails, a requested call is erased, and its request is completed once" {
  set_time_limit(120s)
  with_two_calls(() => {
    _ = dmd("request c1")
    wait(1h, jumps: 1)
    _ = simulate(() => try_dmd(sweep_command()))
    power_loss()
    if is_complete(1) { expect files() == "2.wav 2.txt" }
    wait(24h * 400, jumps: 1)  // The clock may have been set back.
    _ = sweep()
    expect files() == "2.wav 2.txt"

    // A file whose removal failed goes in the next pass, so the erasures may come in either order.
    erasures = events(dmd("record")).replace("erased t1, erased c1", "erased c1, erased t1")
    expect erasures == "requested c1, deleted c1, erased c1, erased t1, completed c1"
  })
}

test "whatever fails, a request isn't complete once anything is known to have come back" {
  set_time_limit(120s)
  with_request_complete(() => {
    if each(false, true) { put_transcript(1) } else { describe("work/late", "late", ["t1"]) }
    _ = simulate(() => try_dmd(sweep_command()))

    receipt = dmd("receipt 1")
    shown = states(receipt.trim_suffix("unchecked: erasure is paused\n").lines()[1..])
    if receipt.starts_with("request 1: complete") {
      expect shown == "c1 erased, t1 erased"
    } else if shown == "c1 erased, t1 leftover" {
      expect read_file("texts/1.txt") is not none  // A fault hid it, but not its description.
    } else {
      expect shown is "c1 erased, t1 quarantined" | "c1 erased, late leftover, t1 erased"
    }

    _ = sweep()
    expect events(dmd("record")).count("reopened") == 1 and not is_complete(1)
  })
}

test "requests that race each get their own number, and a withdrawal that races is kept" {
  with_two_calls(() => {
    _ = dmd("request c1")
    wait(1h, jumps: 1)
    (_, first, second, when_withdrawn) = simulate(
      only: [],
      () => tasks.all(
        () => sweep(),
        () => dmd("request c2"),
        () => dmd("request c2"),
        () => {
          wait(10ms * Sim.below(10))
          _ = dmd("withdraw 1")
          files()
        },
      ),
    )

    expect [first, second].sorted() == ["request 2\n", "request 3\n"]
    expect sweep() == "" and files() == when_withdrawn
    expect printed_receipt(1)[0] == "request 1: withdrawn at TIME"
  })
}

test "a call can be kept again only once every request for it has been withdrawn" {
  with_two_calls(() => {
    put("calls/1.wav", "")
    expect sweep() == "referred c1"
    for command in ["request c1", "request c2 c1", "withdraw 1"] { _ = dmd(command) }
    expect try_dmd("keep c1") == refused("a request names c1")
    _ = dmd("withdraw 2")
    expect events(dmd("keep c1")) == "kept c1"
  })
}

test "a requested call's dependent can be reinstated, and then counts as kept" {
  with_request_complete(() => {
    put_transcript(1)
    _ = sweep()
    _ = dmd("reinstate 1")
    expect sweep() == "reinstated t1, completed c1"
    expect printed_receipt(1)
      == ["request 1: complete at TIME, 1 kept", "c1 recording: erased", "t1 transcript: kept"]
  })
}

test "a reinstatement that a request overtakes waits for a purge or a withdrawal" {
  with_request_complete(() => {
    put_item("calls/1.wav", "c1")
    _ = sweep()
    for command in ["withdraw 1", "reinstate 1", "request c1"] { _ = dmd(command) }
    expect sweep_after(1h) == "" and account("c1") == "c1 quarantined, t1 erased"
    expect pending()[1] == "case 1: c1 can't be reinstated while it's requested"
    (command, outcome) =
      each(("purge 1", "purged c1, completed c1"), ("withdraw 2", "reinstated c1"))
    _ = dmd(command)
    expect sweep() == outcome
  })
}

test "a request isn't completed while a dependent's file is under a living item's name" {
  with_two_calls(() => {
    _ = dmd("request c1")
    move("texts/1.txt", "texts/2.txt")
    expect sweep_after(1h) == "deleted c1, erased c1, not_found t1"
    expect account("c1") == "c1 erased, t1 remains"
    expect events(try_dmd(sweep_command()).stdout) == "reappeared t1"
    _ = dmd("keep t2")
    expect sweep() == "completed c1"
  })
}

test "nor while that file is in quarantine as another call's" {
  with_request_complete(() => {
    restore_description()
    move("texts/2.txt", "texts/1.txt")
    _ = dmd("request c2")
    _ = try_dmd(sweep_command())
    expect sweep_after(1h).ends_with("quarantined t1, erased c2, not_found t2")
    expect account("c2") == "c2 erased, t2 remains"
    _ = dmd("purge 1")
    expect sweep() == "purged t1, completed c1, completed c2"
  })
}

test "erased contents in a living file reopen a request even while it's open, until they go" {
  with_request_complete(() => {
    overwrite("calls/2.wav", "the words of c1")
    while_open("calls/2.wav", () => { expect sweep() == "reopened c1" })
    expect events(try_dmd(sweep_command()).stdout) == "reappeared c1"
    delete("calls/2.wav")
    expect sweep() == "missing c2, completed c1"
  })
}

test "a call that's restored under a new id reopens its request, until that's purged or kept" {
  with_request_complete(() => {
    put("calls/9.wav", "the words of c1")
    describe("calls/9.wav", "c9")
    put_transcript(9)
    expect sweep() == "reappeared c9, reappeared t9, reopened c1, quarantined c9, quarantined t9"
    _ = dmd("purge 1")
    expect sweep() == "purged c9" and account("c1") == "c1 quarantined, t1 erased"
    expect account("c9") == "c9 purged, t9 quarantined"
    (command, event) = each(("purge", "purged"), ("reinstate", "reinstated"))
    _ = dmd("{command} 2")
    expect sweep() == "{event} t9, completed c1"
  })
}

test "another call that always had the same contents has an account of its own" {
  with_two_calls(() => {
    put("calls/2.wav", "the words of c1")
    for command in ["request c1", "request c2"] { _ = dmd(command) }
    _ = sweep()
    _ = sweep_after(1h)
    put("calls/2.wav", "the words of c1")
    describe("calls/2.wav", "c2")
    expect sweep() == "reappeared c2, reopened c2, quarantined c2" and is_complete(1)
  })
}

test "a slow job's description reopens a request, whenever in the pass its file is written" {
  set_time_limit(120s)
  with_request_complete(() => {
    restore_description()
    (_, written) = sim.pause_at_file_operation(
      1 + 2 * each(0..69),
      5s,
      () => try_dmd(sweep_command()),
      _ => put("texts/1.txt", "a slow job's output"),
    )

    expect written is not none
    expect not is_complete(1) and not events(dmd("record")).contains("reopened c1, completed")
  })
}

test "so does one whose file can't be read" {
  with_request_complete(() => {
    put_transcript(1)
    main_host().edit_disk(disk => disk.denied = ["texts/1.txt"])
    expect events(try_dmd(sweep_command()).stdout) == "reopened c1"
  })
}

const unchecked = "unchecked: a description is invalid"

// Puts a link in place of a file's description, which leads to a valid one.
fn link_description(path: Str, id: Str, from: [Str]) {
  describe("out/{id}", id, from)
  delete("{path}.lineage.json")
  on_disk(disk => {
    file_details.make_symlink_below(disk, "{path}.lineage.json", "../out/{id}.lineage.json")
  })
}

test "a request isn't completed while a description has an extra field, or is a link" {
  with_two_calls(() => {
    put("work/e", "the words of e")
    put("work/e.lineage.json", `{"id":"e","kind":"excerpt","from":["t1"],"author":"Ann"}`)
    _ = dmd("request c1")
    wait(1h, jumps: 1)
    expect troubled(sweep_command()) == "deleted c1, erased c1, erased t1"
    accounts: List<Text> = ["c1 recording: erased", "t1 transcript: erased"]
    expect printed_receipt(1) == ["request 1: open until TIME"] + accounts + [unchecked]
    link_description("work/e", "e", ["t1"])
    expect troubled(sweep_command()) == ""
    expect printed_receipt(1) == ["request 1: open until TIME"] + accounts + [unchecked]
    for path in ["work/e", "work/e.lineage.json"] { delete(path) }
    expect sweep() == "completed c1"
    expect printed_receipt(1) == ["request 1: complete at TIME"] + accounts
  })
}

test "a file whose description is a link is quarantined when it's due, and doesn't expire" {
  with_two_calls(() => {
    link_description("texts/1.txt", "t1", ["c1"])
    _ = dmd("request c1")
    wait(1h, jumps: 1)
    expect troubled(sweep_command()) == "deleted c1, quarantined t1, erased c1"
    expect pending()[0] == "trouble: texts/1.txt.lineage.json isn't a valid description"
    delete("texts/1.txt.lineage.json")
    wait(2s)
    expect dmd("{sweep_command()} --purge-after 1s") == ""
  })
}

// What may stand where the description of an excerpt of c1 belongs.
type Flaw = extra_field | garbled | empty | too_large | changed_kind | link | broken_link

fn spoil(path: Str, flaw: Flaw) {
  sidecar = "{path}.lineage.json"
  delete(sidecar)
  match flaw {
    :extra_field => put(sidecar, `{"id":"e","kind":"excerpt","from":["t1"],"author":"Ann"}`)
    :garbled => put(sidecar, `{"id":"e","kind":`)
    :empty => put(sidecar, "")
    :too_large => put(sidecar, `{"id":"e","kind":"excerpt","from":["t1"]}` + " ".repeat(1 << 20))
    :changed_kind => describe(path, "c2", ["t1"])
    :link => link_description(path, "e", ["t1"])
    :broken_link => on_disk(disk => file_details.make_symlink_below(disk, sidecar, "nowhere"))
  }
}

// Each step is followed by a sweep, which leaves work out unless it's complete.
type Upset = spoil(Flaw, is_in_work: Bool) | clear(is_in_work: Bool) | request | nothing
data Turn { upset: Upset, is_complete: Bool }
type Turns = [Turn; 8]

test "no request is completed, and each receipt warns, until no description is invalid" (
  turns: Turns,
) {
  set_time_limit(120s)
  with_two_calls(() => {
    _ = dmd("request c1")
    wait(1h, jumps: 1)
    var spoiled = Set<Bool>(), completed: List<Bool> = [false], is_unchecked = false
    var is_erased = false
    for Turn { upset, is_complete: is_whole } in turns {
      match upset {
        :spoil(flaw, is_in_work) => {
          spoil(if is_in_work { "work/e" } else { "texts/e" }, flaw)
          _ = spoiled.add(is_in_work)
        }
        :clear(is_in_work) => {
          delete(if is_in_work { "work/e.lineage.json" } else { "texts/e.lineage.json" })
          _ = spoiled.swap_remove(is_in_work)
        }
        :request => {
          _ = dmd("request c1")
          completed.push(false)
        }
        :nothing => {}
      }

      result = try_dmd(if is_whole { sweep_command() } else { "sweep calls texts --grace 1h" })
      is_sound = is_whole and spoiled.is_empty()
      expect result.exit_code == (if is_sound { 0 } else { 3 })
      is_unchecked = if is_whole { not is_sound } else { is_unchecked or spoiled.has(false) }
      is_erased = is_erased or is_whole
      var warnings = List<Text>()
      if is_unchecked { warnings.push(unchecked) }
      if not is_whole { warnings.push("unchecked: erasure is paused") }
      for at, was_complete in copy completed {
        completed[at] = was_complete or is_sound
        receipt = printed_receipt(at + 1)
        expect receipt[0].contains("complete") == completed[at] and receipt[3..] == warnings
        expect receipt[2].ends_with("erased") == is_erased
      }
    }
  })
}

test "a receipt warns of an invalid description that an older dmd saw" {
  with_request_complete(() => {
    spoil("work/e", :garbled)
    _ = troubled(sweep_command())
    edit_ledger(ledger => { ledger.saw_invalid = none })
    expect printed_receipt(1).last() == unchecked
    _ = troubled("sweep calls texts")
    expect printed_receipt(1)[3] == unchecked and is_complete(1)
  })
}
