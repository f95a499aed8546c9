// Whose file a case's becomes when it's put back.
import server/scenarios { read_file, wait }
import ./scenes {
  account, delete, describe, dmd, events, files_in, pending, put, put_item, put_transcript,
  with_two_calls,
}

with scenarios

const sweep_command = "sweep calls texts work --grace 1h"

fn sweep() -> Text { events(dmd(sweep_command)) }

fn delete_calls(numbers: [Int]) {
  for n in numbers { delete("calls/{n}.wav") }
  _ = sweep()
  wait(1h, jumps: 1)
  _ = sweep()
}

// The erased t1 and t2 once said `pending`, and so does texts/3.txt, which is case 1.
fn with_placeholder_mistaken(scene: fn()) {
  with_two_calls(() => {
    for n in [1, 2] { put("texts/{n}.txt", "pending") }
    _ = sweep()
    for n in [1, 2] { put_transcript(n) }
    delete_calls([1, 2])
    put_item("calls/3.wav", "c3")
    put("texts/3.txt", "pending")
    expect sweep() == "reappeared t1, reappeared t2, quarantined t1, quarantined t2"
    scene()
  })
}

test "a file goes back as the living item that's described at its name, and others stay erased" {
  with_placeholder_mistaken(() => {
    describe("texts/3.txt", "t3", ["c3"])
    _ = dmd("reinstate 1")
    expect sweep() == "reinstated t3"
    for n in [1, 2] { put_transcript(n) }
    expect sweep() == "reappeared t1, reappeared t2, quarantined t1, quarantined t2"
    expect files_in("texts") == "3.txt"
  })
}

test "a held call's transcript that was taken for an erased one waits, and goes back as itself" {
  with_two_calls(() => {
    put("texts/1.txt", "[no speech]")
    delete_calls([1])
    put_item("calls/3.wav", "c3")
    _ = sweep()
    _ = dmd("hold c3")
    put("texts/3.txt", "[no speech]")
    _ = sweep()
    describe("texts/3.txt", "t3", ["c3"])
    _ = sweep()
    wait(2s)
    expect dmd("{sweep_command} --purge-after 1s") == ""
    _ = dmd("reinstate 1")
    printed = dmd(sweep_command)
    expect events(printed) == "reinstated t3" and printed.contains(`"case":1`)
    expect read_file("texts/3.txt") == "[no speech]" and account("c1") == "c1 deleted, t1 erased"
    expect sweep() == "" and pending() == ["hold c3"]
  })
}

test "with no description, it goes back as each item that it was taken for" {
  with_placeholder_mistaken(() => {
    _ = dmd("reinstate 1")
    expect sweep() == "reinstated t1, reinstated t2" and account("c1") == "c1 deleted, t1 kept"
  })
}
