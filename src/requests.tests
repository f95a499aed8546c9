import time
import server/scenarios { checkpoint, wait }
import ./main
import ./scenes { dmd, events, on_disk, pending, put, put_item, refused, states, try_dmd }

with scenarios

const sweep_command = "sweep calls texts work --grace 1h"

fn sweep() -> Text { events(dmd(sweep_command)) }

fn now() -> Moment { Moment.from_ms(checkpoint().at) }

fn put_transcript(n: Int) {
  put("texts/{n}.txt", "the words of t{n}")
  put(
    "texts/{n}.txt.lineage.json",
    "\{\"id\":\"t{n}\",\"kind\":\"transcript\",\"from\":[\"c{n}\"]}",
  )
}

fn with_two_calls(scene: fn()) {
  scenarios.run(main.main, autostart: false, () => {
    for n in [1, 2] {
      put_item("calls/{n}.wav", "c{n}")
      put_transcript(n)
    }

    on_disk(disk => disk.make_folders("work"))
    _ = dmd("enroll calls texts work")
    expect sweep() == ""
    scene()
  })
}

// Writes TIME in place of each time.
fn timeless(line: Str) -> Text {
  line.words()
    .map(word => {
      bare = word.trim_suffix(",")
      if time.parse(bare) is none { "{word}" } else { word.replace(bare, "TIME") }
    })
    .join(" ")
}

fn printed_receipt(number: Int) -> List<Text> { dmd("receipt {number}").lines().map(timeless) }

// The record's entries about requests, without their times.
fn recorded() -> List<Text> {
  dmd("record")
    .lines()
    .filter(line => line.contains(`"request":`))
    .map(line => "{line.cut(',').1 else ""}")
}

test "a request with any id that isn't a call is refused whole, and so is an unknown number" {
  with_two_calls(() => {
    expect try_dmd("request c1 t2") == refused("t2 isn't a call")
    expect try_dmd("request c1 c9") == refused("c9 isn't a call")
    expect try_dmd("account t1") == refused("t1 isn't a call")
    for command in ["receipt", "withdraw"] {
      for n in [1, 0, -1] {
        expect try_dmd("{command} {n}") == refused("there's no request {n}")
      }
    }

    expect dmd("record") == ""
    expect try_dmd("request").exit_code == 2 and try_dmd("request c1 --within 0s").exit_code == 2
    expect dmd("request c2 c1 c2") == "request 1\n"
    expect printed_receipt(1) == [
      "request 1: open until TIME",
      "c2 recording: remains",
      "t2 transcript: remains",
      "c1 recording: remains",
      "t1 transcript: remains",
    ]
    expect events(dmd("record")) == "requested c2, requested c1"
  })
}

test "a request is open for 30 days, or as long as it's given, and then it's overdue" {
  with_two_calls(() => {
    (option, allowed) = each(("", 30 * 24h), ("--within 2h", 2h))
    before = now()
    _ = dmd("request c1 {option}")
    deadline =
      time.parse(pending()[0].trim_prefix("request 1: open until ")) else panic("it's a time")
    expect before + allowed <= deadline <= now() + allowed
    wait(allowed - 1s, jumps: 1)
    expect pending() == ["request 1: open until {deadline}"]
    wait(1s)
    expect pending() == ["request 1: overdue since {deadline}"]
    expect dmd("receipt 1").lines()[0] == pending()[0]
  })
}

test "a request can be withdrawn once, and its number isn't used again" {
  with_two_calls(() => {
    put_item("texts/x.txt", "x-text", ["x"])
    _ = sweep()
    _ = dmd("request c1 x")
    expect events(dmd("withdraw 1")) == "withdrawn c1, withdrawn x" and pending().size == 1
    expect try_dmd("withdraw 1") == refused("request 1 has already been withdrawn")
    expect printed_receipt(1)[0] == "request 1: withdrawn at TIME"
    expect recorded() == [
      `"event":"requested","item":"c1","kind":"recording","calls":["c1"],"request":1,"user":0}`,
      `"event":"requested","item":"x","kind":"recording","calls":["x"],"request":1,"user":0}`,
      `"event":"withdrawn","item":"c1","kind":"recording","calls":["c1"],"request":1,"user":0}`,
      `"event":"withdrawn","item":"x","kind":"recording","calls":["x"],"request":1,"user":0}`,
    ]
    expect dmd("request c1") == "request 2\n"
  })
}

test "a receipt says when the last pass was incomplete" {
  with_two_calls(() => {
    _ = try_dmd("sweep calls texts")
    _ = dmd("request c1")
    expect printed_receipt(1).last() == "unchecked: erasure is paused"
    put("texts/odd.lineage.json", "This is trouble, but it pauses nothing.")
    expect try_dmd(sweep_command).exit_code == 3 and printed_receipt(1).size == 3
  })
}
