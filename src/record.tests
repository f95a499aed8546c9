import file_details
import time
import server/scenarios { wait }
import ./main
import ./scenes { delete, describe, dmd, move, on_disk, put }

with scenarios

// Every file's name and contents say who called, and no id does.
const caller = "ann-lee"

fn path_of(folder: Str, id: Str) -> Text { "{folder}/{caller}-{id}" }

fn write(folder: Str, id: Str, from: [Str] = []) {
  put(path_of(folder, id), "{caller} speaks in {id}")
  describe(path_of(folder, id), id, from)
}

// Brings about each kind of event, and returns all that was printed.
fn run_every_event() -> Text {
  for id in ["a", "b"] { write("calls", id) }
  for id in ["text", "lost", "taken"] { write("texts", id, ["a"]) }
  for id in ["reel", "mix"] { write("texts", id, ["a", "b"]) }
  write("texts", "stray", ["x"])
  write("old", "c")
  write("old", "note", ["b"])
  _ = dmd("enroll calls texts old")
  sweep = "sweep calls texts old --grace 1h"
  var printed = dmd(sweep)

  move(path_of("calls", "b"), path_of("texts", "b"))
  delete(path_of("calls", "a"))
  for id in ["lost", "taken", "taken.lineage.json"] { delete(path_of("texts", id)) }
  on_disk(disk => file_details.make_symlink_below(disk, path_of("texts", "taken"), "../cold"))
  printed += dmd(sweep)
  wait(1h, jumps: 1)
  for command in [sweep, "hold b", "release b", "keep mix", "erase reel", "erase x", sweep] {
    printed += dmd(command)
  }

  for (folder, id) in [("texts", "text"), ("texts", "lost"), ("texts", "reel"), ("old", "late")] {
    write(folder, id, ["a"])
    printed += dmd(sweep)
  }

  delete("texts/.dmd/quarantine/2")
  old_folder = "{dmd("status").lines()[2].cut(':').0.trim_prefix("folder ")}"
  for command in ["purge 1", "purge 2", "reinstate 3", sweep, "retire {old_folder}", "keep c"] {
    printed += dmd(command)
  }

  delete(path_of("texts", "b"))
  for command in ["request x", "sweep calls texts"] { printed += dmd(command) }
  write("texts", "stray", ["x"])
  for command in ["sweep calls texts", "receipt 1", "account a", "account b", "withdraw 1"] {
    printed += dmd(command)
  }

  printed
}

// An entry's time is all that may vary.
fn without_time(line: Str) -> Text {
  (at, rest) = line.cut(',')
  expect time.parse(at.trim_prefix(`{"at":"`).trim_suffix(`"`)) succeeds
  "\{{rest else ""}"
}

test "every kind of event is reported and recorded with no file's name or contents" {
  scenarios.run(main.main, autostart: false, () => {
    printed = run_every_event()
    record = dmd("record")
    for event in Event.all {
      field = "\"event\":\"{event.name}\""
      expect printed.contains(field) == (event is not :requested)
      expect record.contains(field) == event.is_recorded
    }

    expect not printed.contains(caller)
    expect record.lines().map(without_time) == [
      `{"event":"moved_out","item":"taken","kind":"excerpt","calls":["a"]}`,
      `{"event":"deleted","item":"a","kind":"recording","calls":["a"]}`,
      `{"event":"referred","item":"mix","kind":"excerpt","calls":["a","b"]}`,
      `{"event":"referred","item":"reel","kind":"excerpt","calls":["a","b"]}`,
      `{"event":"not_found","item":"lost","kind":"excerpt","calls":["a"]}`,
      `{"event":"not_found","item":"taken","kind":"excerpt","calls":["a"]}`,
      `{"event":"erased","item":"text","kind":"excerpt","calls":["a"]}`,
      `{"event":"held","item":"b","kind":"recording","calls":["b"],"user":0}`,
      `{"event":"released","item":"b","kind":"recording","calls":["b"],"user":0}`,
      `{"event":"kept","item":"mix","kind":"excerpt","calls":["a","b"],"user":0}`,
      `{"event":"approved","item":"reel","kind":"excerpt","calls":["a","b"],"user":0}`,
      `{"event":"deleted","item":"x","kind":"recording","calls":["x"],"user":0}`,
      `{"event":"erased","item":"reel","kind":"excerpt","calls":["a","b"]}`,
      `{"event":"erased","item":"stray","kind":"excerpt","calls":["x"]}`,
      `{"event":"reappeared","item":"text","kind":"excerpt","calls":["a"]}`,
      `{"event":"quarantined","item":"text","kind":"excerpt","calls":["a"],"case":1}`,
      `{"event":"reappeared","item":"lost","kind":"excerpt","calls":["a"]}`,
      `{"event":"quarantined","item":"lost","kind":"excerpt","calls":["a"],"case":2}`,
      `{"event":"reappeared","item":"reel","kind":"excerpt","calls":["a","b"]}`,
      `{"event":"quarantined","item":"reel","kind":"excerpt","calls":["a","b"],"case":3}`,
      `{"event":"reappeared","item":"late","kind":"excerpt","calls":["a"]}`,
      `{"event":"quarantined","item":"late","kind":"excerpt","calls":["a"],"case":4}`,
      `{"event":"purged","item":"text","kind":"excerpt","calls":["a"],"case":1,"user":0}`,
      `{"event":"not_found","item":"lost","kind":"excerpt","calls":["a"],"case":2,"user":0}`,
      `{"event":"reinstated","item":"reel","kind":"excerpt","calls":["a","b"],"case":3,"user":0}`,
      `{"event":"referred","item":"c","kind":"recording","calls":["c"],"user":0}`,
      `{"event":"moved_out","item":"note","kind":"excerpt","calls":["b"],"user":0}`,
      `{"event":"moved_out","item":"late","kind":"excerpt","calls":["a"],"case":4,"user":0}`,
      `{"event":"kept","item":"c","kind":"recording","calls":["c"],"user":0}`,
      `{"event":"requested","item":"x","kind":"recording","calls":["x"],"request":1,"user":0}`,
      `{"event":"referred","item":"b","kind":"recording","calls":["b"]}`,
      `{"event":"completed","item":"x","kind":"recording","calls":["x"],"request":1}`,
      `{"event":"reappeared","item":"stray","kind":"excerpt","calls":["x"]}`,
      `{"event":"reopened","item":"x","kind":"recording","calls":["x"],"request":1}`,
      `{"event":"quarantined","item":"stray","kind":"excerpt","calls":["x"],"case":5}`,
      `{"event":"withdrawn","item":"x","kind":"recording","calls":["x"],"request":1,"user":0}`,
    ]
  })
}
