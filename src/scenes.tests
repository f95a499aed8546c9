// Helpers for the tests that run the real main on a simulated machine.
import bytes
import io
import json
import sha256
import time
import server/scenarios {
  CommandResult, HostProcess, main_host, read_file, read_file_bytes, run_command, start_command,
  wait, write_file,
}
import ./ledger { Ledger }
import ./main

pub fn try_dmd(arguments: Str) -> CommandResult { run_command("--state state {arguments}") }

// Runs a command that has to succeed, and returns what it printed.
pub fn dmd(arguments: Str) -> Text {
  result = try_dmd(arguments)
  expect (result.exit_code, result.stderr) == (0, "")
  result.stdout
}

pub fn refused(reason: Str) -> CommandResult {
  CommandResult { exit_code: 1, stderr: "dmd: {reason}\n" }
}

// Shortens printed entries to "event item", with commas between them.
pub fn events(printed: Str) -> Text {
  printed.lines()
    .map(line => {
      entry = json.parse(line)
      "{entry.at("event").text()} {entry.at("item").text()}"
    })
    .join(", ")
}

// Enrolls a scene's folders, and leaves a note of them for the helpers that sweep and watch.
pub fn enroll(folders: Str) {
  _ = dmd("enroll {folders}")
  write_file("enrolled", folders)
}

fn enrolled() -> Text {
  read_file("enrolled") else panic("the scene has called enroll")
}

pub fn sweep_command() -> Text { "sweep {enrolled()} --grace 1h" }

pub fn sweep() -> Text { events(dmd(sweep_command())) }

pub fn sweep_after(time: Duration) -> Text {
  wait(time, jumps: 1)
  sweep()
}

// Runs a command that has to meet trouble, and returns its events.
pub fn troubled(command: Str) -> Text {
  result = try_dmd(command)
  expect result.exit_code == 3
  events(result.stdout)
}

pub fn troubled_sweep_after(time: Duration) -> Text {
  wait(time, jumps: 1)
  troubled(sweep_command())
}

pub fn start_watcher(options: Str) -> HostProcess {
  start_command("--state state watch {enrolled()} {options}")
}

// Starts a watcher, and leaves it time for its first pass.
pub fn settled_watcher(options: Str) -> HostProcess {
  watcher = start_watcher(options)
  wait(2s)
  watcher
}

// The status, without its list of folders.
pub fn pending() -> List<Text> {
  dmd("status").lines().filter(line => not line.starts_with("folder ")).map(line => "{line}")
}

// Shortens the lines of accounts to "id state", with commas between them.
pub fn states(lines: [Str]) -> Text {
  lines.map(line => "{line.cut(' ').0} {line.cut_last(' ').1 else ""}").join(", ")
}

pub fn account(call: Str) -> Text { states(dmd("account {call}").lines()) }

pub fn on_disk(change: fn(io.Folder) fails io.Error) {
  main_host().run_function(() => {
    change(io.Folder.open_to_edit(".")) catch e { panic("the test couldn't change the disk: {e}") }
  })
}

// Makes the ledger what an older dmd would have saved.
pub fn edit_ledger(change: fn(edit Ledger)) {
  saved = read_file_bytes("state/ledger") else panic("it was saved")
  var ledger = bytes.try_decode<Ledger>(saved[32..]) else panic("it's whole")
  change(edit ledger)
  body = bytes.encode(ledger)
  write_file("state/ledger", concat([sha256.sha256(body), body]))
}

pub fn put(path: Str, contents: Str) {
  on_disk(disk => {
    disk.make_folders(path.cut_last('/').0)
    disk.save(path, contents)
  })
}

// Unlike `put`, this keeps the file's inode.
pub fn overwrite(path: Str, contents: Str) {
  on_disk(disk => {
    file = disk.open_to_write(path)
    file.resize(0)
    file.write_at(0, contents)
  })
}

// Runs a scene while a file is open for writing.
pub fn while_open(path: Str, scene: fn()) {
  on_disk(disk => {
    file = disk.open_to_write(path)
    scene()
    file.close()
  })
}

pub fn move(from: Str, to: Str) {
  on_disk(disk => {
    disk.make_folders(to.cut_last('/').0)
    disk.rename(from, to)
  })
}

pub fn delete(path: Str) { on_disk(disk => disk.remove(path)) }

// Deletes recordings, and returns the events of the pass that makes that final.
pub fn delete_for_good(paths: [Str]) -> Text {
  for path in paths { delete(path) }
  _ = sweep()
  sweep_after(1h)
}

pub fn describe(path: Str, id: Str, from: [Str] = []) {
  kind = if from.is_empty() { "recording" } else { "excerpt" }
  sources = from.map(source => json.quote(source)).join(",")
  put("{path}.lineage.json", "\{\"id\":\"{id}\",\"kind\":\"{kind}\",\"from\":[{sources}]}")
}

pub fn put_item(path: Str, id: Str, from: [Str] = []) {
  put(path, "the words of {id}")
  describe(path, id, from)
}

// The files below a folder, apart from descriptions and the program's own.
pub fn files_in(folder: Str) -> Text {
  var names = List<Text>()
  on_disk(
    disk => for entry in disk.walk(folder, below => below != ".dmd") {
      if entry.stat.kind is :file and not entry.name.ends_with(".lineage.json") {
        names.push(entry.name)
      }
    }
  )
  names.join(" ")
}

// Every file below a folder, the program's own included, with its contents.
pub type Backup = Map<Text, Text>

pub fn back_up(folder: Str) -> Backup {
  var backup = Map<Text, Text>()
  on_disk(
    disk => for entry in disk.walk(folder, _ => true) {
      if entry.stat.kind is :file { backup[entry.name] = disk.read_text("{folder}/{entry.name}") }
    }
  )
  backup
}

pub fn unpack(backup: Backup, folder: Str) {
  for name, contents in backup { put("{folder}/{name}", contents) }
}

// Sets a folder aside, and renames a copy into its place.
pub fn swap_in(backup: Backup, folder: Str) {
  unpack(backup, "restored")
  on_disk(disk => {
    disk.remove_tree("broken")
    disk.rename(folder, "broken")
    disk.rename("restored", folder)
  })
}

// Two calls, each with a transcript, and an excerpt of the first one's transcript.
fn set_up_center() {
  put_item("calls/a.wav", "a")
  put_item("calls/b.wav", "b")
  put_item("texts/a.txt", "a-text", ["a"])
  put_item("texts/b.txt", "b-text", ["b"])
  put_item("texts/clips/a.txt", "a-clip", ["a-text"])
  enroll("calls texts")
  expect sweep() == ""
}

pub fn with_center(scene: fn()) {
  scenarios.run(main.main, autostart: false, () => {
    set_up_center()
    scene()
  })
}

pub fn put_transcript(n: Int) {
  put("texts/{n}.txt", "the words of t{n}")
  put(
    "texts/{n}.txt.lineage.json",
    "\{\"id\":\"t{n}\",\"kind\":\"transcript\",\"from\":[\"c{n}\"]}",
  )
}

pub fn with_two_calls(scene: fn()) {
  scenarios.run(main.main, autostart: false, () => {
    for n in [1, 2] {
      put_item("calls/{n}.wav", "c{n}")
      put_transcript(n)
    }

    on_disk(disk => disk.make_folders("work"))
    enroll("calls texts work")
    expect dmd("sweep calls texts work") == ""
    scene()
  })
}

// Writes TIME in place of each time.
pub fn timeless(line: Str) -> Text {
  line.words()
    .map(word => {
      bare = word.trim_suffix(",")
      if time.parse(bare) is none { "{word}" } else { word.replace(bare, "TIME") }
    })
    .join(" ")
}
