// dmd --state FOLDER COMMAND
//
// Exits with 0 if it did its job, 1 if it refused or failed, 2 for a wrong command line, and 3 if a
// sweep met something that it couldn't see or do.
import cli
import io
import json
import printf
import sockets
import system
import unix
import ./accounts
import ./decisions
import ./description { Id }
import ./folders { Root, Roots }
import ./ledger { Ledger, Refusal }
import ./lookout { Lookout }
import ./pass
import ./quarantine
import ./record { Signature }
import ./requests
import ./status
import ./store { Store }
import ./watcher

// Carries a recording's deletion through to all that was made from it.
data Options {
  state: cli.File,  // where to keep the ledger, outside the watched folders
  command: Command,
}

type Command =
  | enroll(folders: Folders)           // add folders to those that are watched
  | watch(folders: Folders, Watching)  // keep watching the folders
  | sweep(folders: Folders, Sweep)     // look through the folders once, and do what's due
  | status                             // show what's pending, and what needs a person
  | record                             // print the erasure record
  | hold(id: Id)                       // protect an item, and all that derives from it
  | release(id: Id)                    // lift a hold
  | erase(id: Id)                      // decide that an item has to go
  | keep(id: Id)                       // decide that an item stays
  | purge(case: Int)                   // remove a quarantined file
  | reinstate(case: Int)               // put a quarantined file back, and keep its item
  | request(calls: Calls, Requesting)  // have calls erased, once a grace period has passed
  | withdraw(request: Int)             // end a request
  | receipt(request: Int)              // show whether a request is complete, with its accounts
  | account(call: Id)                  // show what's left of a call, and of all made from it
  | retire(folder_id: Text)            // stop waiting for a folder that's gone for good

type Folders = List<cli.File> where it.size > 0
type Calls = List<Id> where it.size > 0
type Period = Duration where it >= 1s, "must be at least 1s"

const default_grace = 72h

data Watching {
  grace: Period = default_grace,  // how long a recording has to stay gone
  rescan: Period = 5m,            // the longest time between passes
  purge_after: Period?,           // purge a case that nobody has answered for this long
}

data Sweep {
  grace: Period = default_grace,  // how long a recording has to stay gone
  purge_after: Period?,           // purge a case that nobody has answered for this long
}

data Requesting {
  allowed: Period = 30 * 24h,  // how far away the deadline is
}

Options is cli.Cli { state as "--state FOLDER", command as "COMMAND" }

Watching is cli.Cli {
  grace as "--grace DURATION",
  rescan as "--rescan DURATION",
  purge_after as "--purge-after DURATION"
}

Sweep is cli.Cli {
  grace as "--grace DURATION", purge_after as "--purge-after DURATION"
}

Requesting is cli.Cli { allowed as "--within DURATION" }

// These are the only ways to change a file. Each that removes or quarantines a watched one is
// covered by the claims of pass.run.
claim never uses Roots.remove except [
  Roots.remove_surveyed,
  Roots.remove_description,
  Roots.move,
  quarantine.purge,
]

claim never uses Roots.move except [Roots.remove_surveyed, quarantine.take_in, quarantine.put_back]
claim never uses Roots.remove_surveyed except [pass.run]
claim never uses Roots.remove_description except [pass.run]
claim never uses quarantine.purge except [pass.run]
claim never uses quarantine.take_in except [pass.run]

claim never uses files except [
  files.read,
  Store.create,
  Store.open,
  Store.save,
  Store.save_cache,
  Store.take_turn,
  Store.lock_out_other_watchers,
  Root.open,
  Root.enroll,
  Root.restamp,
  Roots.remove,
  Roots.move,
  Roots.sync,
  Lookout.await_probe,
]

// So the claims of `run` are about every save of the ledger.
claim never uses Store.save except [run]

fn paths_of(given: Folders) -> List<Path> { given.map(folder => folder.path()) }

// A restore of a watched folder mustn't turn the ledger back too.
fn require_apart(state: Path, paths: [Path]) {
  for path in paths {
    if io.is_within(state, path) {
      fail Refusal { reason: "the state folder can't be inside {path.display()}" }
    }
  }
}

fn enroll(state: Path, paths: [Path]) {
  require_apart(state, paths)
  store = Store.create(state)
  var turn = store.take_turn()
  for path in paths {
    root = Root.enroll(path, store.tag())
    turn.ledger.folders[root.id] = root.folder.name
  }

  store.save(edit turn)
}

fn watch(state: Path, paths: [Path], options: Watching) {
  store = Store.open(state)
  _ = sockets.until_signal([:int, :term, :hup], 30s, () => {
    watcher.watch(store, paths, options.grace, options.purge_after, options.rescan)
  })
}

fn decide(state: Path, change: fn(edit Ledger, Signature) fails Refusal) {
  store = Store.open(state)
  var turn = store.take_turn()
  change(edit turn.ledger, Signature { at: Clock.now(), user: Process.user() })
  store.save(edit turn)
}

fn request(state: Path, calls: [Id], allowed: Duration) {
  var number = 0
  decide(state, (ledger, by) => { number = requests.request(edit ledger, calls, allowed, by) })
  Console.print("request {number}")
}

fn print_account(ledger: Ledger, call: Id) {
  accounts.require_call(ledger, call)
  for line in accounts.lines(ledger, [call]) { Console.print(line.text()) }
}

fn run(state: Path, command: Command) -> u8 {
  // Only `erase ID` saves an approval, and only of that item.
  claim before Store.save(_, turn) {
    last Store.decode returned loaded and every id: Id {
      if turn.ledger.has_approved(id, loaded) { command == :erase(id) }
    }
  }

  // Apart from that command, only a survey can start a grace period or make anything due.
  claim before Store.save(_, turn) {
    command is :erase(_) | :watch(_, _) | :sweep(_, _)
      or (last Store.decode returned loaded and turn.ledger.dooms_nothing_since(loaded))
  }

  // Only a survey clears the doubt about a folder that was away or replaced.
  claim before Store.save(_, turn) {
    command is :watch(_, _) | :sweep(_, _)
      or (last Store.decode returned loaded and every folder in loaded.outages {
        turn.ledger.outages.has(folder) or not turn.ledger.folders.has(folder)
      })
  }

  // A hold is saved, and only `release` takes anything out from under it.
  claim before Store.save(_, turn) {
    if command is :hold(id) { turn.ledger.holds.has(id) }
  }

  claim if succeeds and command is :hold(_) { Store.save returned _ }
  claim before Store.save(_, turn) {
    last Store.decode returned loaded
      and turn.ledger.keeps_sources_of(loaded)
      and every id in loaded.holds { turn.ledger.holds.has(id) or command == :release(id) }
  }

  // A file in quarantine may be of several calls, so only `purge CASE` can mark it for removal.
  claim before Store.save(_, turn) {
    last Store.decode returned loaded and every number: Int {
      if turn.ledger.has_marked_for_purge(number, loaded) { command == :purge(number) }
    }
  }

  // No case can expire by any period but the one on this command line.
  claim before pass.run(_, _, _, _, period) {
    period is none or match command {
      :watch(_, options) => period == options.purge_after
      :sweep(_, options) => period == options.purge_after
      else => false
    }
  }

  // Only a pass completes a request.
  claim before Store.save(_, turn) {
    command is :watch(_, _) | :sweep(_, _)
      or (last Store.decode returned loaded
        and every number: Int { not turn.ledger.has_completed(number, loaded) })
  }

  match command {
    :enroll(given) => enroll(state, paths_of(given))
    :watch(given, options) => watch(state, paths_of(given), options)
    :sweep(given, options) => {
      store = Store.open(state)
      if not watcher.sweep(store, paths_of(given), options.grace, options.purge_after) { return 3 }
    }
    :hold(id) => decide(state, (ledger, by) => {
      decisions.hold(edit ledger, id, by)
      if not ledger.items.has(id) {
        Log.line("dmd: no item {id} has been seen, so check its spelling")
      }
    })
    :release(id) => decide(state, (ledger, by) => decisions.release(edit ledger, id, by))
    :erase(id) => decide(state, (ledger, by) => decisions.erase(edit ledger, id, by))
    :keep(id) => decide(state, (ledger, by) => decisions.keep(edit ledger, id, by))
    :purge(case) => decide(state, (ledger, by) => decisions.purge(edit ledger, case, by))
    :reinstate(case) => decide(state, (ledger, by) => decisions.reinstate(edit ledger, case, by))
    :retire(folder) => decide(state, (ledger, by) => decisions.retire(edit ledger, folder, by))
    :request(calls, options) => request(state, calls, options.allowed)
    :withdraw(number) => decide(state, (ledger, by) => requests.withdraw(edit ledger, number, by))
    :receipt(number) => for line in requests.receipt(
      Store.open(state).read(),
      number,
      Clock.now(),
    ) {
      Console.print(line)
    }
    :account(call) => print_account(Store.open(state).read(), call)
    :record => for entry in Store.open(state).read().record { Console.print(json.encode(entry)) }
    :status => for line in status.lines(Store.open(state).read(), Clock.now()) {
      Console.print(printf.replace_control_chars(line))
    }
  }

  0
}

pub fn main() -> u8 {
  system.private_file_modes()
  options = cli.read<Options>("dmd") catch e { return cli.report(e) }
  run(options.state.path(), options.command) catch e {
    return match e {
      Refusal(refusal) => io.report(1, "dmd: {system.unquoted_line(refusal.reason)}")
      io.Error(failure) => io.report(1, "dmd: {failure}")
    }
  }
}
