// dmd --state FOLDER COMMAND
//
// Exits with 0 if it did its job, 1 if it refused or failed, and 2 for a wrong command line.
import cli
import io
import printf
import system
import ./folders { Root }
import ./ledger { Refusal }
import ./status
import ./store { Store }

// Carries a recording's deletion through to all that was made from it.
data Options {
  state: cli.File,  // where to keep the ledger, outside the watched folders
  command: Command,
}

type Command =
  | enroll(folders: Folders)  // add folders to those that are watched
  | status                    // show what's pending, and what needs a person

type Folders = List<cli.File> where it.size > 0

Options is cli.Cli { state as "--state FOLDER", command as "COMMAND" }

// A restore of a watched folder mustn't turn the ledger back too.
fn require_apart(state: Path, paths: [Path]) {
  for path in paths {
    if io.is_within(state, path) {
      fail Refusal { reason: "the state folder can't be inside {path.display()}" }
    }
  }
}

fn enroll(state: Path, paths: [Path]) {
  require_apart(state, paths)
  store = Store.create(state)
  var turn = store.take_turn()
  for path in paths {
    root = Root.enroll(path, store.tag())
    turn.ledger.folders[root.id] = root.folder.name
  }

  store.save(edit turn)
}

fn run(state: Path, command: Command) {
  match command {
    :enroll(given) => enroll(state, given.map(folder => folder.path()))
    :status => for line in status.lines(Store.open(state).read()) {
      Console.print(printf.replace_control_chars(line))
    }
  }
}

pub fn main() -> u8 {
  system.private_file_modes()
  options = cli.read<Options>("dmd") catch e { return cli.report(e) }
  run(options.state.path(), options.command) catch e {
    return match e {
      Refusal(refusal) => io.report(1, "dmd: {system.unquoted_line(refusal.reason)}")
      io.Error(failure) => io.report(1, "dmd: {failure}")
    }
  }

  0
}
