// The simulated disk keeps no times of creation, so surveys that have them are made by hand.
import io
import system { FileTime }
import ./description { Description }
import ./survey { Contents, Inode, Place, Sidecar, Sighting }
import ./tracking

// Each name but `loose` has a description. The call a is deleted, and b and c aren't.
type Name = own | due | erased | loose

// What the file that starts at `own` is. A plain excerpt is kept only while it's unchanged.
type Precious = held_recording | held_excerpt | recording | shared_excerpt | excerpt

type Step = rename(Name) | edit_in_place | survey
type Steps = List<Step> where it.size <= 10

data File { name: Name, inode: Int, bytes: u8 }

fn description_of(name: Name, precious: Precious) -> Description? {
  match (name, precious) {
    (:own, :held_recording | :recording) => Description { id: "own", kind: :recording }
    (:own, :held_excerpt | :excerpt) => Description { id: "own", kind: :excerpt, from: ["b"] }
    (:own, :shared_excerpt) => Description { id: "own", kind: :excerpt, from: ["b", "c"] }
    (:due | :erased, _) => Description { id: name.name, kind: :excerpt, from: ["a"] }
    (:loose, _) => none
  }
}

fn survey_of(file: File, precious: Precious) -> Survey {
  File { name, inode, bytes } = file
  var survey = Survey { started: Moment.epoch(), ended: Moment.epoch() }
  survey.folders["one"] = "texts"
  stat = io.Stat { kind: :file, size: 1, modified: FileTime.from_seconds(0), device: 0, inode }
  identity = Inode { number: inode, created: 0 }
  contents = Contents { fingerprint: [bytes; 32], inode: identity, is_being_written: false }
  survey.files[Place { folder: "one", path: name.name }] = Sighting { stat, contents }
  for each in Name.all {
    description = description_of(each, precious) else continue
    survey.sidecars[Place { folder: "one", path: each.name }] = Sidecar { stat, description }
  }

  survey
}

fn count_chosen(edit ledger: Ledger, survey: Survey) -> Int {
  matches = tracking.track(edit ledger, survey, 1h)
  chosen = plan(ledger, matches, survey)
  chosen.removals.size + chosen.quarantines.size
}

// It has seen the file at `own`, and then a's deletion.
fn ledger_with(file: File, precious: Precious) -> Ledger {
  var ledger = Ledger {}
  for id in ["a", "b", "c"] { ledger.learn(Description { id, kind: :recording }) }
  if precious is :held_recording | :held_excerpt { _ = ledger.holds.add("own") }
  expect count_chosen(edit ledger, survey_of(file, precious)) == 0
  ledger.items["a"].stage = :erased
  ledger.items["due"].stage = :due
  ledger.items["erased"].stage = :erased
  ledger
}

test "however a file that has to stay is renamed and edited, it's never chosen" (
  precious: Precious,
  steps: Steps,
) {
  var file = File { name: :own, inode: 1, bytes: 0 }, ledger = ledger_with(file, precious)
  for step in steps + [Step.survey] {
    match step {
      :rename(name) => file.name = name
      :edit_in_place => if precious is not :excerpt { file.bytes += 1 }
      :survey => expect count_chosen(edit ledger, survey_of(file, precious)) == 0
    }
  }
}

test "a scratch file that's overwritten and described anew is no longer what it was" {
  precious = each(Precious.held_excerpt, Precious.shared_excerpt, Precious.excerpt)
  var ledger = ledger_with(File { name: :own, inode: 1, bytes: 0 }, precious)
  var survey = survey_of(File { name: :own, inode: 1, bytes: 1 }, precious)
  survey.sidecars[Place { folder: "one", path: "own" }].description = description_of(:due, precious)
  expect count_chosen(edit ledger, survey) == 1
}
