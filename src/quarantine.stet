// Moves files into their watched folder's quarantine, and out again when a person says so. A case
// is saved before its file moves, and is closed after, so a crash never loses track of a file.
import ./folders { Roots }
import ./ledger { Case, Ledger }
import ./matching { Match }
import ./survey { Place, Survey }

// After a crash, a file may be in its place although its case is still open.
pub fn open_cases(edit ledger: Ledger, files: [Match]) {
  opened = Set.of(ledger.cases.filter_map((_, case) => if case.step is :take_in | :put_back {
    case.place
  } else {
    none
  }))

  for file in files {
    if opened.has(file.place) { continue }
    ledger.last_case += 1
    ledger.cases[ledger.last_case] = Case {
      number: ledger.last_case,
      place: file.place,
      items: file.owners,
    }
  }
}

// Takes the next step of each case whose folder is available. `files` are those that this pass
// has chosen to quarantine.
pub fn work_cases(
  edit ledger: Ledger,
  files: [Match],
  roots: Roots,
  survey: Survey,
  edit troubles: List<Text>,
) {
  chosen = Map.of(files, file => (file.place, file.owners))
  var done = List<Case>()
  for case in ledger.cases.values() {
    if not survey.folders.has(case.place.folder) { continue }
    {
      match case.step {
        :take_in => if take_in(case, chosen.get(case.place) == case.items, roots, survey) {
          done.push(case)
        } else {
          ledger.drop_case(case)
        }
        :wait => {}
        :purge => if not case.items.any(id => ledger.is_held(id)) {
          purge(case, roots, survey)
          done.push(case)
        }
        :put_back => {
          put_back(case, roots)
          done.push(case)
        }
      }
    } catch e {
      troubles.push("case {case.number} is stuck: {e.unquoted()}")
    }
  }

  // A file's new name is made durable before the loss of its old one.
  arrived = roots.sync_parents(done.map(case => ends_of(case).1), edit troubles)
  done.retain(case => arrived.has(ends_of(case).1))
  left = roots.sync_parents(done.map(case => ends_of(case).0), edit troubles)
  for case in done.filter(case => left.has(ends_of(case).0)) {
    record_step(edit ledger, case, Clock.now())
  }
}

// Where a case's file moves from, and where to.
fn ends_of(case: Case) -> (Place, Place) {
  if case.step is :take_in { (case.place, case.cell()) } else { (case.cell(), case.place) }
}

// Returns whether the file is now in quarantine. A case from before a crash may have had its file
// moved already, or its file may since have been held.
fn take_in(case: Case, is_chosen: Bool, roots: Roots, survey: Survey) -> Bool {
  if is_chosen and (not roots.has(case.cell()) or roots.has_both(case.place, case.cell())) {
    roots.check_unchanged(case.place, survey)
    roots.move(case.place, case.cell())
  }

  roots.has(case.cell())
}

// The description stayed behind so that it would catch the job's next try too, and now it goes.
fn purge(case: Case, roots: Roots, survey: Survey) {
  if roots.has(case.cell()) { roots.remove(case.cell()) }
  sidecar = survey.sidecars.get(case.place) else return
  if sidecar.description is some(found) and case.items.has(found.id) and not roots.has(case.place) {
    roots.check_is(case.place.sidecar(), sidecar.stat)
    roots.remove(case.place.sidecar())
  }
}

fn put_back(case: Case, roots: Roots) {
  is_back = roots.has(case.place) and not roots.has(case.cell())
  if not is_back { roots.move(case.cell(), case.place) }
}

fn record_step(edit ledger: Ledger, case: Case, now: Moment) {
  match case.step {
    :take_in => {
      ledger.cases[case.number].step = :wait
      for id in case.items {
        ledger.items[id].spots.retain(spot => spot.place != case.place)
      }

      ledger.note_case(now, :quarantined, case)
    }
    :wait => {}
    :purge => {
      ledger.note_case(now, :purged, case)
      ledger.drop_case(case)
    }
    :put_back => {
      for id in case.items { ledger.spare(id) }
      ledger.note_case(now, :reinstated, case)
      ledger.drop_case(case)
    }
  }
}
