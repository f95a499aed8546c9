// Moves files into their watched folder's quarantine, and out again when a person says so. A case
// is saved before its file moves, and is closed after, so a crash never loses track of a file.
import ./folders { Roots }
import ./ledger { Case, Ledger }
import ./matching { Match }
import ./survey { Survey }

// After a crash, a file may be in its place although its case is still open.
pub fn open_cases(edit ledger: Ledger, files: [Match]) {
  opened = Set.of(ledger.cases.filter_map((_, case) => if case.step is :take_in | :put_back {
    case.place
  } else {
    none
  }))

  for file in files {
    if opened.has(file.place) { continue }
    ledger.last_case += 1
    ledger.cases[ledger.last_case] = Case {
      number: ledger.last_case,
      place: file.place,
      items: file.owners,
    }
  }
}

// Takes the next step of each case whose folder is available. `files` are those that this pass
// has chosen to quarantine.
pub fn work_cases(
  edit ledger: Ledger,
  files: [Match],
  roots: Roots,
  survey: Survey,
  edit troubles: List<Text>,
) {
  chosen = Map.of(files, file => (file.place, file.owners))
  for case in ledger.cases.values() {
    if not survey.folders.has(case.place.folder) { continue }
    {
      match case.step {
        :take_in => take_in(edit ledger, case, chosen.get(case.place) == case.items, roots, survey)
        :wait => {}
        :purge => purge(edit ledger, case, roots, survey)
        :put_back => put_back(edit ledger, case, roots)
      }
    } catch e {
      troubles.push("case {case.number} is stuck: {e.unquoted()}")
    }
  }
}

// A case from before a crash may have had its file moved, or its file may since have been held.
fn take_in(edit ledger: Ledger, case: Case, is_chosen: Bool, roots: Roots, survey: Survey) {
  if not roots.has(case.cell()) or (is_chosen and roots.has_both(case.place, case.cell())) {
    if not is_chosen { return ledger.drop_case(case) }
    roots.check_unchanged(case.place, survey)
    roots.move(case.place, case.cell())
  }

  sync_both_ends(case, roots)
  ledger.cases[case.number].step = :wait
  for id in case.items {
    ledger.items[id].spots.retain(spot => spot.place != case.place)
  }

  ledger.note_case(Clock.now(), :quarantined, case)
}

// The description stayed behind so that it would catch the job's next try too, and now it goes.
fn purge(edit ledger: Ledger, case: Case, roots: Roots, survey: Survey) {
  if case.items.any(id => ledger.is_held(id)) { return }
  if roots.has(case.cell()) { roots.remove(case.cell()) }
  if survey.sidecars.get(case.place) is some(sidecar)
      and sidecar.description is some(description)
      and case.items.has(description.id)
      and not roots.has(case.place) {
    roots.check_is(case.place.sidecar(), sidecar.stat)
    roots.remove(case.place.sidecar())
  }

  sync_both_ends(case, roots)
  ledger.note_case(Clock.now(), :purged, case)
  ledger.drop_case(case)
}

fn put_back(edit ledger: Ledger, case: Case, roots: Roots) {
  is_back = roots.has(case.place) and not roots.has(case.cell())
  if not is_back { roots.move(case.cell(), case.place) }
  sync_both_ends(case, roots)
  for id in case.items { ledger.spare(id) }
  ledger.note_case(Clock.now(), :reinstated, case)
  ledger.drop_case(case)
}

// An earlier run may have made the change, and then been killed or failed to sync it.
fn sync_both_ends(case: Case, roots: Roots) {
  roots.sync(case.cell().parent())
  roots.sync(case.place.parent())
}
