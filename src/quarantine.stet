// Moves files into their watched folder's quarantine, and out again when a person says so or their
// cases expire. A case is saved before its file moves, and is closed after, so a crash never loses
// track of a file.
import ./claimants
import ./description { Id }
import ./folders { Roots }
import ./ledger { Case, Ledger, Spot }
import ./matching { Match }
import ./record { Event }
import ./survey { Place, Survey }

// Returns a line of trouble for each file in a quarantine that's neither a case's nor an item's.
pub fn unknown_files(ledger: Ledger, matches: [Match], survey: Survey) -> List<Text> {
  var known = ledger.occupied_cells(survey)
  for file in matches {
    if file.place.is_in_quarantine() { _ = known.add(file.place) }
  }

  survey.files.filter_map((place, _) => if place.is_in_quarantine() and not known.has(place) {
    "{ledger.name_of(place)} belongs to no case, and isn't recognized"
  } else {
    none
  })
}

// The cases that can't be purged, since their file is a held item's or may be all that's left of
// one.
pub fn held_cases(ledger: Ledger) -> Set<Int> {
  claim every number, case in ledger.cases {
    if case.items.any(id => ledger.is_under_hold(id)) { result.has(number) }
  }

  claimed = claimants.contents_claimed_by(ledger, id => ledger.is_held(id))
  Set.of(ledger.cases.keys().filter(number => {
    case = ledger.cases[number]
    case.items.any(id => ledger.is_held(id)) or case.has_any_of(claimed)
  }))
}

// After a crash, a file may be in its place although its case is still open.
pub fn open_cases(edit ledger: Ledger, files: [Match], roots: Roots) {
  claim ledger.has_waiting_cases_of(old ledger)
  claim every number: Int { not ledger.has_marked_for_purge(number, old ledger) }

  opened = Map.of_pairs(ledger.cases.filter_map((number, case) => match case.step {
    :take_in => (case.place, number)
    :put_back => (case.home(), number)
    :wait | :purge => none
  }))

  for file in files {
    is_certain = file.basis is not :uncertain
    if opened.get(file.place) is some(number) {
      edit known = ledger.cases[number]
      if known.step is :take_in and not is_certain { known.is_certain = false }
      continue
    }

    var case = Case {
      number: ledger.last_case + 1,
      place: file.place,
      items: file.owners,
      contents: file.contents,
      is_certain,
    }

    // Something else may have its number for a name. If that can't be told, the move will say why.
    while (roots.has(case.cell()) catch _ { false }) { case.number += 1 }
    ledger.last_case = case.number
    ledger.cases[case.number] = case
  }
}

// This is saved before the files go, so that after a crash they aren't taken for lost. An earlier
// expiry that didn't get as far as its file is forgotten.
pub fn begin_purges(edit ledger: Ledger, expired: Set<Int>, survey: Survey) {
  claim ledger.has_waiting_cases_of(old ledger)
  claim every number: Int { not ledger.has_marked_for_purge(number, old ledger) }

  held = held_cases(ledger)
  for number, case in copy ledger.cases {
    if not case.was_seen_at(case.cell(), survey) { continue }
    ledger.cases[number].has_expiry_begun = expired.has(number)
    if case.step is :purge and not held.has(number) { ledger.cases[number].has_purge_begun = true }
  }
}

// A file that goes back as another, living item's is a version of that item. This is saved before
// it moves, so that after a crash it isn't taken for erased contents again.
pub fn begin_returns(edit ledger: Ledger, survey: Survey) {
  claim ledger.dooms_nothing_since(old ledger) and ledger.has_lineage_of(old ledger)

  requested = ledger.requested_calls()
  for case in ledger.cases.values() {
    if case.step is not :put_back { continue }
    if survey.files.has(case.home()) or case.items.any(id => requested.has(id)) { continue }
    id = ledger.described_at(case.home(), survey) else continue
    fingerprint = case.contents?.fingerprint else continue
    if not ledger.items[id].is_condemned() {
      ledger.items[id].fingerprints.push_unique(fingerprint)
    }
  }
}

// What a pass makes of a case. It says both what's done with the file and what's recorded.
type Fate =
  | quarantined
  | expired
  | expired_earlier  // an earlier pass got only as far as removing its file
  | purged           // on a person's word
  | not_found        // a person said to purge it, but something else had taken its file
  | reinstated

data CaseFacts {
  is_in_cell: Bool,
  is_held: Bool,
  has_expired: Bool,   // in this pass
  is_requested: Bool,  // a request names one of its items
  has_folder: Bool,    // one of its items has a described folder
  is_complete: Bool,
}

// Returns none if the case has to wait.
fn fate_of(case: Case, facts: CaseFacts) -> Fate? {
  match case.step {
    :take_in => :quarantined
    :wait | :purge if facts.is_held => none
    :wait if facts.has_expired => :expired
    :wait if case.has_expiry_begun and not facts.is_in_cell and facts.is_complete =>
      :expired_earlier
    :wait => none

    // No person is named for an expiry, even one who answered the case after its file had gone.
    :purge if case.has_expiry_begun => :expired_earlier
    :purge if case.has_purge_begun => :purged

    // The record can't say that an item wasn't found while it has a folder.
    :purge => if facts.has_folder { none } else { :not_found }

    // A request may have come since the decision. A file that's back already is past stopping.
    :put_back => if facts.is_requested and facts.is_in_cell { none } else { :reinstated }
  }
}

// Takes the next step of each case whose folder is available. `files` are those that this pass
// has chosen to quarantine, and `expired` the cases that it has chosen to purge.
pub fn work_cases(
  edit ledger: Ledger,
  files: [Match],
  expired: Set<Int>,
  roots: Roots,
  survey: Survey,
  edit troubles: List<Text>,
) {
  claim ledger.dooms_nothing_since(old ledger)

  claim ledger.has_lineage_of(old ledger)
  claim every each: Int { not ledger.has_marked_for_purge(each, old ledger) }
  claim before take_in(case, _, _) {
    any file in files { file.place == case.place and file.owners == case.items }
  }

  claim before purge(case, _, _) {
    every id in case.items { not (old ledger).is_under_hold(id) }
  }

  claim before purge(case, _, _) {
    case.step is :purge
      or (case.step is :wait and any number in expired { (old ledger).cases.get(number) == case })
  }

  claim before Roots.remove_description(_, place, seen) {
    seen.sidecars.get(place)?.description is some(found)
      and not (old ledger).is_under_hold(found.id)
  }

  claim before put_back(case, is_in_cell, _, _) {
    not is_in_cell or every id in case.items { not (old ledger).is_requested(id) }
  }

  chosen = Map.of(files, file => (file.place, file.owners))
  held = held_cases(ledger)
  requested = ledger.requested_calls()
  is_complete = ledger.is_covered_by(survey)
  var done = List<(Case, Fate)>()
  for number, case in copy ledger.cases {
    invariant every pair in done {
      if pair.1 is :purged { pair.0.step is :purge and not pair.0.has_expiry_begun }
    }

    if not survey.folders.has(case.place.folder) { continue }
    {
      is_in_cell = is_file_in_cell(case, roots, survey)
      ledger.cases[case.number].is_lost = case.step is not :take_in and not is_in_cell
      fate = fate_of(case, CaseFacts {
        is_in_cell,
        is_held: held.has(number),
        has_expired: expired.has(number),
        is_requested: case.items.any(id => requested.has(id)),
        has_folder: case.items.any(id => ledger.subfolders.has(id)),
        is_complete,
      }) else continue

      match fate {
        // A case from before a crash may have had its file moved already, or held since.
        :quarantined => {
          is_chosen = chosen.get(case.place) == case.items and case.was_seen_at(case.place, survey)
          if not ((is_chosen and take_in(case, roots, survey)) or is_in_cell) {
            ledger.drop_case(case)
            continue
          }
        }
        :expired => {
          purge(case, roots, survey) catch e {
            // A failing disk may have done it all the same.
            ledger.cases[number].has_expiry_begun = e.reason is :other
            fail e
          }

          purge_description(case, roots, survey)
        }
        :expired_earlier | :purged | :not_found => {
          if is_in_cell { purge(case, roots, survey) }
          purge_description(case, roots, survey)
        }
        :reinstated => put_back(case, is_in_cell, roots, survey)
      }

      done.push((case, fate))
    } catch e {
      troubles.push("case {case.number} is stuck: {e.unquoted()}")
    }
  }

  // A file's new name is made durable before the loss of its old one.
  arrived = roots.sync_parents(done.map(((case, _)) => ends_of(case).1), edit troubles)
  done.retain(((case, _)) => arrived.has(ends_of(case).1))
  left = roots.sync_parents(done.map(((case, _)) => ends_of(case).0), edit troubles)
  for (case, fate) in done {
    if left.has(ends_of(case).0) { record_fate(edit ledger, case, fate, survey, Clock.now()) }
  }

  if done.any(((_, fate)) => fate is :reinstated) { ledger.reprieve() }
  for number, case in ledger.cases {
    if case.is_lost {
      troubles.push("case {number} has lost its file, {ledger.name_of(case.cell())}")
    }
  }
}

// A file there that the survey couldn't read may well be the case's own.
fn is_file_in_cell(case: Case, roots: Roots, survey: Survey) -> Bool {
  if survey.files.has(case.cell()) { return case.was_seen_at(case.cell(), survey) }
  roots.has_file(case.cell())
}

// Where a case's file moves from, and where to.
fn ends_of(case: Case) -> (Place, Place) {
  if case.step is :take_in { (case.place, case.cell()) } else { (case.cell(), case.home()) }
}

// Returns false if the case's cell is taken.
fn take_in(case: Case, roots: Roots, survey: Survey) -> Bool {
  claim before Roots.move_surveyed(_, from, to, _) { from == case.place and to == case.cell() }
  claim never uses Roots.move except [Roots.move_surveyed]

  if roots.has(case.cell()) and not roots.has_both(case.place, case.cell()) { return false }
  roots.move_surveyed(case.place, case.cell(), survey)
  true
}

fn purge(case: Case, roots: Roots, survey: Survey) {
  claim before Roots.remove(_, place) { place == case.cell() }

  roots.check_is(case.cell(), survey.files.get(case.cell())?.stat)
  roots.remove(case.cell())
}

// The description stayed behind so that it would catch the job's next try too, and now it goes.
fn purge_description(case: Case, roots: Roots, survey: Survey) {
  claim before Roots.remove(_, place) { place == case.place.sidecar() }
  claim before Roots.remove_description(_, place, seen) {
    seen.sidecars.get(place)?.description is some(found) and case.items.has(found.id)
  }

  sidecar = survey.sidecars.get(case.place) else return
  if sidecar.description is some(found)
      and case.items.has(found.id)
      and not roots.has_file_or_folder(case.place) {
    roots.remove_description(case.place, survey)
  }
}

// After a crash, the file may be back already.
fn put_back(case: Case, is_in_cell: Bool, roots: Roots, survey: Survey) {
  claim before Roots.move(_, from, to) { from == case.cell() and to == case.home() }

  // Its description says whose it becomes, so that mustn't be one that the survey didn't read.
  sidecar = case.home().sidecar()
  if roots.has_file(sidecar) {
    roots.check_is(sidecar, survey.sidecars.get(case.home())?.stat)
  }

  if is_in_cell { return roots.move(case.cell(), case.home()) }
  if not case.was_seen_at(case.home(), survey) { fail roots.error(case.cell(), :missing) }
}

fn record_fate(edit ledger: Ledger, case: Case, fate: Fate, survey: Survey, now: Moment) {
  claim every number: Int { not ledger.has_marked_for_purge(number, old ledger) }
  claim ledger.has_lineage_of(old ledger)
  claim ledger.dooms_nothing_since(old ledger)

  // The harm: putting a file back under one item's description lets no other stay.
  claim if (old ledger).described_at(case.home(), survey) is some(owner) {
    every id: Id {
      id == owner or ledger.stage_of(id) == (old ledger).stage_of(id)
    }
  }

  match fate {
    :quarantined => record_arrival(edit ledger, case, now)
    :expired | :expired_earlier =>
      record_loss(edit ledger, Case { ..case, decided_by: none }, :purged, now)
    :purged => record_loss(edit ledger, case, :purged, now)
    :not_found => {
      for id in case.items { ledger.items[id].has_erasure_begun = false }
      record_loss(edit ledger, case, :not_found, now)
    }
    :reinstated => record_return(edit ledger, case, survey, now)
  }
}

fn record_arrival(edit ledger: Ledger, case: Case, now: Moment) {
  ledger.cases[case.number].step = :wait
  for id in case.items {
    edit item = ledger.items[id]
    item.spots.retain(spot => spot.place != case.place)
    if item.stage is :due | :approved and not item.has_erasure_begun {
      item.has_erasure_begun = true
      ledger.cases[case.number].first_of.push(id)
    }
  }

  ledger.note_case(now, :quarantined, case)
}

// A restore may bring the file back, and no description need ever have vouched for its contents.
fn record_loss(edit ledger: Ledger, case: Case, event: Event, now: Moment) {
  if case.contents?.fingerprint is some(fingerprint) {
    for id in case.items { ledger.items[id].fingerprints.push_unique(fingerprint) }
  }

  ledger.note_case(now, event, case)
  ledger.drop_case(case)
}

// A description says whose the file is. If that's an erased item which the case wasn't about, no
// person has chosen to keep it, so the next pass quarantines the file again.
fn record_return(edit ledger: Ledger, case: Case, survey: Survey, now: Moment) {
  described = ledger.described_at(case.home(), survey)
  owners: List<Id> = if described is some(id) { [id] } else { case.items }
  for id in case.first_of { ledger.items[id].has_erasure_begun = false }
  for id in owners {
    if case.items.has(id) { ledger.let_stay(id) }
    if not ledger.items[id].is_condemned() { note_return(edit ledger.items[id].spots, case) }
  }

  ledger.note_case(now, :reinstated, Case { ..case, items: owners })
  ledger.drop_case(case)
}

// The file may be deleted before the next survey, which then has to miss it.
fn note_return(edit spots: List<Spot>, case: Case) {
  contents = case.contents else return
  spots.retain(spot => spot.place != case.home())
  spots.push(Spot { place: case.home(), contents })
}
