// Brings the ledger up to date with a survey.
import ./description { Id }
import ./editions
import ./ledger { Item, Ledger, Spot, derives_from_itself, is_learned }
import ./matching { Match }
import ./rules { Evidence, Stage }
import ./survey { Fingerprint, Identity, Survey }

// Returns the survey's files that belong to an item.
pub fn track(edit ledger: Ledger, survey: Survey, grace: Duration) -> List<Match> {
  spec was = old ledger

  // Whatever is due is a deleted call, or derives from one.
  claim every id: Id {
    if ledger.stage_of(id) is some(:due | :approved) { has_deleted_call(ledger, id) }
  }

  // An item only falls due when its own grace period is over, or one of its calls was deleted.
  claim every id: Id {
    if ledger.stage_of(id) == :due and was.stage_of(id) != :due {
      has_waited(was.stage_of(id), survey, grace) or has_deleted_source(ledger, id)
    }
  }

  // When a deletion becomes final, every dependent falls due, if it wasn't already. One that also
  // derives from a call that was deleted earlier may count as having come too late instead.
  claim every id: Id, call: Id {
    if was.stage_of(call) is some(:missing(_))
        and ledger.was_deleted(call)
        and ledger.derives_from(id, call) {
      ledger.stage_of(id) is not some(:live)
    }
  }

  claim every id: Id {
    if ledger.stage_of(id) == :erased and was.stage_of(id) != :erased {
      ledger.items.get(id)?.kind == :recording or has_earlier_deletion(ledger, id, was)
    }
  }

  // No dependent of an earlier deletion is overlooked either.
  claim every id: Id, call: Id {
    if was.was_deleted(call) and ledger.derives_from(id, call) and ledger.stage_of(id) == :live {
      ledger.items[id].outlives.has(call)
    }
  }

  claim every id: Id {
    if ledger.stage_of(id) == :approved { was.stage_of(id) == :approved }
  }

  replaced = note_folders(edit ledger, survey)
  learn_descriptions(edit ledger, survey)
  matches = matching.match_files(ledger, survey)
  files = Files.of(matches)
  recognize_imports(edit ledger, files)
  learn_versions(edit ledger, matches)
  spec learned = ledger
  prove every id: Id {
    learned.stage_of(id) == was.stage_of(id)
      or (was.stage_of(id) is none | some(:live)
        and (learned.stage_of(id) == :live
          or (learned.stage_of(id) == :erased and learned.items.get(id)?.kind == :recording)))
  }

  ledger.reprieve()
  spec reprieved = ledger
  prove every id: Id { reprieved.was_deleted(id) == learned.was_deleted(id) }
  prove every id: Id {
    reprieved.stage_of(id) == learned.stage_of(id)
      or (reprieved.stage_of(id) == :live and learned.stage_of(id) is some(:due | :approved))
  }

  prove every id: Id {
    if reprieved.stage_of(id) is some(:due | :approved) { has_deleted_call(learned, id) }
  } by {
    derives_from_itself(learned, id)
  }

  mark_late(edit ledger)
  follow_all(edit ledger, files, survey, replaced, grace)
  spec followed = ledger
  prove every id: Id {
    if learned.was_deleted(id) { followed.was_deleted(id) }
  }

  ledger.condemn_orphans(survey.ended)
  note_due_files(edit ledger, files)
  prove ledger.has_lineage_of(learned)
  prove ledger.has_lineage_of(reprieved)
  prove ledger.has_lineage_of(followed)
  prove every id: Id {
    if followed.was_deleted(id) { ledger.was_deleted(id) }
  }

  prove every id: Id {
    if followed.stage_of(id) == :live and followed.is_bereft(id) { has_deleted_source(ledger, id) }
  }

  prove every id: Id {
    if reprieved.is_bereft(id) { has_earlier_deletion(ledger, id, was) }
  }

  matches
}

// Whether a recording at this stage has been missing for the whole grace period.
spec fn has_waited(stage: Stage?, survey: Survey, grace: Duration) -> Bool {
  stage is some(:missing(since)) and survey.started - since >= grace
}

spec fn has_deleted_call(ledger: Ledger, id: Id) -> Bool {
  any call: Id { ledger.derives_from(id, call) and ledger.was_deleted(call) }
}

spec fn has_earlier_deletion(ledger: Ledger, id: Id, was: Ledger) -> Bool {
  any call: Id {
    ledger.derives_from(id, call)
      and ledger.was_deleted(call)
      and was.stage_of(call) is not some(:missing(_))
  }
}

spec fn has_deleted_source(ledger: Ledger, id: Id) -> Bool {
  any call: Id {
    call != id and ledger.derives_from(id, call) and ledger.was_deleted(call)
  }
}

// Returns the folders that have been replaced, each with the stamp that its copy has.
fn note_folders(edit ledger: Ledger, survey: Survey) -> Map<Text, Int> {
  for id, name in survey.folders { ledger.folders[id] = name }
  ledger.outages.extend(ledger.folders.keys().filter(id => not survey.folders.has(id)))
  replaced = editions.note_replacements(edit ledger, survey)
  ledger.outages.extend(replaced.keys())
  replaced
}

fn learn_descriptions(edit ledger: Ledger, survey: Survey) {
  claim every id: Id { is_learned((old ledger).items.get(id), ledger.items.get(id)) }

  for _, sidecar in survey.sidecars {
    if sidecar.description is some(description) { ledger.learn(description) }
  }
}

// What derives from a recording that was deleted before this survey has come too late.
fn mark_late(edit ledger: Ledger) {
  spec was = old ledger

  claim ledger.has_history_of(was)
  claim every id: Id {
    is_late = was.stage_of(id) == :live and was.is_bereft(id)
    ledger.stage_of(id) == if is_late { some(Stage.erased) } else { was.stage_of(id) }
  }

  orphans = ledger.orphans()
  for at, id in orphans {
    invariant ledger.has_history_of(was)
    invariant every each: Id {
      ledger.stage_of(each)
        == if orphans[..at].has(each) { some(Stage.erased) } else { was.stage_of(each) }
    }

    ledger.items[id].stage = :erased
  }
}

fn note_due_files(edit ledger: Ledger, files: Files) {
  claim ledger.has_history_of(old ledger)
  claim every id: Id { ledger.stage_of(id) == (old ledger).stage_of(id) }

  for id, _ in files.by_owner {
    if ledger.items[id].stage is :due | :approved { ledger.items[id].had_files = true }
  }
}

// The matched files, with their positions by each thing that they're looked up by.
type Files {
  all: [Match],
  by_owner: Map<Id, List<Size>> = Map(),
  by_fingerprint: Map<Fingerprint, List<Size>> = Map(),
  identities: Set<Identity> = Set(),
}

fn Files.of(all: [Match]) -> Files {
  var files = Files { all }
  for at, file in all {
    for id in file.owners { files.by_owner.get_or_insert(id, []).push(at) }
    if file.contents.identity is some(identity) { _ = files.identities.add(identity) }
    if file.contents.fingerprint is some(fingerprint) {
      files.by_fingerprint.get_or_insert(fingerprint, []).push(at)
    }
  }

  files
}

// Returns where an item is now. An undescribed copy is the item itself only if it appears as the
// item's own file goes. Otherwise a working copy would make every deletion look like a move.
fn Files.spots_of(self, id: Id, before: [Spot]) -> List<Spot> {
  positions = @by_owner.get(id) else return []
  best = positions.map(at => rank(@all[at], before)).max()
  positions.map(at => {
    file = @all[at]
    own = rank(file, before)
    Spot { place: file.place, contents: file.contents, is_spare: own != best or own == 0 }
  })
}

// How good a file's claim to be the item itself is. A known spare has none.
fn rank(file: Match, before: [Spot]) -> Int {
  if file.basis is :described { return 3 }
  if before.any(spot => not spot.is_spare and is_at(file, spot)) { return 2 }
  if before.any(spot => is_at(file, spot)) { 0 } else { 1 }
}

fn is_at(file: Match, spot: Spot) -> Bool {
  file.place == spot.place
    or (file.contents.identity is not none and file.contents.identity == spot.contents.identity)
}

// Whether a recording that wasn't found may have been moved onto a name that's described as
// something else. A working copy that's described as one has its contents too, and doesn't count.
fn Files.has_lookalike(self, ledger: Ledger, id: Id, spot: Spot) -> Bool {
  if spot.contents.identity is some(identity) and @identities.has(identity) { return true }
  fingerprint = spot.contents.fingerprint else return false
  positions = @by_fingerprint.get(fingerprint) else return false
  positions.any(at => @all[at].owners.any(owner => not ledger.ancestry(owner).has(id)))
}

// Whether a file that can't be found may have gone in some other way than by deletion.
fn may_have_moved(spot: Spot, ledger: Ledger, survey: Survey) -> Bool {
  if spot.place.is_within(survey.departures) { return true }

  // A file that was never seen whole can't be recognized elsewhere, and a folder that was away may
  // have come back as an old or partial copy of itself.
  is_unfinished = spot.contents.is_being_written or spot.contents.fingerprint is none
  ledger.is_covered_by(survey) and (is_unfinished or ledger.outages.has(spot.place.folder))
}

// A pass may see a recording go as its folder is cleared for a restore. So a grace period outlasts
// a restore only if it had begun when the copy was made.
fn may_have_been_cleared(item: Item, spot: Spot, replaced: Map<Text, Int>) -> Bool {
  replaced.get(spot.place.folder) is some(copied_at) and copied_at < item.missing_at
}

// What following an item can do to it.
spec fn is_fair_step(was: Item, item: Item, survey: Survey, grace: Duration) -> Bool {
  item.outlives == was.outlives
    and (item.stage == was.stage
      or (was.kind is :recording
        and was.stage is :live | :missing(_) | :unclear(_)
        and match item.stage {
          :live => was.stage is not :missing(_)
          :missing(_) | :unclear(_) => true
          :due => has_waited(was.stage, survey, grace)
          :approved | :erased => false
        }))
}

fn follow_all(
  edit ledger: Ledger,
  files: Files,
  survey: Survey,
  replaced: Map<Text, Int>,
  grace: Duration,
) {
  spec was = old ledger

  claim ledger.has_items_of(was)
  claim every id: Id {
    if was.items.get(id) is some(before) and ledger.items.get(id) is some(item) {
      is_fair_step(before, item, survey, grace)
    }
  }

  is_complete = ledger.is_covered_by(survey)
  ids = ledger.items.keys()
  for at, id in ids {
    invariant every each: Id {
      if not ids[..at].has(each) { identical(ledger.items.get(each), was.items.get(each)) }
    }

    invariant every each in ids[..at] {
      if was.items.get(each) is some(before) and ledger.items.get(each) is some(item) {
        is_fair_step(before, item, survey, grace)
      }
    }

    follow(edit ledger, id, files, survey, replaced, is_complete, grace)
  }

  if is_complete { ledger.outages = Set() }
}

fn follow(
  edit ledger: Ledger,
  id: Id,
  files: Files,
  survey: Survey,
  replaced: Map<Text, Int>,
  is_complete: Bool,
  grace: Duration,
) {
  spec was = old ledger

  claim ledger.has_items_of(was)
  claim every other: Id {
    other == id or identical(ledger.items.get(other), was.items.get(other))
  }

  claim was.items.get(id) is some(before)
    and ledger.items.get(id) is some(after)
    and is_fair_step(before, after, survey, grace)

  item = ledger.items[id]
  own_before = item.spots.filter(spot => not spot.is_spare)
  found = files.spots_of(id, item.spots)
  is_found = found.any(spot => not spot.is_spare)
  is_in_new_place =
    found.any(spot => not spot.is_spare and not own_before.any(other => other.place == spot.place))
  if item.is_recording() and is_in_new_place { ledger.stamp += 1 }

  // A recording that has been described, but never seen, can't have been deleted.
  is_followed = item.is_recording() and not item.is_condemned() and not own_before.is_empty()

  if is_followed {
    seen = Evidence {
      is_found,
      was_moved: not is_found and own_before.any(spot => if item.stage is :missing(_) {
        may_have_been_cleared(item, spot, replaced)
      } else {
        may_have_moved(spot, ledger, survey)
      }),
      has_lookalike: not is_found
        and (not found.is_empty() or own_before.any(spot => files.has_lookalike(ledger, id, spot))),
      is_held: ledger.is_held(id),
      is_complete,
      started: survey.started,
      ended: survey.ended,
    }

    stage = rules.next_stage(item.stage, seen, grace)
    if is_found and not own_before.any(spot => found.any(other => other.place == spot.place)) {
      ledger.note(survey.ended, :moved, id)
    }

    advance(edit ledger, id, stage, survey.ended)
  } else if is_complete
      and not is_found
      and own_before.any(spot => spot.place.is_within(survey.departures)) {
    ledger.note(survey.ended, :moved_out, id)
  }

  if item.stage is :erased and item.spots.is_empty() and not found.is_empty() {
    ledger.note(survey.ended, :reappeared, id)
  }

  // Remember what may only be out of sight, and what a lost recording was like.
  is_sought = is_followed and not is_found and not ledger.items[id].is_condemned()
  ledger.items[id].spots = found + item.spots.filter(spot => {
    (not is_complete or (is_sought and not spot.is_spare))
      and not found.any(other => other.place == spot.place)
  })
}

fn advance(edit ledger: Ledger, id: Id, stage: Stage, now: Moment) {
  if ledger.items[id].stage == stage { return }
  ledger.items[id].stage = stage
  ledger.stamp += 1
  match stage {
    :missing(_) => {
      ledger.items[id].missing_at = ledger.stamp
      ledger.note(now, :missing, id)
    }
    :unclear(_) => ledger.note(now, :referred, id)
    :due => ledger.note(now, :deleted, id)
    :live | :approved | :erased => {}
  }
}

// The start of a file, such as a bare header, is no version of it: other files begin the same way.
fn learn_versions(edit ledger: Ledger, matches: [Match]) {
  claim ledger.has_history_of(old ledger)
  claim every id: Id { ledger.stage_of(id) == (old ledger).stage_of(id) }

  for file in matches {
    if file.basis is not :described or file.contents.is_being_written { continue }
    fingerprint = file.contents.fingerprint else continue
    for id in file.owners { ledger.items[id].fingerprints.push_unique(fingerprint) }
  }
}

// A restore may import an erased recording under a new id.
fn recognize_imports(edit ledger: Ledger, files: Files) {
  spec was = old ledger

  claim ledger.has_history_of(was)
  claim every id: Id {
    ledger.stage_of(id) == was.stage_of(id)
      or (was.stage_of(id) == :live
        and ledger.stage_of(id) == :erased
        and was.items.get(id)?.kind == :recording)
  }

  var erased = Set<Fingerprint>()
  for _, item in ledger.items {
    if item.is_recording() and item.is_condemned() { erased.extend(item.fingerprints) }
  }

  for file in files.all {
    if file.basis is not :described or not erased.has(file.contents.fingerprint else continue) {
      continue
    }

    for id in file.owners {
      edit item = ledger.items[id]
      if item.is_recording() and item.stage is :live and item.fingerprints.is_empty() {
        item.stage = :erased
      }
    }
  }
}
