// Brings the ledger up to date with a survey.
import ./description { Id }
import ./editions
import ./ledger { Item, Ledger, Spot }
import ./matching { Match }
import ./rules { Evidence, Stage }
import ./survey { Fingerprint, Identity, Survey }

// Returns the survey's files that belong to an item.
pub fn track(edit ledger: Ledger, survey: Survey, grace: Duration) -> List<Match> {
  for id, name in survey.folders { ledger.folders[id] = name }
  ledger.outages.extend(ledger.folders.keys().filter(id => not survey.folders.has(id)))
  replaced = editions.note_replacements(edit ledger, survey)
  ledger.outages.extend(replaced.keys())
  for _, sidecar in survey.sidecars {
    if sidecar.description is some(description) { ledger.learn(description) }
  }

  matches = matching.match_files(ledger, survey)
  files = Files.of(matches)
  recognize_imports(edit ledger, files)
  learn_versions(edit ledger, matches)
  ledger.reprieve()

  // What derives from a recording that was deleted before this survey has come too late.
  for id in ledger.orphans() { ledger.items[id].stage = :erased }

  is_complete = ledger.is_covered_by(survey)
  for id in ledger.items.keys() {
    follow(edit ledger, id, files, survey, replaced, is_complete, grace)
  }

  if is_complete { ledger.outages = Set() }
  ledger.condemn_orphans(survey.ended)
  for id, _ in files.by_owner {
    if ledger.items[id].stage is :due | :approved { ledger.items[id].had_files = true }
  }

  matches
}

// The matched files, with their positions by each thing that they're looked up by.
type Files {
  all: [Match],
  by_owner: Map<Id, List<Size>> = Map(),
  by_fingerprint: Map<Fingerprint, List<Size>> = Map(),
  identities: Set<Identity> = Set(),
}

fn Files.of(all: [Match]) -> Files {
  var files = Files { all }
  for at, file in all {
    for id in file.owners { files.by_owner.get_or_insert(id, []).push(at) }
    if file.contents.identity is some(identity) { _ = files.identities.add(identity) }
    if file.contents.fingerprint is some(fingerprint) {
      files.by_fingerprint.get_or_insert(fingerprint, []).push(at)
    }
  }

  files
}

// Returns where an item is now. An undescribed copy is the item itself only if it appears as the
// item's own file goes. Otherwise a working copy would make every deletion look like a move.
fn Files.spots_of(self, id: Id, before: [Spot]) -> List<Spot> {
  positions = @by_owner.get(id) else return []
  best = positions.map(at => rank(@all[at], before)).max()
  positions.map(at => {
    file = @all[at]
    own = rank(file, before)
    Spot { place: file.place, contents: file.contents, is_spare: own != best or own == 0 }
  })
}

// How good a file's claim to be the item itself is. A known spare has none.
fn rank(file: Match, before: [Spot]) -> Int {
  if file.basis is :described { return 3 }
  if before.any(spot => not spot.is_spare and is_at(file, spot)) { return 2 }
  if before.any(spot => is_at(file, spot)) { 0 } else { 1 }
}

fn is_at(file: Match, spot: Spot) -> Bool {
  file.place == spot.place
    or (file.contents.identity is not none and file.contents.identity == spot.contents.identity)
}

// Whether a recording that wasn't found may have been moved onto a name that's described as
// something else. A working copy that's described as one has its contents too, and doesn't count.
fn Files.has_lookalike(self, ledger: Ledger, id: Id, spot: Spot) -> Bool {
  if spot.contents.identity is some(identity) and @identities.has(identity) { return true }
  fingerprint = spot.contents.fingerprint else return false
  positions = @by_fingerprint.get(fingerprint) else return false
  positions.any(at => @all[at].owners.any(owner => not ledger.ancestry(owner).has(id)))
}

// Whether a file that can't be found may have gone in some other way than by deletion.
fn may_have_moved(spot: Spot, ledger: Ledger, survey: Survey) -> Bool {
  if spot.place.is_within(survey.departures) { return true }

  // A file that was never seen whole can't be recognized elsewhere, and a folder that was away may
  // have come back as an old or partial copy of itself.
  is_unfinished = spot.contents.is_being_written or spot.contents.fingerprint is none
  ledger.is_covered_by(survey) and (is_unfinished or ledger.outages.has(spot.place.folder))
}

// A pass may see a recording go as its folder is cleared for a restore. So a grace period outlasts
// a restore only if it had begun when the copy was made.
fn may_have_been_cleared(item: Item, spot: Spot, replaced: Map<Text, Int>) -> Bool {
  replaced.get(spot.place.folder) is some(copied_at) and copied_at < item.missing_at
}

fn follow(
  edit ledger: Ledger,
  id: Id,
  files: Files,
  survey: Survey,
  replaced: Map<Text, Int>,
  is_complete: Bool,
  grace: Duration,
) {
  item = ledger.items[id]
  own_before = item.spots.filter(spot => not spot.is_spare)
  found = files.spots_of(id, item.spots)
  is_found = found.any(spot => not spot.is_spare)
  is_in_new_place =
    found.any(spot => not spot.is_spare and not own_before.any(other => other.place == spot.place))
  if item.is_recording() and is_in_new_place { ledger.stamp += 1 }

  // A recording that has been described, but never seen, can't have been deleted.
  is_followed = item.is_recording() and not item.is_condemned() and not own_before.is_empty()

  if is_followed {
    seen = Evidence {
      is_found,
      was_moved: not is_found and own_before.any(spot => if item.stage is :missing(_) {
        may_have_been_cleared(item, spot, replaced)
      } else {
        may_have_moved(spot, ledger, survey)
      }),
      has_lookalike: not is_found
        and (not found.is_empty() or own_before.any(spot => files.has_lookalike(ledger, id, spot))),
      is_held: ledger.is_held(id),
      is_complete,
      started: survey.started,
      ended: survey.ended,
    }

    stage = rules.next_stage(item.stage, seen, grace)
    if is_found and not own_before.any(spot => found.any(other => other.place == spot.place)) {
      ledger.note(survey.ended, :moved, id)
    }

    advance(edit ledger, id, stage, survey.ended)
  } else if is_complete
      and not is_found
      and own_before.any(spot => spot.place.is_within(survey.departures)) {
    ledger.note(survey.ended, :moved_out, id)
  }

  if item.stage is :erased and item.spots.is_empty() and not found.is_empty() {
    ledger.note(survey.ended, :reappeared, id)
  }

  // Remember what may only be out of sight, and what a lost recording was like.
  is_sought = is_followed and not is_found and not ledger.items[id].is_condemned()
  ledger.items[id].spots = found + item.spots.filter(spot => {
    (not is_complete or (is_sought and not spot.is_spare))
      and not found.any(other => other.place == spot.place)
  })
}

fn advance(edit ledger: Ledger, id: Id, stage: Stage, now: Moment) {
  if ledger.items[id].stage == stage { return }
  ledger.items[id].stage = stage
  ledger.stamp += 1
  match stage {
    :missing(_) => {
      ledger.items[id].missing_at = ledger.stamp
      ledger.note(now, :missing, id)
    }
    :unclear(_) => ledger.note(now, :referred, id)
    :due => ledger.note(now, :deleted, id)
    :live | :approved | :erased => {}
  }
}

// The start of a file, such as a bare header, is no version of it: other files begin the same way.
fn learn_versions(edit ledger: Ledger, matches: [Match]) {
  for file in matches {
    if file.basis is not :described or file.contents.is_being_written { continue }
    fingerprint = file.contents.fingerprint else continue
    for id in file.owners { ledger.items[id].fingerprints.push_unique(fingerprint) }
  }
}

// A restore may import an erased recording under a new id.
fn recognize_imports(edit ledger: Ledger, files: Files) {
  var erased = Set<Fingerprint>()
  for _, item in ledger.items {
    if item.is_recording() and item.is_condemned() { erased.extend(item.fingerprints) }
  }

  for file in files.all {
    if file.basis is not :described or not erased.has(file.contents.fingerprint else continue) {
      continue
    }

    for id in file.owners {
      edit item = ledger.items[id]
      if item.is_recording() and item.stage is :live and item.fingerprints.is_empty() {
        item.stage = :erased
      }
    }
  }
}
