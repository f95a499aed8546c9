// Follows each item from where it was last seen to where a survey found it, and takes a recording
// to its next stage on that evidence.
part proofs/following

import ./description { Id }
import ./ledger { Item, Ledger, Spot, is_complete_for }
import ./matching { Match, has_file }
import ./rules { Evidence, Stage }
import ./survey { Survey }
import ./whereabouts { Files, Whereabouts }

// Whether a recording at this stage has been missing for the whole grace period.
pub spec fn has_waited(stage: Stage?, survey: Survey, grace: Duration) -> Bool {
  stage is some(:missing(since)) and survey.started - since >= grace
}

// Whether a grace period has begun or ended.
pub spec fn is_set_off(before: Stage, after: Stage) -> Bool {
  after != before and after is :missing(_) | :due
}

pub spec fn was_seen_to_move(spot: Spot, survey: Survey) -> Bool {
  spot.place.is_within(survey.renames) or spot.place.is_within(survey.links)
}

pub spec fn is_behind_link(item: Item, survey: Survey) -> Bool {
  any spot in item.spots { not spot.is_spare and spot.place.is_within(survey.links) }
}

// While a recording can't be found, a referral of it stands, and so does where it was last seen.
pub spec fn is_remembered(item: Item, after: Item) -> Bool {
  (item.stage is not :unclear(:moved_away | :copy_remains) or after.stage == item.stage)
    and (after.stage is :due | :approved | :erased
      or every spot in item.spots { spot.is_spare or after.spots.has(spot) })
}

// What a survey has shown, in the forms that following an item needs.
data Findings {
  survey: read Survey,
  files: Files,
  replaced: Map<Text, Int>,  // the folders that are now copies, each with its copy's stamp
  is_complete: Bool,
}

pub fn follow_all(
  edit ledger: Ledger,
  matches: [Match],
  survey: Survey,
  replaced: Map<Text, Int>,
  grace: Duration,
) {
  spec was = old ledger

  claim ledger.has_items_of(was)
  claim every id: Id {
    if was.items.get(id) is some(before) and ledger.items.get(id) is some(item) {
      is_fair_step(before, item, survey, grace)
    }
  }

  claim every id: Id {
    if was.items.get(id) is some(before) and ledger.items.get(id) is some(item) {
      heeds_evidence(
        before,
        item,
        has_file(matches, id),
        is_complete_for(was, survey),
        was.outages,
        replaced,
        survey,
      )
    }
  }

  claim every id, before in was.items {
    if was.departed.has(id) { not is_set_off(before.stage, ledger.items[id].stage) }
  }

  claim is_complete_for(was, survey) or identical(ledger.outages, was.outages)

  is_complete = ledger.is_covered_by(survey)
  prove is_complete == is_complete_for(was, survey)
  findings = Findings { survey, files: Files.of(matches), replaced, is_complete }
  ids = ledger.items.keys()
  for at, id in ids {
    invariant every each: Id {
      if not ids[..at].has(each) { identical(ledger.items.get(each), was.items.get(each)) }
    }

    invariant every each in ids[..at] {
      if was.items.get(each) is some(before) and ledger.items.get(each) is some(item) {
        is_matched = findings.files.has(each)
        heeds_evidence(before, item, is_matched, is_complete, was.outages, replaced, survey)
      }
    }

    follow(edit ledger, id, findings, grace)
  }

  if is_complete { ledger.outages = Set() }
}

fn follow(edit ledger: Ledger, id: Id, findings: Findings, grace: Duration) {
  spec was = old ledger

  claim ledger.has_items_of(was)
  claim every other: Id {
    other == id or identical(ledger.items.get(other), was.items.get(other))
  }

  claim was.items.get(id) is some(before)
    and ledger.items.get(id) is some(after)
    and is_fair_step(before, after, findings.survey, grace)

  claim if findings.is_complete == is_complete_for(was, findings.survey) {
    was.items.get(id) is some(before)
      and ledger.items.get(id) is some(after)
      and heeds_evidence(
        before,
        after,
        findings.files.has(id),
        findings.is_complete,
        was.outages,
        findings.replaced,
        findings.survey,
      )
  }

  claim if was.departed.has(id) { not is_set_off(was.items[id].stage, ledger.items[id].stage) }

  seen = findings.files.whereabouts_of(id, ledger.items[id].spots)
  if ledger.items[id].is_recording() {
    follow_recording(edit ledger, id, seen, findings, grace)
  } else {
    report_move_out(edit ledger, id, seen, findings)
  }

  report_return(edit ledger, id, seen.found, findings.survey.ended)
  unseen = spots_to_remember(ledger, id, seen, findings)
  edit item = ledger.items[id]
  if seen.has_contents() { item.had_contents = true }
  item.spots = seen.found + unseen
}

fn follow_recording(
  edit ledger: Ledger,
  id: Id,
  seen: Whereabouts,
  findings: Findings,
  grace: Duration,
) {
  if seen.has_new_place() { ledger.stamp += 1 }
  if ledger.items[id].is_condemned() { return report_move_out(edit ledger, id, seen, findings) }

  // A recording that has been described, but never seen, can't have been deleted.
  if seen.own_before.is_empty() { return }
  stage = rules.next_stage(ledger.items[id].stage, evidence_of(ledger, id, seen, findings), grace)
  if seen.has_moved() { ledger.note(findings.survey.ended, :moved, id) }
  advance(edit ledger, id, stage, findings.survey.ended)
}

fn evidence_of(ledger: Ledger, id: Id, seen: Whereabouts, findings: Findings) -> Evidence {
  item = ledger.items[id]
  (is_found, has_contents) = (seen.is_found(), seen.has_contents())
  is_elsewhere = findings.is_complete and ledger.departed.has(id)
  Evidence {
    is_found,
    is_new_file: not seen.found.any(spot => not spot.is_spare and was_known(spot, item.spots)),
    has_contents,
    is_emptied: item.has_had_contents()
      and not has_contents
      and not seen.found.any(spot => spot.contents.is_being_written),
    was_moved: not is_found
      and (is_elsewhere or seen.own_before.any(spot => {
        if item.stage is not :missing(_) { return may_have_moved(spot, ledger, findings.survey) }

        // An archiver's link may come late. A later rename can't have taken what had gone.
        spot.place.is_within(findings.survey.links)
          or may_have_been_cleared(item, spot, findings.replaced)
      })),
    has_lookalike: not is_found
      and (not seen.found.is_empty()
        or seen.own_before.any(spot => findings.files.has_lookalike(ledger, id, spot))),
    is_held: ledger.is_held(id),
    is_complete: findings.is_complete,
    started: findings.survey.started,
    ended: findings.survey.ended,
  }
}

// Whether a file that can't be found may have gone in some other way than by deletion.
fn may_have_moved(spot: Spot, ledger: Ledger, survey: Survey) -> Bool {
  claim if was_seen_to_move(spot, survey) { result }
  claim if is_complete_for(ledger, survey) and ledger.outages.has(spot.place.folder) { result }

  if survey.has_move_from(spot.place) { return true }

  // A file that was never seen whole can't be recognized elsewhere, and a folder that was away may
  // have come back as an old or partial copy of itself.
  is_unfinished = spot.contents.is_being_written or spot.contents.fingerprint is none
  ledger.is_covered_by(survey) and (is_unfinished or ledger.outages.has(spot.place.folder))
}

// A pass may see a recording go as its folder is cleared for a restore. So a grace period outlasts
// a restore only if it had begun when the copy was made.
fn may_have_been_cleared(item: Item, spot: Spot, replaced: Map<Text, Int>) -> Bool {
  replaced.get(spot.place.folder) is some(copied_at) and copied_at < item.missing_at
}

// A restore may fill a lost file's place, so only its inode vouches for that one.
fn was_known(spot: Spot, before: [Spot]) -> Bool {
  before.any(
    known => (known.is_spare and known.place == spot.place)
      or (known.contents.identity() is not none
        and known.contents.identity() == spot.contents.identity())
  )
}

fn advance(edit ledger: Ledger, id: Id, stage: Stage, now: Moment) {
  claim every other: Id {
    other == id or identical(ledger.items.get(other), (old ledger).items.get(other))
  }

  claim (old ledger).items.get(id) is some(before)
    and ledger.items.get(id) is some(item)
    and identical(item, Item { ..before, stage, missing_at: item.missing_at })

  if ledger.items[id].stage == stage { return }
  ledger.items[id].stage = stage
  ledger.stamp += 1
  match stage {
    :missing(_) => {
      ledger.items[id].missing_at = ledger.stamp
      ledger.note(now, :missing, id)
    }
    :unclear(_) => ledger.note(now, :referred, id)
    :due => ledger.note(now, :deleted, id)
    :live | :approved | :erased => {}
  }
}

// No erasure can reach a file that has left the watched folders, so the record says that it has.
fn report_move_out(edit ledger: Ledger, id: Id, seen: Whereabouts, findings: Findings) {
  if findings.is_complete
      and not seen.is_found()
      and seen.own_before.any(spot => findings.survey.has_move_from(spot.place)) {
    ledger.note(findings.survey.ended, :moved_out, id)
  }
}

// A file that's known as a relic has been reported as one.
fn report_return(edit ledger: Ledger, id: Id, found: [Spot], now: Moment) {
  if has_reappeared(ledger.items[id], found)
      and not found.all(spot => ledger.relics.has(spot.place)) {
    ledger.note(now, :reappeared, id)
  }
}

fn has_reappeared(item: Item, found: [Spot]) -> Bool {
  if item.stage is :erased { return item.spots.is_empty() and not found.is_empty() }
  found.any(spot => {
    item.has_returned_to(spot.place) and not item.spots.any(known => known.place == spot.place)
  })
}

// Returns the earlier spots that still count, though the item has no file there now. They may only
// be out of sight, or say what a lost recording or a displaced file was like.
fn spots_to_remember(ledger: Ledger, id: Id, seen: Whereabouts, findings: Findings) -> List<Spot> {
  item = ledger.items[id]
  is_sought = item.is_recording() and not item.is_condemned()
  item.spots.filter(spot => {
    if seen.has_file_at(spot.place) { return false }
    if not findings.is_complete { return true }
    if spot.is_spare or seen.is_found() { return false }
    is_sought or (findings.files.has_displaced(spot, findings.survey) and ledger.is_precious(id))
  })
}
