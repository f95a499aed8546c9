// Brings the ledger up to date with a survey.
part proofs/tracking

import ./claimants
import ./departures
import ./description { Id }
import ./editions
import ./imports
import ./ledger {
  Item, Ledger, Spot, derives_from_itself, is_complete_for, is_learned, is_plain_recording,
}
import ./matching { Match, has_file }
import ./relics
import ./renames
import ./rules { Evidence, Stage }
import ./subfolders
import ./survey { Survey }
import ./versions
import ./whereabouts { Files }

// Returns the survey's files that belong to an item.
pub fn track(edit ledger: Ledger, survey: Survey, grace: Duration) -> List<Match> {
  spec was = old ledger

  // Whatever is due is a deleted call, or derives from one.
  claim every id: Id {
    if ledger.stage_of(id) is some(:due | :approved) { has_deleted_call(ledger, id) }
  }

  // A grace period is never backdated.
  claim every id: Id {
    if ledger.stage_of(id) is some(:missing(since)) and ledger.stage_of(id) != was.stage_of(id) {
      since == survey.ended
    }
  }

  // An item only falls due when its own grace period is over, or one of its calls was deleted.
  claim every id: Id {
    if ledger.stage_of(id) == :due and was.stage_of(id) != :due {
      has_waited(was.stage_of(id), survey, grace) or ledger.has_deleted_source(id)
    }
  }

  // When a deletion becomes final, every dependent falls due, if it wasn't already. One that also
  // derives from a call that was deleted earlier may count as having come too late instead.
  claim every id: Id, call: Id {
    if was.stage_of(call) is some(:missing(_))
        and ledger.was_deleted(call)
        and ledger.derives_from(id, call) {
      ledger.stage_of(id) is not some(:live)
    }
  }

  // Only that, or a recording that was imported under a new id, goes straight to being erased.
  claim every id: Id {
    if ledger.stage_of(id) == :erased and was.stage_of(id) != :erased {
      has_earlier_deletion(ledger, id, was)
        or (ledger.items.get(id)?.kind == :recording and has_file(result, id))
    }
  }

  // No dependent of an earlier deletion is overlooked either.
  claim every id: Id, call: Id {
    if was.was_deleted(call) and ledger.derives_from(id, call) and ledger.stage_of(id) == :live {
      ledger.items[id].outlives.has(call)
    }
  }

  claim every id: Id {
    if ledger.stage_of(id) == :approved { was.stage_of(id) == :approved }
  }

  claim ledger.keeps_sources_of(was)
  claim any matching.match_files(_, seen) returned found {
    identical(seen, survey) and result == found
  }

  // A recording that's found, or that may have moved or gone with its folder, sets nothing off.
  claim every id, item in was.items {
    if is_plain_recording(item) {
      ledger.items.get(id) is some(now)
        and if has_file(result, id) {
          not is_set_off(item.stage, now.stage)
        } else {
          is_lost_rightly(item, now, was, ledger, survey)
        }
    }
  }

  // The harm: no survey makes a deletion final while a link may lead to the recording.
  claim every id, item in was.items {
    if is_plain_recording(item) and item.stage is :missing(_) and is_behind_link(item, survey) {
      ledger.stage_of(id) is some(:unclear(_))
    }
  }

  // No grace period begins or ends while a file of the recording is known to be elsewhere.
  claim every id, item in was.items {
    if is_plain_recording(item) and ledger.departed.has(id) {
      ledger.items.get(id) is some(now) and not is_set_off(item.stage, now.stage)
    }
  }

  // No survey takes a recording that was referred as emptied for deleted, even if it then goes.
  claim every id, item in was.items {
    if is_plain_recording(item) and item.stage is :unclear(:emptied) {
      ledger.stage_of(id) is some(:live | :unclear(_))
    }
  }

  replaced = note_folders(edit ledger, survey)
  learn_descriptions(edit ledger, survey)
  subfolders.note_subfolders(edit ledger, survey)
  matches = matching.match_files(ledger, survey)
  files = Files.of(matches)
  departures.note_departures(edit ledger, matches, survey)
  renames.note_renames(edit ledger, matches, survey)
  claimants.note_claimants(edit ledger, survey)
  imported = imports.recognize(edit ledger, matches)
  returned = relics.note_relics(edit ledger, matches, survey)
  versions.learn_versions(edit ledger, matches)
  spec learned = ledger
  ledger.reprieve()
  spec reprieved = ledger
  mark_late(edit ledger)
  spec marked = ledger
  follow_all(edit ledger, files, survey, replaced, grace)
  relics.report(edit ledger, returned.union(imported), survey.ended)
  spec followed = ledger
  ledger.condemn_orphans(survey.ended)

  proof {
    prove every id: Id {
      learned.stage_of(id) == was.stage_of(id)
        or (was.stage_of(id) is none | some(:live)
          and (learned.stage_of(id) == :live
            or (learned.stage_of(id) == :erased
              and learned.items.get(id)?.kind == :recording
              and has_file(matches, id))))
    }

    prove every id: Id { reprieved.was_deleted(id) == learned.was_deleted(id) }
    prove every id: Id {
      reprieved.stage_of(id) == learned.stage_of(id)
        or (reprieved.stage_of(id) == :live and learned.stage_of(id) is some(:due | :approved))
    }

    prove every id: Id {
      if reprieved.stage_of(id) is some(:due | :approved) { has_deleted_call(learned, id) }
    } by {
      derives_from_itself(learned, id)
    }

    prove every id: Id {
      if learned.was_deleted(id) { followed.was_deleted(id) }
    }

    prove ledger.has_lineage_of(learned)
    prove ledger.has_lineage_of(reprieved)
    prove ledger.has_lineage_of(followed)
    prove every id: Id {
      if followed.was_deleted(id) { ledger.was_deleted(id) }
    }

    prove every id: Id {
      if followed.stage_of(id) == :live and followed.is_bereft(id) { ledger.has_deleted_source(id) }
    }

    prove every id: Id {
      if reprieved.is_bereft(id) { has_earlier_deletion(ledger, id, was) }
    }

    prove every id, item in was.items {
      if is_plain_recording(item) {
        reprieved.items.get(id) is some(before)
          and is_plain_recording(before)
          and before.spots == item.spots
          and before.missing_at == item.missing_at
          and (before.stage == item.stage or (before.stage is :erased and has_file(matches, id)))
      }
    }

    prove every id, item in was.items {
      if is_plain_recording(item) {
        every origin: Id {
          if reprieved.derives_from(id, origin) { origin == id }
        }
      }
    }

    prove every id, item in was.items {
      if is_plain_recording(item) {
        marked.stage_of(id) == reprieved.stage_of(id)
          and ledger.stage_of(id) == followed.stage_of(id)
      }
    }
  }

  matches
}

// Whether a recording at this stage has been missing for the whole grace period.
spec fn has_waited(stage: Stage?, survey: Survey, grace: Duration) -> Bool {
  stage is some(:missing(since)) and survey.started - since >= grace
}

// Whether a grace period has begun or ended.
spec fn is_set_off(before: Stage, after: Stage) -> Bool {
  after != before and after is :missing(_) | :due
}

spec fn is_behind_link(item: Item, survey: Survey) -> Bool {
  any spot in item.spots { not spot.is_spare and spot.place.is_within(survey.links) }
}

// Whether a folder is away or unheard, or any is replaced, or that has been so since the last
// complete survey. A recording may have been moved to the one that was replaced.
spec fn is_suspect(folder: Text, ledger: Ledger, survey: Survey) -> Bool {
  ledger.outages.has(folder)
    or survey.unheard.has(folder)
    or (ledger.folders.has(folder) and not survey.folders.has(folder))
    or editions.is_replaced(folder, ledger, survey)
    or (ledger.folders.has(folder)
      and any other: Text { editions.is_replaced(other, ledger, survey) })
}

// While a recording can't be found, a referral of it stands, and so does where it was last seen.
spec fn is_remembered(item: Item, after: Item) -> Bool {
  (item.stage is not :unclear(:moved_away | :copy_remains) or after.stage == item.stage)
    and (after.stage is :due | :approved | :erased
      or every spot in item.spots { spot.is_spare or after.spots.has(spot) })
}

// What becomes of a recording that has no file in a survey. `was` and `now` are the ledger before
// and after it.
spec fn is_lost_rightly(item: Item, after: Item, was: Ledger, now: Ledger, survey: Survey) -> Bool {
  is_complete = is_complete_for(was, survey)
  is_referred = after.stage is :unclear(:moved_away | :copy_remains)
  (is_complete or not is_set_off(item.stage, after.stage))
    and is_remembered(item, after)
    and every spot in item.spots {
      folder = spot.place.folder
      spot.is_spare or match item.stage {
        :live | :unclear(:came_back) => if spot.place.is_within(survey.departures) {
          is_referred
        } else if not is_suspect(folder, was, survey) {
          is_referred
            or after.stage
              == if is_complete { Stage.missing(since: survey.ended) } else { item.stage }
        } else {
          // An incomplete survey leaves the same doubt for the next one.
          is_referred or (not is_complete and after.stage == item.stage and now.outages.has(folder))
        }
        :missing(_) => is_referred
          or not editions.is_replaced(folder, was, survey)
          or survey.editions[folder].stamp >= item.missing_at
        :unclear(:emptied) => after.stage is :unclear(_)
        :unclear(:moved_away | :copy_remains) | :due | :approved | :erased =>
          after.stage == item.stage
      }
    }
}

spec fn has_deleted_call(ledger: Ledger, id: Id) -> Bool {
  any call: Id { ledger.derives_from(id, call) and ledger.was_deleted(call) }
}

spec fn has_earlier_deletion(ledger: Ledger, id: Id, was: Ledger) -> Bool {
  any call: Id {
    ledger.derives_from(id, call)
      and ledger.was_deleted(call)
      and was.stage_of(call) is not some(:missing(_))
  }
}

// Returns the folders that have been replaced, each with the stamp that its copy has.
fn note_folders(edit ledger: Ledger, survey: Survey) -> Map<Text, Int> {
  spec was = old ledger

  claim is_complete_for(ledger, survey) == is_complete_for(was, survey)
  claim every folder: Text {
    if is_suspect(folder, was, survey) { ledger.outages.has(folder) }
  }

  claim every folder: Text {
    if editions.is_replaced(folder, was, survey) {
      result.get(folder) == survey.editions[folder].stamp
    }
  }

  for id, name in survey.folders { ledger.folders[id] = name }
  ledger.outages.extend(ledger.folders.keys().filter(id => not survey.folders.has(id)))
  ledger.outages.add_all(survey.unheard)
  replaced = editions.note_replacements(edit ledger, survey)
  ledger.outages.extend(replaced.keys())

  // A recording from any other folder may have been moved there unseen.
  if not replaced.is_empty() { ledger.outages.extend(ledger.folders.keys()) }
  replaced
}

fn learn_descriptions(edit ledger: Ledger, survey: Survey) {
  claim every id: Id { is_learned((old ledger).items.get(id), ledger.items.get(id)) }

  for _, sidecar in survey.sidecars {
    if sidecar.description is some(description) { ledger.learn(description) }
  }
}

// What derives from a recording that was deleted before this survey has come too late.
fn mark_late(edit ledger: Ledger) {
  spec was = old ledger

  claim ledger.has_history_of(was)
  claim every id: Id {
    is_late = was.stage_of(id) == :live and was.is_bereft(id)
    ledger.stage_of(id) == if is_late { some(Stage.erased) } else { was.stage_of(id) }
  }

  orphans = ledger.orphans()
  for at, id in orphans {
    invariant ledger.has_history_of(was)
    invariant every each: Id {
      ledger.stage_of(each)
        == if orphans[..at].has(each) { some(Stage.erased) } else { was.stage_of(each) }
    }

    ledger.items[id].stage = :erased
  }
}

// A restore may fill a lost file's place, so only its inode vouches for that one.
fn was_known(spot: Spot, before: [Spot]) -> Bool {
  before.any(
    known => (known.is_spare and known.place == spot.place)
      or (known.contents.identity is not none and known.contents.identity == spot.contents.identity)
  )
}

// Whether a file that can't be found may have gone in some other way than by deletion.
fn may_have_moved(spot: Spot, ledger: Ledger, survey: Survey) -> Bool {
  claim if spot.place.is_within(survey.departures) { result }
  claim if is_complete_for(ledger, survey) and ledger.outages.has(spot.place.folder) { result }

  if spot.place.is_within(survey.departures) { return true }

  // A file that was never seen whole can't be recognized elsewhere, and a folder that was away may
  // have come back as an old or partial copy of itself.
  is_unfinished = spot.contents.is_being_written or spot.contents.fingerprint is none
  ledger.is_covered_by(survey) and (is_unfinished or ledger.outages.has(spot.place.folder))
}

// A pass may see a recording go as its folder is cleared for a restore. So a grace period outlasts
// a restore only if it had begun when the copy was made.
fn may_have_been_cleared(item: Item, spot: Spot, replaced: Map<Text, Int>) -> Bool {
  replaced.get(spot.place.folder) is some(copied_at) and copied_at < item.missing_at
}

fn follow_all(
  edit ledger: Ledger,
  files: Files,
  survey: Survey,
  replaced: Map<Text, Int>,
  grace: Duration,
) {
  spec was = old ledger

  claim ledger.has_items_of(was)
  claim every id: Id {
    if was.items.get(id) is some(before) and ledger.items.get(id) is some(item) {
      is_fair_step(before, item, survey, grace)
    }
  }

  claim every id: Id {
    if was.items.get(id) is some(before) and ledger.items.get(id) is some(item) {
      heeds_evidence(
        before,
        item,
        files.has(id),
        is_complete_for(was, survey),
        was.outages,
        replaced,
        survey,
      )
    }
  }

  claim every id, before in was.items {
    if was.departed.has(id) { not is_set_off(before.stage, ledger.items[id].stage) }
  }

  claim is_complete_for(was, survey) or identical(ledger.outages, was.outages)

  is_complete = ledger.is_covered_by(survey)
  prove is_complete == is_complete_for(was, survey)
  ids = ledger.items.keys()
  for at, id in ids {
    invariant every each: Id {
      if not ids[..at].has(each) { identical(ledger.items.get(each), was.items.get(each)) }
    }

    invariant every each in ids[..at] {
      if was.items.get(each) is some(before) and ledger.items.get(each) is some(item) {
        heeds_evidence(before, item, files.has(each), is_complete, was.outages, replaced, survey)
      }
    }

    follow(edit ledger, id, files, survey, replaced, is_complete, grace)
  }

  if is_complete { ledger.outages = Set() }
}

fn follow(
  edit ledger: Ledger,
  id: Id,
  files: Files,
  survey: Survey,
  replaced: Map<Text, Int>,
  is_complete: Bool,
  grace: Duration,
) {
  spec was = old ledger

  claim ledger.has_items_of(was)
  claim every other: Id {
    other == id or identical(ledger.items.get(other), was.items.get(other))
  }

  claim was.items.get(id) is some(before)
    and ledger.items.get(id) is some(after)
    and is_fair_step(before, after, survey, grace)

  claim if is_complete == is_complete_for(was, survey) {
    was.items.get(id) is some(before)
      and ledger.items.get(id) is some(after)
      and heeds_evidence(before, after, files.has(id), is_complete, was.outages, replaced, survey)
  }

  claim if was.departed.has(id) { not is_set_off(was.items[id].stage, ledger.items[id].stage) }

  item = ledger.items[id]
  own_before = item.spots.filter(spot => not spot.is_spare)
  found = files.spots_of(id, item.spots)
  is_found = found.any(spot => not spot.is_spare)
  has_contents = found.any(spot => spot.contents.fingerprint is not none)
  is_in_new_place =
    found.any(spot => not spot.is_spare and not own_before.any(other => other.place == spot.place))
  if item.is_recording() and is_in_new_place { ledger.stamp += 1 }

  // A recording that has been described, but never seen, can't have been deleted.
  is_followed = item.is_recording() and not item.is_condemned() and not own_before.is_empty()

  if is_followed {
    is_elsewhere = is_complete and ledger.departed.has(id)
    seen = Evidence {
      is_found,
      is_new_file: not found.any(spot => not spot.is_spare and was_known(spot, item.spots)),
      has_contents,
      is_emptied: item.has_had_contents()
        and not has_contents
        and not found.any(spot => spot.contents.is_being_written),
      was_moved: not is_found
        and (is_elsewhere or own_before.any(spot => {
          if item.stage is not :missing(_) { return may_have_moved(spot, ledger, survey) }

          // An archiver's link may come late. A later rename can't have taken what had gone.
          spot.place.is_within(survey.links) or may_have_been_cleared(item, spot, replaced)
        })),
      has_lookalike: not is_found
        and (not found.is_empty() or own_before.any(spot => files.has_lookalike(ledger, id, spot))),
      is_held: ledger.is_held(id),
      is_complete,
      started: survey.started,
      ended: survey.ended,
    }

    stage = rules.next_stage(item.stage, seen, grace)
    if is_found and not own_before.any(spot => found.any(other => other.place == spot.place)) {
      ledger.note(survey.ended, :moved, id)
    }

    advance(edit ledger, id, stage, survey.ended)
  } else if is_complete
      and not is_found
      and own_before.any(spot => spot.place.is_within(survey.departures)) {
    ledger.note(survey.ended, :moved_out, id)
  }

  if has_contents { ledger.items[id].had_contents = true }
  if has_reappeared(item, found) and not found.all(spot => ledger.relics.has(spot.place)) {
    ledger.note(survey.ended, :reappeared, id)
  }

  // Remember what may only be out of sight, and what a lost recording was like.
  is_sought = is_followed and not is_found and not ledger.items[id].is_condemned()
  ledger.items[id].spots = found + item.spots.filter(spot => {
    is_displaced = not is_found and files.has_displaced(spot, survey) and ledger.is_precious(id)
    (not is_complete or ((is_sought or is_displaced) and not spot.is_spare))
      and not found.any(other => other.place == spot.place)
  })
}

fn has_reappeared(item: Item, found: [Spot]) -> Bool {
  if item.stage is :erased { return item.spots.is_empty() and not found.is_empty() }
  found.any(spot => {
    item.has_returned_to(spot.place) and not item.spots.any(known => known.place == spot.place)
  })
}

fn advance(edit ledger: Ledger, id: Id, stage: Stage, now: Moment) {
  claim every other: Id {
    other == id or identical(ledger.items.get(other), (old ledger).items.get(other))
  }

  claim (old ledger).items.get(id) is some(before)
    and ledger.items.get(id) is some(item)
    and identical(item, Item { ..before, stage, missing_at: item.missing_at })

  if ledger.items[id].stage == stage { return }
  ledger.items[id].stage = stage
  ledger.stamp += 1
  match stage {
    :missing(_) => {
      ledger.items[id].missing_at = ledger.stamp
      ledger.note(now, :missing, id)
    }
    :unclear(_) => ledger.note(now, :referred, id)
    :due => ledger.note(now, :deleted, id)
    :live | :approved | :erased => {}
  }
}
