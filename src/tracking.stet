// Brings the ledger up to date with a survey. Other modules do most of the steps, and this one
// gives their order and the reasons for it.
import ./claimants
import ./departures
import ./description { Id }
import ./editions
import ./following { has_waited, is_behind_link, is_remembered, is_set_off, was_seen_to_move }
import ./imports
import ./ledger {
  Item, Ledger, derives_from_itself, is_complete_for, is_learned, is_plain_recording,
  recordings_stay_plain,
}
import ./matching { Match, has_file }
import ./relics
import ./renames
import ./rules { Stage }
import ./subfolders
import ./survey { Survey }
import ./versions

// Returns the survey's files that belong to an item.
pub fn track(edit ledger: Ledger, survey: Survey, grace: Duration) -> List<Match> {
  spec was = old ledger

  // Whatever is due is a deleted call, or derives from one.
  claim every id: Id {
    if ledger.stage_of(id) is some(:due | :approved) { has_deleted_call(ledger, id) }
  }

  // A grace period is never backdated.
  claim every id: Id {
    if ledger.stage_of(id) is some(:missing(since)) and ledger.stage_of(id) != was.stage_of(id) {
      since == survey.ended
    }
  }

  // An item only falls due when its own grace period is over, or one of its calls was deleted.
  claim every id: Id {
    if ledger.stage_of(id) == :due and was.stage_of(id) != :due {
      has_waited(was.stage_of(id), survey, grace) or ledger.has_deleted_source(id)
    }
  }

  // When a deletion becomes final, every dependent falls due, if it wasn't already. One that also
  // derives from a call that was deleted earlier may count as having come too late instead.
  claim every id: Id, call: Id {
    if was.stage_of(call) is some(:missing(_))
        and ledger.was_deleted(call)
        and ledger.derives_from(id, call) {
      ledger.stage_of(id) is not some(:live)
    }
  }

  // Only that, or a recording that was imported under a new id, goes straight to being erased.
  claim every id: Id {
    if ledger.stage_of(id) == :erased and was.stage_of(id) != :erased {
      has_earlier_deletion(ledger, id, was)
        or (ledger.items.get(id)?.kind == :recording and has_file(result, id))
    }
  }

  // No dependent of an earlier deletion is overlooked either.
  claim every id: Id, call: Id {
    if was.was_deleted(call) and ledger.derives_from(id, call) and ledger.stage_of(id) == :live {
      ledger.items[id].outlives.has(call)
    }
  }

  claim every id: Id {
    if ledger.stage_of(id) == :approved { was.stage_of(id) == :approved }
  }

  claim ledger.keeps_sources_of(was)
  claim any matching.match_files(_, seen) returned found {
    identical(seen, survey) and result == found
  }

  // A recording that's found, or that may have moved or gone with its folder, sets nothing off.
  claim every id, item in was.items {
    if is_plain_recording(item) {
      ledger.items.get(id) is some(now)
        and if has_file(result, id) {
          not is_set_off(item.stage, now.stage)
        } else {
          is_lost_rightly(item, now, was, ledger, survey)
        }
    }
  }

  // The harm: no survey makes a deletion final while a link may lead to the recording.
  claim every id, item in was.items {
    if is_plain_recording(item) and item.stage is :missing(_) and is_behind_link(item, survey) {
      ledger.stage_of(id) is some(:unclear(_))
    }
  }

  // No grace period begins or ends while a file of the recording is known to be elsewhere.
  claim every id, item in was.items {
    if is_plain_recording(item) and ledger.departed.has(id) {
      ledger.items.get(id) is some(now) and not is_set_off(item.stage, now.stage)
    }
  }

  // No survey takes a recording that was referred as emptied for deleted, even if it then goes.
  claim every id, item in was.items {
    if is_plain_recording(item) and item.stage is :unclear(:emptied) {
      ledger.stage_of(id) is some(:live | :unclear(_))
    }
  }

  // Matching needs the items that this survey describes.
  replaced = note_folders(edit ledger, survey)
  learn_descriptions(edit ledger, survey)
  subfolders.note_subfolders(edit ledger, survey)
  matches = matching.match_files(ledger, survey)
  spec described = ledger

  // Both compare the matches with where the items were last seen, which following them replaces.
  // Moves come first, since a file that was renamed onto an item's name may be no version of it.
  note_moves(edit ledger, matches, survey)
  returned = judge_contents(edit ledger, matches, survey)
  spec learned = ledger

  // These go by the calls that count as deleted so far, before this survey ends any grace period.
  // Otherwise a deletion's own dependents would be taken for late, and quarantined.
  ledger.reprieve()
  spec reprieved = ledger
  mark_late(edit ledger)
  spec marked = ledger

  // Following reports most returns, so the rest come after it, and no item is reported twice.
  following.follow_all(edit ledger, matches, survey, replaced, grace)
  relics.report(edit ledger, returned, survey.ended)
  spec followed = ledger

  // Any orphan that's left is of a deletion that has only just become final.
  ledger.condemn_orphans(survey.ended)

  proof {
    prove every id: Id {
      learned.stage_of(id) == was.stage_of(id)
        or (was.stage_of(id) is none | some(:live)
          and (learned.stage_of(id) == :live
            or (learned.stage_of(id) == :erased
              and learned.items.get(id)?.kind == :recording
              and has_file(matches, id))))
    }

    prove every id: Id { reprieved.was_deleted(id) == learned.was_deleted(id) }
    prove every id: Id {
      reprieved.stage_of(id) == learned.stage_of(id)
        or (reprieved.stage_of(id) == :live and learned.stage_of(id) is some(:due | :approved))
    }

    prove every id: Id {
      if reprieved.stage_of(id) is some(:due | :approved) { has_deleted_call(learned, id) }
    } by {
      derives_from_itself(learned, id)
    }

    prove every id: Id {
      if learned.was_deleted(id) { followed.was_deleted(id) }
    }

    prove ledger.has_lineage_of(learned)
    prove ledger.has_lineage_of(reprieved)
    prove ledger.has_lineage_of(followed)
    prove every id: Id {
      if followed.was_deleted(id) { ledger.was_deleted(id) }
    }

    prove every id: Id {
      if followed.stage_of(id) == :live and followed.is_bereft(id) { ledger.has_deleted_source(id) }
    }

    prove every id: Id {
      if reprieved.is_bereft(id) { has_earlier_deletion(ledger, id, was) }
    }

    recordings_stay_plain(described, learned)
    recordings_stay_plain(learned, reprieved)
    prove every id, item in was.items {
      if is_plain_recording(item) {
        reprieved.items.get(id) is some(before)
          and is_plain_recording(before)
          and before.spots == item.spots
          and before.missing_at == item.missing_at
          and (before.stage == item.stage or (before.stage is :erased and has_file(matches, id)))
      }
    }

    prove every id, item in was.items {
      if is_plain_recording(item) {
        every origin: Id {
          if reprieved.derives_from(id, origin) { origin == id }
        }
      }
    }

    prove every id, item in was.items {
      if is_plain_recording(item) {
        marked.stage_of(id) == reprieved.stage_of(id)
          and ledger.stage_of(id) == followed.stage_of(id)
      }
    }
  }

  matches
}

// Whether a folder is away or unheard, or any is replaced, or that has been so since the last
// complete survey. A recording may have been moved to the one that was replaced.
spec fn is_suspect(folder: Text, ledger: Ledger, survey: Survey) -> Bool {
  ledger.outages.has(folder)
    or survey.unheard.has(folder)
    or (ledger.folders.has(folder) and not survey.folders.has(folder))
    or editions.is_replaced(folder, ledger, survey)
    or (ledger.folders.has(folder)
      and any other: Text { editions.is_replaced(other, ledger, survey) })
}

// What becomes of a recording that has no file in a survey. `was` and `now` are the ledger before
// and after it.
spec fn is_lost_rightly(item: Item, after: Item, was: Ledger, now: Ledger, survey: Survey) -> Bool {
  is_complete = is_complete_for(was, survey)
  is_referred = after.stage is :unclear(:moved_away | :copy_remains)
  (is_complete or not is_set_off(item.stage, after.stage))
    and is_remembered(item, after)
    and every spot in item.spots {
      folder = spot.place.folder
      spot.is_spare or match item.stage {
        :live | :unclear(:came_back) => if was_seen_to_move(spot, survey) {
          is_referred
        } else if not is_suspect(folder, was, survey) {
          is_referred
            or after.stage
              == if is_complete { Stage.missing(since: survey.ended) } else { item.stage }
        } else {
          // An incomplete survey leaves the same doubt for the next one.
          is_referred or (not is_complete and after.stage == item.stage and now.outages.has(folder))
        }
        :missing(_) => is_referred
          or not editions.is_replaced(folder, was, survey)
          or survey.editions[folder].stamp >= item.missing_at
        :unclear(:emptied) => after.stage is :unclear(_)
        :unclear(:moved_away | :copy_remains) | :due | :approved | :erased =>
          after.stage == item.stage
      }
    }
}

spec fn has_deleted_call(ledger: Ledger, id: Id) -> Bool {
  any call: Id { ledger.derives_from(id, call) and ledger.was_deleted(call) }
}

spec fn has_earlier_deletion(ledger: Ledger, id: Id, was: Ledger) -> Bool {
  any call: Id {
    ledger.derives_from(id, call)
      and ledger.was_deleted(call)
      and was.stage_of(call) is not some(:missing(_))
  }
}

// Returns the folders that have been replaced, each with the stamp that its copy has.
fn note_folders(edit ledger: Ledger, survey: Survey) -> Map<Text, Int> {
  spec was = old ledger

  claim is_complete_for(ledger, survey) == is_complete_for(was, survey)
  claim every folder: Text {
    if is_suspect(folder, was, survey) { ledger.outages.has(folder) }
  }

  claim every folder: Text {
    if editions.is_replaced(folder, was, survey) {
      result.get(folder) == survey.editions[folder].stamp
    }
  }

  for id, name in survey.folders { ledger.folders[id] = name }
  ledger.outages.extend(ledger.folders.keys().filter(id => not survey.folders.has(id)))
  ledger.outages.add_all(survey.unheard)
  replaced = editions.note_replacements(edit ledger, survey)
  ledger.outages.extend(replaced.keys())

  // A recording from any other folder may have been moved there unseen.
  if not replaced.is_empty() { ledger.outages.extend(ledger.folders.keys()) }
  replaced
}

fn learn_descriptions(edit ledger: Ledger, survey: Survey) {
  claim every id: Id { is_learned((old ledger).items.get(id), ledger.items.get(id)) }

  for _, sidecar in survey.sidecars {
    if sidecar.description is some(description) { ledger.learn(description) }
  }
}

// Noting renames changes each file's former owners. A departure counts for the owners from before
// that, and a case's claimants are those from after it.
fn note_moves(edit ledger: Ledger, matches: [Match], survey: Survey) {
  departures.note_departures(edit ledger, matches, survey)
  renames.note_renames(edit ledger, matches, survey)
  claimants.note_claimants(edit ledger, survey)
}

// Returns the items whose contents have come back, as an import or in a living item's file. Both
// are known by contents that aren't yet versions of their items, so versions are learned last.
fn judge_contents(edit ledger: Ledger, matches: [Match], survey: Survey) -> Set<Id> {
  imported = imports.recognize(edit ledger, matches)
  returned = relics.note_relics(edit ledger, matches, survey)
  versions.learn_versions(edit ledger, matches)
  returned.union(imported)
}

// What derives from a recording that was deleted before this survey has come too late.
fn mark_late(edit ledger: Ledger) {
  spec was = old ledger

  claim ledger.has_history_of(was)
  claim every id: Id {
    is_late = was.stage_of(id) == :live and was.is_bereft(id)
    ledger.stage_of(id) == if is_late { some(Stage.erased) } else { was.stage_of(id) }
  }

  orphans = ledger.orphans()
  for at, id in orphans {
    invariant ledger.has_history_of(was)
    invariant every each: Id {
      ledger.stage_of(each)
        == if orphans[..at].has(each) { some(Stage.erased) } else { was.stage_of(each) }
    }

    ledger.items[id].stage = :erased
  }
}
