// The rules that decide when a recording counts as deleted, and what then becomes of a file.
// They only see facts that other modules have gathered.

// Why a person has to say whether a recording was deleted.
pub table Doubt | explanation: Str {
  moved_away    | "it can't be found, but it may only have been moved"
  copy_remains  | "its own file is gone, but another file may be the same recording"
  came_back     | "it seemed to be deleted, and then came back"
  emptied       | "it was emptied"
}

pub type Stage =
  | live
  | missing(since: Moment)  // a recording in its grace period
  | unclear(Doubt)          // a recording that may or may not have been deleted
  | due                     // a deleted recording, or something that then derived from it
  | approved                // it's due, and a person has agreed to its erasure
  | erased                  // any file of it has come back, or come too late

// What one survey shows of a recording.
pub data Evidence {
  is_found: Bool,
  is_new_file: Bool,   // what was found is none of the files that were seen before
  has_contents: Bool,  // some file of it isn't empty
  is_emptied: Bool,    // it had contents, and each file of it is empty and closed
  was_moved: Bool,
  has_lookalike: Bool,
  is_held: Bool,
  is_complete: Bool,  // every file in every enrolled folder was seen
  started: Moment,
  ended: Moment,
}

// Returns a recording's stage after a survey. The grace period runs from the end of one survey to
// the start of another, so a slow survey can't shorten it.
pub fn next_stage(stage: Stage, seen: Evidence, grace: Duration) -> Stage {
  spec is_set_off = result is :due and stage is not :due

  claim if seen.is_found or seen.was_moved or not seen.is_complete { not is_set_off }
  claim is_set_off
    == (stage is :missing(since)
      and seen.started - since >= grace
      and seen.is_complete
      and not (seen.is_found or seen.was_moved or seen.has_lookalike or seen.is_held))

  // The grace period starts when a complete survey finds no trace, and is never backdated.
  spec is_absent = seen.is_complete and not (seen.is_found or seen.was_moved or seen.has_lookalike)
  claim if result is :missing(since) and result != stage { is_absent and since == seen.ended }
  claim if stage is :live and is_absent { result is :missing(_) }
  claim if seen.is_found { result is not :missing(_) }

  // Any sign of a move sends it to a person, and without one only a complete survey changes
  // anything.
  spec is_open = stage is :live | :missing(_) | :unclear(_) and not seen.is_found
  claim if is_open and (seen.was_moved or (seen.is_complete and seen.has_lookalike)) {
    result is :unclear(:moved_away | :copy_remains)
  }

  claim if is_open and not seen.was_moved and not seen.is_complete { result == stage }
  claim if stage is :unclear(:came_back) and is_absent { result is :missing(_) }

  // No amount of waiting turns a move into a deletion, and no stage is skipped.
  claim if stage is :unclear(:moved_away | :copy_remains) and not seen.is_found { result == stage }
  claim if result is :approved | :erased { result == stage }

  // Nor does a restore, or one more copy, undo what may have been a deletion.
  claim if seen.is_new_file and stage is :missing(_) | :unclear(:copy_remains | :came_back) {
    result is not :live
  }

  // An emptied recording goes to a person, and only new contents take that question back.
  claim if seen.is_found and seen.is_emptied and seen.is_complete { result is not :live }
  claim if stage is :unclear(:emptied) {
    result is :unclear(_) or (result is :live and seen.has_contents)
  }

  if stage is :due | :approved | :erased { return stage }
  if seen.is_found {
    has_come_back = stage is :missing(_) | :unclear(:came_back)
      or (stage is :unclear(:copy_remains) and seen.is_new_file)
    if has_come_back { return :unclear(:came_back) }
    is_still_empty = stage is :unclear(:emptied) and not seen.has_contents
    return if is_still_empty or (seen.is_emptied and seen.is_complete) {
      :unclear(:emptied)
    } else {
      :live
    }
  }

  if stage is :unclear(:moved_away | :copy_remains) { return stage }
  if seen.was_moved { return :unclear(:moved_away) }
  if not seen.is_complete { return stage }
  if seen.has_lookalike { return :unclear(:copy_remains) }
  if stage is :unclear(:emptied) { return :unclear(:moved_away) }
  :missing(since) = stage else return :missing(since: seen.ended)
  if seen.started - since >= grace and not seen.is_held { :due } else { stage }
}

pub data Standing {
  stage: Stage,
  is_held: Bool,  // by a hold on it, or on anything that it derives from
  calls: Size,    // how many calls it derives from
}

// What to do with an item's files.
pub type Verdict = leave | hold | ask | quarantine | remove

pub fn verdict(item: Standing) -> Verdict {
  claim if item.is_held { result is not :remove | :quarantine }
  claim if item.calls > 1 and result is :remove { item.stage is :approved }
  claim (result is :remove)
    == (not item.is_held and (item.stage is :approved or (item.stage is :due and item.calls <= 1)))
  claim (result is :ask) == (not item.is_held and item.stage is :due and item.calls > 1)
  claim (result is :quarantine) == (not item.is_held and item.stage is :erased)

  if item.is_held { return :hold }
  match item.stage {
    :live | :missing(_) | :unclear(_) => :leave
    :due => if item.calls > 1 { :ask } else { :remove }
    :approved => :remove
    :erased => :quarantine
  }
}

pub data FileFacts {
  is_certain: Bool,        // its description or contents say what it is, and it hasn't come back
  may_be_last_copy: Bool,  // of some other item that has to stay
  is_being_written: Bool,
  may_be_reprieved: Bool,  // its item, or one of its calls, is about to be reinstated
  is_complete: Bool,       // so no description that's out of sight can name another call
}

pub type Action = leave | report_conflict | wait_for_writer | quarantine | remove

// Decides about one file, given the verdict on each item that it may be. When in doubt it
// quarantines, since that can be undone.
pub fn action(owners: [Verdict], file: FileFacts) -> Action {
  claim if result is :remove | :quarantine {
    not owners.is_empty() and every owner in owners { owner is :remove | :quarantine }
  }

  spec is_free = not (owners.is_empty() or file.may_be_last_copy or file.is_being_written)
  claim (result is :remove)
    == (is_free
      and file.is_certain
      and file.is_complete
      and not file.may_be_reprieved
      and every owner in owners { owner is :remove })
  claim if is_free and every owner in owners { owner is :quarantine } { result is :quarantine }
  claim if is_free and file.is_complete and not file.may_be_reprieved {
    if every owner in owners { owner is :remove } { result is :remove | :quarantine }
  }

  if owners.any(owner => owner is :hold | :ask) or owners.all(owner => owner is :leave) {
    return :leave
  }

  if owners.has(:leave) or file.may_be_last_copy { return :report_conflict }
  if file.is_being_written { return :wait_for_writer }
  if owners.has(:quarantine) { return :quarantine }
  if not file.is_complete or file.may_be_reprieved { return :leave }
  if file.is_certain { :remove } else { :quarantine }
}
