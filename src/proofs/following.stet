part of following

// What following an item can do to it.
spec fn is_fair_step(was: Item, item: Item, survey: Survey, grace: Duration) -> Bool {
  item.outlives == was.outlives
    and (item.stage == was.stage
      or (was.kind is :recording
        and was.stage is :live | :missing(_) | :unclear(_)
        and match item.stage {
          :live => was.stage is not :missing(_)
          :missing(since) => since == survey.ended and was.stage is not :unclear(:emptied)
          :unclear(_) => true
          :due => has_waited(was.stage, survey, grace)
          :approved | :erased => false
        }))
}

// What following a recording does with the evidence. `tracking.is_lost_rightly` says the same of a
// survey.
spec fn heeds_evidence(
  item: Item,
  after: Item,
  is_matched: Bool,
  is_complete: Bool,
  outages: Set<Text>,
  replaced: Map<Text, Int>,
  survey: Survey,
) -> Bool {
  is_referred = after.stage is :unclear(:moved_away | :copy_remains)
  ((is_complete and not is_matched) or not is_set_off(item.stage, after.stage))
    and (is_matched or item.kind is not :recording or is_remembered(item, after))
    and (if item.kind is :recording and item.stage is :missing(_) and is_behind_link(item, survey) {
      after.stage is :unclear(_)
    })
    and (is_matched or item.kind is not :recording or every spot in item.spots {
      spot.is_spare or match item.stage {
        :live | :unclear(:came_back) => if was_seen_to_move(spot, survey)
            or (is_complete and outages.has(spot.place.folder)) {
          is_referred
        } else if is_complete {
          is_referred or after.stage == :missing(since: survey.ended)
        } else {
          is_referred or after.stage == item.stage
        }
        :missing(_) => is_referred
          or not (replaced.get(spot.place.folder) is some(stamp) and stamp < item.missing_at)
        :unclear(:emptied) => after.stage is :unclear(_)
        :unclear(:moved_away | :copy_remains) | :due | :approved | :erased =>
          after.stage == item.stage
      }
    })
}
