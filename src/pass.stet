// Acts on one survey.
import io
import system
import ./description { Id }
import ./editions
import ./erasing
import ./expiry
import ./folders { Roots }
import ./ledger { Ledger, is_complete_for }
import ./leftovers
import ./planning
import ./quarantine
import ./relics
import ./requests
import ./store { Store }
import ./subfolders
import ./survey { Survey }
import ./tracking

pub data Outcome {
  has_trouble: Bool,
  next_deadline: Moment?,  // when the next grace period ends, or the next case's period
  ledger_version: io.Stat?,
}

// Whether no hold covers an item, in the ledger that the pass's plan was made for.
spec fn is_free(id: Id) -> Bool {
  any planning.plan(ledger, _, _) returned _ { not ledger.is_under_hold(id) }
}

pub fn run(
  store: Store,
  roots: Roots,
  take survey: Survey,
  grace: Duration,
  purge_after: Duration?,
) -> Outcome {
  claim before erasing.remove_files(files, _, _, _) {
    Store.save returned _ and last planning.plan returned chosen and files == chosen.removals
  }

  // A pass makes none of a person's decisions, and undoes no hold.
  claim before Store.save(_, turn) {
    last Store.decode returned loaded and every id: Id { not turn.ledger.has_approved(id, loaded) }
  }

  claim before Store.save(_, turn) {
    last Store.decode returned loaded
      and turn.ledger.keeps_sources_of(loaded)
      and turn.ledger.holds == loaded.holds
      and every number: Int { not turn.ledger.has_marked_for_purge(number, loaded) }
  }

  // What `track` and `delete_calls` claim is all that a pass sets off, since no later step dooms
  // anything.
  claim tracking.track.calls.size <= 1 and requests.delete_calls.calls.size <= 1
  claim before tracking.track(ledger, _, period) {
    period == grace and last Store.decode returned loaded and identical(ledger, loaded)
  }

  claim before requests.delete_calls(ledger, seen, period) {
    period == grace
      and last Store.decode returned loaded
      and identical(ledger.requests, loaded.requests)
      and any tracking.track(tracked, surveyed, _) returned _ {
        identical(ledger, tracked) and identical(seen, surveyed)
      }
  }

  claim before Store.save(_, turn) {
    (any requests.delete_calls(judged, _, _) returned _ { turn.ledger.dooms_nothing_since(judged) })
      and any tracking.track(tracked, _, _) returned _ { turn.ledger.outages == tracked.outages }
  }

  // No ledger that it saves has a request complete while anything is left that nobody has kept, and
  // only a complete survey completes one.
  claim before Store.save(_, turn) { turn.ledger.completes_rightly() }
  claim before Store.save(_, turn) {
    last Store.decode returned loaded and turn.ledger.keeps_requests_of(loaded)
  }

  claim before requests.review(ledger, may_complete, _) {
    not may_complete or any tracking.track(_, seen, _) returned _ { is_complete_for(ledger, seen) }
  }

  // Nor does one that saw an invalid description, since its file may derive from any call.
  claim before requests.review(_, may_complete, _) {
    not may_complete or any planning.plan(ledger, _, seen) returned _ {
      every _, sidecar in seen.sidecars {
        sidecar.description is some(found) and ledger.accepts(found)
      }
    }
  }

  // The survey that it acts on is no more complete than the one that it was given.
  claim before tracking.track(_, seen, _) {
    (survey.faults.is_empty() or not seen.faults.is_empty())
      and (every id, _ in seen.folders { survey.folders.has(id) })
      and (seen.started, seen.ended) == (survey.started, survey.ended)
      and identical(seen.renames, survey.renames)
      and identical(seen.links, survey.links)
      and identical(seen.unheard, survey.unheard)
  }

  // The plan is made from what `track` saw and those two left, with the holds that were saved.
  claim planning.plan.calls.size <= 1
  claim before planning.plan(ledger, matches, seen) {
    last Store.decode returned loaded
      and ledger.holds == loaded.holds
      and (any requests.delete_calls(judged, _, _) returned _ { identical(ledger, judged) })
      and any tracking.track(_, surveyed, _) returned found {
        identical(seen, surveyed) and matches == found
      }
  }

  // Each way to remove or quarantine a file is behind that plan, or behind those holds.
  claim before Roots.remove_surveyed(_, place, _) {
    last planning.plan returned chosen and any file in chosen.removals { file.place == place }
  }

  claim before quarantine.take_in(case, _, _) {
    last planning.plan returned chosen
      and any file in chosen.quarantines { file.place == case.place and file.owners == case.items }
  }

  claim before quarantine.purge(case, _, _) {
    every id in case.items { is_free(id) }
  }

  // A case that no person has marked is purged only if it has expired, by that ledger and survey.
  claim before quarantine.purge(case, _, _) {
    case.step is :purge or any planning.plan(ledger, _, seen) returned _ {
      (every id in case.items { expiry.may_go_unasked(id, ledger) })
        and any number, judged in ledger.cases {
          judged.cell() == case.cell()
            and expiry.is_overdue(number, ledger, seen, purge_after)
            and expiry.is_nobody_elses(number, ledger, seen)
        }
    }
  }

  // A user is named only for a purge that a person asked for, and that no expiry had carried out.
  claim before Ledger.note_case(_, _, event, case) {
    if event is :purged and case.decided_by is not none {
      case.step is :purge and not case.has_expiry_begun
    }
  }

  claim before Roots.remove_description(_, place, seen) {
    seen.sidecars.get(place)?.description is some(found) and is_free(found.id)
  }

  // No item is closed, and so recorded as erased or not found, while it describes a folder.
  claim before Ledger.close(_, id, _) {
    any tracking.track(_, seen, _) returned _ {
      every place, _ in seen.subfolders { seen.sidecars.get(place)?.description?.id != id }
    }
  }

  // Every file that the plan chose is erased, or else the pass reports trouble.
  claim if succeeds and not result.has_trouble {
    last planning.plan returned chosen
      and every file in chosen.removals { Roots.remove_surveyed(place: file.place) returned _ }
  }

  var turn = store.take_turn()
  for id, name in copy survey.folders {
    if turn.ledger.folders.has(id) { continue }
    survey.forget(id)
    survey.faults.push("{name} isn't enrolled")
  }

  matches = tracking.track(edit turn.ledger, survey, grace)
  requests.delete_calls(edit turn.ledger, survey, grace)
  plan = planning.plan(turn.ledger, matches, survey)
  spec planned = turn.ledger
  var troubles = troubles_in(turn.ledger, survey) + plan.troubles + relics.troubles(turn.ledger)
  troubles += subfolders.troubles(turn.ledger, survey)
  troubles += quarantine.unknown_files(turn.ledger, matches, survey)
  expired = expiry.expired_cases(turn.ledger, survey, purge_after)
  turn.ledger.note_invalid_descriptions(survey)
  quarantine.open_cases(edit turn.ledger, plan.quarantines, roots)
  quarantine.begin_purges(edit turn.ledger, expired, survey)
  quarantine.begin_returns(edit turn.ledger, survey)
  begun = erasing.begin_erasures(edit turn.ledger, plan.removals)
  prove turn.ledger.has_lineage_of(planned)

  // A crash mustn't leave a request complete in a ledger that shows what has come back.
  if turn.ledger.requests.any((_, request) => request.progress is :complete(_)) {
    leftovers.note_leftovers(edit turn.ledger, roots, survey)
    requests.review(edit turn.ledger, false, survey.ended)
  }

  // What's about to go is saved first, so that after a crash it's still finished and recognized.
  store.save(edit turn)
  editions.stamp_folders(edit turn.ledger, roots, edit troubles)
  prove every id: Id { turn.ledger.is_under_hold(id) == planned.is_under_hold(id) }
  quarantine.work_cases(edit turn.ledger, plan.quarantines, expired, roots, survey, edit troubles)
  removal = erasing.remove_files(plan.removals, roots, survey, edit troubles)
  erasing.note_failures(edit turn.ledger, begun, removal)
  if turn.ledger.is_covered_by(survey) {
    prove every id: Id { turn.ledger.is_under_hold(id) == planned.is_under_hold(id) }
    erasing.close_items(edit turn.ledger, removal.emptied, roots, survey, edit troubles)
    erasing.note_remaining_files(edit turn.ledger, removal.emptied)
  }

  leftovers.note_leftovers(edit turn.ledger, roots, survey)
  may_complete = turn.ledger.is_covered_by(survey) and not turn.ledger.has_invalid_description()
  requests.review(edit turn.ledger, may_complete, Clock.now())
  known = Set.of(turn.ledger.troubles)
  for trouble in troubles {
    if not known.has(trouble) { Log.line("dmd: {system.unquoted_line(trouble)}") }
  }

  turn.ledger.troubles = troubles
  turn.ledger.was_incomplete = not turn.ledger.is_covered_by(survey)
  store.save(edit turn)
  Outcome {
    has_trouble: not turn.ledger.troubles.is_empty(),
    next_deadline: next_deadline(turn.ledger, survey.started, grace, purge_after),
    ledger_version: store.version(),
  }
}

fn next_deadline(
  ledger: Ledger,
  after: Moment,
  grace: Duration,
  purge_after: Duration?,
) -> Moment? {
  var starts = ledger.items.filter_map((_, item) => {
    if item.stage is :missing(since) { since } else { none }
  })

  for _, request in ledger.requests {
    if request.progress is :open { starts.push(request.made_at) }
  }

  var ends = starts.map(since => since + grace)
  if purge_after is some(period) {
    ends += expiry.waiting_since(ledger).map((_, since) => since + period)
  }

  ends.filter(end => end > after).min()
}

fn troubles_in(ledger: Ledger, survey: Survey) -> List<Text> {
  var troubles = survey.faults.map(fault => "erasure is paused: {fault}")
  for id, name in ledger.folders {
    if not survey.folders.has(id) { troubles.push("erasure is paused: {name} is unavailable") }
  }

  for place, sidecar in survey.sidecars {
    if not ledger.rejects(sidecar) { continue }
    troubles.push("{ledger.name_of(place)}{description.suffix} isn't a valid description")
  }

  troubles
}
