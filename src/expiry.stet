// Chooses the quarantine cases that have gone unanswered for so long that a pass purges them. No
// case is marked for that, so that a later run without `--purge-after` leaves its file alone.
import ./claimants
import ./description { Id }
import ./imports
import ./ledger { Case, Item, Ledger, is_complete_for }
import ./survey { Fingerprint, Survey }

// The run has the option, its survey was complete and saw the case's file, and nobody has answered
// the case in a whole period.
pub spec fn is_overdue(
  number: Int,
  ledger: Ledger,
  survey: Survey,
  purge_after: Duration?,
) -> Bool {
  period = purge_after else return false
  case = ledger.cases.get(number) else return false
  is_complete_for(ledger, survey)
    and survey.files.has(case.cell())
    and case.step is :wait
    and any entry in ledger.record {
      entry.event is :quarantined and entry.case == number and survey.started - entry.at >= period
    }
}

// It isn't held, it has only one call unless a person has approved it, and a call of it is deleted.
spec fn has_to_go(id: Id, ledger: Ledger) -> Bool {
  not ledger.is_under_hold(id)
    and (not ledger.has_several_calls(id) or ledger.stage_of(id) == :approved)
    and any call: Id { ledger.derives_from(id, call) and ledger.was_deleted(call) }
}

// None of its calls was only taken for a deleted one.
spec fn has_real_deletions(id: Id, ledger: Ledger) -> Bool {
  every call: Id {
    if ledger.derives_from(id, call) and ledger.was_deleted(call) {
      ledger.has_recorded(:deleted, call)
    }
  }
}

pub spec fn may_go_unasked(id: Id, ledger: Ledger) -> Bool {
  has_to_go(id, ledger) and has_real_deletions(id, ledger)
}

// Nothing left it open whose file this is, and each other item that it may be has a file of its
// own, or may go too.
pub spec fn is_nobody_elses(number: Int, ledger: Ledger, survey: Survey) -> Bool {
  case = ledger.cases.get(number) else return false
  case.is_certain != false
    and (if survey.sidecars.get(case.home()) is some(sidecar) {
      sidecar.description is some(found) and ledger.accepts(found)
    })
    and (if ledger.claimants.get(number) is some(ids) {
      every id in ids {
        may_go_unasked(id, ledger)
          or (ledger.items.get(id) is some(item)
            and any spot in item.spots { spot.contents.fingerprint is not none })
      }
    })
}

pub fn expired_cases(ledger: Ledger, survey: Survey, purge_after: Duration?) -> Set<Int> {
  claim every number in result { is_overdue(number, ledger, survey, purge_after) }
  claim every number in result {
    every id in ledger.cases[number].items { may_go_unasked(id, ledger) }
  }

  claim every number in result { is_nobody_elses(number, ledger, survey) }

  period = purge_after else return Set()
  if not ledger.is_covered_by(survey) { return Set() }
  starts = waiting_since(ledger)
  overdue = starts.keys().filter(number => {
    case = ledger.cases[number]
    survey.started - starts[number] >= period and case.was_seen_at(case.cell(), survey)
  })

  if overdue.is_empty() { return Set() }
  known = Lookups.of(ledger)
  wanted = wanted_contents(ledger, known)
  Set.of(overdue.filter(number => case_exemption(number, ledger, survey, known, wanted) is none))
}

// When each case that nobody has answered was quarantined.
pub fn waiting_since(ledger: Ledger) -> Map<Int, Moment> {
  claim every number, since in result {
    ledger.cases.get(number)?.step == :wait and any entry in ledger.record {
      entry.event is :quarantined and entry.case == number and entry.at == since
    }
  }

  var starts = Map<Int, Moment>()
  for entry in ledger.record {
    if entry.event is :quarantined
        and entry.case is some(number)
        and ledger.cases.get(number)?.step == :wait {
      starts[number] = entry.at
    }
  }

  starts
}

// Every reason for an overdue case to go on waiting, in the order that README.md lists them. All
// but the last two are about one of its items.
type Exemption =
  | held
  | several_calls
  | call_not_deleted
  | last_of_kept
  | imported
  | in_doubt
  | may_be_anothers

fn case_exemption(
  number: Int,
  ledger: Ledger,
  survey: Survey,
  known: Lookups,
  wanted: Set<Fingerprint>,
) -> Exemption? {
  claim if result is none and known.are_of(ledger) {
    is_nobody_elses(number, ledger, survey)
      and every id in ledger.cases[number].items { may_go_unasked(id, ledger) }
  }

  case = ledger.cases[number]
  for id in case.items {
    if item_exemption(id, ledger, known) is some(exemption) { return exemption }
  }

  if is_in_doubt(case, ledger, survey) { return :in_doubt }
  if case.has_any_of(wanted) { return :may_be_anothers }
  for id in ledger.claimants.get(number) else [] {
    if not has_own_file(ledger.items[id]) and item_exemption(id, ledger, known) is not none {
      return :may_be_anothers
    }
  }

  none
}

// Why time alone can't remove a file of this item.
fn item_exemption(id: Id, ledger: Ledger, known: Lookups) -> Exemption? {
  claim if result is none and known.are_of(ledger) { may_go_unasked(id, ledger) }

  (stage, calls) = (ledger.items[id].stage, ledger.calls_of(id))
  deleted = calls.filter(call => ledger.is_deleted_call(call))

  // A request holds a reinstatement back, and with it only what that would call off.
  may_return = deleted.any(call => {
    known.returning.has(call) and (stage is :due | :approved or not known.requested.has(call))
  })

  if ledger.is_held(id) { return :held }
  if calls.size > 1 and stage is not :approved { return :several_calls }
  if deleted.is_empty() or may_return { return :call_not_deleted }
  if stage is :live and not has_own_file(ledger.items[id]) { return :last_of_kept }
  if ledger.deleted_calls_of(id).any(call => known.imported.has(call)) { return :imported }
  none
}

// Whether a case's file was only probably its item's, or has a description that may name any other.
// An older dmd didn't note the first, so its cases go by their contents.
fn is_in_doubt(case: Case, ledger: Ledger, survey: Survey) -> Bool {
  is_version = survey.files[case.cell()].contents.fingerprint is some(fingerprint)
    and case.items.all(id => ledger.items[id].fingerprints.has(fingerprint))
  not (case.is_certain else is_version)
    or (survey.sidecars.get(case.home()) is some(sidecar) and ledger.rejects(sidecar))
}

// The contents in quarantine that may be all that's left of an exempt item.
fn wanted_contents(ledger: Ledger, known: Lookups) -> Set<Fingerprint> {
  quarantined = ledger.recorded_as(:quarantined)
  claimants.contents_claimed_by(ledger, id => match item_exemption(id, ledger, known) {
    // An import always has an erased call's contents. Once it has had a case of its own, that's no
    // reason for the other's to wait.
    some(:imported) => not quarantined.has(id)
    some(_) => true
    none => false
  })
}

fn has_own_file(item: Item) -> Bool {
  not item.is_lost()
    and item.spots.any(spot => not spot.is_spare and spot.contents.fingerprint is not none)
}

// What takes too long to work out for each case.
type Lookups { returning: Set<Id>, requested: Set<Id>, imported: Set<Id> }

fn Lookups.of(ledger: Ledger) -> Lookups {
  Lookups {
    returning: ledger.returning(),
    requested: ledger.requested_calls(),
    imported: imports.all_in(ledger),
  }
}

spec fn Lookups.are_of(self, ledger: Ledger) -> Bool {
  every call: Id {
    if ledger.was_deleted(call) and not @imported.has(call) { ledger.has_recorded(:deleted, call) }
  }
}
