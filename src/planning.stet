// Chooses what to do with each file that belongs to an item.
import ./description { Id }
import ./ledger { Item, Ledger, is_complete_for }
import ./matching { Match }
import ./rules { FileFacts }
import ./survey { Contents, Fingerprint, Inode, Survey }

pub data Plan {
  removals: List<Match> = [],
  quarantines: List<Match> = [],
  troubles: List<Text> = [],
}

// The survey saw everything, and each item that this file may be has to go.
spec fn is_due(file: Match, ledger: Ledger, survey: Survey) -> Bool {
  is_complete_for(ledger, survey) and not file.owners.is_empty() and every id in file.owners {
    ledger.is_cleared_to_go(id) and not may_be_reprieved(id, ledger)
  }
}

spec fn may_be_reprieved(id: Id, ledger: Ledger) -> Bool {
  any origin: Id {
    ledger.is_returning(origin)
      and (origin == id or (ledger.derives_from(id, origin) and ledger.was_deleted(origin)))
  }
}

spec fn has_come_back(file: Match, ledger: Ledger) -> Bool {
  not file.owners.is_empty() and every id in file.owners {
    ledger.stage_of(id) is some(:erased) and not ledger.is_under_hold(id)
  }
}

spec fn has_returned(file: Match, ledger: Ledger) -> Bool {
  any id in file.owners { ledger.items[id].has_returned_to(file.place) }
}

// It's still being written, or it may be the last copy of an item that has to stay.
spec fn has_to_wait(file: Match, ledger: Ledger) -> Bool {
  file.contents.is_being_written
    or (file.contents.fingerprint is some(fingerprint) and is_wanted(fingerprint, ledger))
    or (file.contents.inode is some(inode) and is_wanted_inode(inode, ledger))
    or any id in ledger.former_owners_of(file.contents) { stays(id, ledger) }
}

spec fn is_anothers(file: Match, ledger: Ledger) -> Bool {
  any id in ledger.former_owners_of(file.contents) {
    ledger.stage_of(id) is some(:live | :missing(_) | :unclear(_))
      or (ledger.items.has(id) and ledger.is_under_hold(id))
  }
}

spec fn is_wanted(fingerprint: Fingerprint, ledger: Ledger) -> Bool {
  any id, item in ledger.items {
    (item.fingerprints.has(fingerprint)
        or item.spots.any(spot => spot.contents.fingerprint == fingerprint))
      and stays(id, ledger)
  }
}

spec fn is_wanted_inode(inode: Inode, ledger: Ledger) -> Bool {
  inode.created is not none and any id, item in ledger.items {
    item.spots.any(spot => spot.contents.inode == inode) and stays(id, ledger)
  }
}

spec fn stays(id: Id, ledger: Ledger) -> Bool {
  ledger.is_under_hold(id) or not (ledger.stage_of(id) == :erased or ledger.is_cleared_to_go(id))
}

// What has to go is chosen unless there's a reason to wait, and then the plan has trouble to
// report.
spec fn is_dealt_with(file: Match, chosen: Plan, ledger: Ledger, survey: Survey) -> Bool {
  if not is_due(file, ledger, survey) and not has_come_back(file, ledger) { return true }
  if has_to_wait(file, ledger) and not chosen.troubles.is_empty() { return true }
  if has_come_back(file, ledger) or file.basis is :uncertain or has_returned(file, ledger) {
    chosen.quarantines.has(file)
  } else {
    chosen.removals.has(file)
  }
}

pub fn plan(ledger: Ledger, matches: [Match], survey: Survey) -> Plan {
  claim if not result.removals.is_empty() { is_complete_for(ledger, survey) }

  claim every file in result.removals {
    not file.owners.is_empty() and every id in file.owners { ledger.verdict(id) is :remove }
  }

  claim every file in result.quarantines {
    every id in file.owners { ledger.verdict(id) is :remove | :quarantine }
  }

  claim every file in result.removals + result.quarantines { matches.has(file) }
  claim every file in result.removals {
    file.basis is not :uncertain and not has_returned(file, ledger)
  }

  // The harm: nothing that's held is touched, and nothing of several calls goes unless approved.
  claim every file in result.removals + result.quarantines {
    every id in file.owners { not ledger.is_under_hold(id) }
  }

  claim every file in result.removals {
    every id in file.owners {
      ledger.items[id].stage is :approved
        or (ledger.items[id].stage is :due and not ledger.has_several_calls(id))
    }
  }

  // Nor is a file touched that a living item has had as its own, whatever it's matched to now.
  claim every file in result.removals + result.quarantines { not is_anothers(file, ledger) }

  claim every file in matches { is_dealt_with(file, result, ledger, survey) }

  is_complete = ledger.is_covered_by(survey)
  candidates = matches.filter(file => file.owners.any(id => ledger.items[id].is_condemned()))
  last_files = LastFiles.among(candidates, ledger, matches, survey)
  returning = ledger.returning()
  var chosen = Plan {}
  for at, file in candidates {
    invariant every done in candidates[..at] { is_dealt_with(done, chosen, ledger, survey) }

    verdicts = file.owners.map(id => ledger.verdict(id))
    prove if is_due(file, ledger, survey) { is_complete }
    prove if is_due(file, ledger, survey) {
      every n in 0..verdicts.size { verdicts[n] is :remove }
    }

    prove if has_come_back(file, ledger) {
      every n in 0..verdicts.size { verdicts[n] is :quarantine }
    }

    facts = FileFacts {
      is_certain: file.basis is not :uncertain
        and not file.owners.any(id => ledger.items[id].has_returned_to(file.place)),
      may_be_last_copy: last_files.has(file.contents)
        or ledger.former_owners_of(file.contents).any(id => ledger.is_left_in_place(id)),
      is_being_written: file.contents.is_being_written,
      may_be_reprieved: file.owners.any(
        id => returning.has(id) or ledger.deleted_calls_of(id).any(call => returning.has(call))
      ),
      is_complete,
    }

    prove if is_due(file, ledger, survey) { not facts.may_be_reprieved }
    prove if facts.may_be_last_copy { has_to_wait(file, ledger) }
    name = ledger.name_of(file.place)
    match rules.action(verdicts, facts) {
      :leave => {}
      :remove => chosen.removals.push(file)
      :quarantine => chosen.quarantines.push(file)
      :wait_for_writer => chosen.troubles.push("{name} has to go, but it's still being written")
      :report_conflict =>
        chosen.troubles.push("{name} matches both something erased and something kept")
    }

    prove is_dealt_with(file, chosen, ledger, survey)
  }

  prove every file in matches {
    if is_due(file, ledger, survey) or has_come_back(file, ledger) { candidates.has(file) }
  } by {
    prove if not file.owners.is_empty() { file.owners.has(file.owners[0]) }
  }

  chosen
}

// The files that may be the last of something precious, moved onto a name that's described as
// something else. One that was edited as well is known only by its inode.
type LastFiles { fingerprints: Set<Fingerprint>, identities: Set<Inode> }

fn LastFiles.among(
  candidates: [Match],
  ledger: Ledger,
  matches: [Match],
  survey: Survey,
) -> LastFiles {
  claim every fingerprint in result.fingerprints { is_wanted(fingerprint, ledger) }
  claim every identity in result.identities { is_wanted_inode(identity, ledger) }

  LastFiles {
    fingerprints: missed_keys(
      ledger,
      matches,
      candidates,
      survey,
      file => file.fingerprint,
      item => item.fingerprints,
    ),
    identities: missed_keys(ledger, matches, candidates, survey, file => file.identity(), _ => []),
  }
}

fn LastFiles.has(self, file: Contents) -> Bool {
  (file.fingerprint is some(fingerprint) and @fingerprints.has(fingerprint))
    or (file.identity() is some(identity) and @identities.has(identity))
}

// Returns the candidates' keys that something precious once had, and has no file for now.
// `earlier_keys` gives those that an item's spots may no longer show.
fn missed_keys<K: Key + Copy + Owned>(
  ledger: Ledger,
  matches: [Match],
  candidates: [Match],
  survey: Survey,
  key_of: fn(Contents) -> K?,
  earlier_keys: fn(Item) -> List<K>,
) -> Set<K> {
  if candidates.is_empty() { return Set() }
  var holders = Map<K, Set<Id>>()
  for key in candidates.filter_map(file => key_of(file.contents)) { holders[key] = Set() }
  for file in matches {
    // A file that moved during the survey may have been seen in both places.
    if survey.has_move_from(file.place) { continue }
    edit ids = holders.get(key_of(file.contents) else continue) else continue
    ids.extend(file.owners)
  }

  var protected = Set<K>()
  for id, item in ledger.items {
    for key in earlier_keys(item) + item.spots.filter_map(spot => key_of(spot.contents)) {
      if holders.get(key) is some(ids) and not ids.has(id) and ledger.is_precious(id) {
        _ = protected.add(key)
      }
    }
  }

  protected
}
