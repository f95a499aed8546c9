// Finds the other items that a case's file may really belong to, since it may have been taken for
// its own item by mistake. What that means for the case is up to expiry.stet and quarantine.stet.
import ./description { Id }
import ./ledger { Case, Ledger }
import ./survey { Fingerprint, Inode, Survey }

// Returns the contents in quarantine that such an item once had, if it has no file now.
pub fn contents_claimed_by(ledger: Ledger, is_such: fn(Id) -> Bool) -> Set<Fingerprint> {
  quarantined = Set.of(ledger.cases.filter_map((_, case) => case.contents?.fingerprint))
  var claimed = Set<Fingerprint>()
  for id, item in ledger.items {
    if not item.spots.is_empty() and item.stage is not :missing(_) | :unclear(_) { continue }
    versions = item.fingerprints.filter(version => quarantined.has(version))
    if not versions.is_empty() and is_such(id) { claimed.extend(versions) }
  }

  claimed
}

// Notes the items that are described at a case's name, or whose own file it was. They're
// remembered, since that sign may be gone by the time that the case is overdue.
pub fn note_claimants(edit ledger: Ledger, survey: Survey) {
  var owners = Map<Inode, List<Id>>()
  for _, case in ledger.cases {
    if telling_inode(case, ledger) is some(inode) { owners[inode] = [] }
  }

  for mark, ids in ledger.former_owners {
    if edit owners.get(mark.inode) is some(found) { found.extend(ids) }
  }

  var claimants = Map<Int, List<Id>>()
  for number, case in ledger.cases {
    var ids = Set.of(ledger.claimants.get(number) else [])
    if ledger.described_at(case.home(), survey) is some(id) { _ = ids.add(id) }
    if telling_inode(case, ledger) is some(inode) { ids.extend(owners[inode]) }
    others = ids.keys().filter(id => not case.items.has(id))
    if not others.is_empty() { claimants[number] = others }
  }

  ledger.claimants = claimants
}

// What a case's file was known by before any edit. An inode number alone is soon used again, so it
// says nothing of a file that's just what its item first was.
fn telling_inode(case: Case, ledger: Ledger) -> Inode? {
  mark = try case.contents?.mark()
  is_original = case.items.any(id => ledger.items[id].fingerprints.first() == mark.fingerprint)
  if is_original { mark.inode.as_identity() } else { mark.inode }
}
