// Notes the other items that a case's file may really belong to, though they never had its
// contents. They're remembered, since the sign of one may be gone by the time that the case is due.
import ./description { Id }
import ./ledger { Case, Ledger }
import ./survey { Mark, Survey }

// The ledger's former owners have to be up to date with this survey.
pub fn note_claimants(edit ledger: Ledger, survey: Survey) {
  var owners = Map<(Int, Int?), List<Id>>()
  for _, case in ledger.cases {
    if telling_mark(case, ledger) is some(mark) { owners[(mark.inode, mark.created)] = [] }
  }

  for mark, ids in ledger.former_owners {
    if edit owners.get((mark.inode, mark.created)) is some(found) { found.extend(ids) }
  }

  var claimants = Map<Int, List<Id>>()
  for number, case in ledger.cases {
    var ids = Set.of(ledger.claimants.get(number) else [])
    if ledger.described_at(case.home(), survey) is some(id) { _ = ids.add(id) }
    if telling_mark(case, ledger) is some(mark) { ids.extend(owners[(mark.inode, mark.created)]) }
    others = ids.keys().filter(id => not case.items.has(id))
    if not others.is_empty() { claimants[number] = others }
  }

  ledger.claimants = claimants
}

// What a case's file was known by before any edit. An inode number alone is soon used again, so it
// says nothing of a file that's just what its item first was.
fn telling_mark(case: Case, ledger: Ledger) -> Mark? {
  mark = try case.contents?.mark()
  is_original = case.items.any(id => ledger.items[id].fingerprints.first() == mark.fingerprint)
  if mark.created is none and is_original { none } else { mark }
}
