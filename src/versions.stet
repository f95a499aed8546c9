// Learns the contents that each item has had, which a restore of it is later recognized by.
import ./description { Id }
import ./ledger { Ledger }
import ./matching { Match }

// The start of a file, such as a bare header, is no version of it: other files begin the same way.
pub fn learn_versions(edit ledger: Ledger, matches: [Match]) {
  claim ledger.has_history_of(old ledger)
  claim every id: Id { ledger.stage_of(id) == (old ledger).stage_of(id) }

  for file in matches {
    if file.basis is not :described or file.contents.is_being_written { continue }
    fingerprint = file.contents.fingerprint else continue
    for id in file.owners {
      if ledger.relics.has(file.place) or is_foreign(file, id, ledger) { continue }
      ledger.items[id].fingerprints.push_unique(fingerprint)
    }
  }
}

// Whether a file that's described as this item is really another call's, and so is no version of
// it. An item's first contents are taken at its description's word.
fn is_foreign(file: Match, id: Id, ledger: Ledger) -> Bool {
  not ledger.items[id].fingerprints.is_empty()
    and ledger.former_owners_of(file.contents)
      .any(former => not ledger.ancestry(id).has_all(Set.of(ledger.calls_of(former))))
}
