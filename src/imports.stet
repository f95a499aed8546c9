// An import is a recording that came under a new id, with an erased call's exact contents. It's
// treated as erased, since a restore may have brought it. But it may be a new call, which nobody
// has deleted.
import ./description { Id }
import ./ledger { Ledger }
import ./matching { Match, has_file }
import ./survey { Fingerprint }

// An import is the only call that counts as deleted, and yet has no `deleted` event.
pub fn all_in(ledger: Ledger) -> Set<Id> {
  claim every call: Id {
    if ledger.was_deleted(call) and not result.has(call) { ledger.has_recorded(:deleted, call) }
  }

  deleted = ledger.recorded_as(:deleted)
  var found = Set<Id>()
  for id, item in ledger.items {
    if item.is_call() and item.is_condemned() and not deleted.has(id) { _ = found.add(id) }
  }

  found
}

// Marks the new imports as erased, and returns them. A recording that's still being written may
// only begin like an erased one, so an import may have been seen before.
pub fn recognize(edit ledger: Ledger, matches: [Match]) -> Set<Id> {
  spec was = old ledger

  claim ledger.has_history_of(was)
  claim every id: Id {
    ledger.stage_of(id) == was.stage_of(id)
      or (was.stage_of(id) == :live
        and has_file(matches, id)
        and ledger.stage_of(id) == :erased
        and was.items.get(id)?.kind == :recording)
  }

  var erased = Set<Fingerprint>()
  for _, item in ledger.items {
    if item.is_recording() and item.is_condemned() { erased.extend(item.fingerprints) }
  }

  var imports = Set<Id>()
  for file in matches {
    if file.basis is not :described or file.contents.is_being_written { continue }
    if not erased.has(file.contents.fingerprint else continue) { continue }
    for id in file.owners {
      edit item = ledger.items[id]
      if item.is_recording() and item.stage is :live and item.fingerprints.is_empty() {
        item.stage = :erased
        _ = imports.add(id)
      }
    }
  }

  imports
}
