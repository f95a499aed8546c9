// What a person can decide. These change only the ledger, and the next pass acts on it.
import ./description { Id }
import ./ledger { Ledger, Refusal }
import ./record { Signature }

// The item needn't be known yet, or the pass that first sees it could also erase it.
pub fn hold(edit ledger: Ledger, id: Id, by: Signature) {
  if ledger.holds.add(id) { ledger.note_decision(by, :held, id) }
}

pub fn release(edit ledger: Ledger, id: Id, by: Signature) {
  if not ledger.holds.has(id) { fail Refusal { reason: "there's no hold on {id}" } }
  ledger.holds.retain(held => held != id)
  ledger.note_decision(by, :released, id)
}
