// What a person can decide. These change only the ledger, and the next pass acts on it.
import ./description { Id }
import ./ledger { Case, Item, Ledger, Refusal, Spot }
import ./quarantine
import ./record { Signature }
import ./relics
import ./subfolders

// The item needn't be known yet, or the pass that first sees it could also erase it.
pub fn hold(edit ledger: Ledger, id: Id, by: Signature) {
  if ledger.holds.add(id) { ledger.note_decision(by, :held, id) }
}

pub fn release(edit ledger: Ledger, id: Id, by: Signature) {
  if not ledger.holds.has(id) { fail Refusal { reason: "there's no hold on {id}" } }
  ledger.holds.retain(held => held != id)
  ledger.note_decision(by, :released, id)
}

fn refuse_if_held(ledger: Ledger, id: Id) {
  if ledger.is_held(id) { fail Refusal { reason: "{id} is covered by a hold" } }
}

fn refuse_if_requested(ledger: Ledger, id: Id) {
  if ledger.requested_calls().has(id) { fail Refusal { reason: "a request names {id}" } }
}

fn item_named(ledger: Ledger, id: Id) -> Item {
  ledger.items.get(id) else fail Refusal { reason: "no item {id} has been seen" }
}

fn not_waiting(id: Id) -> Refusal { Refusal { reason: "{id} isn't waiting for a decision" } }

fn erase_unseen(edit ledger: Ledger, id: Id, by: Signature) {
  refuse_if_held(ledger, id)
  ledger.items[id] = Item.erased_unseen()
  ledger.note_decision(by, :deleted, id)
  ledger.condemn_orphans(by.at)
}

// Says that a recording really was deleted, or that an item of several calls has to go.
pub fn erase(edit ledger: Ledger, id: Id, by: Signature) {
  spec was = old ledger

  claim ledger.keeps_sources_of(was)
  claim if fails { identical(ledger, was) }
  claim if succeeds { ledger.stage_of(id) is some(:due | :approved | :erased) }
  claim if was.is_under_hold(id) { fails }
  claim every other: Id {
    if ledger.has_approved(other, was) { other == id }
  }

  // Any other item that it touches falls due, and derives from a deleted call.
  claim every other: Id {
    if other != id and ledger.stage_of(other) != was.stage_of(other) {
      ledger.stage_of(other) == :due and ledger.has_deleted_source(other)
    }
  }

  // No dependent of the call is left out, unless a person has kept it in spite of that call.
  claim every other: Id {
    if succeeds
        and ledger.was_deleted(id)
        and not was.was_deleted(id)
        and ledger.derives_from(other, id) {
      ledger.stage_of(other) != :live or ledger.items[other].outlives.has(id)
    }
  }

  if ledger.is_unseen(id) { return erase_unseen(edit ledger, id, by) }
  item = item_named(ledger, id)
  refuse_if_held(ledger, id)

  // No survey can see the deletion of a recording that's kept outside the watched folders.
  is_elsewhere = item.is_recording() and item.stage is :live and item.spots.is_empty()
  if item.stage is :unclear(_) or is_elsewhere {
    ledger.items[id].stage = :due
    ledger.note_decision(by, :deleted, id)
    ledger.condemn_orphans(by.at)
  } else if ledger.verdict(id) is :ask {
    ledger.items[id].stage = :approved
    ledger.note_decision(by, :approved, id)
  } else {
    fail not_waiting(id)
  }
}

// Says that a recording wasn't deleted, that an item of several calls may stay for now, or that an
// item's contents are its own though an erased one had them too.
pub fn keep(edit ledger: Ledger, id: Id, by: Signature) {
  claim ledger.dooms_nothing_since(old ledger) and ledger.has_lineage_of(old ledger)
  claim if (old ledger).is_requested(id) { fails }

  item = item_named(ledger, id)
  refuse_if_requested(ledger, id)
  had_relics = relics.accept(edit ledger, id)
  match item.stage {
    :unclear(:came_back | :emptied) => {}

    // Its old place is forgotten, and any copy that's left now stands for it.
    :unclear(_) => ledger.items[id].spots =
      item.spots.filter(spot => spot.is_spare).map(spot => Spot { ..spot, is_spare: false })
    :due | :approved if ledger.calls_of(id).size > 1 => {}
    else => {
      if not had_relics { fail not_waiting(id) }
      return ledger.note_decision(by, :kept, id)
    }
  }

  if item.is_empty() { ledger.items[id].had_contents = false }
  ledger.let_stay(id)
  ledger.note_decision(by, :kept, id)
}

fn case_numbered(ledger: Ledger, number: Int) -> Case {
  if ledger.cases.get(number) is some(case) and case.step is not :take_in { return case }
  fail Refusal { reason: "case {number} isn't in quarantine" }
}

pub fn purge(edit ledger: Ledger, number: Int, by: Signature) {
  case = case_numbered(ledger, number)
  for id in case.items { refuse_if_held(ledger, id) }
  if quarantine.held_cases(ledger).has(number) {
    fail Refusal { reason: "case {number} may be all that's left of a held item" }
  }

  ledger.cases[number] = Case { ..case, step: :purge, decided_by: by.user }
}

pub fn reinstate(edit ledger: Ledger, number: Int, by: Signature) {
  claim if succeeds {
    every id in (old ledger).cases[number].items { not (old ledger).is_requested(id) }
  }

  case = case_numbered(ledger, number)
  for id in case.items { refuse_if_requested(ledger, id) }
  ledger.cases[number] = Case { ..case, step: :put_back, decided_by: by.user }
}

// Gives up on a folder, so that erasure can go on without it. Its recordings weren't deleted.
pub fn retire(edit ledger: Ledger, folder: Str, by: Signature) {
  claim ledger.dooms_nothing_since(old ledger) and ledger.has_lineage_of(old ledger)
  claim every number: Int { not ledger.has_marked_for_purge(number, old ledger) }

  // So whatever the next complete survey can't find goes to a person.
  claim if succeeds {
    every id, _ in ledger.folders { ledger.outages.has(id) }
  }

  if not ledger.folders.has(folder) {
    fail Refusal { reason: "no enrolled folder has the id {folder}" }
  }

  for id in ledger.items.keys() {
    edit item = ledger.items[id]
    if not item.spots.any(spot => spot.place.folder == folder) { continue }
    item.spots.retain(spot => spot.place.folder != folder)
    if item.is_recording() and not item.is_condemned() and item.spots.all(spot => spot.is_spare) {
      item.stage = :unclear(:moved_away)
      ledger.note_decision(by, :referred, id)
    } else {
      item.has_erasure_begun = false
      ledger.note_decision(by, :moved_out, id)
    }
  }

  for case in ledger.cases.values() {
    if case.place.folder != folder { continue }
    ledger.note_case(by.at, :moved_out, Case { ..case, decided_by: by.user })
    ledger.drop_case(case)
  }

  subfolders.forget(edit ledger.subfolders, folder)
  ledger.leftovers.retain((place, _) => place.folder != folder)
  ledger.relics.retain((place, _) => place.folder != folder)
  ledger.folders.retain((id, _) => id != folder)
  ledger.editions.retain((id, _) => id != folder)

  // A recording from any other folder may have been moved there unseen.
  ledger.outages = Set.of(ledger.folders.keys())
}
