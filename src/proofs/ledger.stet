part of ledger

pub proof fn derives_from_itself(ledger: Ledger, id: Id) {
  claim ledger.derives_from(id, id)

  prove ledger.is_chain(Chain { ids: [id] }, id, id)
}

proof fn derives_from_source(ledger: Ledger, id: Id, child: Id, source: Id) {
  require ledger.derives_from(id, child), ledger.names_source(child, source)
  claim ledger.derives_from(id, source)

  prove every chain: Chain {
    if ledger.is_chain(chain, id, child) { ledger.derives_from(id, source) }
  } by {
    prove ledger.is_chain(Chain { ids: chain.ids + [source] }, id, source)
  }
}

proof fn closed_set_has_origin(ledger: Ledger, found: Set<Id>, id: Id, origin: Id) {
  require found.has(id), ledger.derives_from(id, origin)
  require every child: Id, source: Id {
    if found.has(child) and ledger.names_source(child, source) { found.has(source) }
  }

  claim found.has(origin)
}

// What an item derives from depends only on the sources that the items name.
pub proof fn lineage_only_grows(was: Ledger, now: Ledger) {
  require now.keeps_sources_of(was)

  claim every id: Id, origin: Id {
    if was.derives_from(id, origin) { now.derives_from(id, origin) }
  }
}

pub proof fn same_lineage(was: Ledger, now: Ledger) {
  about now.has_lineage_of(was)

  require now.has_lineage_of(was)

  claim every id: Id, origin: Id { now.derives_from(id, origin) == was.derives_from(id, origin) }

  lineage_only_grows(was, now)
  lineage_only_grows(now, was)
}

pub proof fn derives_from_nothing_else(ledger: Ledger, id: Id) {
  require every source: Id { not ledger.names_source(id, source) }

  claim every origin: Id {
    if ledger.derives_from(id, origin) { origin == id }
  }
}

pub proof fn recordings_stay_plain(was: Ledger, now: Ledger) {
  require now.has_items_of(was)

  claim every id, item in was.items {
    if is_plain_recording(item) {
      now.items.get(id) is some(later) and is_plain_recording(later)
    }
  }
}
