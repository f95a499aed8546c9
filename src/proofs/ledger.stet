part of ledger

proof fn derives_from_itself(ledger: Ledger, id: Id) {
  claim ledger.derives_from(id, id)

  prove ledger.is_chain(Chain { ids: [id] }, id, id)
}

proof fn derives_from_source(ledger: Ledger, id: Id, child: Id, source: Id) {
  require ledger.derives_from(id, child), ledger.names_source(child, source)
  claim ledger.derives_from(id, source)

  prove every chain: Chain {
    if ledger.is_chain(chain, id, child) { ledger.derives_from(id, source) }
  } by {
    prove ledger.is_chain(Chain { ids: chain.ids + [source] }, id, source)
  }
}

proof fn closed_set_has_origin(ledger: Ledger, found: Set<Id>, id: Id, origin: Id) {
  require found.has(id), ledger.derives_from(id, origin)
  require every child: Id, source: Id {
    if found.has(child) and ledger.names_source(child, source) { found.has(source) }
  }

  claim found.has(origin)

  prove every chain: Chain {
    if ledger.is_chain(chain, id, origin) { found.has(origin) }
  } by {
    prove every at in 0..chain.ids.size { found.has(chain.ids[at]) }
  }
}
