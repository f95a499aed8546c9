// The words that claims use about a ledger. None of this runs, and it calls none of the code.
part of ledger

pub spec fn Ledger.names_source(self, child: Id, source: Id) -> Bool {
  @items.get(child) is some(item) and item.sources.has(source)
}

spec data Chain { ids: List<Id> }

// Whether a chain leads from `id` to `origin`, and each of its items names the next as a source.
spec fn Ledger.is_chain(self, chain: Chain, id: Id, origin: Id) -> Bool {
  chain.ids.size > 0
    and chain.ids[0] == id
    and chain.ids[chain.ids.size - 1] == origin
    and every at in 1..chain.ids.size { @names_source(chain.ids[at - 1], chain.ids[at]) }
}

// Whether `id` is `origin`, or was made from it at any depth.
pub spec fn Ledger.derives_from(self, id: Id, origin: Id) -> Bool {
  opaque
  any chain: Chain { @is_chain(chain, id, origin) }
}

pub spec fn Ledger.keeps_sources_of(self, earlier: Ledger) -> Bool {
  every child: Id, source: Id {
    if earlier.names_source(child, source) { @names_source(child, source) }
  }
}

pub spec fn Ledger.has_lineage_of(self, other: Ledger) -> Bool {
  every child: Id, source: Id {
    @names_source(child, source) == other.names_source(child, source)
  }
}

// The same items, of the same kinds and sources, though they may be at other stages.
pub spec fn Ledger.has_items_of(self, other: Ledger) -> Bool {
  @has_lineage_of(other) and every id: Id {
    @items.get(id)?.kind == other.items.get(id)?.kind
      and @items.get(id)?.is_presumed == other.items.get(id)?.is_presumed
  }
}

// The same items, which were also last seen in the same places and kept in spite of the same calls.
pub spec fn Ledger.has_history_of(self, other: Ledger) -> Bool {
  @has_items_of(other) and every id: Id {
    @items.get(id)?.spots == other.items.get(id)?.spots
      and @items.get(id)?.missing_at == other.items.get(id)?.missing_at
      and @items.get(id)?.outlives == other.items.get(id)?.outlives
  }
}

// Whether a survey could read all of every enrolled folder.
pub spec fn is_complete_for(ledger: Ledger, survey: Survey) -> Bool {
  survey.faults.is_empty() and every folder, _ in ledger.folders { survey.folders.has(folder) }
}

pub spec fn Ledger.is_under_hold(self, id: Id) -> Bool {
  any held: Id { @holds.has(held) and @derives_from(id, held) }
}

pub spec fn Ledger.stage_of(self, id: Id) -> Stage? { @items.get(id)?.stage }

// Whether this is a call whose deletion is final.
pub spec fn Ledger.was_deleted(self, id: Id) -> Bool {
  @items.get(id) is some(item)
    and (item.kind is :recording or item.is_presumed)
    and item.stage is :due | :approved | :erased
}

// Whether it derives from a deleted call, other than itself.
pub spec fn Ledger.has_deleted_source(self, id: Id) -> Bool {
  any call: Id {
    call != id and @derives_from(id, call) and @was_deleted(call)
  }
}

// Whether it derives from a deleted call that nobody has kept it in spite of.
pub spec fn Ledger.is_bereft(self, id: Id) -> Bool {
  @items.get(id) is some(item) and any call: Id {
    @derives_from(id, call) and @was_deleted(call) and not item.outlives.has(call)
  }
}

pub spec fn Ledger.has_recorded(self, event: Event, id: Id) -> Bool {
  any entry in @record { entry.event == event and entry.item == id }
}

pub spec fn Ledger.is_returning(self, id: Id) -> Bool {
  any _, case in @cases { case.step is :put_back and case.items.has(id) }
}

// A source that nothing describes may be a call.
pub spec fn Ledger.may_be_call(self, id: Id) -> Bool {
  @items.get(id)?.kind is none | some(:recording)
}

pub spec fn Ledger.has_several_calls(self, id: Id) -> Bool {
  any one: Id, other: Id {
    one != other
      and @may_be_call(one)
      and @may_be_call(other)
      and @derives_from(id, one)
      and @derives_from(id, other)
  }
}

// It's due and isn't held, and either a person has agreed or it has only one call. A call that was
// only presumed may still count, though it has turned out to be something else.
pub spec fn Ledger.is_cleared_to_go(self, id: Id) -> Bool {
  has_false_call = any call: Id { @derives_from(id, call) and @is_false_call(call) }
  not @is_under_hold(id)
    and (@stage_of(id) == :approved
      or (@stage_of(id) == :due and not @has_several_calls(id) and not has_false_call))
}

spec fn Ledger.is_false_call(self, id: Id) -> Bool {
  @items.get(id) is some(item) and item.is_presumed and item.kind is not :recording
}

// No grace period has begun since `earlier`, and nothing has been condemned or approved.
pub spec fn Ledger.dooms_nothing_since(self, earlier: Ledger) -> Bool {
  every id: Id {
    @stage_of(id) == earlier.stage_of(id)
      or @stage_of(id) is some(:live | :unclear(_))
      or (@stage_of(id) == :erased and earlier.stage_of(id) is some(:due | :approved))
  }
}

pub spec fn Ledger.has_approved(self, id: Id, earlier: Ledger) -> Bool {
  @stage_of(id) == :approved and earlier.stage_of(id) != :approved
}

pub spec fn Ledger.has_marked_for_purge(self, number: Int, earlier: Ledger) -> Bool {
  @cases.get(number)?.step == :purge and earlier.cases.get(number)?.step != :purge
}

// Each case that nobody has answered was so in `earlier` too, with the same file and items.
pub spec fn Ledger.has_waiting_cases_of(self, earlier: Ledger) -> Bool {
  every number, case in @cases {
    if case.step is :wait {
      earlier.cases.get(number) is some(was)
        and Case { ..was, has_expiry_begun: case.has_expiry_begun } == case
    }
  }
}

pub spec fn Ledger.is_requested(self, call: Id) -> Bool {
  any _, request in @requests {
    request.progress is not :withdrawn(_) and request.calls.has(call)
  }
}

// No request has been lost, has other calls or times, or has come back from its withdrawal.
pub spec fn Ledger.keeps_requests_of(self, earlier: Ledger) -> Bool {
  every number, was in earlier.requests {
    @requests.get(number) is some(now)
      and (now.calls, now.made_at, now.deadline) == (was.calls, was.made_at, was.deadline)
      and (was.progress is not :withdrawn(_) or now.progress == was.progress)
  }
}

pub spec fn Ledger.has_completed(self, number: Int, earlier: Ledger) -> Bool {
  @requests.get(number)?.progress is some(:complete(_))
    and earlier.requests.get(number)?.progress is not some(:complete(_))
}

// Its erasure is over, and nothing that a pass has noted is of it.
pub spec fn Ledger.has_nothing_of(self, id: Id) -> Bool {
  @items.get(id) is some(item)
    and item.stage is :erased
    and item.spots.is_empty()
    and not @subfolders.has(id)
    and (every _, case in @cases { not case.items.has(id) })
    and (every _, described in @leftovers { described != id })
    and (every _, relic in @relics { not item.fingerprints.has(relic.fingerprint) })
}

// Nothing is left of a call, or of what derives from it, but what a person has kept in spite of it.
pub spec fn Ledger.is_rid_of(self, call: Id) -> Bool {
  @has_nothing_of(call) and every id, item in @items {
    if @derives_from(id, call) {
      @has_nothing_of(id) or (item.outlives.has(call) and item.stage is not :erased)
    }
  }
}

pub spec fn Ledger.completes_rightly(self) -> Bool {
  every _, request in @requests {
    if request.progress is :complete(_) {
      every call in request.calls { @is_rid_of(call) }
    }
  }
}
