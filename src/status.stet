// What a person should know, a line for each thing.
import ./ledger { Ledger }
import ./requests
import ./rules { Doubt }

pub fn lines(ledger: Ledger, now: Moment) -> List<Text> {
  var all = ledger.folders.map((id, name) => "folder {id}: {name}")
  for trouble in ledger.troubles { all.push("trouble: {trouble}") }
  for id in ledger.holds {
    all.push(
      if ledger.items.has(id) { "hold {id}" } else { "hold {id}: no such item has been seen" }
    )
  }

  for number, request in ledger.requests {
    if request.progress is :open { all.push(requests.heading(number, request, now)) }
  }

  for id, item in ledger.items {
    match item.stage {
      :live if item.is_recording() and item.fingerprints.is_empty() and item.spots.is_empty() => {
        all.push("unseen {id}: it's described, but its file has never been found")
      }
      :erased if not item.spots.is_empty() => all.push("reappeared {id}: it isn't in quarantine")
      :live | :erased => continue
      :missing(since) => all.push("missing {id}: since {since}")
      :unclear(:came_back) if item.is_empty() => {
        all.push("decide {id}: {Doubt.came_back.explanation} emptied")
      }
      :unclear(doubt) => all.push("decide {id}: {doubt.explanation}")
      :due | :approved if ledger.is_held(id) => all.push("due {id}: it's kept by a hold")
      :due if ledger.verdict(id) is :ask => {
        all.push(
          "decide {id}: it derives from several calls: {ledger.calls_of(id).sorted().join(" ")}"
        )
      }
      :due | :approved => all.push("due {id}: it's waiting to be erased")
    }

    for spot in item.spots { all.push("  seen at {ledger.name_of(spot.place)}") }
    for folder in ledger.subfolders.get(id) else [] {
      all.push("  seen at {ledger.name_of(folder.place)}")
    }
  }

  for id, places in ledger.leftovers.keys().group_by(place => ledger.leftovers[place]) {
    all.push("leftover {id}: its description is still there")
    for place in places { all.push("  seen at {ledger.name_of(place.sidecar())}") }
  }

  for id in ledger.unseen_sources() {
    all.push("unseen {id}: files derive from it, but nothing describes it")
  }

  requested = ledger.requested_calls()
  for case in ledger.cases.values().sorted_by(case => case.number) {
    step = match case.step {
      :take_in => "is to be quarantined"
      :wait if case.is_lost => "has gone from quarantine"
      :wait => "is in quarantine"
      :purge => "is to be purged"
      :put_back if case.items.any(id => requested.has(id)) =>
        "can't be reinstated while it's requested"
      :put_back => "is to be reinstated"
    }

    all.push("case {case.number}: {case.items.join(" or ")} {step}")
    all.push("  found at {ledger.name_of(case.place)}")
    if not case.is_lost { all.push("  kept at {ledger.name_of(case.cell())}") }
  }

  all
}
