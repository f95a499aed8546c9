// What a person should know, a line for each thing.
import ./ledger { Ledger }

pub fn lines(ledger: Ledger) -> List<Text> {
  var all = ledger.folders.map((id, name) => "folder {id}: {name}")
  for trouble in ledger.troubles { all.push("trouble: {trouble}") }
  for id in ledger.holds {
    all.push(
      if ledger.items.has(id) { "hold {id}" } else { "hold {id}: no such item has been seen" }
    )
  }

  for id, item in ledger.items {
    match item.stage {
      :live | :erased => continue
      :missing(since) => all.push("missing {id}: since {since}")
      :unclear(doubt) => all.push("decide {id}: {doubt.explanation}")
      :due | :approved if ledger.is_held(id) => all.push("due {id}: it's kept by a hold")
      :due if ledger.verdict(id) is :ask => {
        all.push(
          "decide {id}: it derives from several calls: {ledger.calls_of(id).sorted().join(" ")}"
        )
      }
      :due | :approved => all.push("due {id}: it's waiting to be erased")
    }

    for spot in item.spots { all.push("  seen at {ledger.name_of(spot.place)}") }
  }

  all
}
