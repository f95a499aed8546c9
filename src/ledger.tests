fn ledger_of(lineage: [(Id, List<Id>)]) -> Ledger {
  var ledger = Ledger {}
  for (id, from) in lineage {
    ledger.learn(Description {
      id,
      kind: if from.is_empty() { :recording } else { :excerpt },
      from,
    })
  }

  ledger
}

test "calls are found at any depth, and each counts once" {
  ledger = ledger_of([
    ("a", []),
    ("b", []),
    ("text", ["a"]),
    ("clip", ["text", "a"]),
    ("reel", ["clip", "b"]),
  ])
  expect ledger.calls_of("a") == ["a"] and ledger.calls_of("clip") == ["a"]
  expect ledger.calls_of("reel").sorted() == ["a", "b"]
}

test "an undescribed source counts as a call" {
  expect ledger_of([("a", []), ("clip", ["a", "x"])]).calls_of("clip") == ["a", "x"]
}

test "a cycle ends" {
  expect ledger_of([("a", []), ("p", ["q", "p"]), ("q", ["p", "a"])]).calls_of("p") == ["a"]
}

test "a later description adds sources, and can't make a recording derive from anything" {
  ledger = ledger_of([("a", []), ("b", []), ("clip", ["a"]), ("clip", ["b"]), ("b", ["a"])])
  expect ledger.calls_of("clip") == ["a", "b"] and ledger.calls_of("b") == ["b"]
}
