import unix { ChangeKind }

fn renames_after(changes: [(ChangeKind, Int, Str)], is_folder: Bool = false) -> Text {
  var trails = Trails {}
  for (kind, move_id, path) in changes {
    trails.follow(Change { id: 0, kind, move_id, is_folder }, path)
  }

  trails.names().sorted().join(" ")
}

test "every name on a file's way out is a departure" {
  expect renames_after([(:moved_away, 1, "a"), (:moved_here, 1, "b"), (:moved_away, 2, "b")])
    == "a b"
}

test "a file that's renamed and then deleted hasn't departed, but a folder has" {
  changes: List<(ChangeKind, Int, Str)> = [
    (:moved_away, 1, "a"),
    (:moved_here, 1, "0"),
    (:removed, 0, "0"),
  ]
  expect renames_after(changes) == "" and renames_after(changes, is_folder: true) == "a"
}

test "deleting the next file of that name doesn't undo a departure" {
  expect renames_after([(:moved_away, 1, "a"), (:created, 0, "a"), (:removed, 0, "a")]) == "a"
}
