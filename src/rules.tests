const start = Moment.epoch()

fn absent(at: Duration) -> Evidence {
  Evidence {
    is_found: false,
    is_new_file: false,
    has_contents: false,
    is_emptied: false,
    was_moved: false,
    has_lookalike: false,
    is_held: false,
    is_complete: true,
    started: start + at,
    ended: start + at + 1m,
  }
}

test "the grace period runs from the end of one survey to the start of another" {
  missing = next_stage(:live, absent(0s), 1h)
  expect missing == :missing(since: start + 1m)
  expect next_stage(missing, absent(61m - 1ms), 1h) == missing
  expect next_stage(missing, absent(61m), 1h) == :due
}

test "a clock that's set back only delays an erasure" {
  missing = Stage.missing(since: start + 5h)
  expect next_stage(missing, absent(0s), 1h) == missing
}

test "a recording that came back and is deleted again gets a new grace period" {
  back = next_stage(:missing(since: start), Evidence { ..absent(2h), is_found: true }, 1h)
  expect back == :unclear(:came_back)
  expect next_stage(back, absent(3h), 1h) == :missing(since: start + 3h + 1m)
}

test verdict {
  Standing { stage: :live, is_held: false, calls: 1 }     => :leave
  Standing { stage: :due, is_held: false, calls: 1 }      => :remove
  Standing { stage: :due, is_held: false, calls: 2 }      => :ask
  Standing { stage: :approved, is_held: false, calls: 2 } => :remove
  Standing { stage: :approved, is_held: true, calls: 2 }  => :hold
  Standing { stage: :erased, is_held: false, calls: 2 }   => :quarantine
}
