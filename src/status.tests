import server/scenarios { read_file }
import ./scenes {
  delete_for_good, describe, dmd, pending, put, put_transcript, sweep, try_dmd, with_two_calls,
}

with scenarios

test "a hold on an unknown id is shown, and so is a recording that has never had a file" {
  with_two_calls(() => {
    describe("calls/3.wav", "c3")
    expect sweep() == ""
    expect try_dmd("hold c9").exit_code == 0
    expect pending() == [
      "hold c9: no such item has been seen",
      "unseen c3: it's described, but its file has never been found",
    ]
  })
}

test "a case shows its latest answer, and that's the one that a pass carries out" {
  with_two_calls(() => {
    _ = delete_for_good(["calls/1.wav"])
    put_transcript(1)
    _ = sweep()
    _ = dmd("purge 1")
    expect pending()[0] == "case 1: t1 is to be purged"
    _ = dmd("reinstate 1")
    expect pending()[0] == "case 1: t1 is to be reinstated"
    expect sweep() == "reinstated t1" and read_file("texts/1.txt") == "the words of t1"
  })
}

test "a line break in a file's name can't add a line to the status" {
  with_two_calls(() => {
    _ = delete_for_good(["calls/1.wav"])
    put("work/a\nhold c2", "the words of t1")
    expect sweep() == "reappeared t1, quarantined t1"
    expect pending() == [
      "case 1: t1 is in quarantine",
      "  found at work/a\u{FFFD}hold c2",
      "  kept at work/.dmd/quarantine/1",
    ]
  })
}
