import server/scenarios { read_file_bytes, remove_file, run_command, write_file }
import ./main
import ./scenes {
  delete, delete_for_good, dmd, put_item, refused, sweep, sweep_after, try_dmd, with_center,
  with_two_calls,
}

with scenarios

fn with_folders(scene: fn()) {
  scenarios.run(main.main, autostart: false, files: [("calls/a", "a"), ("texts/b", "b")], scene)
}

test "enrolling a folder again changes nothing" {
  with_folders(() => {
    _ = dmd("enroll calls texts")
    before = dmd("status")
    expect before.lines().map(line => line.cut(':').1 else "") == [" calls", " texts"]
    _ = dmd("enroll texts")
    expect dmd("status") == before
  })
}

test "a folder can't hold the state, or belong to two states" {
  with_folders(() => {
    expect run_command("--state calls/state enroll calls")
      == refused("the state folder can't be inside calls")
    _ = dmd("enroll calls")
    expect run_command("--state other enroll calls")
      == refused("calls is enrolled with another state folder")
  })
}

test "a lost or damaged ledger or key is never replaced" {
  with_folders(() => {
    _ = dmd("enroll calls")
    file = each("state/ledger", "state/key")
    write_file(file, "damage")
    expect try_dmd("enroll texts") == refused("{file} is damaged")
    write_file(file, "")
    expect try_dmd("enroll texts") == refused("{file} is damaged")
    remove_file(file)
    expect try_dmd("enroll texts") == refused("\"{file}\": no such file or folder")
    expect read_file_bytes(file) is none
  })
}

test "a ledger from before editions and cases' contents carries on" {
  with_center(() => {
    delete("calls/a.wav")
    _ = sweep()
    _ = sweep_after(1h)
    put_item("texts/a.txt", "a-text", ["a"])
    _ = sweep()

    saved = read_file_bytes("state/ledger") else panic("it was saved")
    var ledger = bytes.try_decode<Ledger>(saved[32..]) else panic("it's whole")
    (ledger.editions, ledger.stamp) = (Map(), 1)
    ledger.cases[1].contents = none
    write_file("state/ledger", encode(ledger))
    for folder in ["calls", "texts"] { delete("{folder}/.dmd/stamp") }

    delete("calls/b.wav")
    _ = dmd("purge 1")
    expect sweep() == "missing b, purged a-text"
  })
}

test "an enrollment that was interrupted can be repeated" {
  with_folders(() => {
    _ = simulate(() => try_dmd("enroll calls texts"))
    _ = dmd("enroll calls texts")
    expect dmd("status").lines().size == 2
  })
}

test "so can one that an older dmd began" {
  with_folders(() => {
    older = "kvwB9gnGDVoY8BsZKn48bT23cFV3RIDyhP6k88k908rcNOmi92BgAWBgYGDgYGAAYGBgYGBgYA=="
    write_file("state/ledger", sealed(codec.from_base64(older) else panic("it's base64")))
    expect dmd("enroll calls texts") == "" and dmd("sweep calls texts") == ""
  })
}

test "a damaged cache changes no answer" {
  with_two_calls(() => {
    write_file("state/cache", "junk")
    expect sweep() == ""
    expect delete_for_good(["calls/1.wav"]) == "deleted c1, erased t1"
  })
}
