import sim
import tasks
import server/scenarios { CommandResult, power_loss, wait }
import ./scenes {
  delete, dmd, events, files_in, move, pending, put_item, refused, sweep, sweep_after,
  sweep_command, troubled_sweep_after, try_dmd, with_center,
}

with scenarios

test "a hold keeps an item and what derives from it, until it's released" {
  with_center(() => {
    put_item("texts/note.txt", "a-note", ["a"])
    expect events(dmd("hold a-text")) == "held a-text" and dmd("hold a-text") == ""
    power_loss()
    delete("calls/a.wav")
    expect sweep() == "missing a" and sweep_after(1h) == "deleted a, erased a-note"
    expect files_in("texts") == "a.txt b.txt clips/a.txt"
    expect pending().has("due a-clip: it's kept by a hold")
    expect try_dmd("release a-clip") == refused("there's no hold on a-clip")
    expect dmd("release a-text").contains(`"user":0`)
    expect sweep() == "erased a-text, erased a-clip"
  })
}

test "the deletion of a held recording doesn't become final" {
  with_center(() => {
    _ = dmd("hold a")
    delete("calls/a.wav")
    expect sweep() == "missing a" and sweep_after(2h) == ""
    _ = dmd("release a")
    expect sweep() == "deleted a, erased a-text, erased a-clip"
  })
}

test "an item can be held before it's seen" {
  with_center(() => {
    delete("calls/a.wav")
    _ = sweep()
    put_item("texts/note.txt", "a-note", ["a"])
    expect try_dmd("hold a-note").stderr
      == "dmd: no item a-note has been seen, so check its spelling\n"
    _ = sweep_after(1h)
    expect files_in("texts") == "b.txt note.txt"
  })
}

test "a held file stays when it's moved onto the name of one that's due" {
  with_center(() => {
    _ = dmd("hold b")
    move("texts/b.txt", "texts/a.txt")
    delete("calls/a.wav")
    _ = sweep()
    _ = troubled_sweep_after(1h)
    expect files_in("texts") == "a.txt"
  })
}

test "holds that race with a sweep are all kept, and nothing is removed once it's held" {
  with_center(() => {
    delete("calls/a.wav")
    _ = sweep()
    wait(1h, jumps: 1)
    (_, when_held, _) = simulate(
      only: [],
      () => tasks.all(
        () => sweep(),
        () => {
          wait(10ms * Sim.below(10))
          _ = dmd("hold a-text")
          files_in("texts")
        },
        () => dmd("hold b"),
      ),
    )

    _ = sweep()
    expect files_in("texts") == when_held
    expect pending().has("hold a-text") and pending().has("hold b")
  })
}
