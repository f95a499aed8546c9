import sim
import server/scenarios { HostProcess, main_host, move_clock, set_disk_fault, wait }
import ./scenes {
  back_up, delete, dmd, events, files_in, move, pending, put_item, refused, settled_watcher,
  swap_in, sweep_command, try_dmd, with_center,
}

with scenarios

test "the watcher erases when the grace period ends, and catches a restore" {
  with_center(() => {
    watcher = settled_watcher("--grace 20s")
    delete("calls/a.wav")
    wait(20s)
    expect events(watcher.stdout()) == "missing a"
    wait(4s)
    expect files_in("texts") == "b.txt"
    put_item("texts/restored/a.txt", "a-text", ["a"])
    wait(3s)
    watcher.signal(:term)
    expect watcher.wait_for_exit(1s) == 0 and watcher.stderr() == ""
    expect events(watcher.stdout())
      == "missing a, deleted a, erased a-text, erased a-clip, reappeared a-text, quarantined a-text"
  })
}

test "a restart neither shortens the grace period nor starts it again" {
  with_center(() => {
    first = settled_watcher("--grace 20s")
    delete("calls/a.wav")
    wait(15s)
    first.signal(:kill)
    _ = settled_watcher("--grace 20s")
    expect files_in("texts") == "a.txt b.txt clips/a.txt"
    wait(7s)
    expect files_in("texts") == "b.txt"
  })
}

test "a recording that's moved out of the watched folders goes to a person" {
  with_center(() => {
    move("calls/a.wav", "calls/may/a.wav")
    watcher = settled_watcher("--grace 20s")
    move(each("calls/may", "calls/may/a.wav"), "elsewhere/it")
    wait(1m)
    expect events(watcher.stdout()) == "moved a, referred a"
    _ = dmd("keep a")
    wait(1m)
    expect pending() == [] and files_in("texts") == "a.txt b.txt clips/a.txt"
    _ = dmd("erase a")
    wait(2s)
    expect files_in("texts") == "b.txt"
  })
}

test "a recording that a swapped-in copy of its folder lacks goes to a person" {
  with_center(() => {
    backup = back_up("calls")
    put_item("calls/c.wav", "c")
    put_item("texts/c.txt", "c-text", ["c"])
    watcher = settled_watcher("--grace 20s")
    swap_in(backup, "calls")
    wait(6m)
    expect events(watcher.stdout()) == "referred c" and files_in("texts").contains("c.txt")
    _ = dmd("erase c")
    wait(2s)
    expect events(watcher.stdout()) == "referred c, erased c-text"
  })
}

test "the record doesn't call a dependent erased if it was taken away" {
  with_center(() => {
    _ = settled_watcher("--grace 20s")
    move("texts/a.txt", "elsewhere/a.txt")
    delete("calls/a.wav")
    wait(30s)
    expect events(dmd("record")) == "moved_out a-text, deleted a, not_found a-text, erased a-clip"
  })
}

test "a move is remembered through a pass that couldn't be saved" {
  with_center(() => {
    watcher = settled_watcher("--grace 20s")
    move("calls/a.wav", "elsewhere/a.wav")
    set_disk_fault(:full)
    wait(70s)
    set_disk_fault(:ok)
    wait(1m)
    expect events(watcher.stdout()) == "referred a"
  })
}

test "a move that comes just before the watcher is stopped isn't forgotten" {
  with_center(() => {
    watcher = settled_watcher("--grace 20s")
    move("calls/a.wav", "elsewhere/a.wav")
    watcher.signal(:term)
    expect watcher.wait_for_exit(5s) == 0
    _ = settled_watcher("--grace 20s")
    wait(1m)
    expect events(dmd("record")) == "referred a"
  })
}

// What may befall a watcher, apart from a kill, which leaves it no chance to say what it knows.
type Mishap = stop | no_watches | no_probe | full_disk

fn befall(watcher: HostProcess, mishap: Mishap) {
  match mishap {
    :stop => watcher.signal(:term)
    :no_watches => main_host().edit_disk(disk => disk.max_watches = 0)
    :no_probe => main_host().edit_disk(disk => disk.denied = ["calls/.dmd/probe"])
    :full_disk => set_disk_fault(:full, optional: true)
  }
}

fn recover(watcher: HostProcess) {
  main_host().edit_disk(disk => (disk.max_watches, disk.denied) = (none, []))
  set_disk_fault(:ok)
  if watcher.exit_code() is not none { _ = settled_watcher("--grace 20s") }
}

test "whatever befalls a watcher, a recording that's renamed away as it runs goes to a person" {
  set_time_limit(120s)
  with_center(() => {
    put_item("elsewhere/new/c.wav", "c")
    watcher = settled_watcher("--grace 20s")
    mishap = each(Mishap.all)
    is_moved_first = mishap is :stop or each(false, true)
    (_, befallen) = sim.pause_at_file_operation(
      1 + 3 * each(0..40),
      5s,
      () => {
        move("texts/a.txt", "texts/renamed.txt")  // This calls for a pass.
        wait(3s)
      },
      _ => {
        if is_moved_first { move("calls/a.wav", "elsewhere/a.wav") }
        befall(watcher, mishap)
      },
    )

    expect befallen is not none
    if not is_moved_first {
      move("elsewhere/new", "calls/new")  // It needs a watch of its own.
      wait(3s)
      move("calls/a.wav", "elsewhere/a.wav")
    }

    wait(3s)
    recover(watcher)
    wait(6m)
    expect events(dmd("record")) == "referred a"
  })
}

test "a watcher that's stopped at any point hides no deletion, and erases nothing as it stops" {
  with_center(() => {
    watcher = settled_watcher("--grace 20s")
    delete("calls/b.wav")
    wait(3s)
    _ = sim.pause_at_file_operation(
      1 + 3 * each(0..25),
      5s,
      () => {
        move("texts/a.txt", "texts/renamed.txt")
        wait(3s)
      },
      _ => {
        watcher.signal(:term)
        move_clock(1m)
      },
    )

    expect watcher.wait_for_exit(5s) == 0 and events(watcher.stdout()) == "missing b"
    delete("calls/a.wav")
    expect events(settled_watcher("--grace 20s").stdout()) == "missing a, deleted b, erased b-text"
  })
}

test "a folder that can't be watched pauses erasure" {
  with_center(() => {
    delete("calls/a.wav")
    main_host().edit_disk(disk => disk.max_watches = 1)
    watcher = settled_watcher("--grace 20s")
    expect watcher.stdout() == ""
      and watcher.stderr().contains("erasure is paused: can't watch calls")
  })
}

test "only one run surveys at a time" {
  with_center(() => {
    _ = settled_watcher("--grace 20s")
    expect try_dmd(sweep_command()) == refused("another watch or sweep is using state")
  })
}
