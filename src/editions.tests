import server/scenarios { power_loss, read_file }
import ./scenes {
  Backup, back_up, delete, dmd, events, files_in, move, on_disk, pending, put, put_item, swap_in,
  sweep, sweep_after, sweep_command, try_dmd, unpack, with_center,
}

with scenarios

fn add_call(id: Str) {
  put_item("calls/{id}.wav", id)
  put_item("texts/{id}.txt", "{id}-text", [id])
}

test "a recording that an unpacked backup lacks goes to a person, and a later deletion doesn't" {
  with_center(() => {
    backup = back_up("calls")
    add_call("c")
    expect sweep() == ""
    on_disk(disk => disk.remove_tree("calls"))
    unpack(backup, "calls")
    expect sweep() == "referred c" and sweep_after(1h) == ""
    delete("calls/a.wav")
    expect sweep() == "missing a" and sweep_after(1h) == "deleted a, erased a-text, erased a-clip"
    expect files_in("texts") == "b.txt c.txt"
  })
}

test "a recording that's moved into a folder and lost with it before any pass goes to a person" {
  with_center(() => {
    backup = back_up("texts")
    move("calls/a.wav", "texts/a.wav")
    swap_in(backup, "texts")
    expect sweep() == "referred a" and sweep_after(1h) == ""
  })
}

// `mirror` touches only the files that differ, as `rsync --delete` does.
type Way = swap | remove_and_unpack | empty_and_unpack | mirror

// A slow restore lets a pass see the recordings go while the folder still has its marker.
fn restore(backup: Backup, way: Way, is_slow: Bool) {
  present = back_up("calls")
  lacking = present.keys().filter(name => not backup.has(name))
  if is_slow {
    for name in lacking.filter(name => name.ends_with(".wav")) { delete("calls/{name}") }
    _ = sweep()
  }

  match way {
    :swap => swap_in(backup, "calls")
    :remove_and_unpack => {
      on_disk(disk => disk.remove_tree("calls"))
      unpack(backup, "calls")
    }
    :empty_and_unpack => {
      for name, _ in present { delete("calls/{name}") }
      unpack(backup, "calls")
    }
    :mirror => {
      for name in lacking { delete("calls/{name}") }
      for name, contents in backup {
        if present.get(name) != contents { put("calls/{name}", contents) }
      }
    }
  }
}

type Action =
  | record_call
  | back_up
  | restore(backup: u8, Way, is_slow: Bool)
  | sweep
  | wait
  | reboot

type History = List<Action> where it.size <= 12

test "where nobody deletes, nothing is erased, and each lost call goes to a person" (
  history: History,
) {
  set_time_limit(120s)
  with_center(() => {
    var backups: List<Backup> = [back_up("calls")], calls: List<Text> = ["a", "b"]
    for action in history {
      match action {
        :record_call => {
          id = "c{calls.size}"
          add_call(id)
          calls.push(id)
          _ = sweep()
        }
        :back_up => backups.push(back_up("calls"))
        :restore(which, way, is_slow) => restore(backups[which % backups.size], way, is_slow)
        :sweep => _ = sweep()
        :wait => _ = sweep_after(1h)
        :reboot => power_loss()
      }
    }

    _ = sweep()
    expect sweep_after(1h) == ""
    for id in calls {
      expect read_file("texts/{id}.txt") is not none
      if read_file("calls/{id}.wav") is none {
        expect pending().any(line => line.starts_with("decide {id}:"))
      }
    }
  })
}

// The simulated disk keeps no times of creation, and uses an inode number again once it's free.
test "a partial copy is noticed even if it has the folder's own inode numbers and stamp" {
  with_center(() => {
    var backup = back_up("calls")
    restore(backup, :remove_and_unpack, is_slow: false)
    expect sweep() == ""
    original = inodes_of_folder()
    backup.retain((name, _) => name != "a.wav")
    restore(backup, :remove_and_unpack, is_slow: false)
    expect inodes_of_folder() == original
    expect sweep() == "referred a"
  })
}

fn inodes_of_folder() -> List<Int?> {
  var inodes = List<Int?>()
  on_disk(disk => for path in ["calls", "calls/.dmd/id"] { inodes.push(disk.stat(path)?.inode) })
  inodes
}

test "a reboot or another enrollment doesn't hide a deletion" {
  with_center(() => {
    delete("calls/a.wav")
    if each(false, true) { power_loss() } else { _ = dmd("enroll calls") }
    expect sweep() == "missing a"
  })
}

test "a restore doesn't end a grace period in another folder, or one from before its backup" {
  with_center(() => {
    old_texts = back_up("texts")
    delete("calls/a.wav")
    expect sweep() == "missing a"
    swap_in(old_texts, "texts")
    expect sweep() == ""
    backup = back_up("calls")
    add_call("c")
    _ = sweep()
    restore(backup, each(Way.all), is_slow: false)
    expect sweep_after(1h) == "deleted a, referred c, erased a-text, erased a-clip"
  })
}

test "a restore is remembered until a pass is complete" {
  with_center(() => {
    backup = back_up("calls")
    add_call("c")
    _ = sweep()
    restore(backup, each(Way.all), is_slow: false)
    expect try_dmd("sweep calls").exit_code == 3 and sweep() == "referred c"
  })
}

fn expect_one_restore_despite(faults: fn()) {
  with_center(() => {
    backup = back_up("calls")
    add_call("c")
    _ = sweep()
    restore(backup, :mirror, is_slow: false)
    faults()
    _ = sweep()
    delete("calls/a.wav")
    expect sweep() == "missing a" and events(dmd("record")) == "referred c"
  })
}

test "whatever fails, a restore is noticed, and the next deletion isn't taken for one" {
  expect_one_restore_despite(() => { _ = simulate(() => try_dmd(sweep_command())) })
}

test "a power cut that undoes an unsynced stamp isn't taken for a restore" {
  faults = "error(Disk.sync_yielding, 4, failed(other)), late_power_loss(after_failed_sync, 1)"
  expect_one_restore_despite(() => { _ = simulate(replay: faults, () => try_dmd(sweep_command())) })
}
