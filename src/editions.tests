import server/scenarios
import ./scenes {
  back_up, delete, files_in, on_disk, put_item, sweep, sweep_after, unpack, with_center,
}

with scenarios

fn add_call(id: Str) {
  put_item("calls/{id}.wav", id)
  put_item("texts/{id}.txt", "{id}-text", [id])
}

test "a recording that an unpacked backup lacks goes to a person, and a later deletion doesn't" {
  with_center(() => {
    backup = back_up("calls")
    add_call("c")
    expect sweep() == ""
    on_disk(disk => disk.remove_tree("calls"))
    unpack(backup, "calls")
    expect sweep() == "referred c" and sweep_after(1h) == ""
    delete("calls/a.wav")
    expect sweep() == "missing a" and sweep_after(1h) == "deleted a, erased a-text, erased a-clip"
    expect files_in("texts") == "b.txt c.txt"
  })
}
