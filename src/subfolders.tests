import server/scenarios { read_file, wait }
import ./scenes {
  delete, describe, dmd, events, files_in, on_disk, pending, put, put_item, sweep, sweep_after,
  troubled_sweep_after, with_center, sweep_command, try_dmd,
}

with scenarios

const trouble = "trouble: texts/work is described, but it's a folder"

fn put_clips() {
  for name in ["1", "2"] { put("texts/work/{name}", "a clip") }
}

fn remove_clips() { on_disk(disk => disk.remove_tree("texts/work")) }

test "a described folder is trouble, and keeps its item due until it has gone" {
  with_center(() => {
    put_clips()
    describe("texts/work", "a-work", ["a"])
    expect troubled_sweep_after(1s) == "" and pending() == [trouble]
    delete("calls/a.wav")
    expect troubled_sweep_after(1s) == "missing a"
    expect troubled_sweep_after(1h) == "deleted a, erased a-text, erased a-clip"
    expect files_in("texts") == "b.txt work/1 work/2" and not dmd("record").contains("a-work")
    expect pending() == [trouble, "due a-work: it's waiting to be erased", "  seen at texts/work"]
    remove_clips()
    expect sweep() == "not_found a-work"
  })
}

test "a case of the item isn't recorded as not found either" {
  with_center(() => {
    delete("calls/a.wav")
    _ = sweep()
    _ = sweep_after(1h)
    put_item("texts/work", "a-text", ["a"])
    _ = sweep()
    delete("texts/.dmd/quarantine/1")
    put_clips()
    _ = dmd("purge 1")
    expect troubled_sweep_after(1s) == "" and pending()[0] == trouble
    remove_clips()
    expect sweep() == "not_found a-text" and read_file("texts/work.lineage.json") is none
  })
}

test "a described folder of several calls is referred, like a file" {
  with_center(() => {
    put_clips()
    describe("texts/work", "reel", ["a", "b"])
    delete("calls/a.wav")
    _ = troubled_sweep_after(1s)
    expect troubled_sweep_after(1h) == "deleted a, referred reel, erased a-text, erased a-clip"
    expect events(dmd("erase reel")) == "approved reel" and troubled_sweep_after(1s) == ""
  })
}

type Form = nothing | file | folder
type Step = become(Form) | describe | undescribe | toggle_hold | erase | look_away | wait
type History = [Step; 10]

test "an item is closed only once its described folder has gone, and the folder is left alone" (
  first: Form,
  is_shared: Bool,
  history: History,
) {
  set_time_limit(120s)
  with_center(() => {
    sources: List<Str> = if is_shared { ["a", "b"] } else { ["a"] }
    delete("calls/a.wav")
    var is_folder = false, was_described = false
    for step in [Step.become(first), Step.describe] + history[..] {
      match step {
        :become(form) => {
          remove_clips()
          if form is :file { put("texts/work", "a draft") }
          if form is :folder { put_clips() }
          is_folder = form is :folder
        }
        :describe => describe("texts/work", "work", sources)
        :undescribe => delete("texts/work.lineage.json")
        :toggle_hold => if try_dmd("release work").exit_code != 0 { _ = try_dmd("hold work") }
        :erase => _ = try_dmd("erase work")
        :look_away => _ = try_dmd("sweep calls")
        :wait => wait(1h, jumps: 1)
      }

      is_described = read_file("texts/work.lineage.json") is not none
      was_described = is_folder and (was_described or is_described)
      result = try_dmd(sweep_command())
      if was_described {
        printed = events(result.stdout)
        expect not printed.contains("erased work") and not printed.contains("not_found work")
        expect files_in("texts/work") == "1 2"
        expect (read_file("texts/work.lineage.json") is not none) == is_described
        if is_described { expect pending().has(trouble) }
      } else {
        expect result.exit_code == 0
        expect not pending().has("due work: it's waiting to be erased")
          or pending().any(line => line.starts_with("case "))
      }
    }
  })
}
