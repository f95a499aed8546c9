#!/usr/bin/env python3
"""Checks whose file is whose, with real inodes, times of creation, leases and links."""
import contextlib
import json
import os
import shutil
import subprocess
import time

command = [os.environ["PROGRAM"], "--state", "state"]
folders = ["calls", "texts", "work", "--grace", "1s"]


def dmd(*arguments, code=0):
    result = subprocess.run([*command, *arguments], text=True, capture_output=True)
    assert result.returncode == code, result
    return result.stdout


def events(printed):
    return [f"{entry['event']} {entry['item']}" for entry in map(json.loads, printed.splitlines())]


def sweep(*options, code=0):
    return events(dmd("sweep", *folders, *options, code=code))


def lapse():
    time.sleep(1.1)
    return sweep("--purge-after", "1s")


def write(path, contents, mode="w"):
    with open(path, mode) as file:
        file.write(contents)


def describe(path, id, *sources):
    kind = "transcript" if sources else "recording"
    write(path + ".lineage.json", json.dumps({"id": id, "kind": kind, "from": sources}))


def move_both(source, target):
    for end in ["", ".lineage.json"]:
        os.rename(source + end, target + end)


def begin(name):
    for folder in ["calls", "texts", "work", "out"]:
        os.makedirs(f"{top}/{name}/{folder}")
    os.chdir(f"{top}/{name}")
    for n in [1, 2]:
        write(f"calls/{n}.wav", f"sound {n}")
        describe(f"calls/{n}.wav", f"c{n}")
        write(f"texts/{n}.txt", f"words {n}")
        describe(f"texts/{n}.txt", f"t{n}", f"c{n}")
    dmd("enroll", *folders[:3])
    assert sweep() == []


def delete_first_call():
    os.remove("calls/1.wav")
    sweep()
    assert lapse() == ["deleted c1", "erased t1"]


def wait_for(is_done):
    deadline = time.monotonic() + 30
    while not is_done():
        assert time.monotonic() < deadline, dmd("record") + dmd("status")
        time.sleep(0.1)


def wait_for_record(*expected):
    wait_for(lambda: sorted(events(dmd("record"))) == sorted(expected))


@contextlib.contextmanager
def watching():
    watcher = subprocess.Popen([*command, "watch", *folders], stdout=subprocess.DEVNULL)
    try:
        await_pass()
        yield
    finally:
        watcher.terminate()
        watcher.wait()


def await_pass():
    """Returns once a pass has seen every change so far, since it has seen a later one."""
    for _ in range(2):
        name = f"probe-{time.monotonic_ns()}"
        describe(f"work/{name}", name)
        wait_for(lambda: f"unseen {name}:" in dmd("status"))


top = os.getcwd()

begin("archived")
shutil.copy("calls/1.wav", "work/scratch.wav")
with watching():
    for n in [1, 2]:
        move_both(f"calls/{n}.wav", f"out/{n}.wav")
    record = ["referred c1", "referred c2"]
    wait_for_record(*record)
    await_pass()
    for call in ["c1", "c2"]:
        dmd("keep", call)
    os.remove("work/scratch.wav")
    record += ["kept c1", "kept c2", "referred c1"]
    wait_for_record(*record)

    # Neither a copy nor a hard link is the moved file, but that's still itself after an edit.
    for bring_back in [shutil.copy, os.link]:
        bring_back("out/1.wav", "work/listen.wav")
        await_pass()
        os.remove("work/listen.wav")
        record += ["referred c1"]
        wait_for_record(*record)
    write("out/2.wav", " with a tag", "a")
    move_both("out/2.wav", "calls/2.wav")
    await_pass()
    os.remove("calls/2.wav")
    wait_for_record(*record, "deleted c2", "erased t2")
assert os.path.exists("texts/1.txt") and "decide c1:" in dmd("status")

begin("recording")
delete_first_call()
describe("calls/3.wav", "c3")
with open("calls/3.wav", "w") as recording:
    recording.write("sound 1")
    recording.flush()
    assert sweep() == []
    recording.write(", and more")
assert sweep() == [] and lapse() == [] and os.path.exists("calls/3.wav")

begin("edited")
delete_first_call()
describe("texts/1.txt", "t1", "c1")
write("texts/2.txt", ", corrected", "a")
os.rename("texts/2.txt", "texts/1.txt")
assert sweep() == ["reappeared t1", "quarantined t1"] and lapse() == []
describe("texts/1.txt", "t2", "c2")
dmd("reinstate", "1")
assert sweep() == ["reinstated t2"] and sweep() == [] and os.path.exists("texts/1.txt")

begin("linked")
os.rename("texts/1.txt.lineage.json", "out/1.json")
os.symlink("../out/1.json", "texts/1.txt.lineage.json")
dmd("request", "c1")
time.sleep(1.1)
assert sweep(code=3) == ["deleted c1", "quarantined t1", "erased c1"]
dmd("purge", "1")
assert sweep(code=3) == ["purged t1", "erased t1"]
assert dmd("receipt", "1").endswith("t1 transcript: erased\nunchecked: a description is invalid\n")
os.remove("texts/1.txt.lineage.json")
assert sweep() == ["completed c1"] and "unchecked" not in dmd("receipt", "1")
