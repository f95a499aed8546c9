#!/usr/bin/env python3
"""Kills a watcher while its cases expire, on real files, and checks what the next runs do."""
import json
import os
import subprocess
import time

command = [os.environ["PROGRAM"], "--state", "state"]
count = 2000


def dmd(*arguments):
    return subprocess.check_output([*command, *arguments], text=True)


def put(path, **description):
    with open(path, "w") as file:
        file.write("the contents of " + path)
    with open(path + ".lineage.json", "w") as file:
        json.dump(description, file)


def cells():
    return {int(name) for name in os.listdir("texts/.dmd/quarantine")}


def purged():
    entries = [json.loads(line) for line in dmd("record").splitlines() if '"purged"' in line]
    assert not any("user" in entry for entry in entries)
    return sorted(entry["case"] for entry in entries)


def watch_until(is_done):
    options = ["--purge-after", "2s", "--rescan", "1h"]
    watcher = subprocess.Popen([*command, "watch", "texts", *options], stdout=subprocess.DEVNULL)
    try:
        deadline = time.monotonic() + 60
        while not is_done():
            assert time.monotonic() < deadline and watcher.poll() is None
            time.sleep(0.001)
    finally:
        watcher.kill()
        watcher.wait()


os.mkdir("texts")
put("texts/first", id="first", kind="transcript", **{"from": ["call"]})
dmd("enroll", "texts")
dmd("sweep", "texts")
dmd("erase", "call")
for n in range(count):
    put(f"texts/{n}", id=f"late-{n}", kind="excerpt", **{"from": ["call"]})
dmd("sweep", "texts")
every_case = cells()
assert len(every_case) == count

watch_until(lambda: not os.path.exists("texts/.dmd/quarantine/1"))
left = cells()
print(f"the kill left {len(left)} of {count} files")
dmd("sweep", "texts")
assert cells() == left and purged() == sorted(every_case - left)
assert dmd("status").count(" is in quarantine") == len(left)

watch_until(lambda: len(purged()) == count)
assert purged() == sorted(every_case) and not cells() and os.listdir("texts") == [".dmd"]
