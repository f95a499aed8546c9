#!/usr/bin/env python3
"""Sweeps again and again while two threads move recordings about, and none may go missing."""
import json
import os
import random
import subprocess
import threading
import time


def dmd(*arguments):
    return subprocess.run(
        [os.environ["PROGRAM"], "--state", "state", *arguments], text=True, capture_output=True
    )


folders = [f"{top}/{n}" for top in ("calls", "archive") for n in range(50)]
paths = []
for folder in folders:
    os.makedirs(folder)
    for _ in range(5):
        name = f"call-{len(paths)}"
        paths.append(f"{folder}/{name}")
        with open(paths[-1], "w") as file:
            file.write(f"the sound of {name}")
        with open(paths[-1] + ".lineage.json", "w") as file:
            json.dump({"id": name, "kind": "recording"}, file)

assert dmd("enroll", "calls", "archive").returncode == 0
assert dmd("sweep", "calls", "archive").returncode == 0
is_done = threading.Event()


def keep_moving(first):
    rng = random.Random(first)
    while not is_done.is_set():
        n = rng.randrange(first, 20, 2)
        target = f"{rng.choice(folders)}/call-{n}"
        os.rename(paths[n], target)
        paths[n] = target
        time.sleep(0.002)


movers = [threading.Thread(target=keep_moving, args=(first,), daemon=True) for first in (0, 1)]
for mover in movers:
    mover.start()

events = set()
for _ in range(100):
    result = dmd("sweep", "calls", "archive", "--grace", "1s")
    assert (result.returncode, result.stderr) == (0, ""), result
    events.update(json.loads(line)["event"] for line in result.stdout.splitlines())

is_done.set()
assert events == {"moved"}, events
