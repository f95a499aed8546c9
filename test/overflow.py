#!/usr/bin/env python3
"""Moves a recording out of sight while the watcher's inotify queue is full."""
import json
import os
import signal
import subprocess
import time

DMD = [os.environ["PROGRAM"], "--state", "state"]


def add(path, **description):
    with open(path, "w") as file:
        file.write("the contents of " + path)
    with open(path + ".lineage.json", "w") as file:
        json.dump(description, file)


def events_of(item):
    with open("events") as file:
        entries = [json.loads(line) for line in file if line.endswith("\n")]
    return [entry["event"] for entry in entries if entry["item"] == item]


def first_event_of(item):
    deadline = time.monotonic() + 30
    while not events_of(item):
        assert time.monotonic() < deadline, f"nothing was said of {item}"
        time.sleep(0.1)
    return events_of(item)[0]


def fill_queue():
    with open("/proc/sys/fs/inotify/max_queued_events") as file:
        room = int(file.read())
    for n in range(room + 1):  # The kernel merges a report with one just like it, so take turns.
        os.utime(f"calls/idle{n % 2}")


for folder in ["calls", "outside"]:
    os.mkdir(folder)
for name in ["renamed", "renamed-later", "moved", "deleted", "idle0", "idle1"]:
    add(f"calls/{name}", id=name, kind="recording")
subprocess.check_call(DMD + ["enroll", "calls"])
subprocess.check_call(DMD + ["sweep", "calls"])
os.rename("calls/renamed", "calls/new-name")

with open("events", "w") as events:
    watcher = subprocess.Popen(DMD + ["watch", "calls"], stdout=events)
try:
    assert first_event_of("renamed") == "moved"

    # It reads no reports while it's stopped, as while it's busy with a large ledger.
    watcher.send_signal(signal.SIGSTOP)
    os.waitpid(watcher.pid, os.WUNTRACED)
    fill_queue()
    os.rename("calls/moved", "outside/moved")
    watcher.send_signal(signal.SIGCONT)
    assert first_event_of("moved") == "referred", events_of("moved")

    # Lost reports may count for two passes, and no more.
    os.rename("calls/renamed-later", "calls/newer-name")
    assert first_event_of("renamed-later") == "moved"
    os.remove("calls/deleted")
    assert first_event_of("deleted") == "missing", events_of("deleted")
finally:
    watcher.kill()
    watcher.wait()
