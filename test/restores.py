#!/usr/bin/env python3
"""Restores a real folder with everyday tools, where inodes are reused and have times of creation."""
import json
import os
import subprocess
import time
from concurrent.futures import ThreadPoolExecutor

# Each of these loses c3, which is newer than the backup.
RESTORES = [
    "mv calls broken; mv copy calls",
    "mv calls broken; mv linked calls",
    "rm -r calls; tar xf backup.tar",
    "rm -r calls/* calls/.dmd; tar xf backup.tar",
    "rm calls/*; cp -a copy/. calls",
    "rm calls/*; cp -a copy/* calls",
    "cp -a calls partial; rm partial/c3; rm -r calls; mv partial calls",
]

# None of these is a restore, so c3 was deleted.
DELETIONS = [
    "rm calls/c3",
    "rm calls/c3; chmod -R go-rwx calls; touch calls calls/.dmd/*",
    "rm calls/c3; cp -al calls snapshot",
    "rm calls/c3; mv calls away; mv away calls",
]


def events_after(number, change):
    def shell(command):
        return subprocess.check_output(["sh", "-ec", command], cwd=str(number), text=True)

    def add(path, **description):
        shell(f"echo {path} > {path}; echo '{json.dumps(description)}' > {path}.lineage.json")

    def add_call(n):
        add(f"calls/c{n}", id=f"c{n}", kind="recording")
        add(f"texts/t{n}", id=f"t{n}", kind="transcript", **{"from": [f"c{n}"]})

    def sweep():
        lines = shell('"$PROGRAM" --state state sweep calls texts --grace 1s').splitlines()
        return ["{event} {item}".format(**json.loads(line)) for line in lines]

    os.mkdir(str(number))
    shell('mkdir calls texts; "$PROGRAM" --state state enroll calls texts')
    add_call(1)
    add_call(2)
    sweep()
    shell("cp -a calls copy; cp -al calls linked; tar cf backup.tar calls")
    add_call(3)
    sweep()
    shell(change)
    events = sweep()
    time.sleep(1.1)
    return events + sweep()


changes = RESTORES + DELETIONS
with ThreadPoolExecutor() as pool:
    for change, events in zip(changes, pool.map(events_after, range(len(changes)), changes)):
        expected = ["referred c3"] if change in RESTORES else ["missing c3", "deleted c3", "erased t3"]
        assert events == expected, (change, events)
