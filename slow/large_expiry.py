#!/usr/bin/env python3
"""Times the expiry of 10,000 cases among 100,000 calls. Usage: large_expiry.py PROGRAM"""
import json
import os
import subprocess
import sys
import tempfile
import time

program = os.path.abspath(sys.argv[1])
calls = 100_000
deleted = range(0, calls, 10)


def put(path, **description):
    os.makedirs(os.path.dirname(path), exist_ok=True)
    with open(path, "w") as file:
        file.write("the contents of " + path)
    with open(path + ".lineage.json", "w") as file:
        json.dump(description, file)


def put_transcript(n):
    put(f"texts/{n // 1000}/{n}.txt", id=f"text-{n}", kind="transcript", **{"from": [f"call-{n}"]})


def dmd(*arguments):
    return subprocess.check_output([program, "--state", "state", *arguments], text=True)


def sweep(title, *options):
    began = time.monotonic()
    printed = dmd("sweep", "calls", "texts", "--grace", "1s", *options)
    print(f"{title}: {time.monotonic() - began:.1f} s", flush=True)
    return printed


with tempfile.TemporaryDirectory() as top:
    os.chdir(top)
    for n in range(calls):
        put(f"calls/{n // 1000}/{n}.wav", id=f"call-{n}", kind="recording")
        put_transcript(n)
    dmd("enroll", "calls", "texts")
    sweep("first sweep")
    for n in deleted:
        os.remove(f"calls/{n // 1000}/{n}.wav")
    sweep("noticing a tenth gone")
    time.sleep(1)
    sweep("erasing them")
    for n in deleted:
        put_transcript(n)
    assert sweep("quarantining them").count('"quarantined"') == len(deleted)

    time.sleep(1)
    for _ in range(2):
        assert sweep("quiet, without the option") == ""
        assert sweep("quiet, with no period over", "--purge-after", "1h") == ""
    assert sweep("all expire", "--purge-after", "1s").count('"purged"') == len(deleted)
    assert os.listdir("texts/.dmd/quarantine") == []
    assert sweep("quiet afterward", "--purge-after", "1s") == ""
