#!/usr/bin/env python3
"""Times each command on a large contact center. Usage: large.py PROGRAM [CALLS]"""
import json
import os
import resource
import shutil
import subprocess
import sys
import tempfile
import time

program = os.path.abspath(sys.argv[1])
calls = int(sys.argv[2]) if len(sys.argv) > 2 else 100_000


def put(path, **description):
    os.makedirs(os.path.dirname(path), exist_ok=True)
    with open(path, "w") as file:
        file.write("the contents of " + path)
    with open(path + ".lineage.json", "w") as file:
        json.dump(description, file)


def dmd(title, *arguments, code=0):
    began = time.monotonic()
    run = subprocess.run([program, "--state", "state", *arguments], capture_output=True, text=True)
    assert run.returncode == code, run.stderr[:1000]
    peak = resource.getrusage(resource.RUSAGE_CHILDREN).ru_maxrss // 1024
    print(f"{title}: {time.monotonic() - began:.1f} s, {peak} MB at most so far", flush=True)
    return run.stdout


def sweep(title, code=0):
    return dmd(title, "sweep", "calls", "texts", "--grace", "1s", code=code)


def put_recording(n):
    put(f"calls/{n // 1000}/{n}.wav", id=f"call-{n}", kind="recording")


with tempfile.TemporaryDirectory() as top:
    os.chdir(top)
    for n in range(calls):
        put_recording(n)
        put(f"texts/{n // 1000}/{n}.txt", id=f"text-{n}", kind="transcript", **{"from": [f"call-{n}"]})
    dmd("enroll", "enroll", "calls", "texts")
    assert sweep("first sweep") == ""
    assert sweep("quiet sweep") == ""

    deleted = range(0, calls, 10)
    for n in deleted:
        os.remove(f"calls/{n // 1000}/{n}.wav")
    assert sweep("noticing a tenth gone").count('"missing"') == len(deleted)
    dmd("status", "status")
    dmd("hold", "hold", "call-1")
    time.sleep(1)
    assert sweep("erasing them").count('"erased"') == len(deleted)

    for n in deleted:
        put_recording(n)
    assert sweep("quarantining them").count('"quarantined"') == len(deleted)
    dmd("record", "record")

    shutil.copytree("calls", "backup")
    for n in range(calls, calls + len(deleted)):
        put_recording(n)
    assert sweep("with them in quarantine") == ""
    os.rename("calls", "broken")
    os.rename("backup", "calls")
    assert sweep("swapping in a backup").count('"referred"') == len(deleted)

    shutil.copytree("broken/.dmd/quarantine", "calls/.dmd/quarantine/old")
    assert sweep("a restored quarantine").count('"quarantined"') == len(deleted)

    for n in deleted:
        put(f"texts/old/{n}.txt", id=f"old-{n}", kind="transcript", **{"from": [f"unseen-{n}"]})
    assert sweep("transcripts of unseen calls") == ""
    assert dmd("status", "status").count("\nunseen ") == len(deleted)
    dmd("erase", "erase", "unseen-0")

    # Each kind of trouble that's left for a person, on a tenth of the calls.
    first, second, third, fourth = (range(start, calls - 10, 10) for start in (2, 4, 6, 8))
    for n in first:
        os.remove(f"calls/{n // 1000}/{n}.wav")
        os.rename(f"texts/{(n + 1) // 1000}/{n + 1}.txt", f"texts/{n // 1000}/{n}.txt")
    for n in second:
        with open(f"texts/{n // 1000}/{n}.txt", "w") as file:
            file.write(f"the contents of texts/{(n - 4) // 1000}/{n - 4}.txt")
    for n in third:
        os.remove(f"texts/{n // 1000}/{n}.txt")
        os.mkdir(f"texts/{n // 1000}/{n}.txt")
    for n in fourth:
        os.truncate(f"calls/{n // 1000}/{n}.wav", 0)
        put(f"texts/old/late-{n}.txt", id=f"late-{n}", kind="excerpt", **{"from": [f"call-{n - 8}"]})
        os.remove(f"texts/old/late-{n}.txt")
    printed = sweep("renamed, overwritten and emptied files, and folders", code=3)
    assert printed.count('"reappeared"') == len(second) and printed.count('"referred"') == len(fourth)
    time.sleep(1)
    assert '"erased"' not in sweep("keeping the renamed ones", code=3)
    shown = dmd("status", "status")
    assert shown.count("\ntrouble: ") == len(first) + len(second) + len(third)
    assert shown.count("\nleftover late-") == len(fourth)
    dmd("keep", "keep", "text-4")
