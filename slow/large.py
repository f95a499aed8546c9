#!/usr/bin/env python3
"""Times each command on a large contact center. Usage: large.py PROGRAM [CALLS]"""
import os
import shutil
import sys
import time

from center import dmd, enrolled_center, put, put_recording, recording, sweep, transcript

calls = int(sys.argv[2]) if len(sys.argv) > 2 else 100_000

with enrolled_center(calls):
    assert sweep("first sweep") == ""
    assert sweep("quiet sweep") == ""

    deleted = range(0, calls, 10)
    for n in deleted:
        os.remove(recording(n))
    assert sweep("noticing a tenth gone").count('"missing"') == len(deleted)
    dmd("status", "status")
    dmd("hold", "hold", "call-1")
    time.sleep(1)
    assert sweep("erasing them").count('"erased"') == len(deleted)

    for n in deleted:
        put_recording(n)
    assert sweep("quarantining them").count('"quarantined"') == len(deleted)
    dmd("record", "record")

    shutil.copytree("calls", "backup")
    for n in range(calls, calls + len(deleted)):
        put_recording(n)
    assert sweep("with them in quarantine") == ""
    os.rename("calls", "broken")
    os.rename("backup", "calls")
    assert sweep("swapping in a backup").count('"referred"') == len(deleted)

    shutil.copytree("broken/.dmd/quarantine", "calls/.dmd/quarantine/old")
    assert sweep("a restored quarantine").count('"quarantined"') == len(deleted)

    for n in deleted:
        put(f"texts/old/{n}.txt", f"old-{n}", "transcript", f"unseen-{n}")
    assert sweep("transcripts of unseen calls") == ""
    assert dmd("status", "status").count("\nunseen ") == len(deleted)
    dmd("erase", "erase", "unseen-0")

    # Each kind of trouble that's left for a person, on a tenth of the calls.
    first, second, third, fourth = (range(start, calls - 10, 10) for start in (2, 4, 6, 8))
    for n in first:
        os.remove(recording(n))
        os.rename(transcript(n + 1), transcript(n))
    for n in second:
        with open(transcript(n), "w") as file:
            file.write("the contents of " + transcript(n - 4))
    for n in third:
        os.remove(transcript(n))
        os.mkdir(transcript(n))
    for n in fourth:
        os.truncate(recording(n), 0)
        put(f"texts/old/late-{n}.txt", f"late-{n}", "excerpt", f"call-{n - 8}")
        os.remove(f"texts/old/late-{n}.txt")
    printed = sweep("renamed, overwritten and emptied files, and folders", code=3)
    assert printed.count('"reappeared"') == len(second) and printed.count('"referred"') == len(fourth)
    time.sleep(1)
    assert '"erased"' not in sweep("keeping the renamed ones", code=3)
    shown = dmd("status", "status")
    assert shown.count("\ntrouble: ") == len(first) + len(second) + len(third)
    assert shown.count("\nleftover late-") == len(fourth)
    dmd("keep", "keep", "text-4")
