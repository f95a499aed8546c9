#!/usr/bin/env python3
"""Times the expiry of 10,000 cases among 100,000 calls. Usage: large_expiry.py PROGRAM"""
import os
import time

from center import enrolled_center, put_transcript, recording, sweep

calls = 100_000
deleted = range(0, calls, 10)

with enrolled_center(calls):
    sweep("first sweep")
    for n in deleted:
        os.remove(recording(n))
    sweep("noticing a tenth gone")
    time.sleep(1)
    sweep("erasing them")
    for n in deleted:
        put_transcript(n)
    assert sweep("quarantining them").count('"quarantined"') == len(deleted)

    time.sleep(1)
    for _ in range(2):
        assert sweep("quiet, without the option") == ""
        assert sweep("quiet, with no period over", "--purge-after", "1h") == ""
    assert sweep("all expire", "--purge-after", "1s").count('"purged"') == len(deleted)
    assert os.listdir("texts/.dmd/quarantine") == []
    assert sweep("quiet afterward", "--purge-after", "1s") == ""
