#!/usr/bin/env python3
"""Times 1,000 requests among 100,000 calls. Usage: large_requests.py PROGRAM [CALLS-IN-EACH]"""
import json
import os
import subprocess
import sys
import tempfile
import time

program = os.path.abspath(sys.argv[1])
each = int(sys.argv[2]) if len(sys.argv) > 2 else 10
calls, requests = 100_000, 1_000
requested = requests * each


def put(path, **description):
    os.makedirs(os.path.dirname(path), exist_ok=True)
    with open(path, "w") as file:
        file.write("the contents of " + path)
    with open(path + ".lineage.json", "w") as file:
        json.dump(description, file)


def put_transcript(n):
    put(f"texts/{n // 1000}/{n}.txt", id=f"text-{n}", kind="transcript", **{"from": [f"call-{n}"]})


def put_calls(numbers):
    for n in numbers:
        put(f"calls/{n // 1000}/{n}.wav", id=f"call-{n}", kind="recording")
        put_transcript(n)


def dmd(title, *arguments):
    began = time.monotonic()
    printed = subprocess.check_output([program, "--state", "state", *arguments], text=True)
    if title:
        print(f"{title}: {time.monotonic() - began:.1f} s", flush=True)
    return printed


def sweep(title, grace="1s"):
    return dmd(title, "sweep", "calls", "texts", "--grace", grace)


with tempfile.TemporaryDirectory() as top:
    os.chdir(top)

    # Each request rewrites the ledger, so they're made before the other calls come.
    put_calls(range(requested))
    dmd(None, "enroll", "calls", "texts")
    sweep(None)
    for first in range(0, requested, each):
        dmd(None, "request", *(f"call-{n}" for n in range(first, first + each)))
    put_calls(range(requested, calls))
    sweep(None, "1h")

    assert sweep("all open", "1h") == ""
    assert dmd("status", "status").count(": open until ") == requests
    assert sweep("carrying them out").count('"completed"') == requested
    assert sweep("all complete") == ""

    for n in range(0, requested, each):
        put_transcript(n)
    assert sweep("reopening them").count('"reopened"') == requested
    assert dmd("receipt", "receipt", "1").count(": quarantined") == 1
    dmd("account", "account", "call-0")
    dmd("withdraw", "withdraw", "1")

    half = [f"call-{n}" for n in range(calls // 2)]
    assert dmd("a request for half the calls", "request", *half) == f"request {requests + 1}\n"
    assert len(dmd("its receipt", "receipt", str(requests + 1)).splitlines()) == 1 + calls
    assert sweep("with that open too", "1h") == ""
