#!/usr/bin/env python3
"""Times 1,000 requests among 100,000 calls. Usage: large_requests.py PROGRAM [CALLS-IN-EACH]"""
import sys

from center import dmd, enrolled_center, put_calls, put_transcript, sweep

each = int(sys.argv[2]) if len(sys.argv) > 2 else 10
calls, requests = 100_000, 1_000
requested = requests * each

# Each request rewrites the ledger, so they're made before the other calls come.
with enrolled_center(requested):
    sweep(None)
    for first in range(0, requested, each):
        dmd(None, "request", *(f"call-{n}" for n in range(first, first + each)))
    put_calls(range(requested, calls))
    sweep(None, grace="1h")

    assert sweep("all open", grace="1h") == ""
    assert dmd("status", "status").count(": open until ") == requests
    assert sweep("carrying them out").count('"completed"') == requested
    assert sweep("all complete") == ""

    for n in range(0, requested, each):
        put_transcript(n)
    assert sweep("reopening them").count('"reopened"') == requested
    assert dmd("receipt", "receipt", "1").count(": quarantined") == 1
    dmd("account", "account", "call-0")
    dmd("withdraw", "withdraw", "1")

    half = [f"call-{n}" for n in range(calls // 2)]
    assert dmd("a request for half the calls", "request", *half) == f"request {requests + 1}\n"
    assert len(dmd("its receipt", "receipt", str(requests + 1)).splitlines()) == 1 + calls
    assert sweep("with that open too", grace="1h") == ""
