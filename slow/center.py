"""A large contact center in a temporary folder, for the scripts beside this file to time."""
import contextlib
import json
import os
import resource
import subprocess
import sys
import tempfile
import time

program = os.path.abspath(sys.argv[1])


def recording(n):
    return f"calls/{n // 1000}/{n}.wav"


def transcript(n):
    return f"texts/{n // 1000}/{n}.txt"


def put(path, id, kind, source=None):
    os.makedirs(os.path.dirname(path), exist_ok=True)
    with open(path, "w") as file:
        file.write("the contents of " + path)
    with open(path + ".lineage.json", "w") as file:
        json.dump({"id": id, "kind": kind, **({"from": [source]} if source else {})}, file)


def put_recording(n):
    put(recording(n), f"call-{n}", "recording")


def put_transcript(n):
    put(transcript(n), f"text-{n}", "transcript", f"call-{n}")


def put_calls(numbers):
    for n in numbers:
        put_recording(n)
        put_transcript(n)


def dmd(title, *arguments, code=0):
    """Returns what a command printed. With a title, it also says how long the command took."""
    began = time.monotonic()
    run = subprocess.run([program, "--state", "state", *arguments], capture_output=True, text=True)
    assert run.returncode == code, run.stderr[:1000]
    if title:
        peak = resource.getrusage(resource.RUSAGE_CHILDREN).ru_maxrss // 1024
        print(f"{title}: {time.monotonic() - began:.1f} s, {peak} MB at most so far", flush=True)
    return run.stdout


def sweep(title, *options, grace="1s", code=0):
    return dmd(title, "sweep", "calls", "texts", "--grace", grace, *options, code=code)


@contextlib.contextmanager
def enrolled_center(calls):
    """Works in a new center, where each of that many calls has a transcript."""
    with tempfile.TemporaryDirectory() as top:
        os.chdir(top)
        put_calls(range(calls))
        dmd("enroll", "enroll", "calls", "texts")
        yield
