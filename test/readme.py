#!/usr/bin/env python3
"""Runs README.md's examples as they're shown, and compares what they print."""
import os
import pathlib
import re
import subprocess
import tempfile
import time

readme = (pathlib.Path(__file__).resolve().parent.parent / "README.md").read_text()
os.mkdir("bin")
os.symlink(os.environ["PROGRAM"], "bin/dmd")
os.environ["PATH"] = os.path.abspath("bin") + os.pathsep + os.environ["PATH"]


def masked(text):
    """Leaves out the times and the folders' ids, which differ on every run."""
    return re.sub(r"\d{4}-\d\d-\d\dT[\d:.]+Z|\b[0-9a-f]{8}-[0-9a-f]{16}\b", "_", text)


def run_session(lines, folder):
    commands = "".join(line[2:] for line in lines if line.startswith("$ "))
    shown = "".join(line for line in lines if not line.startswith("$ "))
    run = subprocess.run(["sh", "-ec", commands], cwd=folder, capture_output=True, text=True)
    assert (run.returncode, run.stderr, masked(run.stdout)) == (0, "", masked(shown)), run


def run_watcher(command, folder):
    watcher = subprocess.Popen(command.split(), cwd=folder)
    time.sleep(1)
    is_running = watcher.poll() is None
    watcher.kill()
    watcher.wait()
    assert is_running, command


examples = re.findall(r"^```(\w*)\n(.*?)^```", readme, re.M | re.S)
assert examples
for language, example in examples:
    if example.startswith("$ mkdir"):
        folder = tempfile.mkdtemp(dir=".")
    if language == "console":
        run_session(example.splitlines(keepends=True), folder)
    else:
        run_watcher(example, folder)
