#!/usr/bin/env python3
"""Runs the commands that README.md shows, with the built program in place of a new build."""
import os
import pathlib
import re
import subprocess

PROJECT = pathlib.Path(__file__).resolve().parent.parent


def run(commands):
    done = subprocess.run(["sh", "-ec", commands], capture_output=True, text=True, timeout=60)
    assert done.returncode == 0 and done.stderr == "", done
    return done.stdout


def without_counts(text):
    return re.sub(r"\d+", "N", text)


os.symlink(PROJECT / "test", "test")
os.mkdir("tmp")
os.symlink(os.environ["PROGRAM"], "tmp/main")

samples = re.findall(r"(?:^    .*\n)+", (PROJECT / "README.md").read_text(), re.MULTILINE)
whole, printed, listed = [re.sub(r"(?m)^    ", "", sample) for sample in samples]
assert without_counts(run(whole.removeprefix("stet build\n"))) == without_counts(printed)
assert run(listed).startswith("Restored.")
