#!/usr/bin/env python3
"""Gives the program lists that are wrong, and sees how far it gets before it says so."""
import pathlib

from fake_store import Store
from harness import IMAGE, OLD, both_files, overwrite, restore, start_over


def check_block_past_end():
    pathlib.Path("list").write_text("0\n4095\n4096\n")
    store = Store(IMAGE)
    run, target = overwrite(store, "--blocks", "list")
    assert run.exit_code == 2 and "line 3" in run.stderr and target == OLD, run
    assert store.heads() == 1 and not store.ranges

    run, target = overwrite(Store(IMAGE), "--blocks", "-", stdin="4096\n0\n")
    assert run.exit_code == 2 and "line 1" in run.stderr and target == OLD, run


def check_block_past_end_without_head():
    start_over()
    pathlib.Path("list").write_text("0\n4096\n")
    store = Store(IMAGE, head_status=403)
    run = restore(store, "--blocks", "list")
    assert run.exit_code == 2 and "line 2" in run.stderr and len(store.ranges) == 1, run
    assert both_files() == (None, None)


check_block_past_end()
check_block_past_end_without_head()
