#!/usr/bin/env python3
"""Restores from a store that can't serve one of its clusters, and counts what that costs."""
import pathlib
import time

from harness import BLOCK, CLUSTER, IMAGE, overwrite, refusing_store


def check_missing_cluster():
    pathlib.Path("list").write_text("0-47\n1024-4095\n")
    store = refusing_store(lambda asked: 3 * CLUSTER in asked and 404)
    run, target = overwrite(store, "--blocks", "list")
    assert run.exit_code == 0 and "--max-request" not in run.stderr, run
    assert target == IMAGE[:48 * BLOCK] + bytes((1024 - 48) * BLOCK) + IMAGE[1024 * BLOCK:]
    assert any(asked.start >= 1024 * BLOCK and len(asked) > 2 << 20 for asked in store.ranges)


def check_cost_of_a_bad_cluster():
    bad = 3840 * BLOCK
    pathlib.Path("list").write_text("0-3839\n")
    for status, arguments, exit_code, left in [
        (500, ["--blocks", "list"], 0, IMAGE[:bad] + bytes(len(IMAGE) - bad)),
        (404, [], 1, IMAGE[:bad]),
    ]:
        start = time.monotonic()
        store = refusing_store(lambda asked: bad in asked and status)
        run, target = overwrite(store, *arguments, cluster=BLOCK)
        assert run.exit_code == exit_code and target == left, run
        assert time.monotonic() - start <= 15 and len(store.ranges) <= 100, len(store.ranges)


def check_cost_of_an_error_that_passes():
    store = refusing_store(lambda _: len(store.ranges) == 3 and 500)
    run, target = overwrite(store)
    assert run.exit_code == 0 and target == IMAGE, run
    assert len(store.ranges) <= 20, len(store.ranges)


check_missing_cluster()
check_cost_of_a_bad_cluster()
check_cost_of_an_error_that_passes()
