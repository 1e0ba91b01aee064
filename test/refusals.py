#!/usr/bin/env python3
"""Restores over an old target, from a store that refuses ranges or doesn't serve them."""
from fake_store import Store
from harness import CLUSTER, IMAGE, OLD, both_files, overwrite, refusing_store, start_over

PAGE = b"<p>Please login</p>"


def check_every_range_refused():
    for status in [403, 416]:
        run, target = overwrite(refusing_store(lambda _: status))
        assert run.exit_code == 1 and target == OLD, run


def check_large_ranges_refused():
    for status in [400, 413, 416]:
        store = refusing_store(lambda asked: len(asked) > 1 << 20 and status)
        run, target = overwrite(store)
        assert run.exit_code == 0 and target == IMAGE and "--max-request" in run.stderr, run
        assert len(store.ranges) <= 60, len(store.ranges)


def check_answers_that_are_no_range():
    for store in [
        Store(PAGE, has_ranges=False),
        Store(PAGE, has_ranges=False, head_status=403),
        Store(b"", has_ranges=False, head_status=403),
        Store(IMAGE[:CLUSTER], has_ranges=False, head_status=403),
        Store(IMAGE, has_content_range=False, head_status=403),
    ]:
        start_over()
        run, _ = overwrite(store)
        assert run.exit_code == 1 and "doesn't serve byte ranges" in run.stderr, run
        assert both_files() == (OLD, None)


check_every_range_refused()
check_large_ranges_refused()
check_answers_that_are_no_range()
