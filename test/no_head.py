#!/usr/bin/env python3
"""Restores from a store that refuses HEAD."""
import re

from fake_store import Store
from harness import (
    CLUSTER, IMAGE, OLD, both_files, check_no_overlap, overwrite, refuse_past_10m, restore,
    start_over,
)


def check_restored(store):
    start_over()
    run = restore(store)
    assert run.exit_code == 0 and run.stderr == "", run
    assert both_files() == (store.image, None)
    assert sum(map(int, re.findall(r"\d+", run.stdout))) == len(store.ranges), (run, store.ranges)
    check_no_overlap(store)


def check_head_statuses():
    for head_status in [403, 405, 501]:
        check_restored(Store(IMAGE, head_status=head_status))

    start_over()
    store = Store(IMAGE, head_status=404)
    run = restore(store)
    assert run.exit_code == 1 and both_files() == (None, None), run
    assert store.heads() == 1 and not store.ranges


def check_failed_probes():
    for habits, why in [
        (dict(refusal=lambda _: 403), "403"),
        (dict(total="*"), "size"),
        (dict(has_ranges=False), "ranges"),
    ]:
        store = Store(IMAGE, head_status=403, **habits)
        run, _ = overwrite(store)
        assert run.exit_code == 1 and why in run.stderr and len(store.ranges) == 1, run
        assert both_files() == (OLD, None)
        assert store.has_ranges or store.cut_off.wait(10), "the whole image was downloaded"

        start_over()
        store = Store(IMAGE, head_status=403, **habits)
        assert restore(store).exit_code == 1 and both_files() == (None, None)
        assert len(store.ranges) == 1


def check_small_images():
    for size in [0, 1, 19, CLUSTER]:
        store = Store(IMAGE[:size], head_status=403)
        check_restored(store)
        assert len(store.ranges) == 1, store.ranges
        check_restored(Store(IMAGE[:size]))  # The same image comes with HEAD too.


def check_resume_of_a_run_with_head():
    start_over()
    run = restore(Store(IMAGE, refusal=refuse_past_10m))
    assert run.exit_code == 1, run

    before = both_files()
    run = restore(Store(IMAGE, head_status=403, etag='"v2"'), "--resume")
    assert run.exit_code == 1 and both_files() == before, run
    assert len(run.store.ranges) == 1

    run = restore(Store(IMAGE, head_status=403), "--resume")
    assert run.exit_code == 0 and "10485760" in run.stderr and both_files() == (IMAGE, None), run
    assert all(asked.start >= 10 << 20 for asked in run.store.ranges[1:]), run.store.ranges


check_head_statuses()
check_failed_probes()
check_small_images()
check_resume_of_a_run_with_head()
