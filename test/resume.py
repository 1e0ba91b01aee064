#!/usr/bin/env python3
"""Stops a restore in several ways, and resumes it."""
import ctypes
import os
import threading
import time

from fake_store import Store
from harness import IMAGE, RECORD, TARGET, Run, both_files, refuse_past_10m, restore, start_over


def stop_at_10m(**habits):
    start_over()
    run = restore(Store(IMAGE, refusal=refuse_past_10m, **habits))
    assert run.exit_code == 1 and "--resume" in run.stderr, run
    assert b"secret" not in RECORD.read_bytes()


def finish(**options):
    """Resumes a restore, which has to leave the image and nothing else."""
    run = restore(Store(IMAGE), "--resume", **options)
    assert run.exit_code == 0 and TARGET.read_bytes() == IMAGE, run
    assert os.listdir(TARGET.parent) == [TARGET.name]
    return run


def check_expired_url():
    for cluster, start in [(64 << 10, 10 << 20), (3 << 20, 9 << 20)]:
        stop_at_10m()
        run = restore(Store(IMAGE))
        assert run.exit_code == 3 and "--resume" in run.stderr, run

        run = finish(cluster=cluster)
        ranges = run.store.ranges
        assert "10485760" in run.stderr, run
        assert ranges[0].start == start == min(asked.start for asked in ranges), ranges


def check_refusals():
    def refused(exit_code, store, *arguments, **options):
        before = both_files()
        run = restore(store, *arguments, **options)
        assert run.exit_code == exit_code and both_files() == before, run
        return store

    stop_at_10m()
    assert not refused(2, Store(IMAGE), "--resume", path="other").arrivals
    refused(1, Store(IMAGE, etag='"v2"'), "--resume")
    refused(1, Store(IMAGE, etag='"v2"'), "--resume", "--overwrite")
    refused(1, Store(IMAGE, refusal=lambda _: 403), "--overwrite")
    assert "10485760" in finish().stderr

    stop_at_10m(head_has_etag=False)
    refused(1, Store(IMAGE, head_has_etag=False, etag='"v2"'), "--resume")
    os.truncate(TARGET, 1 << 20)
    assert not refused(3, Store(IMAGE, head_has_etag=False), "--resume").arrivals


def check_kill_during_pause():
    throttled = threading.Event()

    def throttle(_):
        if len(store.ranges) > 5:
            throttled.set()
            return 429

    start_over()
    store = Store(IMAGE, refusal=throttle)
    run = Run(store)
    assert throttled.wait(60)
    time.sleep(7)
    run.process.kill()
    run.wait()

    written = TARGET.stat().st_size
    ranges = finish().store.ranges
    assert written > 0 and all(asked.start >= written for asked in ranges), ranges


def check_urgent_blocks_first():
    start_over()
    run = restore(Store(IMAGE), "--resume", "--blocks", "-", stdin="2048-4095\n3\n")
    assert run.exit_code == 0 and RECORD.exists(), run
    run = restore(Store(IMAGE), "--resume", "--blocks", "-", stdin="4000\n3\n")
    assert run.exit_code == 0 and not run.store.ranges, run
    assert "8392704" in finish().stderr


def check_silent_named_pipe():
    """The record keeps up while the restore waits for the next line of its list."""
    start_over()
    os.mkfifo("pipe")
    with open("pipe", "r+b", buffering=0) as pipe:
        run = Run(Store(IMAGE), "--blocks", "pipe")
        pipe.write(b"0-2\n")
        time.sleep(7)
        run.process.terminate()
        run.wait()

    assert "12288" in finish().stderr


def obey_modes():
    """Gives up root's right to write in any folder, if this is root on Linux."""
    if os.geteuid() == 0:
        capbset_drop, dac_override = 24, 1
        ctypes.CDLL(None).prctl(capbset_drop, dac_override, 0, 0, 0)


def check_read_only_folder():
    stop_at_10m()
    TARGET.parent.chmod(0o555)
    run = restore(Store(IMAGE), "--resume", preexec_fn=obey_modes)
    TARGET.parent.chmod(0o755)
    assert run.exit_code == 0 and TARGET.read_bytes() == IMAGE and RECORD.exists(), run
    _resuming, *warnings = run.stderr.splitlines()
    assert len(warnings) == 1 and warnings[0].startswith("restore: the record can't be"), warnings


check_expired_url()
check_refusals()
check_kill_during_pause()
check_urgent_blocks_first()
check_silent_named_pipe()
check_read_only_folder()
