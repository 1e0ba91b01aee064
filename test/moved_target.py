#!/usr/bin/env python3
"""Moves or replaces the target while it's being restored."""
import os
import pathlib
import time

from fake_store import Store
from harness import IMAGE, RECORD, TARGET, Run, restore, start_over

OTHER = IMAGE[::-1]


def start_slow_restore():
    """It would take 16 s."""
    start_over()
    return Run(Store(IMAGE), max_request=256 << 10, rate=5)


def replace_target(is_put_aside):
    pathlib.Path("other").write_bytes(OTHER)
    if is_put_aside:
        TARGET.rename("aside")
    os.rename("other", TARGET)


def check_ended_as_replaced(run):
    assert run.exit_code == 3 and "moved or replaced" in run.stderr, run
    assert "--resume" not in run.stderr, run
    assert TARGET.read_bytes() == OTHER and not RECORD.exists()
    run = restore(Store(IMAGE), "--resume")
    assert run.exit_code == 3 and "isn't empty" in run.stderr, run


def check_replaced_partway(is_put_aside):
    run = start_slow_restore()
    time.sleep(4.5)
    replace_target(is_put_aside)
    check_ended_as_replaced(run.wait(timeout=5))


def check_replaced_before_the_last_answer(is_put_aside):
    def replace_at_the_end(asked):
        if asked.stop == len(IMAGE):
            replace_target(is_put_aside)

    start_over()
    check_ended_as_replaced(restore(Store(IMAGE, refusal=replace_at_the_end)))


def check_second_restore_to_the_name():
    first = start_slow_restore()
    time.sleep(1.5)
    TARGET.rename("aside")
    RECORD.unlink()
    assert restore(Store(IMAGE), "--resume", "--blocks", "-", stdin="4095\n").exit_code == 0
    assert first.wait(timeout=5).exit_code == 3, first

    run = restore(Store(IMAGE), "--resume")
    assert run.exit_code == 3 or (run.exit_code == 0 and TARGET.read_bytes() == IMAGE), run


for is_put_aside in [False, True]:
    check_replaced_partway(is_put_aside)
    check_replaced_before_the_last_answer(is_put_aside)
check_second_restore_to_the_name()
