#!/usr/bin/env python3
"""Changes the image's ETag during a run and between runs, with HEAD and without."""
from fake_store import Store
from harness import IMAGE, both_files, refuse_past_10m, restore, start_over

# Python sends each character as one byte, so none of these is UTF-8.
FIRST, SECOND, THIRD = '"caf\xe9-1"', '"caf\xe9-2"', '"caf\xe8-1"'


def check_change_during_a_run(head_status):
    def replace_image(asked):
        if asked.start >= 4 << 20:
            store.image, store.etag = IMAGE[::-1], SECOND

    start_over()
    store = Store(IMAGE, head_status=head_status, etag=FIRST, refusal=replace_image)
    run = restore(store, max_request=256 << 10)
    assert run.exit_code == 1 and "the image has changed" in run.stderr, run


def check_change_between_runs(head_status):
    start_over()
    run = restore(Store(IMAGE, head_status=head_status, etag=FIRST, refusal=refuse_past_10m))
    assert run.exit_code == 1 and "--resume" in run.stderr, run

    before = both_files()
    run = restore(Store(IMAGE, head_status=head_status, etag=THIRD), "--resume")
    assert run.exit_code == 1 and "has changed" in run.stderr and both_files() == before, run

    run = restore(Store(IMAGE, head_status=head_status, etag=FIRST), "--resume")
    assert run.exit_code == 0 and both_files() == (IMAGE, None), run


for head_status in [200, 403]:
    check_change_during_a_run(head_status)
    check_change_between_runs(head_status)
