#!/usr/bin/env python3
"""Restores an image that's larger than the cache, whole and by a list, in few requests."""
import pathlib
import random

from fake_store import Store
from harness import BLOCK, DEFAULT_MAX_REQUEST, check_no_overlap, restore

# It's twice the default cache, with a short last cluster.
generator = random.Random(1)
IMAGE = b"".join(generator.randbytes(size) for size in [1 << 20] * 256 + [12345])


def restore_well(target, *arguments):
    """Returns what the target holds, and how many ranges that took."""
    store = Store(IMAGE, etag=None)
    run = restore(store, *arguments, target=target)
    assert run.exit_code == 0, run
    check_no_overlap(store)
    return pathlib.Path(target).read_bytes(), len(store.ranges)


def check_whole_image():
    target, requests = restore_well("whole")
    assert target == IMAGE
    assert requests <= len(IMAGE) // DEFAULT_MAX_REQUEST + 10, requests


def check_block_list():
    """Interleaves three runs of blocks, and throws in a few that are scattered."""
    generator = random.Random(2)
    order = [start + step for step in range(2000) for start in (0, 20000, 40000)]
    for _ in range(10):
        order.insert(generator.randrange(len(order)), generator.randrange(50000, 65536))
    pathlib.Path("list").write_text("".join(f"{block}\n" for block in order))

    expected = bytearray(len(IMAGE))
    for block in order:
        place = slice(block * BLOCK, (block + 1) * BLOCK)
        expected[place] = IMAGE[place]

    target, requests = restore_well("some", "--blocks", "list")
    assert target == expected
    assert requests <= 60, requests


check_whole_image()
check_block_list()
