#!/usr/bin/env python3
"""Runs the built program, $PROGRAM, against a real store that refuses HEAD."""
import http.server
import os
import pathlib
import random
import re
import subprocess
import threading
import time
import types

CLUSTER = 64 << 10
RATE = 20
IMAGE = random.Random(1).randbytes(16 << 20)
OLD = b"old image"
PAGE = b"<p>Please login</p>"
TARGET = pathlib.Path("disk.img")
RECORD = pathlib.Path("disk.img.resume")

# How the store behaves, unless a run says otherwise. `refusal` may give a range's status.
USUAL = dict(
    head=403,
    image=IMAGE,
    etag='"v1"',
    total=None,
    has_ranges=True,
    has_content_range=True,
    refusal=lambda _: 0,
)

arrivals = []
ranges = []
cut_off = threading.Event()


class Store(http.server.BaseHTTPRequestHandler):
    protocol_version = "HTTP/1.1"

    def log_message(self, *_):
        pass

    def answer(self, status, headers, body=b""):
        self.send_response(status)
        self.send_header("ETag", Store.habits.etag)
        for name, value in {"Content-Length": len(body), **headers}.items():
            self.send_header(name, value)
        self.end_headers()
        try:
            self.wfile.write(body)
        except ConnectionError:
            self.close_connection = True
            if status == 200:
                cut_off.set()

    def do_HEAD(self):
        arrivals.append(time.monotonic())
        self.answer(Store.habits.head, {"Content-Length": len(Store.habits.image)})

    def do_GET(self):
        arrivals.append(time.monotonic())
        habits = Store.habits
        first, last = map(int, self.headers["Range"].removeprefix("bytes=").split("-"))
        ranges.append(range(first, last + 1))
        if status := habits.refusal(range(first, last + 1)):
            return self.answer(status, {})
        if not habits.has_ranges:
            return self.answer(200, {}, habits.image)
        if first >= len(habits.image):
            return self.answer(416, {"Content-Range": f"bytes */{len(habits.image)}"})

        body = habits.image[first:last + 1]
        if not habits.has_content_range:
            return self.answer(200, {}, body)

        place = f"bytes {first}-{first + len(body) - 1}/{habits.total or len(habits.image)}"
        self.answer(206, {"Content-Range": place}, body)


def restore(url, *arguments, **habits):
    """Runs a restore, and checks its requests against the store's rules."""
    Store.habits = types.SimpleNamespace(**{**USUAL, **habits})
    arrivals.clear()
    ranges.clear()
    options = ["--cluster-size", "64K", "--rate", str(RATE), *arguments]
    command = [os.environ["PROGRAM"], url, TARGET, *options]
    run = subprocess.run(command, capture_output=True, text=True, timeout=120)

    assert len(arrivals) == len(ranges) + 1, "it didn't send just one HEAD"
    for asked in ranges:
        is_clipped = Store.habits.head == 200 and asked.stop == len(Store.habits.image)
        assert asked.start % CLUSTER == 0 and (asked.stop % CLUSTER == 0 or is_clipped), ranges
    arrivals.sort()
    assert all(b - a > 1 for a, b in zip(arrivals, arrivals[RATE:])), "over the rate limit"
    return run


def both_files():
    return tuple(path.read_bytes() if path.exists() else None for path in (TARGET, RECORD))


def check_restored(url, **habits):
    run = restore(url, **habits)
    assert run.returncode == 0 and run.stderr == "", run
    assert both_files() == (Store.habits.image, None)
    assert sum(map(int, re.findall(r"\d+", run.stdout))) == len(ranges), (run, ranges)
    assert ranges[0] == range(CLUSTER) or Store.habits.head == 200
    ranges.sort(key=lambda asked: asked.start)
    assert all(a.stop <= b.start for a, b in zip(ranges, ranges[1:])), "two ranges overlap"
    TARGET.unlink()


def check_head_statuses(url):
    for head in [403, 405, 501]:
        check_restored(url, head=head)

    run = restore(url, head=404)
    assert run.returncode == 1 and not ranges and both_files() == (None, None), run


def check_failed_probes(url):
    for habits, why in [
        (dict(refusal=lambda _: 403), "403"),
        (dict(total="*"), "size"),
        (dict(has_ranges=False), "ranges"),
    ]:
        TARGET.write_bytes(OLD)
        run = restore(url, "--overwrite", **habits)
        assert run.returncode == 1 and why in run.stderr and len(ranges) == 1, run
        assert both_files() == (OLD, None)

        TARGET.unlink()
        assert restore(url, **habits).returncode == 1 and both_files() == (None, None)

    assert cut_off.wait(10), "the whole image was downloaded"


def check_small_images(url):
    for size in [0, 1, CLUSTER]:
        check_restored(url, image=IMAGE[:size])
        assert len(ranges) == 1, ranges

    for head in [200, 403]:
        check_restored(url, head=head, image=PAGE)


def check_answers_that_are_no_range(url):
    for habits in [
        dict(image=PAGE, has_ranges=False),
        dict(image=PAGE, has_ranges=False, head=200),
        dict(image=b"", has_ranges=False),
        dict(image=IMAGE[:CLUSTER], has_ranges=False),
        dict(has_content_range=False),
    ]:
        TARGET.write_bytes(OLD)
        run = restore(url, "--overwrite", **habits)
        assert run.returncode == 1 and "doesn't serve byte ranges" in run.stderr, run
        assert both_files() == (OLD, None)
        TARGET.unlink()


def check_block_past_end(url):
    pathlib.Path("list").write_text("0\n4096\n")
    run = restore(url, "--blocks", "list")
    assert run.returncode == 2 and "line 2" in run.stderr and len(ranges) == 1, run
    assert both_files() == (None, None)


def check_resume(url):
    run = restore(url, head=200, refusal=lambda asked: asked.stop > 10 << 20 and 403)
    assert run.returncode == 1, run

    before = both_files()
    run = restore(url, "--resume", etag='"v2"')
    assert run.returncode == 1 and both_files() == before, run

    run = restore(url, "--resume")
    assert run.returncode == 0 and "10485760" in run.stderr and both_files() == (IMAGE, None), run
    assert all(asked.start >= 10 << 20 for asked in ranges[1:]), ranges


def check_etag_that_is_not_utf8(url):
    """Python sends each of these characters as one byte."""
    first, second, third = '"caf\xe9-1"', '"caf\xe9-2"', '"caf\xe8-1"'

    def replace_image(asked):
        if asked.start >= 4 << 20:
            Store.habits.image, Store.habits.etag = IMAGE[::-1], second

    for head in [200, 403]:
        TARGET.unlink()
        run = restore(url, "--max-request", "256K", head=head, etag=first, refusal=replace_image)
        assert run.returncode == 1 and "the image has changed" in run.stderr, run

        TARGET.unlink()
        run = restore(url, head=head, etag=first, refusal=lambda asked: asked.stop > 10 << 20 and 403)
        assert run.returncode == 1 and "--resume" in run.stderr, run

        before = both_files()
        run = restore(url, "--resume", head=head, etag=third)
        assert run.returncode == 1 and "has changed" in run.stderr and both_files() == before, run

        run = restore(url, "--resume", head=head, etag=first)
        assert run.returncode == 0 and both_files() == (IMAGE, None), run


def main():
    server = http.server.ThreadingHTTPServer(("127.0.0.1", 0), Store)
    threading.Thread(target=server.serve_forever, daemon=True).start()
    url = f"http://127.0.0.1:{server.server_port}/image?sig=get-only"
    check_head_statuses(url)
    check_failed_probes(url)
    check_small_images(url)
    check_answers_that_are_no_range(url)
    check_block_past_end(url)
    check_resume(url)
    check_etag_that_is_not_utf8(url)


main()
