#!/usr/bin/env python3
"""Runs the built program, $PROGRAM, over an old target, against a store that refuses ranges."""
import http.server
import os
import pathlib
import random
import subprocess
import threading
import time

BLOCK = 4 << 10
CLUSTER = 64 << 10
RATE = 20
IMAGE = random.Random(1).randbytes(16 << 20)
OLD = b"old image"

arrivals = []
ranges = []


class Store(http.server.BaseHTTPRequestHandler):
    protocol_version = "HTTP/1.1"

    def log_message(self, *_):
        pass

    def do_HEAD(self):
        arrivals.append(time.monotonic())
        self.send_response(200)
        self.send_header("Content-Length", len(IMAGE))
        self.end_headers()

    def do_GET(self):
        arrivals.append(time.monotonic())
        first, last = map(int, self.headers["Range"].removeprefix("bytes=").split("-"))
        ranges.append(range(first, last + 1))
        if status := Store.refusal(range(first, last + 1)):
            return self.send_error(status)

        self.send_response(206)
        self.send_header("Content-Range", f"bytes {first}-{last}/{len(IMAGE)}")
        self.send_header("Content-Length", last + 1 - first)
        self.end_headers()
        self.wfile.write(IMAGE[first:last + 1])


def restore(url, refusal, *arguments, stdin="", cluster=CLUSTER):
    """Returns the run, and what the target then holds. `refusal` may give a range's status."""
    Store.refusal = refusal
    arrivals.clear()
    ranges.clear()
    target = pathlib.Path("disk.img")
    target.write_bytes(OLD)
    options = ["--cluster-size", str(cluster), "--rate", str(RATE), "--overwrite", *arguments]
    command = [os.environ["PROGRAM"], url, target, *options]
    run = subprocess.run(command, input=stdin, capture_output=True, text=True, timeout=120)

    assert all(asked.start % cluster == 0 and asked.stop % cluster == 0 for asked in ranges), ranges
    arrivals.sort()
    assert all(b - a > 1 for a, b in zip(arrivals, arrivals[RATE:])), "over the rate limit"
    return run, target.read_bytes()


def check_every_range_refused(url):
    for status in [403, 416]:
        run, target = restore(url, lambda _: status)
        assert run.returncode == 1 and target == OLD, run


def check_block_past_end(url):
    pathlib.Path("list").write_text("0\n4095\n4096\n")
    run, target = restore(url, lambda _: None, "--blocks", "list")
    assert run.returncode == 2 and "line 3" in run.stderr and target == OLD, run
    assert len(arrivals) == 1 and not ranges

    run, target = restore(url, lambda _: None, "--blocks", "-", stdin="4096\n0\n")
    assert run.returncode == 2 and "line 1" in run.stderr and target == OLD, run


def check_large_ranges_refused(url):
    for status in [400, 413, 416]:
        run, target = restore(url, lambda asked: len(asked) > 1 << 20 and status)
        assert run.returncode == 0 and target == IMAGE and "--max-request" in run.stderr, run
        assert len(ranges) <= 60, len(ranges)


def check_missing_cluster(url):
    pathlib.Path("list").write_text("0-47\n1024-4095\n")
    run, target = restore(url, lambda asked: 3 * CLUSTER in asked and 404, "--blocks", "list")
    assert run.returncode == 0 and "--max-request" not in run.stderr, run
    assert target == IMAGE[:48 * BLOCK] + bytes((1024 - 48) * BLOCK) + IMAGE[1024 * BLOCK:]
    assert any(asked.start >= 1024 * BLOCK and len(asked) > 2 << 20 for asked in ranges), ranges


def check_cost_of_a_bad_cluster(url):
    bad = 3840 * BLOCK
    pathlib.Path("list").write_text("0-3839\n")
    for status, arguments, exit_code, left in [
        (500, ["--blocks", "list"], 0, IMAGE[:bad] + bytes(len(IMAGE) - bad)),
        (404, [], 1, IMAGE[:bad]),
    ]:
        start = time.monotonic()
        run, target = restore(url, lambda asked: bad in asked and status, *arguments, cluster=BLOCK)
        assert run.returncode == exit_code and target == left, run
        assert time.monotonic() - start <= 15 and len(ranges) <= 100, len(ranges)

    run, target = restore(url, lambda _: len(ranges) == 3 and 500)
    assert run.returncode == 0 and target == IMAGE and len(ranges) <= 20, (run, len(ranges))


def main():
    server = http.server.ThreadingHTTPServer(("127.0.0.1", 0), Store)
    threading.Thread(target=server.serve_forever, daemon=True).start()
    url = f"http://127.0.0.1:{server.server_port}/image"
    check_every_range_refused(url)
    check_block_past_end(url)
    check_large_ranges_refused(url)
    check_missing_cluster(url)
    check_cost_of_a_bad_cluster(url)


main()
