#!/usr/bin/env python3
"""Runs the built program, $PROGRAM, against a real HTTP store on the loopback address."""
import filecmp
import http.server
import os
import random
import subprocess
import threading
import time

BLOCK = 4 << 10
CLUSTER = 64 << 10
MAX_REQUEST = 4 << 20
IMAGE_SIZE = (256 << 20) + 12345  # twice the default cache, with a short last cluster
RATE = 20

arrivals = []
ranges = []


class Store(http.server.BaseHTTPRequestHandler):
    protocol_version = "HTTP/1.1"

    def log_message(self, *_):
        pass

    def do_HEAD(self):
        arrivals.append(time.monotonic())
        self.send_response(200)
        self.send_header("Content-Length", IMAGE_SIZE)
        self.end_headers()

    def do_GET(self):
        arrivals.append(time.monotonic())
        first, last = map(int, self.headers["Range"].removeprefix("bytes=").split("-"))
        ranges.append((first, last + 1))
        self.send_response(206)
        self.send_header("Content-Range", f"bytes {first}-{last}/{IMAGE_SIZE}")
        self.send_header("Content-Length", last + 1 - first)
        self.end_headers()
        with open("image", "rb") as image:
            self.connection.sendfile(image, first, last + 1 - first)


def restore(url, *arguments):
    """Runs a restore, and checks its requests against the store's rules."""
    arrivals.clear()
    ranges.clear()
    command = [os.environ["PROGRAM"], url, *arguments, "--cluster-size", "64K", "--rate", str(RATE)]
    subprocess.run(command, check=True, timeout=120)

    for start, end in ranges:
        assert start % CLUSTER == 0 and (end % CLUSTER == 0 or end == IMAGE_SIZE), (start, end)
        assert end <= IMAGE_SIZE and end - start <= MAX_REQUEST, (start, end)
    ranges.sort()
    assert all(a[1] <= b[0] for a, b in zip(ranges, ranges[1:])), "two ranges overlap"
    arrivals.sort()
    assert all(b - a > 1 for a, b in zip(arrivals, arrivals[RATE:])), "over the rate limit"


def check_whole_image(url):
    restore(url, "whole")
    assert filecmp.cmp("image", "whole", shallow=False)
    assert len(ranges) <= IMAGE_SIZE // MAX_REQUEST + 10, len(ranges)


def check_block_list(url):
    """Interleaves three runs of blocks, and throws in a few that are scattered."""
    generator = random.Random(2)
    order = [start + step for step in range(2000) for start in (0, 20000, 40000)]
    for _ in range(10):
        order.insert(generator.randrange(len(order)), generator.randrange(50000, 65536))
    with open("list", "w") as blocks:
        blocks.writelines(f"{block}\n" for block in order)

    restore(url, "some", "--blocks", "list")
    assert len(ranges) <= 60, len(ranges)
    listed = set(order)
    with open("image", "rb") as image, open("some", "rb") as target:
        for block, expected in enumerate(iter(lambda: image.read(BLOCK), b"")):
            assert target.read(BLOCK) == (expected if block in listed else bytes(len(expected)))
        assert target.read() == b""


def main():
    generator = random.Random(1)
    with open("image", "wb") as image:
        for at in range(0, IMAGE_SIZE, 1 << 20):
            image.write(generator.randbytes(min(1 << 20, IMAGE_SIZE - at)))

    server = http.server.ThreadingHTTPServer(("127.0.0.1", 0), Store)
    threading.Thread(target=server.serve_forever, daemon=True).start()
    url = f"http://127.0.0.1:{server.server_port}/image"
    check_whole_image(url)
    check_block_list(url)


main()
