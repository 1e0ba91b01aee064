#!/usr/bin/env python3
"""Runs the built program, $PROGRAM, with its standard streams redirected to files."""
import http.server
import pathlib
import subprocess
import threading

IMAGE = bytes(range(256)) * 4


class Store(http.server.BaseHTTPRequestHandler):
    def log_message(self, *_):
        pass

    def do_HEAD(self):
        self.send_response(200)
        self.send_header("Content-Length", len(IMAGE))
        self.end_headers()

    def do_GET(self):
        first, last = map(int, self.headers["Range"].removeprefix("bytes=").split("-"))
        self.send_response(206)
        self.send_header("Content-Range", f"bytes {first}-{last}/{len(IMAGE)}")
        self.send_header("Content-Length", last + 1 - first)
        self.end_headers()
        self.wfile.write(IMAGE[first:last + 1])


def restore(url, arguments):
    """Runs a restore, with arguments and redirections as a shell takes them."""
    command = f'"$PROGRAM" {url} --cluster-size 256 --block-size 256 --rate 100 {arguments}'
    return subprocess.run(
        command, shell=True, stdin=subprocess.DEVNULL, capture_output=True, text=True, timeout=60
    )


def check_output_as_target(url):
    run = restore(url, "/dev/stdout > out")
    assert pathlib.Path("out").read_bytes() == b""
    assert run.returncode == 2
    assert run.stderr == "restore: not finished: standard output is the target\n"


def check_list_as_target(url):
    pathlib.Path("out").write_bytes(b"0\n")
    run = restore(url, "out --overwrite --blocks - < out")
    assert pathlib.Path("out").read_bytes() == b"0\n"
    assert run.returncode == 2
    assert run.stderr == "restore: not finished: the block list is the target\n"


def main():
    server = http.server.ThreadingHTTPServer(("127.0.0.1", 0), Store)
    threading.Thread(target=server.serve_forever, daemon=True).start()
    url = f"http://127.0.0.1:{server.server_port}/image"
    check_output_as_target(url)
    check_list_as_target(url)


main()
