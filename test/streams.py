#!/usr/bin/env python3
"""Runs the built program, $PROGRAM, with its standard streams redirected to files."""
import http.server
import itertools
import os
import pathlib
import subprocess
import threading

IMAGE = bytes(range(256)) * 4


class Store(http.server.BaseHTTPRequestHandler):
    has_failed = False
    heads = 0

    def log_message(self, *_):
        pass

    def do_HEAD(self):
        Store.heads += 1
        self.send_response(200)
        self.send_header("Content-Length", len(IMAGE))
        self.end_headers()

    def do_GET(self):
        first, last = map(int, self.headers["Range"].removeprefix("bytes=").split("-"))

        # One error, late in each restore, gives the program something to say on standard error.
        if last + 1 == len(IMAGE) and not Store.has_failed:
            Store.has_failed = True
            return self.send_error(500)

        self.send_response(206)
        self.send_header("Content-Range", f"bytes {first}-{last}/{len(IMAGE)}")
        self.send_header("Content-Length", last + 1 - first)
        self.end_headers()
        self.wfile.write(IMAGE[first:last + 1])


def restore(url, arguments):
    """Runs a restore, with arguments and redirections as a shell takes them."""
    Store.has_failed = False
    options = "--cluster-size 256 --max-request 256 --block-size 256 --rate 100 --connections 1"
    command = f'"$PROGRAM" {url} {options} {arguments}'
    return subprocess.run(
        command, shell=True, stdin=subprocess.DEVNULL, capture_output=True, text=True, timeout=60
    )


def check_output_as_target(url):
    run = restore(url, "/dev/stdout > out")
    assert pathlib.Path("out").read_bytes() == b""
    assert run.returncode == 2
    assert run.stderr == "restore: not finished: standard output is the target\n"


def check_list_as_target(url):
    pathlib.Path("out").write_bytes(b"0\n")
    run = restore(url, "out --overwrite --blocks - < out")
    assert pathlib.Path("out").read_bytes() == b"0\n"
    assert run.returncode == 2
    assert run.stderr == "restore: not finished: the block list is the target\n"


def check_every_redirection(url):
    """A restore gives just the image, or is refused with the target as it was.

    It's refused when the target is also its list or its output, by whatever name, and only then.
    """
    listed = b"0-3\n"
    pathlib.Path("out").touch()
    os.link("out", "hard_link")
    os.symlink("out", "soft_link")
    uses = ["--blocks", "--blocks - <", "--blocks - <>", "<", ">", ">>", "1<>", "2>", "2>>"]
    wrong = []
    for use, name in itertools.product(uses, ["out", "hard_link", "soft_link", "other"]):
        pathlib.Path("out").write_bytes(listed)
        pathlib.Path("other").write_bytes(listed)
        run = restore(url, f"out --overwrite {use} {name}")
        if name == "other" or use == "<":  # Without `--blocks -`, standard input isn't read.
            expected = (0, IMAGE)
        else:
            left_by_shell = b"" if use in (">", "2>") else listed
            refusal = b"restore: not finished: standard error is the target\n"
            expected = (2, left_by_shell + (refusal if use.startswith("2") else b""))
        if (run.returncode, pathlib.Path("out").read_bytes()) != expected:
            wrong.append(f"{use} {name}")

    assert not wrong, wrong


def check_kinds_of_list(url):
    """Only a regular file that --blocks names is checked ahead. A folder is always refused."""
    pathlib.Path("list").write_bytes(b"0\nx\n")
    pathlib.Path("blank").write_bytes(b"\n\r\n")
    os.mkfifo("pipe")
    os.mkdir("folder")
    for arguments, message, left, heads in [
        ("list", "line 2", b"old image", 0),
        ("- < list", "line 2", IMAGE[:256], 1),
        ("pipe & cat list > pipe; wait $!", "line 2", IMAGE[:256], 1),
        ("folder", "folder", b"old image", 0),
        ("- < folder", "folder", b"old image", 0),
        ("blank", "empty", b"old image", 0),
        ("- < blank", "empty", b"old image", 1),
        ("-", "empty", b"old image", 1),
        ("pipe & false > pipe; wait $!", "empty", b"old image", 1),
    ]:
        pathlib.Path("out").write_bytes(b"old image")
        Store.heads = 0
        run = restore(url, f"out --overwrite --blocks {arguments}")
        assert run.returncode == 2 and message in run.stderr, run
        assert pathlib.Path("out").read_bytes() == left, arguments
        assert Store.heads == heads, arguments


def main():
    server = http.server.ThreadingHTTPServer(("127.0.0.1", 0), Store)
    threading.Thread(target=server.serve_forever, daemon=True).start()
    url = f"http://127.0.0.1:{server.server_port}/image"
    check_every_redirection(url)
    check_output_as_target(url)
    check_list_as_target(url)
    check_kinds_of_list(url)


main()
