#!/usr/bin/env python3
"""Stops and resumes the built program, $PROGRAM, against a real store on the loopback address."""
import ctypes
import http.server
import os
import pathlib
import random
import subprocess
import threading
import time

IMAGE = random.Random(1).randbytes(16 << 20)
SLOW = ["--max-request", "256K", "--rate", "5"]  # A restore with these takes 16 s.

# The target isn't in the working folder, so that the limits have to allow a record beside it.
TARGET = pathlib.Path("images/disk.img").absolute()
RECORD = TARGET.with_name("disk.img.resume")

requests = []
ranges = []
throttled = threading.Event()


class Store(http.server.BaseHTTPRequestHandler):
    protocol_version = "HTTP/1.1"

    def log_message(self, *_):
        pass

    def answer(self, status, headers, body=b""):
        self.send_response(status)
        for name, value in {"Content-Length": len(body), **headers}.items():
            self.send_header(name, value)
        self.end_headers()
        self.wfile.write(body)

    def do_HEAD(self):
        requests.append(self.path)
        version = {"ETag": Store.etag} if Store.head_has_etag else {}
        self.answer(200, {"Content-Length": len(IMAGE), **version})

    def do_GET(self):
        requests.append(self.path)
        first, last = map(int, self.headers["Range"].removeprefix("bytes=").split("-"))
        ranges.append(range(first, last + 1))
        if status := Store.refusal(range(first, last + 1)):
            if status == 429:
                throttled.set()
            return self.answer(status, {"Retry-After": 60})

        place = f"bytes {first}-{last}/{len(IMAGE)}"
        self.answer(206, {"Content-Range": place, "ETag": Store.etag}, IMAGE[first:last + 1])


def command(site, *arguments, path="/image?sig=secret", refusal=lambda _: None, etag='"v1"'):
    """Sets the store up for a run, and returns that run's command."""
    Store.refusal, Store.etag = refusal, etag
    requests.clear()
    ranges.clear()
    options = ["--cluster-size", "64K", "--rate", "20", *arguments]
    return [os.environ["PROGRAM"], site + path, TARGET, *options]


def restore(*arguments, stdin="", **store):
    words = command(*arguments, **store)
    return subprocess.run(words, input=stdin, capture_output=True, text=True, timeout=120)


def start_over(head_has_etag=True):
    Store.head_has_etag = head_has_etag
    TARGET.unlink(missing_ok=True)
    RECORD.unlink(missing_ok=True)


def stop_at_10m(site, head_has_etag=True):
    start_over(head_has_etag)
    run = restore(site, refusal=lambda asked: asked.stop > 10 << 20 and 403)
    assert run.returncode == 1 and "--resume" in run.stderr, run
    assert b"secret" not in RECORD.read_bytes()


def check_finished(run):
    assert run.returncode == 0 and TARGET.read_bytes() == IMAGE, run
    assert os.listdir(TARGET.parent) == [TARGET.name]


def check_expired_url(site):
    for cluster_size, start in [("64K", 10 << 20), ("3M", 9 << 20)]:
        stop_at_10m(site)
        run = restore(site)
        assert run.returncode == 3 and "--resume" in run.stderr, run

        run = restore(site, "--resume", "--cluster-size", cluster_size, path="/image?sig=new")
        check_finished(run)
        assert "10485760" in run.stderr, run
        assert ranges[0].start == start == min(asked.start for asked in ranges), ranges


def check_refusals(site):
    def check(exit_code, *arguments, **store):
        before = TARGET.read_bytes(), RECORD.read_bytes()
        run = restore(site, *arguments, **store)
        assert run.returncode == exit_code, run
        assert (TARGET.read_bytes(), RECORD.read_bytes()) == before, run

    stop_at_10m(site)
    check(2, "--resume", path="/other?sig=secret")
    assert not requests
    check(1, "--resume", etag='"v2"')
    check(1, "--resume", "--overwrite", etag='"v2"')
    check(1, "--overwrite", refusal=lambda _: 403)
    assert "10485760" in restore(site, "--resume").stderr

    stop_at_10m(site, head_has_etag=False)
    check(1, "--resume", etag='"v2"')
    os.truncate(TARGET, 1 << 20)
    check(3, "--resume")
    assert not requests


def check_kill_during_pause(site):
    start_over()
    with subprocess.Popen(command(site, refusal=lambda _: len(ranges) > 5 and 429)) as process:
        was_throttled = throttled.wait(60)
        time.sleep(7)
        process.kill()

    written = TARGET.stat().st_size
    assert was_throttled and written > 0
    check_finished(restore(site, "--resume"))
    assert all(asked.start >= written for asked in ranges), ranges


def check_urgent_blocks_first(site):
    start_over()
    run = restore(site, "--resume", "--blocks", "-", stdin="2048-4095\n3\n")
    assert run.returncode == 0 and RECORD.exists(), run
    run = restore(site, "--resume", "--blocks", "-", stdin="4000\n3\n")
    assert run.returncode == 0 and not ranges, run
    run = restore(site, "--resume")
    check_finished(run)
    assert "8392704" in run.stderr, run


def check_silent_named_pipe(site):
    """The record keeps up while the restore waits for the next line of its list."""
    start_over()
    os.mkfifo("pipe")
    with open("pipe", "r+b", buffering=0) as pipe:
        with subprocess.Popen(command(site, "--blocks", "pipe")) as process:
            pipe.write(b"0-2\n")
            time.sleep(7)
            process.terminate()

    run = restore(site, "--resume")
    check_finished(run)
    assert "12288" in run.stderr, run


def check_replaced_target(site):
    """Another file takes the target's name, partway or just before the last range is answered."""
    other = bytes(reversed(IMAGE))

    def replace(is_put_aside):
        pathlib.Path("other").write_bytes(other)
        if is_put_aside:
            TARGET.rename("aside")
        os.rename("other", TARGET)

    def check_outcome(exit_code, stderr):
        assert exit_code == 3 and "moved or replaced" in stderr and "--resume" not in stderr, stderr
        assert TARGET.read_bytes() == other and not RECORD.exists()
        run = restore(site, "--resume")
        assert run.returncode == 3 and "isn't empty" in run.stderr, run

    for is_put_aside in [False, True]:
        start_over()
        with subprocess.Popen(command(site, *SLOW), stderr=subprocess.PIPE, text=True) as process:
            time.sleep(4.5)
            replace(is_put_aside)
            _, stderr = process.communicate(timeout=5)
        check_outcome(process.returncode, stderr)

        start_over()
        run = restore(site, refusal=lambda asked: asked.stop == len(IMAGE) and replace(is_put_aside))
        check_outcome(run.returncode, run.stderr)


def check_second_restore_to_the_name(site):
    start_over()
    with subprocess.Popen(command(site, *SLOW)) as process:
        time.sleep(1.5)
        TARGET.rename("aside")
        RECORD.unlink()
        assert restore(site, "--resume", "--blocks", "-", stdin="4095\n").returncode == 0
        assert process.wait(5) == 3

    run = restore(site, "--resume")
    assert run.returncode == 3 or (run.returncode == 0 and TARGET.read_bytes() == IMAGE), run


def obey_modes():
    """Gives up root's right to write in any folder, if this is root on Linux."""
    if os.geteuid() == 0:
        capbset_drop, dac_override = 24, 1
        ctypes.CDLL(None).prctl(capbset_drop, dac_override, 0, 0, 0)


def check_read_only_folder(site):
    stop_at_10m(site)
    TARGET.parent.chmod(0o555)
    run = subprocess.run(
        command(site, "--resume"), preexec_fn=obey_modes, capture_output=True, text=True, timeout=120
    )
    TARGET.parent.chmod(0o755)
    assert run.returncode == 0 and TARGET.read_bytes() == IMAGE and RECORD.exists(), run
    _resuming, *warnings = run.stderr.splitlines()
    assert len(warnings) == 1 and warnings[0].startswith("restore: the record can't be"), warnings


def main():
    TARGET.parent.mkdir()
    os.mkdir("elsewhere")
    os.chdir("elsewhere")
    server = http.server.ThreadingHTTPServer(("127.0.0.1", 0), Store)
    threading.Thread(target=server.serve_forever, daemon=True).start()
    site = f"http://127.0.0.1:{server.server_port}"
    check_expired_url(site)
    check_refusals(site)
    check_kill_during_pause(site)
    check_urgent_blocks_first(site)
    check_silent_named_pipe(site)
    check_read_only_folder(site)
    check_replaced_target(site)
    check_second_restore_to_the_name(site)


main()
