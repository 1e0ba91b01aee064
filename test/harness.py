"""Runs the built program, $PROGRAM, and checks every run's requests against the store's rules."""
import atexit
import os
import pathlib
import random
import subprocess

from fake_store import Store

BLOCK = 4 << 10
CLUSTER = 64 << 10
DEFAULT_MAX_REQUEST = 4 << 20
IMAGE = random.Random(1).randbytes(16 << 20)
OLD = b"old image"

# The target isn't in the working folder, so that the limits have to allow a record beside it.
TARGET = pathlib.Path("images/disk.img").absolute()
RECORD = TARGET.with_name("disk.img.resume")
TARGET.parent.mkdir()
os.mkdir("elsewhere")
os.chdir("elsewhere")


class Run:
    """A restore, which starts at once. Its exit code and its output are there after `wait`."""

    def __init__(
        self,
        store,
        *arguments,
        target=TARGET,
        cluster=CLUSTER,
        max_request=None,
        rate=20,
        path="image",  # the image's, in its URL
        shell=None,  # more of the command, as a shell takes it
        preexec_fn=None,
    ):
        self.store, self.cluster, self.rate = store, cluster, rate
        self.max_request = max_request or DEFAULT_MAX_REQUEST
        limits = ["--cluster-size", cluster, "--rate", rate]
        if max_request:
            limits += ["--max-request", max_request]

        words = [os.environ["PROGRAM"], store.serve(path), target, *limits, *arguments]
        self.command = list(map(str, words))
        if shell:
            self.command = ["sh", "-c", f'"$@" {shell}', "sh", *self.command]

        pipes = dict.fromkeys(["stdin", "stdout", "stderr"], subprocess.PIPE)
        self.process = subprocess.Popen(self.command, **pipes, text=True, preexec_fn=preexec_fn)
        atexit.register(self.process.kill)  # A check that fails leaves no run behind.

    def __repr__(self):
        return f"{self.command} exited with {self.exit_code}: {self.stdout!r} {self.stderr!r}"

    def wait(self, stdin="", timeout=120):
        self.stdout, self.stderr = self.process.communicate(stdin, timeout)
        self.exit_code = self.process.returncode
        self.check_requests()
        return self

    def check_requests(self):
        store, size = self.store, len(self.store.image)
        assert store.heads() == 1 or not store.arrivals, "it didn't send just one HEAD"

        ranges = store.ranges
        if store.head_status != 200 and ranges:
            probe, *ranges = ranges
            assert probe == range(self.cluster), probe

        for asked in ranges:
            assert asked.start % self.cluster == 0, asked
            assert asked.stop % self.cluster == 0 or asked.stop == size, asked
            assert asked.stop <= size and len(asked) <= self.max_request, asked

        arrivals = sorted(store.arrivals)
        assert all(b - a > 1 for a, b in zip(arrivals, arrivals[self.rate:])), "over the rate limit"


def restore(store, *arguments, stdin="", **options):
    return Run(store, *arguments, **options).wait(stdin)


def overwrite(store, *arguments, **options):
    """Restores over an old target. Returns the run, and what the target then holds."""
    TARGET.write_bytes(OLD)
    return restore(store, "--overwrite", *arguments, **options), TARGET.read_bytes()


def both_files():
    return tuple(path.read_bytes() if path.exists() else None for path in (TARGET, RECORD))


def start_over():
    TARGET.unlink(missing_ok=True)
    RECORD.unlink(missing_ok=True)


def refusing_store(refusal):
    """It explains each refusal by a page, and gives no version."""
    return Store(IMAGE, etag=None, refusal=refusal, has_error_pages=True)


def refuse_past_10m(asked):
    return asked.stop > 10 << 20 and 403


def check_no_overlap(store):
    """This only holds for a run in which no request fails, and no cluster is needed twice."""
    ranges = sorted(store.ranges, key=lambda asked: asked.start)
    assert all(a.stop <= b.start for a, b in zip(ranges, ranges[1:])), "two ranges overlap"
