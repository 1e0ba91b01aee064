#!/usr/bin/env python3
"""Redirects the program's standard streams to files, and gives it each kind of file as its list."""
import itertools
import os
import pathlib

from fake_store import Store
from harness import OLD, restore

IMAGE = bytes(range(256)) * 4


def restore_by_shell(shell, target="out"):
    # One error, at the last of the four clusters, gives it something to say on standard error.
    def fail_once(_):
        return len(store.ranges) == 4 and 500

    store = Store(
        IMAGE, etag=None, refusal=fail_once, has_error_pages=True, keeps_connections=False
    )
    options = dict(target=target, cluster=256, max_request=256, rate=100, shell=shell)
    return restore(store, "--block-size", 256, "--connections", 1, **options)


def check_output_as_target():
    run = restore_by_shell("> out", target="/dev/stdout")
    assert pathlib.Path("out").read_bytes() == b""
    assert run.exit_code == 2
    assert run.stderr == "restore: not finished: standard output is the target\n"


def check_list_as_target():
    pathlib.Path("out").write_bytes(b"0\n")
    run = restore_by_shell("--overwrite --blocks - < out")
    assert pathlib.Path("out").read_bytes() == b"0\n"
    assert run.exit_code == 2
    assert run.stderr == "restore: not finished: the block list is the target\n"


def check_every_redirection():
    """A restore gives just the image, or is refused with the target as it was.

    It's refused when the target is also its list or its output, by whatever name, and only then.
    """
    listed = b"0-3\n"
    pathlib.Path("out").touch()
    os.link("out", "hard_link")
    os.symlink("out", "soft_link")
    uses = ["--blocks", "--blocks - <", "--blocks - <>", "<", ">", ">>", "1<>", "2>", "2>>"]
    wrong = []
    for use, name in itertools.product(uses, ["out", "hard_link", "soft_link", "other"]):
        pathlib.Path("out").write_bytes(listed)
        pathlib.Path("other").write_bytes(listed)
        run = restore_by_shell(f"--overwrite {use} {name}")
        if name == "other" or use == "<":  # Without `--blocks -`, standard input isn't read.
            expected = (0, IMAGE)
        else:
            left_by_shell = b"" if use in (">", "2>") else listed
            refusal = b"restore: not finished: standard error is the target\n"
            expected = (2, left_by_shell + (refusal if use.startswith("2") else b""))
        if (run.exit_code, pathlib.Path("out").read_bytes()) != expected:
            wrong.append(f"{use} {name}")

    assert not wrong, wrong


def check_kinds_of_list():
    """Only a regular file that --blocks names is checked ahead. A folder is always refused."""
    pathlib.Path("list").write_bytes(b"0\nx\n")
    pathlib.Path("blank").write_bytes(b"\n\r\n")
    os.mkfifo("pipe")
    os.mkdir("folder")
    for arguments, message, left, heads in [
        ("list", "line 2", OLD, 0),
        ("- < list", "line 2", IMAGE[:256], 1),
        ("pipe & cat list > pipe; wait $!", "line 2", IMAGE[:256], 1),
        ("folder", "folder", OLD, 0),
        ("- < folder", "folder", OLD, 0),
        ("blank", "empty", OLD, 0),
        ("- < blank", "empty", OLD, 1),
        ("- < /dev/null", "empty", OLD, 1),
        ("pipe & false > pipe; wait $!", "empty", OLD, 1),
    ]:
        pathlib.Path("out").write_bytes(OLD)
        run = restore_by_shell(f"--overwrite --blocks {arguments}")
        assert run.exit_code == 2 and message in run.stderr, run
        assert pathlib.Path("out").read_bytes() == left, arguments
        assert run.store.heads() == heads, arguments


check_every_redirection()
check_output_as_target()
check_list_as_target()
check_kinds_of_list()
