"""Serves a file on the loopback address for as long as a command runs, and exits as that did.

Usage: python3 test/with_store.py IMAGE COMMAND...

The word {url} in the command stands for the image's address. README.md's example uses this.
"""
import pathlib
import subprocess
import sys
import zlib

from fake_store import Store

if len(sys.argv) < 3:
    sys.exit(__doc__)

image = pathlib.Path(sys.argv[1]).read_bytes()
url = Store(image, etag=f'"{zlib.crc32(image)}"').serve("image")
sys.exit(subprocess.run([url if word == "{url}" else word for word in sys.argv[2:]]).returncode)
