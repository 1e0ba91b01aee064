"""A block store on the loopback address, which lasts as long as the script that uses it."""
import contextlib
import dataclasses
import functools
import http.server
import threading
import time
import typing

# By their URL's query. Each run has its own store, so a late request isn't taken for another's.
stores = {}


@dataclasses.dataclass
class Store:
    """How the store behaves for one run, and what it has been asked."""

    image: bytes = dataclasses.field(repr=False)
    etag: str | None = '"v1"'
    head_status: int = 200
    head_has_etag: bool = True
    refusal: typing.Callable = lambda asked: None  # It may give a status to refuse a range with.
    has_error_pages: bool = False
    has_ranges: bool = True  # If not, each range gets the whole image.
    has_content_range: bool = True  # If not, a range's bytes come as a plain 200.
    total: str | None = None  # what Content-Range gives in place of the image's size
    keeps_connections: bool = True

    def __post_init__(self):
        self.arrivals = []
        self.ranges = []
        self.cut_off = threading.Event()  # The program has hung up during a 200.

    def heads(self):
        return len(self.arrivals) - len(self.ranges)

    def serve(self, path):
        """Returns a signed URL for the image. The stores share a port, so runs can be resumed."""
        query = f"sig=secret{len(stores)}"
        stores[query] = self
        return f"http://127.0.0.1:{server().server_port}/{path}?{query}"


@functools.cache
def server():
    started = http.server.ThreadingHTTPServer(("127.0.0.1", 0), Handler)
    threading.Thread(target=started.serve_forever, daemon=True).start()
    return started


class Handler(http.server.BaseHTTPRequestHandler):
    protocol_version = "HTTP/1.1"

    def log_message(self, *_):
        pass

    def handle(self):
        with contextlib.suppress(ConnectionError):  # A run that ends hangs up on its guesses.
            super().handle()

    def note_arrival(self):
        self.store = stores[self.path.partition("?")[2]]
        self.store.arrivals.append(time.monotonic())
        if not self.store.keeps_connections:
            self.protocol_version, self.close_connection = "HTTP/1.0", True

    def answer(self, status, headers, body=b""):
        self.send_response(status)
        usual = {"Content-Length": len(body), "ETag": self.store.etag}
        for name, value in {**usual, **headers}.items():
            if value is not None:
                self.send_header(name, value)
        try:
            self.end_headers()
            self.wfile.write(body)
        except ConnectionError:
            if status == 200:
                self.store.cut_off.set()
            raise

    def do_HEAD(self):
        self.note_arrival()
        etag = self.store.etag if self.store.head_has_etag else None
        self.answer(self.store.head_status, {"Content-Length": len(self.store.image), "ETag": etag})

    def do_GET(self):
        self.note_arrival()
        store = self.store
        first, last = map(int, self.headers["Range"].removeprefix("bytes=").split("-"))
        asked = range(first, last + 1)
        store.ranges.append(asked)
        if status := store.refusal(asked):
            if store.has_error_pages:
                return self.send_error(status)
            return self.answer(status, {"Retry-After": 60})
        if not store.has_ranges:
            return self.answer(200, {}, store.image)
        if first >= len(store.image):
            return self.answer(416, {"Content-Range": f"bytes */{len(store.image)}"})

        body = memoryview(store.image)[first:last + 1]
        if not store.has_content_range:
            return self.answer(200, {}, body)

        place = f"bytes {first}-{first + len(body) - 1}/{store.total or len(store.image)}"
        self.answer(206, {"Content-Range": place}, body)
