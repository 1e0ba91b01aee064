import client
import fake_net
import test_peers { Step, with_peers }
import ./version { VersionKeeper }

with fake_net, Http = client.new_pool(quiet: true)

fn image_of(size: Size, versions: [Version] = []) -> Image {
  Image { size, sighting: Sighting { versions } }
}

const image = image_of(10, [Version { name: "etag", value: `"v1"` }])
const good_headers = "etag: \"v1\"\r\ncontent-range: bytes 4-7/10\r\n"

fn reply(status: Int, headers: Str, body: Str) -> Step {
  test_peers.send(5, "HTTP/1.1 {status} X\r\n{headers}content-length: {body.size}\r\n\r\n{body}")
}

// Runs `program` against a store that follows one script for each request that it gets. Returns the
// result, and the requests.
fn against(
  scripts: [List<Step>],
  program: concurrent fn(Store) -> Text fails Failure,
) -> (Text?, List<Text>) {
  store = at("http://store:80/disk.img")
  var requests = List<Text>()
  outcome = with_peers(
    5m,
    [test_peers.Server { port: 80 }],
    [],
    (_, received) => {
      requests.push(test_peers.read_http_message(edit received) else return [])
      scripts[requests.size - 1]
    },
    () => program(store) catch failure { "{failure.remedy}: {failure.message}" },
  )
  (outcome.result, requests)
}

// Fetches a restore's first range.
fn fetch_first(store: Store, from: Image, range: ByteRange) -> Text {
  with KnownVersion = VersionKeeper { known: from.sighting.best() } {
    store.fetch(from, range, () => {}).utf8_lossy()
  }
}

fn fetch_middle(store: Store) -> Text { fetch_first(store, image, ByteRange { start: 4, end: 8 }) }

fn fetched(script: List<Step>) -> Text {
  against([script], store => fetch_middle(store)).0 else "no result"
}

fn described(status: Int, headers: Str) -> Text? {
  script = [test_peers.send(5, "HTTP/1.1 {status} X\r\n{headers}\r\n")]
  against([script], store => {
    found = store.describe_image()
    "{found.size} {found.sighting.best()?.value.utf8_lossy() else "unversioned"}"
  }).0
}

test "an image is described by its headers" {
  expect described(200, "content-length: 10\r\n") == "10 unversioned"
  expect described(200, "content-length: 99999999999\r\nlast-modified: Mon\r\n")
    == "99999999999 Mon"
  expect described(200, "content-length: 0\r\nlast-modified: Mon\r\netag: \"a\"\r\n") == `0 "a"`
  expect described(200, "") == "give_up: the store didn't give the image's size"
  expect described(200, "content-length: 99999999999999999\r\n")
    == "give_up: the image is too large"
  expect described(404, "") == "give_up: the store answered with status 404"
}

test "a range is asked for by its first and last bytes" {
  (result, requests) = against([[reply(206, good_headers, "4567")]], store => fetch_middle(store))
  expect result == "4567"
  expect requests[0].starts_with("GET /disk.img ") and requests[0].contains("range: bytes=4-7\r\n")
}

test "bytes from another place or another image are refused" {
  changed = "give_up: the image has changed since the restore began"
  expect fetched([reply(206, good_headers.replace("v1", "v2"), "4567")]) == changed
  expect fetched([reply(206, good_headers.replace("/10", "/11"), "4567")]) == changed
  expect fetched([reply(206, good_headers.replace("4-7", "0-3"), "0123")])
    == "give_up: the store sent the wrong range"
}

test "an answer that doesn't say which range or version it holds is refused" {
  expect fetched([reply(206, "etag: \"v1\"\r\n", "4567")])
    == "give_up: the store didn't say which range it sent"
  expect fetched([reply(206, "content-range: bytes 4-7/10\r\n", "4567")])
    == "give_up: the image has changed since the restore began"
}

test "without an ETag, a change shows in Last-Modified" {
  dated = image_of(10, [Version { name: "last-modified", value: "Mon" }])
  day = each("Mon", "Tue")
  (result, _) = against(
    [[reply(206, "last-modified: {day}\r\ncontent-range: bytes 4-7/10\r\n", "4567")]],
    store => fetch_first(store, dated, ByteRange { start: 4, end: 8 }),
  )
  expect result
    == if day == "Mon" { "4567" } else { "give_up: the image has changed since the restore began" }
}

test "a page that isn't the range doesn't become the image's version" {
  unversioned = image_of(10)
  range = ByteRange { start: 4, end: 8 }
  (result, _) = against(
    [[reply(200, "etag: \"page\"\r\n", "sign in")], [reply(206, good_headers, "4567")]],
    store => with KnownVersion = VersionKeeper { known: none } {
      expect store.fetch(unversioned, range, () => {}) fails Failure { remedy: :give_up, .. }
      store.fetch(unversioned, range, () => {}).utf8_lossy()
    },
  )
  expect result == "4567"
}

test "a range may come as a 200 only if it covers the whole image, and says so" {
  whole: List<Step> = [reply(200, "etag: \"v1\"\r\n", "0123456789")]
  expect fetched(whole) == "give_up: the store doesn't serve byte ranges"
  expect fetched([
    test_peers.send(5, "HTTP/1.1 200 OK\r\netag: \"v1\"\r\ncontent-length: 9999999999\r\n\r\n"),
  ]) == "give_up: the store doesn't serve byte ranges"

  (script, expected) = each(
    (copy whole, "give_up: the store doesn't serve byte ranges"),
    (placed(200, "0-9/10", "0123456789", "etag: \"v1\"\r\n"), "0123456789"),
  )
  expect against([script], store => fetch_first(store, image, ByteRange { start: 0, end: 10 })).0
    == expected
}

test "a body of the wrong size, a hang-up and a silence can be retried" {
  cut = test_peers.send(5, "HTTP/1.1 206 X\r\n{good_headers}content-length: 4\r\n\r\n45")
  expect fetched([reply(206, good_headers, each("456", "45678"))]).starts_with("retry: ")
  expect fetched([cut, Step { action: :close }]).starts_with("retry: ")
  expect fetched([cut]).starts_with("retry: ")
  expect fetched([]).starts_with("retry: ")
}

test "a large body that's too long isn't cut to fit" {
  large = image_of(1 << 20)
  (result, _) = against(
    [placed(206, "0-{large.size - 1}/{large.size}", "x".repeat(large.size + 1))],
    store => "{fetch_first(store, large, ByteRange { start: 0, end: large.size }).size} bytes",
  )
  expect result is some(text) and text.starts_with("retry: ")
}

test "the store may be silent for 30 s, before or during an answer" {
  head = "HTTP/1.1 206 X\r\n{good_headers}content-length: 4\r\n\r\n"
  expect fetched([test_peers.send(29_000, head), test_peers.send(29_000, "4567")]) == "4567"
  expect fetched([test_peers.send(31_000, head + "4567")]).starts_with("retry: ")
  expect fetched([test_peers.send(5, head), test_peers.send(31_000, "4567")]).starts_with("retry: ")
}

test "a redirect isn't followed" {
  status = each(301, 302, 307, 308)
  moved = "location: /disk.img?copy=2\r\n"
  refusal = "give_up: the store answered with status {status}"
  expect fetched([reply(status, moved, "")]) == refusal
  expect described(status, moved) == refusal
}

test "a status says whether and when to try again" {
  expect fetched([reply(429, "retry-after: 7\r\n", "slow down")]).starts_with("retry_after(7s): ")
  expect fetched([reply(503, "", "")]).starts_with("retry_after(1s): ")
  expect fetched([reply(503, "retry-after: 9999999\r\n", "")]).starts_with("retry_after({24h}): ")
  for status in [408, 500, 502, 504] {
    expect fetched([reply(status, "", "")]).starts_with("retry: ")
  }

  for status in [400, 403, 404, 416, 501] {
    expect fetched([reply(status, "", "")]).starts_with("give_up: ")
  }
}

test "a refusal shows its status, even if its page is cut short or too long" {
  cut = test_peers.send(5, "HTTP/1.1 413 X\r\ncontent-length: 9\r\n\r\ntoo")
  script: List<Step> = each(
    [cut],
    [cut, Step { action: :close }],
    [reply(413, "", "x".repeat(2 << 20))],
    [reply(413, "note: {"x".repeat(1 << 20)}\r\n", "")],
  )
  (result, _) = against([script], store => fetch_middle(store) catch failure {
    "{failure.means_too_large()} {failure.message.contains("413")}"
  })

  expect result == "true true"
}

test "a request isn't sent again unseen when its kept connection closes" {
  good = [reply(206, good_headers, "4567")]
  (result, requests) = against(
    [good, [Step { action: :close }], good],
    store => fetch_middle(store) + fetch_middle(store),
  )
  expect result is some(text) and text.starts_with("retry: ")
  expect requests.size == 2
}

// Probes a store whose clusters have 4 bytes.
fn probed(script: List<Step>) -> Text {
  (result, requests) = against([script], store => {
    (found, first_cluster) = store.probe(4)
    "{found.size} {found.sighting.best()?.value.utf8_lossy() else "unversioned"} [{first_cluster.utf8_lossy()}]"
  })

  expect requests.size == 1
  expect requests[0].starts_with("GET /disk.img ") and requests[0].contains("range: bytes=0-3\r\n")
  result else "no result"
}

fn placed(status: Int, place: Str, body: Str, headers: Str = "") -> List<Step> {
  [reply(status, "content-range: bytes {place}\r\n{headers}", body)]
}

test "a probe's answer gives the image's size, its version and its first cluster" {
  expect probed(placed(206, "0-3/99999999999", "0123")) == "99999999999 unversioned [0123]"
  expect probed(placed(206, "0-3/4", "0123", "last-modified: Mon\r\n")) == "4 Mon [0123]"
  expect probed(placed(206, "0-0/1", "0", "last-modified: Mon\r\netag: a\r\n")) == "1 a [0]"
}

test "a probe's answer has to give the size" {
  no_size = "give_up: the store didn't give the image's size"
  for place in ["0-3/*", "0-3", "0-3/", "0-3/-4", "0-3/ten"] {
    expect probed(placed(206, place, "0123")) == no_size
  }

  expect probed([reply(206, "", "0123")]) == no_size
  expect probed(placed(206, "0-3/99999999999999999", "0123")) == "give_up: the image is too large"

  chunked = "HTTP/1.1 200 OK\r\ncontent-range: bytes 0-1/2\r\ntransfer-encoding: chunked\r\n\r\n2\r\n01\r\n0\r\n\r\n"
  expect probed([test_peers.send(5, chunked)]) == no_size
}

test "a probe's answer has to hold just the first cluster" {
  for place in ["4-7/10", "0-2/10", "0-9/10", "0-3/3", "0-3/0", "*/10"] {
    expect probed(placed(206, place, "0123")) == "give_up: the store sent the wrong range"
  }
}

test "only a 416 with a total of 0 means that the image is empty" {
  expect probed(placed(416, "*/0", "no such range", "etag: a\r\n")) == "0 a []"
  expect probed(placed(403, "*/0", "")) == "give_up: the store answered with status 403"

  refused = "give_up: the store answered with status 416"
  expect probed(placed(416, each("*/3", "*/10"), "")) == refused
  expect probed([reply(416, "", "")]) == refused
}

test "a 200 for a probe is only taken if the range covered the whole image, and it says so" {
  expect probed(placed(200, "0-2/3", "012")) == "3 unversioned [012]"
  expect probed(placed(200, "0-3/4", "0123", "etag: a\r\n")) == "4 a [0123]"

  no_ranges = "give_up: the store doesn't serve byte ranges"
  for body in ["", "0", "0123", "01234"] {
    expect probed([reply(200, "etag: a\r\n", body)]) == no_ranges
  }

  expect probed(placed(200, "0-4/5", "01234")) == no_ranges
  expect probed(placed(200, each("0-3/10", "0-3/*"), "0123")) == no_ranges
  expect probed([reply(204, "", "")]) == no_ranges

  // This body never comes, so waiting for it would end in a retry.
  expect probed([test_peers.send(5, "HTTP/1.1 200 OK\r\ncontent-length: 9999999999\r\n\r\n")])
    == no_ranges
}

test "a probe can be retried after the same failures as any range" {
  cut = test_peers.send(
    5,
    "HTTP/1.1 200 OK\r\ncontent-range: bytes 0-3/4\r\ncontent-length: 4\r\n\r\n01",
  )
  expect probed(placed(206, "0-3/10", each("012", "01234"))).starts_with("retry: ")
  expect probed([cut, Step { action: :close }]).starts_with("retry: ")
  expect probed([]).starts_with("retry: ")
  expect probed([reply(500, "", "")]).starts_with("retry: ")
  expect probed([reply(429, "retry-after: 7\r\n", "")]).starts_with("retry_after(7s): ")
}

test "a resumed restore's probe has to show the version that's recorded" {
  (etag, date) =
    (Version { name: "etag", value: "a" }, Version { name: "last-modified", value: "Mon" })
  changed = "give_up: the image has changed since the restore began"
  (known, headers, expected) = each(
    (etag, "etag: a\r\n", "a"),
    (date, "last-modified: Mon\r\n", "Mon"),
    (date, "etag: b\r\nlast-modified: Mon\r\n", "b"),
    (etag, "etag: b\r\n", changed),
    (etag, "last-modified: Mon\r\n", changed),
    (date, "etag: a\r\n", changed),
    (etag, "", changed),
  )
  (result, _) = against(
    [placed(206, "0-3/10", "0123", headers)],
    store => store.probe(4).0.version_after(10, known)?.value.utf8_lossy() else "unversioned",
  )
  expect result == expected
}

type Small = Int where 0 <= it <= 5

// What a Content-Range says, which may be nonsense. None stands for `*`.
data Place { span: (Small, Small)?, total: Small? }

fn Place.header(self) -> Text {
  span = if @span is some((start, end)) { "{start}-{end - 1}" } else { "*" }
  "content-range: bytes {span}/{if @total is some(total) { "{total}" } else { "*" }}\r\n"
}

fn check_taken_only_as_range(status: Int, place: Place?, length: Small) {
  body = "01234"[..length]
  script = [reply(status, place?.header() else "", body)]
  says_where = length > 0 and place?.span == (0, length)
  if not probed(script).contains(": ") {
    expect says_where and probed(script) == "{place?.total else -1} unversioned [{body}]"
  }

  // A HEAD has said that the image is as long as this answer.
  whole = ByteRange { start: 0, end: max(length, 1) }
  described = image_of(whole.end)
  if against([script], store => fetch_first(store, described, whole)).0 == body {
    expect says_where and (place?.total else length) == length
  }
}

test "whatever its status and length, an answer's body is only taken if it says that it's the range" {
  (status, length) = (each(200, 203, 206), Small(each(0..=5)))
  span: (Small, Small)? = each(none, (0, length), (0, 4), (1, 5))
  total: Small? = each(none, length, 5)
  check_taken_only_as_range(status, each(none, Place { span, total }), length)
}

// A good answer, to a HEAD if `status` is 200, whose header `name` may hold any bytes.
fn tagged(name: Str, value: [u8], status: Int = 206) -> List<Step> {
  head = "HTTP/1.1 {status} X\r\ncontent-range: bytes 0-3/4\r\ncontent-length: 4\r\n{name}: \""
  [
    Step {
      action: :send(concat([head, value, "\"\r\n\r\n", if status == 206 { "0123" } else { "" }])),
    },
  ]
}

// Describes an image whose version is `first`, and then fetches a range whose version is `second`.
fn fetched_after(name: Str, first: [u8], second: [u8], by_head: Bool) -> Text? {
  against([tagged(name, first, if by_head { 200 } else { 206 }), tagged(name, second)], store => {
    found = if by_head { store.describe_image() } else { store.probe(4).0 }
    fetch_first(store, found, ByteRange { start: 0, end: 4 })
  }).0
}

const has_changed = "give_up: the image has changed since the restore began"

test "a change to an ETag that isn't UTF-8 is noticed" {
  (first, second) = (concat(["caf", [0xe9], "-1"]), concat(["caf", [0xe9], "-2"]))
  expect fetched_after("etag", first, second, by_head: each(true, false)) == has_changed
}

// HTTP allows any of these between an ETag's quotes.
type TagByte = u8 where it > '"' and it != 0x7f
type Tag = List<TagByte> where it.size <= 4

test "whatever bytes a version has, it's the same just when all of them are" (
  start: Tag,
  end: Tag,
  byte: TagByte,
  other_byte: TagByte,
) {
  [first, second] = [byte, each(byte, other_byte)].map(
    middle => (start + [middle] + end).map(b => u8(b))
  ) else panic("there are two")
  (name, by_head) = (each("etag", "last-modified"), each(true, false))
  expect fetched_after(name, first, second, by_head)
    == if first == second { "0123" } else { has_changed }

  // The same goes for a resumed run.
  (resumed, _) = against(
    [tagged(name, first), tagged(name, second, if by_head { 200 } else { 206 })],
    store => {
      known = store.probe(4).0.sighting.best() else return "unversioned"
      found = if by_head { store.describe_image() } else { store.probe(4).0 }
      found.version_after(4, known)?.name else "unversioned"
    },
  )

  expect resumed == if first == second { name } else { has_changed }
}
