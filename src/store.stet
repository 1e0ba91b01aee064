// Asks the block store about one image, and checks its answers. Each function here sends exactly
// one request, and leaves pacing and retries to its caller.
import web
import ./layout { ByteCount, ByteRange }
import ./version { Changed, KnownVersion, Sighting, Version, sighting_in }

// How long the store may stay silent, before or during an answer.
const timeout = 30s

// The wait after a refusal that doesn't say how long to wait.
const default_pause = 1s

pub type Store { api: web.Client }

// The image, as the answer to a HEAD or a probe shows it.
pub data Image { size: Size, sighting: Sighting }

// Returns the version that a resumed restore holds its ranges to, given what the earlier runs saw.
pub fn Image.version_after(self, size: Size, known: Version?) -> Version? fails Failure {
  claim if succeeds { @size == size }
  claim if succeeds and not @sighting.is_from_head and known is some(earlier) {
    @sighting.versions.has(earlier)
  }

  if @size != size { fail image_changed() }
  @sighting.version_after(known) catch Changed {} { fail image_changed() }
}

pub type Remedy = retry | retry_after(Duration) | give_up

// What went wrong, for the callers that have to tell. `status` is one that refused the request.
pub type Cause = status(u16) | image_changed | other

pub data Failure { message: Text, remedy: Remedy, cause: Cause = :other }

// A refusal can't show its reason, so these statuses are taken to be about the range's size.
pub fn Failure.means_too_large(self) -> Bool { @cause is :status(400 | 413 | 416) }

// For a HEAD, these statuses leave open that ranges will be served.
pub fn Failure.means_no_head(self) -> Bool { @cause is :status(403 | 405 | 501) }

pub fn Failure.means_changed(self) -> Bool { @cause is :image_changed }

pub fn at(url: Url) -> Store {
  headers: List<(Text, Text)> = [("accept-encoding", "identity")]
  Store { api: web.Client { site: web.site(url), timeout, headers } }
}

pub fn Store.describe_image(self) -> Image fails Failure {
  claim never uses network except [web.Client.send]
  claim web.Client.send.calls.size == 1
  claim before web.Client.send(_, _, call) { call.method == "HEAD" and call.effect is :once }

  // Without `:once`, the client may send a request again unseen, and so go over the rate limit.
  sent = @api.send("/", web.Request { method: "HEAD", effect: :once })
  :response(response) = sent else fail failure_of(sent)
  if response.status != 200 { fail failure_of(sent) }

  // `content_length` would cap a huge size, and not report it.
  size = parse_size(response.header("content-length"))
  Image { size, sighting: sighting_in(response, is_from_head: true) }
}

// Describes the image without a HEAD, by asking for its first cluster. That's the smallest range
// that's aligned, and the only one that every image has, unless it's empty. Also returns the
// bytes that came.
pub fn Store.probe(self, cluster_size: ByteCount) -> (Image, List<u8>) fails Failure {
  claim if succeeds {
    (image, first_cluster) = result
    not image.sighting.is_from_head and first_cluster.size == min(cluster_size, image.size)
  }

  claim if succeeds {
    (image, first_cluster) = result
    image.size == 0 or any web.Client.open(_) returned call {
      call.response.header("content-range") == "bytes 0-{first_cluster.size - 1}/{image.size}"
    }
  }

  claim never uses network except [web.Client.open, web.Call.next, Http.close]
  claim web.Client.open.calls.size == 1
  claim before web.Client.open(_, _, call, _) {
    call.effect is :once
      and call.headers.size == 1
      and call.headers[0].0 == "range"
      and call.headers[0].1 == "bytes=0-{cluster_size - 1}"
  }

  var call = @open_range(ByteRange { start: 0, end: cluster_size }) catch sent {
    if sent is :response(response) and means_empty(response) {
      return (Image { size: 0, sighting: sighting_in(response) }, [])
    }

    fail failure_of(sent)
  }

  size = probed_size(call.response, cluster_size)
  image = Image { size, sighting: sighting_in(call.response) }
  (image, read_body(edit call, min(cluster_size, size)))
}

// A Content-Range, cut at its slash. The parts stay text, since they have to be spelled just so.
data ContentRange { span: Str, total: Str? }

fn content_range(response: web.Response) -> ContentRange? {
  (span, total) = (try response.header("content-range")).cut('/')
  ContentRange { span, total }
}

// Returns the total, which may be `*`, if the answer holds just these bytes.
fn ContentRange.total_for(self, range: ByteRange) -> Str? {
  if @span == "bytes {range.start}-{range.end - 1}" { @total } else { none }
}

fn ContentRange.is_first_cluster(self, cluster_size: ByteCount, image_size: Size) -> Bool {
  image_size > 0
    and @total_for(ByteRange { start: 0, end: min(cluster_size, image_size) }) == "{image_size}"
}

fn means_empty(response: web.Response) -> Bool {
  response.status == 416 and content_range(response) == ContentRange { span: "bytes *", total: "0" }
}

// Returns the image's size, if `response` holds just its first cluster.
fn probed_size(response: web.Response, cluster_size: ByteCount) -> Size fails Failure {
  place = content_range(response)
  if response.status == 206 {
    size = parse_size(place?.total)
    if place?.is_first_cluster(cluster_size, size) != true { fail wrong_range() }
    return size
  }

  if not is_ranged_200(response) { fail no_ranges() }

  length = parse_size(response.header("content-length"))
  if length > cluster_size or place?.is_first_cluster(cluster_size, length) != true {
    fail no_ranges()
  }

  length
}

// A range that covers the whole image may come as a 200. But with no Content-Range, that could be
// anything, such as a login page.
fn is_ranged_200(response: web.Response) -> Bool {
  response.status == 200 and content_range(response) is not none
}

// Returns the bytes in `range`. It calls `on_answer` if a good answer begins, before its body
// comes.
pub fn Store.fetch(self, image: Image, range: ByteRange, on_answer: fn()) -> List<u8>
    fails Failure {
  claim if succeeds { result.size == range.size() }
  claim if succeeds {
    any web.Client.open(_) returned call {
      call.response.header("content-range") is some(place)
        and place.starts_with("bytes {range.start}-{range.end - 1}/")
    }
  }

  claim never uses network except [web.Client.open, web.Call.next, Http.close, on_answer]
  claim web.Client.open.calls.size == 1
  claim before web.Client.open(_, _, call, _) {
    call.effect is :once
      and call.headers.size == 1
      and call.headers[0].0 == "range"
      and call.headers[0].1 == "bytes={range.start}-{range.end - 1}"
  }

  var call = @open_range(range) catch sent { fail failure_of(sent) }
  check_range(call.response, image, range)
  KnownVersion.admit(sighting_in(call.response)) catch Changed {} { fail image_changed() }
  on_answer()
  read_body(edit call, range.size())
}

fn Store.open_range(self, range: ByteRange) -> web.Call fails web.SendResult {
  request = web.Request {
    headers: [("range", "bytes={range.start}-{range.end - 1}")],
    effect: :once,
    // This leaves room for a page that explains an error. `read_body` checks the size of a range.
    max_body: max(range.size(), 1 << 20),
    truncate_body: true,
  }

  @api.open("/", request)
}

fn read_body(edit call: web.Call, size: Size) -> List<u8> fails Failure {
  var body = List<u8>(), piece = List<u8>()
  body.reserve(size)
  while call.next(edit piece) catch sent { fail failure_of(sent) } { body.extend(piece) }
  if body.size != size {
    fail Failure { message: "the store sent {body.size} of {size} bytes", remedy: :retry }
  }

  body
}

fn check_range(response: web.Response, image: Image, range: ByteRange) fails Failure {
  is_whole_image = is_ranged_200(response) and range.size() == image.size
  if response.status != 206 and not is_whole_image { fail no_ranges() }

  place = content_range(response) else fail lasting("the store didn't say which range it sent")
  total = place.total_for(range) else fail wrong_range()
  if total != "*" and total != "{image.size}" { fail image_changed() }
}

fn parse_size(digits: Str?) -> Size fails Failure {
  number = digits?.parse_digits(10) else fail lasting("the store didn't give the image's size")
  Size.of(number) else fail lasting("the image is too large")
}

fn lasting(message: Str) -> Failure { Failure { message, remedy: :give_up } }

fn no_ranges() -> Failure { lasting("the store doesn't serve byte ranges") }

fn wrong_range() -> Failure { lasting("the store sent the wrong range") }

fn image_changed() -> Failure {
  Failure { ..lasting("the image has changed since the restore began"), cause: :image_changed }
}

fn failure_of(sent: web.SendResult) -> Failure {
  match sent {
    :response(response) => Failure {
      message: "the store answered with status {response.status}",
      remedy: remedy_for(response.status, response.retry_after(Clock.now())),
      cause: :status(response.status),
    }
    :too_large(status, _) | :truncated(status, _) => if 200 <= status < 300 {
      Failure { message: sent.describe(), remedy: :retry }
    } else {
      Failure { message: sent.describe(), remedy: remedy_for(status, none), cause: :status(status) }
    }
    :not_sent(cause) if cause.is_lasting() => lasting(sent.describe())
    :invalid(_) => lasting(sent.describe())
    :not_sent(_) | :lost(_) | :timed_out | :canceled(_) => Failure {
      message: sent.describe(),
      remedy: :retry,
    }
  }
}

fn remedy_for(status: u16, asked_wait: Duration?) -> Remedy {
  match status {
    429 | 503 => :retry_after(asked_wait else default_pause)
    408 | 500 | 502 | 504 => :retry
    else => :give_up
  }
}
