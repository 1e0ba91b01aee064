// A block store that serves one image, and can be told to misbehave.
import server/scenarios { FakeResponse, PeerRequest, Peers }

pub const alphabet = "abcdefghijklmnopqrstuvwxyz"

pub shared type FakeStore {
  pub image: Text = alphabet,
  pub head_status: Int = 200,
  pub changes_after: Int? = none,  // after this many ranges, the image is in capitals
  pub head_headers: List<Text> = ["etag"],  // the headers that give its version for a HEAD
  pub range_headers: List<Text> = ["etag"],  // and for a range
  pub max_range: Int? = none,  // it refuses a range of more bytes than this,
  pub hole: Int? = none,  // or one that holds this byte,
  pub refusal: Int = 403,  // with this status
  pub throttles_after: Int? = none,  // after this many ranges, it asks for a minute's pause
  pub errors: List<Int> = [],  // the statuses for the next requests, or 200 for the usual answer
  pub ignores_ranges: Bool = false,  // it sends the bytes as a 200, with no Content-Range
  pub ranges: List<Text> = [],
  pub arrivals: List<Moment> = [],
}

fn FakeStore.version_headers(self, names: [Text]) -> List<(Text, Text)> {
  names.map(name => (copy name, "\"{@image.first_bytes(1)}\""))
}

pub fn bounds_of(range: Str) -> List<Int> {
  range.split('-').map(number => number.to_int() else panic("it isn't a number"))
}

fn FakeStore.refuses(self, first: Int, last: Int) -> Bool {
  (@max_range is some(most) and last + 1 - first > most)
    or (@hole is some(at) and first <= at <= last)
}

pub FakeStore is Peers {
  fn respond(edit self, request: PeerRequest) -> FakeResponse {
    @arrivals.push(request.at)
    if request.route[1..] != ["disk.img"] { return FakeResponse { status: 404 } }
    if @changes_after == @ranges.size { @image = @image.upper_ascii() }
    error = if @errors.is_empty() { 200 } else { @errors.remove(0) }
    if request.route[0] == "HEAD" {
      if error != 200 { return FakeResponse { status: error } }
      if @head_status != 200 { return FakeResponse { status: @head_status } }
      return FakeResponse { headers: @version_headers(@head_headers), body: @image }
    }

    range = (request.header("range") else panic("it has no range")).trim_prefix("bytes=")
    @ranges.push(range)
    if error != 200 { return FakeResponse { status: error } }
    if @throttles_after is some(most) and @ranges.size > most {
      return FakeResponse { status: 429, headers: [("retry-after", "60")] }
    }

    bounds = bounds_of(range)
    if @refuses(bounds[0], bounds[1]) { return FakeResponse { status: @refusal } }

    // Only a probe may reach past the image's end.
    is_probe = @head_status != 200 and bounds[0] == 0
    end = if is_probe { min(bounds[1] + 1, @image.size) } else { bounds[1] + 1 }
    if @ignores_ranges {
      return FakeResponse {
        headers: @version_headers(@range_headers),
        body: @image[bounds[0]..end],
      }
    }

    if end == 0 {
      return FakeResponse { status: 416, headers: [("content-range", "bytes */0")] }
    }

    FakeResponse {
      status: 206,
      headers: @version_headers(@range_headers)
        + [("content-range", "bytes {bounds[0]}-{end - 1}/{@image.size}")],
      body: @image[bounds[0]..end],
      delay_ms: 20,
    }
  }
}
