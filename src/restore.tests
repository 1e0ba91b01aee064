// These tests restore from a scripted store on a simulated network. In every run, the store checks
// the rules about ranges, overlap, priority, refused sizes and its rate.
import client
import fake_net
import test_peers { Step, with_peers }
import ./version { KnownVersion, VersionKeeper }

with fake_net, Http = client.new_pool(quiet: true), KnownVersion = VersionKeeper { known: none }

// A request holds 16 clusters. The image has 401, and the last is short.
const shape = Shape { cluster_size: 10, max_request: 165 }
const image_size = 4003
const whole_image = ByteRange { start: 0, end: image_size }

// The simulated network delivers what's sent within this time.
const max_lag_ms = 15

fn image_bytes(start: Int, end: Int) -> List<u8> {
  List.filled_by(end - start, i => u8((start + i) % 251))
}

fn clusters(numbers: [Int]) -> List<ByteRange> {
  numbers.map(number => ByteRange { start: number * 10, end: min(number * 10 + 10, image_size) })
}

data Setup {
  rate: pacer.Rate = 5,
  limits: Limits = Limits { cache_size: 5000, connections: 4 },
  delays_ms: List<Int> = [20],  // how long each answer takes to begin, in rotation
  body_ms: Int = 0,             // how long its body takes after that
  connect_ms: Int = 0,          // how long a new connection takes
  refuses_head: Bool = false,
}

// A range request, as the store saw it.
data Seen {
  peer: Text,    // its connection
  sent_ms: Int,  // when it would have arrived, if it hadn't had to connect first
  at_ms: Int,
  ended_ms: Int?,  // when the store had dealt with it, or the program hung up
  range: ByteRange,
  is_served: Bool,  // whether it got a good answer
  status: Int?,
}

// A time during which the restore could do nothing without the byte at `offset`.
data Wait { offset: Int, from_ms: Int, until_ms: Int }

data Run { failure: Text?, waits: List<Wait>, seen: List<Seen> = [] }

fn range_in(request: Str) -> ByteRange? {
  (first, last) = (try request.cut_text("range: bytes=").1).cut('\r').0.cut('-')
  ByteRange { start: try first.to_int(), end: (try last?.to_int()) + 1 }
}

fn head_for(range: ByteRange) -> Text {
  "HTTP/1.1 206 Partial Content\r\ncontent-length: {range.size()}\r\n"
    + "content-range: bytes {range.start}-{range.end - 1}/{image_size}\r\n\r\n"
}

fn answer(range: ByteRange, after_ms: Int, body_ms: Int) -> List<Step> {
  body = image_bytes(range.start, range.end)
  if body_ms == 0 {
    return [Step { after_ms, action: :send(concat([head_for(range), body])) }]
  }

  [test_peers.send(after_ms, head_for(range)), Step { after_ms: body_ms, action: :send(body) }]
}

fn status_in(steps: [Step]) -> Int? {
  :send(bytes) = (try steps.first()).action else return none
  (try bytes.words().get(1)).to_int()
}

fn Seen.cluster_count(self) -> Int { @range.size().ceil_div(10) }

fn Seen.has_ended_by(self, at_ms: Int) -> Bool { @ended_ms is some(ended_ms) and ended_ms <= at_ms }

fn Seen.has(self, offset: Int) -> Bool { @range.start <= offset < @range.end }

// While the restore waits for a byte, nothing else is sent unless a request for that byte is under
// way. That request is either older than the wait, or reaches the store first.
fn check_priority(seen: [Seen], wait: Wait) {
  for index, other in seen {
    is_during_wait = wait.from_ms + max_lag_ms < other.sent_ms < wait.until_ms
    if other.has(wait.offset) or not is_during_wait { continue }
    expect any position, request in seen {
      request.has(wait.offset)
        and (request.sent_ms <= wait.from_ms + max_lag_ms or position < index)
        and not request.has_ended_by(other.sent_ms - 2 * max_lag_ms)
    }
  }
}

// A byte is only asked for again once its earlier request has ended. If that was served, the cache
// must also have overflowed.
fn check_overlap(seen: [Seen], cache_size: Int) {
  var fetched = Set<Int>()  // the offset of each cluster that's been served
  for index, later in seen {
    for earlier in seen[..index] {
      if earlier.range.start < later.range.end and later.range.start < earlier.range.end {
        expect earlier.has_ended_by(later.at_ms)
        expect not earlier.is_served or fetched.size > cache_size / 10
      }
    }

    if later.is_served {
      for at in later.range.start..later.range.end by 10 { fetched.add(at) }
    }
  }
}

// Once a refusal has reached the program, it sends no range of more than half that size.
fn check_sizes(seen: [Seen]) {
  for refused in seen {
    if refused.status is not some(400 | 413 | 416) or refused.cluster_count() == 1 { continue }
    for later in seen {
      if refused.has_ended_by(later.sent_ms - 2 * max_lag_ms) {
        expect 2 * later.cluster_count() <= refused.cluster_count()
      }
    }
  }
}

// Restores `order`, and checks that just those bytes are written, in that order.
fn read_in_order(setup: Setup, order: [ByteRange]) -> Run {
  start = Clock.monotonic()
  var asked = 0, written = List<(Int, u8)>(), waits = List<Wait>()
  var source = open(store.at("http://store:80/disk.img"), setup.rate, shape.cluster_size) catch e {
    return Run { failure: if e is Failure(failure) { copy failure.message } else { "{e}" }, waits }
  }

  var from_ms = (Clock.monotonic() - start).ms()
  _ = source.restore(
    shape,
    setup.limits,
    () => {
      asked += 1
      order.get(asked - 1)
    },
    (at, bytes) => {
      for i, byte in bytes { written.push((at + i, byte)) }
      until_ms = (Clock.monotonic() - start).ms()
      if until_ms > from_ms { waits.push(Wait { offset: at, from_ms, until_ms }) }
      from_ms = until_ms
    },
  ) catch Failure(failure) {
    return Run { failure: failure.message, waits }
  }

  expect written == order.flat_map(
    range => List.filled_by(range.size(), i => (range.start + i, u8((range.start + i) % 251)))
  )
  Run { failure: none, waits }
}

// `trouble` may give the steps that take the place of a good answer, given the earlier requests.
fn restore_with(
  setup: Setup,
  order: [ByteRange],
  trouble: fn(ByteRange, [Seen]) -> List<Step>?,
) -> Run {
  var seen = List<Seen>(), arrivals = List<Int>(), used_peers = Set<Text>()
  outcome = with_peers(
    1h,
    [test_peers.Server { port: 80, dials: [:delay(setup.connect_ms)] }],
    [],
    (event, received) => {
      if event.kind is :ended | :reset {
        for edit request in seen {
          if request.peer == event.peer and request.ended_ms is none {
            request.ended_ms = event.at_ms - max_lag_ms
          }
        }
      }

      request = test_peers.read_http_message(edit received) else return []
      connect_ms = if used_peers.has(event.peer) { 0 } else { setup.connect_ms }
      used_peers.add(event.peer)
      arrivals.push(event.at_ms)
      expect arrivals.count(at_ms => event.at_ms - at_ms <= 1000) <= setup.rate

      range = range_in(request) else {
        expect arrivals.size == 1
        status = if setup.refuses_head { 403 } else { 200 }
        return [test_peers.send(20, "HTTP/1.1 {status} X\r\ncontent-length: {image_size}\r\n\r\n")]
      }

      expect range.start % 10 == 0 and (range.end % 10 == 0 or range.end == image_size)
      expect range.end <= image_size and range.size() <= 165

      mishap = trouble(range, seen)
      delay_ms = setup.delays_ms[seen.size % setup.delays_ms.size]
      steps = mishap else answer(range, delay_ms, setup.body_ms)
      seen.push(Seen {
        peer: event.peer,
        sent_ms: event.at_ms - connect_ms,
        at_ms: event.at_ms,
        ended_ms: test_peers.due_times(event.at_ms, steps).last(),
        range,
        is_served: mishap is none,
        status: status_in(steps),
      })

      steps
    },
    () => read_in_order(setup, order),
  )

  run = outcome.result else panic("the restore never ended")
  check_overlap(seen, setup.limits.cache_size)
  check_sizes(seen)
  for wait in run.waits { check_priority(seen, wait) }
  Run { ..run, seen }
}

fn restore_well(setup: Setup, order: [ByteRange]) -> List<Seen> {
  run = restore_with(setup, order, (_, _) => none)
  expect run.failure is none
  run.seen
}

fn has_overlap(seen: [Seen]) -> Bool {
  ranges = seen.map(request => request.range).sorted_by(range => range.start)
  any i in 1..ranges.size { ranges[i - 1].end > ranges[i].start }
}

test "a whole image takes few requests, and no byte is fetched twice" {
  seen = restore_well(Setup { rate: each(1, 2, 5, 1000), refuses_head: each(false, true) }, [
    whole_image,
  ])
  expect not has_overlap(seen)
  expect seen.size <= 30  // At least 26 are needed.
}

test "interleaved and strided reads are merged" {
  interleaved = List.filled_by(400, i => i / 2 + i % 2 * 200)
  strided = List.filled_by(130, i => i * 3)
  seen = restore_well(Setup {}, clusters(if each(true, false) { interleaved } else { strided }))
  expect not has_overlap(seen)
  expect seen.size <= 36
}

test "scattered reads fetch only what they need" {
  order = clusters([300, 7, 150, 400, 90, 220])
  expect restore_well(Setup {}, order).map(request => request.range) == order
}

test "a miss reaches the store before the guesses that were waiting" {
  // The run from 0 to 21 leaves a window of over 60 clusters to fetch, at three requests a second.
  order = clusters(List.filled_by(22, i => i) + [390, 350, 310, 270])
  seen = restore_well(Setup { rate: 3 }, order)
  jump = seen.find_where(request => request.range.start == 3900) else panic("it wasn't fetched")
  expect seen[..jump].all(request => request.range.end < 700)
  expect seen[jump..].map(request => request.range.start) == [3900, 3500, 3100, 2700]
}

test "a cache of one cluster is enough" {
  setup = Setup { rate: 1000, limits: Limits { cache_size: 10, connections: 4 } }
  expect restore_well(setup, [ByteRange { start: 5, end: 95 }]).size == 10
}

type Start = Int where 0 <= it < image_size
type Length = Int where 1 <= it <= 400
type Reads = List<(Start, Length)> where it.size <= 8
type Few = Int where 1 <= it <= 5
type CacheSize = Int where 10 <= it <= 2000
type Delay = Int where 0 <= it <= 1500

fn ranges_of(reads: Reads) -> List<ByteRange> {
  reads.map(((start, length)) => ByteRange { start, end: min(start + length, image_size) })
}

test "any order is restored within the store's rules" (
  reads: Reads,
  rate: Few,
  connections: Few,
  cache_size: CacheSize,
  delays: [Delay; 3],
  refuses_head: Bool,
) {
  setup = Setup {
    rate,
    refuses_head,
    limits: Limits { cache_size, connections },
    delays_ms: delays.map(delay => Int(delay)),
  }

  _ = restore_well(setup, ranges_of(reads))
}

test "a refused miss ends the restore" {
  run = restore_with(Setup {}, [whole_image], (_, _) => test_peers.response_steps(20, 403, ""))
  expect run.failure == "the store answered with status 403" and run.seen.size == 1
}

test "nothing is sent for as long as a throttling store asks" {
  throttle =
    test_peers.send(0, "HTTP/1.1 429 Too Many\r\nretry-after: 5\r\ncontent-length: 0\r\n\r\n")
  at = each(0, 1, 7, 12)
  run = restore_with(Setup {}, [whole_image], (_, seen) => if seen.size == at {
    [throttle]
  } else {
    none
  })

  expect run.failure is none

  // Requests that were sent before the refusal came back may still arrive.
  expect not run.seen.any(request => max_lag_ms < request.at_ms - run.seen[at].at_ms < 5000)
}

test "a miss that keeps failing is tried ten times" {
  run = restore_with(Setup {}, [whole_image], (_, _) => test_peers.response_steps(20, 500, ""))
  expect run.failure == "the store answered with status 500" and run.seen.size == 10
}

test "each miss has its own ten attempts" {
  order = clusters([300, 7, 150])
  run = restore_with(Setup {}, order, (_, seen) => {
    if seen.size % 10 < 9 { test_peers.response_steps(20, 500, "") } else { none }
  })

  expect run.failure is none and run.seen.size == 30
}

test "the HEAD request is tried ten times, with waits that double, and within the rate" {
  rate = each(1, 5)
  var arrivals = List<Int>()
  outcome = with_peers(
    1h,
    [test_peers.Server { port: 80 }],
    [],
    (event, received) => {
      _ = test_peers.read_http_message(edit received) else return []
      arrivals.push(event.at_ms)
      test_peers.response_steps(0, 500, "")
    },
    () => read_in_order(Setup { rate }, [whole_image]),
  )

  expect outcome.result is some(run) and run.failure is not none
  expect arrivals.size == 10
  for index, backoff_ms in [250, 500, 1000, 2000, 4000, 8000, 16_000, 30_000, 30_000] {
    wait_ms = if rate == 1 { max(backoff_ms, 1010) } else { backoff_ms }
    expect wait_ms <= arrivals[index + 1] - arrivals[index] <= wait_ms + 2 * max_lag_ms
  }
}

test "a probe is retried just as a miss is" {
  (rate, status) = (each(1, 5), each(403, 416, 429, 500, 501))
  [miss, probe] = [false, true].map(
    refuses_head => restore_with(
      Setup { rate, refuses_head },
      [whole_image],
      (_, _) => test_peers.response_steps(20, status, ""),
    )
  ) else panic("there are two runs")

  expect probe.failure == "the store answered with status {status}"
  expect probe.seen.size == if status is 429 | 500 { 10 } else { 1 }
  expect probe.seen.map(request => request.range) == miss.seen.map(request => request.range)
  for i in 1..probe.seen.size {
    wait_ms = miss.seen[i].at_ms - miss.seen[i - 1].at_ms
    expect (probe.seen[i].at_ms - probe.seen[i - 1].at_ms - wait_ms).abs() <= 2 * max_lag_ms
  }
}

test "an unreadable cluster that was only guessed doesn't fail the restore" {
  run = restore_with(Setup { rate: each(1, 5) }, [ByteRange { start: 0, end: 300 }], (range, _) => {
    if range.start <= 300 < range.end { test_peers.response_steps(20, 500, "") } else { none }
  })

  expect run.failure is none and run.seen.any(request => request.range.end > 300)
}

test "a refused or unavailable cluster that only goes along with a miss doesn't fail the restore" {
  status = each(403, 404, 503)
  run = restore_with(Setup {}, clusters([0, 1, 2]), (range, _) => {
    if range.start <= 30 < range.end { test_peers.response_steps(20, status, "") } else { none }
  })

  expect run.failure is none
    and run.seen.any(request => request.range.start < 30 < request.range.end)
}

type Mishap = fine | error | throttle | hang_up | silence | short_body
type Mishaps = List<Mishap> where it.size <= 9

fn Mishap.steps(self, range: ByteRange) -> List<Step>? {
  match self {
    :fine => none
    :error => test_peers.response_steps(20, 500, "")
    :throttle => test_peers.response_steps(20, 429, "")
    :hang_up => [Step { action: :reset }]
    :silence => []
    :short_body => [test_peers.send(20, head_for(range)), Step { action: :close }]
  }
}

test "a restore outlasts any nine mishaps, within the store's rules" (
  mishaps: Mishaps,
  from: Few,
  rate: Few,
) {
  setup = Setup { rate, refuses_head: each(false, true) }
  run = restore_with(setup, [ByteRange { start: 0, end: 1500 }], (range, seen) => {
    (try mishaps.get(seen.size - (from - 1))).steps(range)
  })

  expect run.failure is none
}

// The opening run fills the readahead window, so that the later reads meet guesses that are
// waiting, under way and cached.
fn after_a_run(reads: Reads) -> List<ByteRange> {
  [ByteRange { start: 0, end: 400 }] + ranges_of(reads)
}

test "the rules hold when jumps, slow answers and mishaps all come together" (
  reads: Reads,
  mishaps: Mishaps,
  spacing: Few,
  rate: Few,
  connections: Few,
  delays: [Delay; 3],
  body_ms: Delay,
  connect_ms: Delay,
) {
  setup = Setup {
    rate: rate + 1,
    limits: Limits { cache_size: each(600, 5000), connections: connections + 1 },
    delays_ms: delays.map(delay => Int(delay)),
    body_ms,
    connect_ms,
  }

  run = restore_with(setup, after_a_run(reads), (range, seen) => {
    if seen.size % spacing != 0 { return none }
    (try mishaps.get(seen.size / spacing - 1)).steps(range)
  })

  expect run.failure is none
}

type ClusterCount = Int where 1 <= it <= 15

test "whatever size the store accepts, the restore soon keeps to it, within the store's rules" (
  accepted: ClusterCount,
  reads: Reads,
  rate: Few,
  connections: Few,
  delays: [Delay; 3],
) {
  status = each(400, 413, 416)
  setup = Setup {
    rate,
    limits: Limits { cache_size: 5000, connections },
    delays_ms: delays.map(delay => Int(delay)),
  }

  run = restore_with(setup, after_a_run(reads), (range, seen) => {
    if range.size() <= accepted * 10 { return none }
    test_peers.response_steps(setup.delays_ms[seen.size % 3], status, "")
  })

  // 16 clusters can be halved four times, and each time every connection may have a range refused.
  expect run.failure is none
  expect run.seen.count(request => not request.is_served) <= 4 * connections
}

// A run of clusters that's read, and a cluster near its end that the store won't serve.
data RunWithHole { first: RunStart, steps: Few, hole_from_last: HoleOffset }
type RunStart = Int where 0 <= it < 300
type HoleOffset = Int where -1 <= it <= 12
type RunsWithHoles = List<RunWithHole> where 1 <= it.size <= 3

test "a restore fails just when it asks for a cluster that the store won't serve" (
  runs: RunsWithHoles,
  rate: Few,
  connections: Few,
) {
  status = each(403, 416, 429, 500, 503)
  asked = runs.flat_map(run => List.filled_by(run.steps + 1, i => run.first + i))
  holes = runs.map(run => run.first + run.steps + run.hole_from_last)
  setup = Setup { rate, limits: Limits { cache_size: 5000, connections } }
  run = restore_with(setup, clusters(asked), (range, _) => {
    has_hole = holes.any(hole => range.start <= hole * 10 < range.end)
    if has_hole { test_peers.response_steps(20, status, "") } else { none }
  })

  expect (run.failure is not none) == holes.any(hole => asked.has(hole))
}

test "with turns to spare, a miss is sent at once, however slow the guesses are" (
  reads: Reads,
  connections: Few,
  delays: [Delay; 3],
  body_ms: Delay,
) {
  setup = Setup {
    rate: 1000,
    limits: Limits { cache_size: each(600, 5000), connections },
    delays_ms: delays.map(delay => Int(delay)),
    body_ms,
  }

  run = restore_with(setup, after_a_run(reads), (_, _) => none)
  expect run.failure is none
  for wait in run.waits {
    expect any request in run.seen {
      request.has(wait.offset)
        and request.sent_ms <= wait.from_ms + max_lag_ms
        and not request.has_ended_by(wait.until_ms - max_lag_ms)
    }
  }
}
