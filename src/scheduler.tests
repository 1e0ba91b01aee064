import ./layout { Shape }

// A cluster has 2 bytes, and a request holds 4 clusters. The image's last cluster is short.
const small_layout = Layout { shape: Shape { cluster_size: 2, max_request: 9 }, image_size: 199 }

const server_error = Failure { message: "500", remedy: :retry }

// A scheduler and its clock. Each byte of the image is its own offset.
type Bench { scheduler: Scheduler, now: MonotonicTime }

fn bench(rate: pacer.Rate = 100, cache_size: Size = 128, connections: Count = 4) -> Bench {
  limits = Limits { cache_size, connections }
  Bench { scheduler: Scheduler.new(small_layout, limits, Pacer.new(rate)), now: Clock.monotonic() }
}

fn bytes_between(start: Int, end: Int) -> List<u8> {
  List.filled_by(end - start, i => u8(start + i))
}

fn Bench.try_send(edit self) -> Request? {
  if @scheduler.next(@now) is :send(request) { request } else { none }
}

fn Bench.send(edit self) -> Request { @try_send() else panic("nothing was sent") }

fn Bench.serve(edit self, request: Request) {
  body = Frozen.of(bytes_between(request.range.start, request.range.end))
  @scheduler.note_success(request, body, @now)
}

fn Bench.received(edit self) -> List<u8>? {
  if @scheduler.collect() is some(:ok(bytes)) { bytes.value } else { none }
}

// Reads each cluster, and sends only the misses, so that guesses queue up.
fn Bench.read(edit self, clusters: [Size]) {
  for cluster in clusters {
    @scheduler.ask(cluster)
    if @received() is none {
      @serve(@send())
      expect @received() is not none
    }
  }
}

fn summary(request: Request) -> Text { "{request.kind} {request.span.first}..{request.span.end}" }

test "a miss is fetched once, and then comes from the cache" {
  var run = bench()
  run.scheduler.ask(99)
  expect run.received() is none
  request = run.send()
  expect request.range == ByteRange { start: 198, end: 199 }
  expect run.try_send() is none

  run.serve(request)
  expect run.received() == [198]
  run.scheduler.ask(99)
  expect run.received() == [198] and run.try_send() is none
}

test "the cluster that was used longest ago is evicted" {
  var run = bench(cache_size: 4)
  run.read([50, 30, 50, 10, 50])
  expect run.scheduler.totals().demand == 3
  run.read([30])
  expect run.scheduler.totals().demand == 4
}

test "a probe counts as on demand, and its cluster is only asked for again once it's evicted" {
  var run = bench(cache_size: 4)
  run.scheduler.note_probe(Probe { attempts: 3, first_cluster: Frozen.of(bytes_between(0, 2)) })
  run.scheduler.ask(0)
  expect run.received() == [0, 1] and run.try_send() is none
  expect run.scheduler.totals() == Totals { demand: 3 }

  run.read([50, 30])
  run.scheduler.ask(0)
  expect summary(run.send()) == "demand 0..1"
}

test "a miss overtakes guesses that were waiting for their turn" {
  var run = bench(rate: 3)
  run.read([0, 1, 2, 3])
  expect run.try_send() is none

  run.scheduler.ask(70)
  run.now += 2s
  miss = run.send()
  expect summary(miss) == "demand 70..71"
  expect run.try_send() is none

  run.scheduler.note_answer(miss, run.now)
  expect summary(run.send()) == "speculative 5..9"
}

test "a miss on a queued guess is sent as a miss, and takes the window along" {
  var run = bench()
  run.read([0, 1, 2, 3, 4])
  run.scheduler.ask(5)
  expect summary(run.send()) == "demand 5..9"
}

test "guesses leave a connection and a turn for a miss" {
  var run = if each(true, false) { bench(connections: 2) } else { bench(rate: 4) }
  run.read([0, 1, 2, 3, 4])
  expect summary(run.send()) == "speculative 5..9"
  expect run.try_send() is none
  run.scheduler.ask(70)
  expect summary(run.send()) == "demand 70..71"
}

test "a cluster that's on its way is waited for, and becomes a miss if that guess fails" {
  var run = bench(connections: 2)
  run.read([0, 1, 2, 3, 4])
  guess = run.send()
  run.scheduler.ask(5)
  expect run.try_send() is none

  _ = run.scheduler.note_failure(guess, server_error, run.now)
  expect run.scheduler.collect() is none
  expect summary(run.send()) == "demand 5..9"
}

test "no guess goes while a miss waits to be retried" {
  var run = bench()
  run.read([0, 1, 2, 3, 4])
  run.scheduler.ask(5)
  expect run.scheduler.note_failure(run.send(), server_error, run.now).pause == 250ms
  expect run.scheduler.next(run.now) == :wait(250ms)

  run.now += 250ms
  expect summary(run.send()) == "demand 5..6"
}

test "a throttled miss keeps its guesses for three attempts, and has ten in all" {
  var run = bench(), sent = List<Text>()
  run.read([0, 1, 2, 3, 4])
  run.scheduler.ask(5)
  while run.scheduler.collect() is none {
    miss = run.send()
    sent.push(summary(miss))
    throttled = Failure { message: "503", remedy: :retry_after(1s) }
    run.now += run.scheduler.note_failure(miss, throttled, run.now).pause else 0s
  }

  expect sent == List<Text>.filled(3, "demand 5..9") + List<Text>.filled(7, "demand 5..6")
}

test "a throttled guess pauses misses too" {
  var run = bench()
  run.read([0, 1, 2, 3, 4])
  _ = run.scheduler.note_failure(
    run.send(),
    Failure { message: "429", remedy: :retry_after(3s) },
    run.now,
  )
  run.scheduler.ask(70)
  expect run.scheduler.next(run.now) == :wait(3s)
}

fn refusal(status: u16) -> Failure {
  Failure { message: "{status}", remedy: :give_up, cause: :status(status) }
}

test "each refusal halves the size of the range that was refused, down to one cluster" {
  var run = bench()
  run.read([0, 1, 2, 3, 4])
  for (expected, lowered) in [("speculative 5..9", 4), ("speculative 9..11", 2)] {
    guess = run.send()
    expect summary(guess) == expected
    expect run.scheduler.note_failure(guess, refusal(413), run.now)
      == Setback { pause: none, max_request: lowered }
  }

  single = run.send()
  expect summary(single) == "speculative 11..12"
  expect run.scheduler.note_failure(single, refusal(413), run.now).max_request is none
}

test "ranges that were under way together lower the size once" {
  var run = bench()
  run.read([0, 1, 2, 3, 4])
  guesses = [run.send(), run.send()]
  expect guesses.map(guess => run.scheduler.note_failure(guess, refusal(400), run.now).max_request)
    == [4, none]
}

test "a miss that's too large is tried alone, and ends the restore if that's refused too" {
  var run = bench()
  run.read([0, 1, 2, 3, 4])
  run.scheduler.ask(5)
  expect run.scheduler.note_failure(run.send(), refusal(416), run.now)
    == Setback { pause: 250ms, max_request: 4 }

  run.now += 250ms
  alone = run.send()
  expect summary(alone) == "demand 5..6"
  expect run.scheduler.note_failure(alone, refusal(416), run.now)
    == Setback { pause: none, max_request: none }
  expect run.scheduler.collect() == :failed(refusal(416))
}

type Step = Int where -3 <= it <= 6
type Cluster = Int where 0 <= it < 100
type Few = Int where 1 <= it <= 4
type CacheSize = Int where 2 <= it <= 80
type Event = step(Step) | jump(Cluster) | send | answer(u8) | serve(u8) | lose(u8) | pass(Few)

test "in any order of events, reads are right and requests keep the rules" (
  events: List<Event>,
  rate: Few,
  connections: Few,
  cache_size: CacheSize,
) {
  var run = bench(rate, cache_size, connections)
  var position = 0, is_waiting = false, flying = List<Request>()
  for event in events {
    match event {
      :step(by) => if not is_waiting { position = (position + by).floor_mod(100) }
      :jump(to) => if not is_waiting { position = to }
      :send => while run.try_send() is some(request) {
        expect flying.all(
          other => other.range.end <= request.range.start or request.range.end <= other.range.start
        )
        expect run.scheduler.cache.entries.all(entry => not request.span.has(entry.key))
        is_missing = is_waiting and not flying.any(other => other.span.has(position))
        expect (request.kind is :demand) == is_missing
        flying.push(request)
        expect flying.size <= connections
      }
      :answer(pick) => if flying.size > 0 {
        run.scheduler.note_answer(flying[Int(pick) % flying.size], run.now)
      }
      :serve(pick) => if flying.size > 0 { run.serve(flying.remove(Int(pick) % flying.size)) }
      :lose(pick) => if flying.size > 0 {
        _ = run.scheduler.note_failure(
          flying.remove(Int(pick) % flying.size),
          server_error,
          run.now,
        )
      }
      :pass(time) => run.now += 400ms * time
    }

    if event is :step(_) | :jump(_) and not is_waiting {
      run.scheduler.ask(position)
      is_waiting = true
    }

    if run.scheduler.collect() is some(fetched) {
      is_waiting = false
      if fetched is :ok(bytes) {
        expect bytes.value == bytes_between(position * 2, min(position * 2 + 2, 199))
      }
    }

    expect run.scheduler.cache.entries.sum(entry => entry.value.value.size) <= cache_size
  }
}

// A request holds up to 1,024 clusters, so that a cost for each of them would show.
const wide_layout = Layout { shape: Shape { cluster_size: 1, max_request: 1024 }, image_size: 4096 }

// Runs of reads that take turns, and share the image between them.
data Reading { runs: Few, stride: Few, connections: Few }

// A strided run's guesses can spill into the gaps of the next run. How often they do depends on the
// order of events, even with a healthy store, so those requests aren't counted.
fn Reading.needs(self, span: Span) -> Bool {
  any cluster in span.first..span.end { cluster % (4096 / @runs) % @stride == 0 }
}

// Reads all but `skipped`, and returns how many requests that took. `trouble` is given each
// request's span, and how many went before it.
fn Reading.cost(self, skipped: Int?, trouble: fn(Span, Int) -> Failure?) -> Int {
  limits = Limits { cache_size: 32768, connections: @connections }
  var scheduler = Scheduler.new(wide_layout, limits, Pacer.new(20))
  var now = Clock.monotonic(), sent = 0
  length = 4096 / @runs
  for step in 0..length by @stride {
    for run in 0..@runs {
      cluster = run * length + step
      if cluster == skipped { continue }

      scheduler.ask(cluster)
      loop {
        match scheduler.next(now) {
          :send(request) => {
            if trouble(request.span, sent) is some(failure) {
              _ = scheduler.note_failure(request, failure, now)
              sent += 1
            } else {
              scheduler.note_success(
                request,
                Frozen.of(List.filled(request.range.size(), u8(0))),
                now,
              )
              if @needs(request.span) { sent += 1 }
            }
          }
          :wait(delay) => {
            if scheduler.collect() is some(fetched) {
              expect fetched is :ok(_)
              break
            }

            now += delay
          }
        }
      }
    }
  }

  sent
}

type WideCluster = Int where 0 <= it < 4096

const unavailable = Failure { message: "503", remedy: :retry_after(1s), cause: :status(503) }

test "wherever a bad cluster is, and however it fails, it costs a few dozen requests" (
  reading: Reading,
  bad: WideCluster,
) {
  // A throttled miss is tried three times before it goes alone.
  (failure, most) = each((server_error, 36), (refusal(404), 36), (unavailable, 60))
  cost = reading.cost(bad, (span, _) => if span.has(bad) { failure } else { none })
  expect cost <= reading.cost(bad, (_, _) => none) + most
}

type Spell = Int where 1 <= it <= 8

test "a spell of failures that passes costs little more than the requests that failed" (
  reading: Reading,
  start: Spell,
  length: Spell,
) {
  failure = each(server_error, unavailable)
  cost =
    reading.cost(none, (_, sent) => if start <= sent < start + length { failure } else { none })
  expect cost <= reading.cost(none, (_, _) => none) + length + 4
}
