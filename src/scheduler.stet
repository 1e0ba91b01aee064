// Decides which request goes to the store next, and keeps the clusters that come back. It uses no
// ports: it's told what has happened and when, and the restore module does the waiting and sending.
import lru { Lru }
import ./layout { ByteCount, ByteRange, Layout, Span }
import ./merging
import ./pacer { Pacer }
import ./readahead { Readahead }
import ./retries
import ./store { Failure }
import ./suspects { Suspects }

pub type Count = Size where it >= 1

pub data Limits { cache_size: Size, connections: Count }

pub type Kind = demand | speculative
pub data Request { kind: Kind, span: Span, range: ByteRange }
pub type Next = send(Request) | wait(Duration)

// The bytes of a cluster, or of an answer. They're shared, so handing them on copies nothing.
pub type Contents = Frozen<List<u8>>
pub type Fetched = ok(Contents) | failed(Failure)

// What a failure has changed: how long all requests are now paused, and the maximum request size if
// that's been lowered.
pub data Setback { pause: Duration?, max_request: ByteCount? }

// A request that's under way.
type Flight { request: Request, is_answered: Bool = false }

// What the store sent for a range.
data Answer { range: ByteRange, body: Contents } where body.value.size == range.size()

// The restore asks for one cluster at a time. Its bytes wait here and not just in the cache, where
// other arrivals could evict them before the restore has run.
type Need = nothing | missing(Size) | settled(Fetched)

// How the fetching of the needed cluster has gone. After an error it's asked for alone, in case the
// fault is in a cluster that was merged with it.
type Attempts { failed: Size = 0, goes_alone: Bool = false }

// A throttled miss keeps its guesses, since requests are scarce just then. But a store also answers
// 503 for a cluster that it can't reach, so after this many attempts the miss goes alone.
const max_merged_attempts = 3

pub data Totals { demand: Size = 0, speculative: Size = 0 }

// What a probe has left: its number of attempts, and the first cluster unless the image is empty.
pub data Probe { attempts: Size, first_cluster: Contents }

pub type Scheduler {
  layout: Layout,
  limits: Limits,
  pacer: Pacer,
  readahead: Readahead,
  cache: Lru<Int, Contents>,
  flights: List<Flight> = [],
  need: Need = :nothing,
  attempts: Attempts = Attempts {},
  suspects: Suspects = Suspects.new(),
  sent: Totals = Totals {},
  asked: ProofOnly<Size> = proof_only(0),  // the cluster that the restore asked for last
  answers: ProofOnly<List<Answer>> = proof_only([]),
}
  claim every method {
    @layout.image_size == old @layout.image_size
      and @layout.shape.cluster_size == old @layout.shape.cluster_size
      and @limits == old @limits
      and @pacer.rate == old @pacer.rate
  }
  // Only a failure can change the maximum request size, which never goes up.
  claim every method { @layout.shape.max_request <= old @layout.shape.max_request }
  claim every method except [note_failure, lower_max_request] { @layout == old @layout }
  claim @readahead.layout == @layout
  claim every flight in @flights {
    @layout.is_range_of(flight.request.span, flight.request.range)
  }
  // No two requests that are under way share a byte.
  claim every j in 0..@flights.size {
    every i in 0..j {
      are_apart(@flights[i].request.range, @flights[j].request.range)
    }
  }
  // The pacer counts every request that's under way and has no answer yet.
  claim @pacer.unanswered == @flights.count(flight => not flight.is_answered)
  // A miss that's under way is the one that the restore is waiting for.
  claim every flight in @flights {
    flight.request.kind is :speculative or @need == :missing(flight.request.span.first)
  }
  // Guesses never have all of the connections, or keep all of the turns waiting for an answer.
  claim @flights.size <= @limits.connections
  claim @flights.count(flight => flight.request.kind is :speculative) < @limits.connections
  claim @flights.count(flight => flight.request.kind is :speculative and not flight.is_answered)
    < @pacer.rate
  // Only a failure can pause the requests.
  claim every method except [note_failure] { @pacer.paused_until == old @pacer.paused_until }
  // The bytes that are kept for a cluster come from that cluster's place in an answer.
  claim every entry in @cache.entries { @was_sent(entry.key, entry.value) }
  claim if @need is :settled(:ok(bytes)) { @was_sent(@asked, bytes) }
  claim if @need is :missing(cluster) { cluster == @asked }
  claim every method except [ask] { @asked == old @asked }
  claim every method except [note_probe, note_success] { @answers == old @answers }
  // Whatever is in the cache can be found there.
  claim lru.is_well_formed(@cache) and every entry in @cache.entries { lru.never_expires(entry) }
  claim if @need is :missing(cluster) { not @is_cached(cluster) }
  // The cache stays within its size.
  claim lru.is_within_limits(@cache)
  claim @cache.max_entries * @layout.shape.cluster_size <= @limits.cache_size
  claim every entry in @cache.entries { entry.value.value.size <= @layout.shape.cluster_size }

// Whether the restore is waiting for `cluster`, and no request for it is under way.
spec fn Scheduler.is_missing(self, cluster: Int) -> Bool {
  @need is :missing(needed) and needed == cluster and every flight in @flights {
    cluster < flight.request.span.first or cluster >= flight.request.span.end
  }
}

spec fn Scheduler.has_unsent_miss(self) -> Bool {
  @need is :missing(cluster) and @is_missing(cluster)
}

spec fn are_apart(a: ByteRange, b: ByteRange) -> Bool { a.end <= b.start or b.end <= a.start }

spec fn Scheduler.is_cached(self, cluster: Int) -> Bool {
  any entry in @cache.entries { entry.key == cluster }
}

// Whether `bytes` are just what `answer` has for the whole of `cluster`.
spec fn Answer.gives(self, layout: Layout, cluster: Int, bytes: Contents) -> Bool {
  start = cluster * layout.shape.cluster_size
  end = min(start + layout.shape.cluster_size, layout.image_size)
  @range.start <= start < end <= @range.end
    and bytes.value == @body.value[start - @range.start..end - @range.start]
}

spec fn Scheduler.was_sent(self, cluster: Int, bytes: Contents) -> Bool {
  any answer in @answers { answer.gives(@layout, cluster, bytes) }
}

spec fn others(flights: [Flight], request: Request) -> [Flight] {
  flights.filter(flight => flight.request != request)
}

// The times of the answers so far, once `request` has its answer. Only its first one counts.
spec fn Scheduler.answer_times_with(self, request: Request, now: MonotonicTime) -> [MonotonicTime] {
  if @flights.has(Flight { request }) { @pacer.answer_times + [now] } else { @pacer.answer_times }
}

pub fn Scheduler.new(layout: Layout, limits: Limits, take pacer: Pacer) -> Scheduler {
  require limits.cache_size >= layout.shape.cluster_size
  proved require pacer.unanswered == 0
  claim result.layout == layout and result.limits == limits and identical(result.pacer, old pacer)
  claim result.flights.is_empty() and result.need is :nothing and result.answers.is_empty()

  capacity = limits.cache_size / layout.shape.cluster_size

  // Between a guess's arrival and its use, about two windows' worth of clusters become more recent
  // than it. So with a quarter of the cache, guesses aren't evicted before they're read.
  readahead = Readahead.new(layout, budget: capacity / 4)
  Scheduler { layout, limits, pacer, readahead, cache: Lru.new(capacity, limits.cache_size) }
}

// Counts a probe as a miss, and keeps its cluster so that it isn't asked for again.
pub fn Scheduler.note_probe(edit self, take probe: Probe) {
  require @need is :nothing
  require probe.first_cluster.value.size == min(@layout.shape.cluster_size, @layout.image_size)
  claim @sent == Totals { ..old @sent, demand: old @sent.demand + probe.attempts }
  claim @flights == old @flights and identical(@pacer, old @pacer) and @need is :nothing
  claim if @layout.image_size == 0 {
    @answers == old @answers
  } else {
    range = ByteRange { start: 0, end: probe.first_cluster.value.size }
    @answers == old @answers + [Answer { range, body: probe.first_cluster }]
  }

  @sent.demand += probe.attempts
  if @layout.image_size == 0 { return }

  range = @layout.bytes_of(Span { first: 0, end: 1 })
  @answers = proof_only(@answers + [Answer { range, body: probe.first_cluster }])
  _ = @cache.put(0, probe.first_cluster, weight: range.size())
}

pub fn Scheduler.totals(self) -> Totals { @sent }

// Says which cluster the restore needs now. `collect` returns it once it's here.
pub fn Scheduler.ask(edit self, cluster: Size) {
  require cluster < @layout.cluster_count()
  require @need is not :missing(_)
  claim @asked == cluster
  claim if (old self).is_cached(cluster) {
    @need is :settled(:ok(_))
  } else {
    @need == :missing(cluster)
  }

  claim @flights == old @flights and identical(@pacer, old @pacer)

  @readahead.note_read(cluster)
  @asked = proof_only(cluster)
  @attempts = Attempts {}
  @need = if @cache.get(cluster) is some(bytes) { :settled(:ok(bytes)) } else { :missing(cluster) }
}

pub fn Scheduler.collect(edit self) -> Fetched? {
  // The restore gets the bytes that the store sent for the cluster that it asked for.
  claim if result is some(:ok(bytes)) { @was_sent(@asked, bytes) }

  claim if old @need is :settled(fetched) {
    result == fetched and @need is :nothing
  } else {
    result is none and @need == old @need
  }

  claim @flights == old @flights and identical(@pacer, old @pacer)

  :settled(fetched) = copy @need else return none
  @need = :nothing
  fetched
}

fn is_in_flight(flights: [Flight], cluster: Int) -> Bool {
  flights.any(flight => flight.request.span.has(cluster))
}

fn is_held(cache: Lru<Int, Contents>, flights: [Flight], cluster: Int) -> Bool {
  is_in_flight(flights, cluster) or cache.peek_index(cluster) is not none
}

// Returns a request to send straight away, or how long to wait if nothing else happens first.
// Windows are only merged now, so that each request takes in all that has queued up.
pub fn Scheduler.next(edit self, now: MonotonicTime) -> Next {
  // The range is aligned and isn't too large, and it shares no byte with one that's under way.
  claim if result is :send(request) { @layout.allows(request.range) }
  claim if result is :send(request) { request.span.size() <= @layout.shape.max_clusters() }
  claim if result is :send(request) {
    every flight in old @flights { are_apart(flight.request.range, request.range) }
  }

  // It asks for no cluster that's in the cache.
  claim if result is :send(request) {
    every entry in @cache.entries { not request.span.has(entry.key) }
  }

  claim identical(@cache, old @cache)

  // While there's a miss, nothing else is sent, and no guess is until the miss has been answered.
  claim if result is :send(request)
      and old @need is :missing(cluster)
      and (old self).is_missing(cluster) {
    request.kind is :demand and request.span.first == cluster
  }

  claim if result is :send(request) and request.kind is :speculative {
    every flight in old @flights { flight.request.kind is :speculative or flight.is_answered }
  }

  // A miss never waits for a connection. It goes if a turn is free, and otherwise is tried again
  // within a second or so, or when the pause ends.
  claim if (old self).has_unsent_miss() and (old @pacer).has_free_turn(now) { result is :send(_) }
  claim if (old self).has_unsent_miss() and @pacer.is_clock_steady(now) and result is :wait(delay) {
    delay <= max(@pacer.paused_until - now, 1010ms)
  }

  // Each request is recorded as under way, and has a turn from the pacer.
  claim @flights
    == if result is :send(request) { old @flights + [Flight { request }] } else { old @flights }
  claim if result is :send(_) { @pacer.is_within_rate(now) and now >= @pacer.paused_until }
  claim @need == old @need and @pacer.answer_times == old @pacer.answer_times

  (kind, first) = @choose() else return :wait(forever)

  // A guess leaves a connection and a turn free, for a miss that may come at any moment.
  spare = if kind is :speculative { 1 } else { 0 }
  if @flights.size + spare >= @limits.connections { return :wait(forever) }
  if @pacer.try_start(now, spare) is :wait(delay) { return :wait(delay) }

  goes_alone = kind is :demand and @attempts.goes_alone
  limit = @suspects.limit_from(first) else @layout.cluster_count()
  span = merging.merge_from(
    @layout,
    first,
    cluster => not goes_alone and cluster < limit and @readahead.expects(cluster),
    cluster => is_held(@cache, @flights, cluster),
  )
  request = Request { kind, span, range: @layout.bytes_of(span) }

  // A range that overlapped a flight would hold that flight's first cluster, and merging stops
  // there.
  prove every flight in @flights { are_apart(flight.request.range, request.range) } by {
    prove is_held(@cache, @flights, flight.request.span.first)
  }

  // A cached cluster is held too, so neither the choice nor the merging takes one in.
  prove every entry in @cache.entries { not span.has(entry.key) } by {
    prove is_held(@cache, @flights, entry.key)
  }

  @readahead.note_sent(span)
  @flights.push(Flight { request })
  match kind {
    :demand => @sent.demand += 1
    :speculative => @sent.speculative += 1
  }

  :send(request)
}

// Returns the kind of request that's at the front of the line, and the cluster that it starts at.
fn Scheduler.choose(edit self) -> (Kind, Size)? {
  if @need is :missing(cluster) and not is_in_flight(@flights, cluster) {
    return (:demand, cluster)
  }

  // Until a miss is answered it may still be connecting, and a guess could reach the store first.
  if @flights.any(flight => flight.request.kind is :demand and not flight.is_answered) {
    return none
  }

  (:speculative, try @readahead.next_guess(cluster => is_held(@cache, @flights, cluster)))
}

fn Scheduler.index_of(self, request: Request) -> Size {
  @flights.find_where(flight => flight.request == request) else panic("the request is under way")
}

// Notes that the store has begun to answer a request.
pub fn Scheduler.note_answer(edit self, request: Request, now: MonotonicTime) {
  claim @flights == (old @flights).map(flight => if flight.request == request {
    Flight { request, is_answered: true }
  } else {
    flight
  })

  claim @pacer.answer_times == (old self).answer_times_with(request, now)
  claim @need == old @need

  index = @index_of(request)
  if not @flights[index].is_answered {
    @flights[index].is_answered = true
    @pacer.note_answer(now)
  }
}

fn Scheduler.end_flight(edit self, request: Request, now: MonotonicTime) {
  claim @flights == others(old @flights, request)
  claim @pacer.answer_times == (old self).answer_times_with(request, now)

  @note_answer(request, now)
  _ = @flights.remove(@index_of(request))
}

pub fn Scheduler.note_success(edit self, request: Request, body: Contents, now: MonotonicTime) {
  require body.value.size == request.range.size()
  claim @answers == old @answers + [Answer { range: request.range, body }]
  claim @flights == others(old @flights, request)
  claim @pacer.answer_times == (old self).answer_times_with(request, now)

  // The restore's wait ends if its cluster has come, and not otherwise.
  claim if old @need is :missing(cluster) and request.span.has(cluster) {
    @need is :settled(:ok(_))
  } else {
    @need == old @need
  }

  @end_flight(request, now)
  @suspects.note_success(request.span)
  @answers = proof_only(@answers + [Answer { range: request.range, body }])
  for cluster in request.span.first..request.span.end {
    range = @layout.bytes_of(Span { first: cluster, end: cluster + 1 })
    bytes =
      Frozen.of(copy body.value[range.start - request.range.start..range.end - request.range.start])
    if @need is :missing(needed) and needed == cluster { @need = :settled(:ok(bytes)) }
    _ = @cache.put(cluster, bytes, weight: range.size())
  }
}

// A guess that fails is dropped, so if the restore is waiting for one of its clusters, that becomes
// a miss.
pub fn Scheduler.note_failure(
  edit self,
  request: Request,
  failure: Failure,
  now: MonotonicTime,
) -> Setback {
  claim @flights == others(old @flights, request)
  claim @pacer.answer_times == (old self).answer_times_with(request, now)

  claim @pacer.paused_until
    == if result.pause is some(pause) {
      max(old @pacer.paused_until, now + pause)
    } else {
      old @pacer.paused_until
    }

  // Only a miss that won't be tried again fails the restore.
  claim if request.kind is :demand and result.pause is none {
    @need == :settled(:failed(failure))
  } else {
    @need == old @need
  }

  // The restore never fails over a request that held a cluster that it didn't ask for.
  claim if @need != old @need {
    request.span.first == @asked and request.span.end == @asked + 1
  }

  // A range that's refused as too large limits all later ones to half its size. Nothing else does.
  claim @layout.shape.max_clusters()
    == if failure.cause is :status(400 | 413 | 416) and request.span.size() > 1 {
      min((old @layout).shape.max_clusters(), request.span.size() / 2)
    } else {
      (old @layout).shape.max_clusters()
    }

  claim result.max_request == if @layout == old @layout { none } else { @layout.shape.max_request }

  @end_flight(request, now)
  max_request = if failure.means_too_large() { @lower_max_request(request.span) } else { none }
  pause = match request.kind {
    :demand => @retry_miss(request.span, failure)
    :speculative => if failure.remedy is :retry_after(asked) { asked } else { none }
  }

  if pause is some(length) { @pacer.pause(now + length) }
  Setback { pause, max_request }
}

// Returns the new size, if it's lower. It may not be, if several large ranges were under way.
fn Scheduler.lower_max_request(edit self, refused: Span) -> ByteCount? {
  clusters = refused.size() / 2
  if clusters == 0 or clusters >= @layout.shape.max_clusters() { return none }

  @layout.shape.max_request = clusters * @layout.shape.cluster_size
  @readahead.set_shape(@layout.shape)
  @layout.shape.max_request
}

// Returns how long the miss has to wait for its next attempt, or none if it has failed for good.
fn Scheduler.retry_miss(edit self, span: Span, failure: Failure) -> Duration? {
  proved require every flight in @flights { flight.request.kind is :speculative }

  @attempts.failed += 1
  if failure.remedy is not :retry_after(_) or @attempts.failed >= max_merged_attempts {
    @attempts.goes_alone = true
  }

  // However lasting the failure, it may belong to one of the guesses.
  if span.size() > 1 {
    if @attempts.goes_alone and not failure.means_too_large() { @suspects.note_failure(span) }
    return retries.delay(failure, @attempts.failed)
  }

  delay = retries.delay_or_give_up(failure, @attempts.failed)
  if delay is none { @need = :settled(:failed(failure)) }
  delay
}
