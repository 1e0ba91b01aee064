// Runs a restore. One task reads the ranges that are asked for, a cluster at a time, while a task
// for each connection sends whatever the scheduler gives it.
import system
import tasks
import web
import ./layout { ByteCount, ByteRange, Layout, Shape, Span, size_text }
import ./pacer { Pacer, period }
import ./retries
import ./scheduler { Contents, Limits, Probe, Request, Scheduler, Totals }
import ./store { Failure, Image, Store }

shared port Schedule = Scheduler {
  ask,
  collect,
  next,
  note_answer,
  note_success,
  note_failure,
  totals,
}

// Woken after each call that tells the scheduler something.
const changed = tasks.Notify.new()

// An image that the store has described. The pacer has counted those requests.
pub type Source { store: Store, pub readonly image: Image, pacer: Pacer, probe: Probe? = none }
  claim @pacer.unanswered == 0

// With `follows_a_run`, it first waits until that run's requests no longer count toward the limit.
pub fn open(
  take store: Store,
  rate: pacer.Rate,
  cluster_size: ByteCount,
  follows_a_run: Bool = false,
) -> Source {
  // Each attempt has a turn of its own, which still counts when the ranges begin.
  claim before Store.describe_image(_) { last Pacer.try_start returned :allowed }
  claim before Store.probe(_, _) { last Pacer.try_start returned :allowed }
  claim if succeeds {
    result.pacer.rate == rate
      and result.pacer.answer_times.size == Store.describe_image.calls.size + Store.probe.calls.size
  }

  // A probe only follows a HEAD that was refused, and no HEAD follows that.
  claim before Store.probe(_, size) {
    size == cluster_size
      and any Store.describe_image(_) failed refusal { refusal.cause is :status(403 | 405 | 501) }
  }

  claim before Store.describe_image(_) {
    every Store.describe_image(_) failed refusal { refusal.cause is not :status(403 | 405 | 501) }
  }

  // The size, the version and the first cluster come from one answer, and each attempt is counted.
  claim if succeeds {
    if result.probe is some(kept) {
      last Store.probe returned (image, first_cluster)
        and result.image == image
        and kept.first_cluster.value == first_cluster
        and kept.attempts == Store.probe.calls.size
    } else {
      Store.probe never called
    }
  }

  var pacer = Pacer.new(rate)
  if follows_a_run { pacer.pause(Clock.monotonic() + period) }
  if ask_by_head(store, edit pacer) is some(image) { return Source { store, image, pacer } }

  (image, probe) = ask_by_probe(store, cluster_size, edit pacer)
  Source { store, image, pacer, probe }
}

// Returns none if the store refuses HEAD.
fn ask_by_head(store: Store, edit pacer: Pacer) -> Image? {
  claim pacer.unanswered == old pacer.unanswered and pacer.rate == old pacer.rate
  claim pacer.answer_times.size == old pacer.answer_times.size + Store.describe_image.calls.size

  (image, _) = with_retries(edit pacer, () => store.describe_image()) catch failure {
    if failure.means_no_head() { return none }
    fail failure
  }

  image
}

fn ask_by_probe(store: Store, cluster_size: ByteCount, edit pacer: Pacer) -> (Image, Probe) {
  claim pacer.unanswered == old pacer.unanswered and pacer.rate == old pacer.rate
  claim pacer.answer_times.size == old pacer.answer_times.size + Store.probe.calls.size

  ((image, first_cluster), attempts) = with_retries(edit pacer, () => store.probe(cluster_size))
  (image, Probe { attempts, first_cluster: Frozen.of(first_cluster) })
}

// Sends a request until it succeeds or it's time to give up. Also returns the number of attempts.
fn with_retries<T>(edit pacer: Pacer, request: fn() -> T fails Failure) -> (T, Size) fails Failure {
  var attempts: Size = 0
  loop {
    while pacer.try_start(Clock.monotonic()) is :wait(delay) {
      if tasks.sleep(delay) is not :woke { fail interrupted() }
    }

    attempts += 1
    answer = request() catch failure {
      pacer.note_answer(Clock.monotonic())
      pause = retries.delay_or_give_up(failure, attempts) else fail failure
      pacer.pause(Clock.monotonic() + pause)
      log_pause(failure, pause)
      continue
    }

    pacer.note_answer(Clock.monotonic())
    return (answer, attempts)
  }
}

// Reads each range that `next_range` gives, and passes its bytes to `write` with their offset. It
// only asks for a range when it has written the one before.
pub fn Source.restore<E>(
  edit self,
  shape: Shape,
  limits: Limits,
  next_range: fn() -> ByteRange? fails E | Failure,
  write: fn(Size, [u8]) fails E | Failure,
) -> Totals fails E | Failure {
  // The scheduler works to the limits that were given, and knows of the turns already taken.
  claim before Scheduler.new(its_layout, its_limits, pacer) {
    its_layout == Layout { shape, image_size: old @image.size }
      and its_limits == limits
      and identical(pacer, old @pacer)
  }

  // It's given the probe, if there was one, before any range is handed out.
  claim before Scheduler.note_probe(_, given) { old @probe == given }
  claim before send_requests(_, _) { old @probe is none or Scheduler.note_probe returned _ }

  layout = Layout { shape, image_size: @image.size }
  var scheduler = Scheduler.new(layout, limits, @pacer)

  // The cluster is moved, so that nothing holds it once it's evicted.
  if @probe.take() is some(probe) { scheduler.note_probe(probe) }
  with Schedule = take scheduler {
    // Guesses that are still under way at the end are canceled.
    tasks.cancel_when(
      () => while next_range() is some(range) { copy_range(layout, range, write) },
      () => tasks.each_index(limits.connections, _ => send_requests(@store, @image)),
    )
    Schedule.totals()
  }
}

fn copy_range<E>(layout: Layout, range: ByteRange, write: fn(Size, [u8]) fails E | Failure)
    fails E | Failure {
  require range.end <= layout.image_size

  var at = range.start
  while at < range.end {
    cluster = at / layout.shape.cluster_size
    whole = layout.bytes_of(Span { first: cluster, end: cluster + 1 })
    end = min(whole.end, range.end)
    bytes = read_cluster(cluster)
    write(at, bytes.value[at - whole.start..end - whole.start])
    at = end
  }
}

fn read_cluster(cluster: Size) -> Contents {
  // A long run of cache hits never waits, and would otherwise keep guesses from being sent.
  if not tasks.yield_now() { fail interrupted() }

  Schedule.ask(cluster)
  changed.wake_all()
  match changed.wait_for_item(() => Schedule.collect()) {
    :ok(:ok(bytes)) => bytes
    :ok(:failed(failure)) => fail failure
    :not_yet | :done => fail interrupted()
  }
}

fn send_requests(store: Store, image: Image) {
  // It sends what the scheduler has just handed out, and sends that once.
  claim before send(_, _, request) {
    last Schedule.next returned :send(handed) and handed == request
  }

  claim before Schedule.next(_) {
    send.calls.size == Schedule.next.calls.count(call => call.result is some(:send(_)))
  }

  while not tasks.is_canceled() {
    match Schedule.next(Clock.monotonic()) {
      :send(request) => send(store, image, request)
      :wait(delay) => _ = changed.wait(delay)
    }
  }
}

fn send(store: Store, image: Image, request: Request) {
  claim Store.fetch.calls.size == 1
  claim before Store.fetch(_, _, range, _) { range == request.range }

  // The scheduler hears how it ended, and is given just the bytes that came.
  claim Schedule.note_success.calls.size + Schedule.note_failure.calls.size == 1
  claim before Schedule.note_success(ended, body, _) {
    ended == request and last Store.fetch returned fetched and body.value == fetched
  }

  claim before Schedule.note_failure(ended, told, _) {
    ended == request and any Store.fetch(_) failed cause { cause == told }
  }

  // The turn is held until the store has really begun to answer, or the request has ended.
  claim before Schedule.note_answer(answered, _) {
    answered == request and web.Client.open returned _
  } except [Schedule.note_success, Schedule.note_failure]

  body = store.fetch(image, request.range, () => {
    Schedule.note_answer(request, Clock.monotonic())
    changed.wake_all()
  }) catch failure {
    setback = Schedule.note_failure(request, failure, Clock.monotonic())
    if setback.max_request is some(size) { log_lower_size(failure, size) }
    if setback.pause is some(pause) { log_pause(failure, pause) }
    return changed.wake_all()
  }

  Schedule.note_success(request, Frozen.of(body), Clock.monotonic())
  changed.wake_all()
}

fn log_pause(failure: Failure, pause: Duration) {
  Log.line("restore: waiting {pause}: {system.unquoted_line(failure.message)}")
}

fn log_lower_size(failure: Failure, size: ByteCount) {
  Log.line(
    "restore: lowering --max-request to {size_text(size)}: {system.unquoted_line(failure.message)}"
  )
}

fn interrupted() -> Failure {
  Failure { message: "the restore was interrupted", remedy: :give_up }
}
