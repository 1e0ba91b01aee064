// Keeps requests under the store's limit, as the store counts them.
//
// The store counts a request when it arrives, which is some time between when it's sent and when
// its answer begins. So a request takes up a turn from when it's sent until a second after that
// answer. However unevenly the network delays them, the store can't then see too many in a second.
import rate_limit { Window, WindowLimit, micros_of }

// Requests per second. The upper bound is rate_limit's.
pub type Rate = Int where 1 <= it <= 0x7fff_ffff

// A little over a second, for a store whose clock is coarse or runs slow.
const period = 1010ms

pub type Pacer {
  pub readonly rate: Rate,
  pub readonly unanswered: Size = 0,
  answered: Window = Window.new(),
  paused_until: MonotonicTime = MonotonicTime.distant_past(),
  pub readonly answer_times: ProofOnly<List<MonotonicTime>> = proof_only([]),
}
  claim every method { @rate == old @rate }
  claim @answered.is_well_formed(limit_of(@rate))
  // The window has seen no time but those of the answers, and forgets none of them too soon.
  claim @answered.is_new()
    or any time in @answer_times { micros_of(time) == @answered.last_seen_micros() }
  claim every t: Int {
    if t >= @answered.last_seen_micros() {
      recent_count(@answer_times, t) <= @answered.used_at(limit_of(@rate), t)
    }
  }

// How many of the times are no more than a second before `t`, which is in microseconds.
spec fn recent_count(times: [MonotonicTime], t: Int) -> Int {
  times.count(time => t - micros_of(time) <= 1_000_000)
}

// Whether the requests that the store could count in the second up to `now` are within its limit.
// That supposes only that the clock hasn't gone backward.
pub spec fn Pacer.is_within_rate(self, now: MonotonicTime) -> Bool {
  if every time in @answer_times { time <= now } {
    @unanswered + recent_count(@answer_times, micros_of(now)) <= @rate
  } else {
    true
  }
}

pub fn Pacer.new(rate: Rate) -> Pacer { Pacer { rate } }

fn limit_of(rate: Rate) -> WindowLimit { WindowLimit { n: rate, per: period } }

// Starts a turn if `spare` more would still be free. Otherwise says when to try again, which is
// `forever` if only an answer can help.
pub fn Pacer.try_start(edit self, now: MonotonicTime, spare: Size = 0) -> rate_limit.Decision {
  claim @unanswered == old @unanswered + if result is :allowed { 1 } else { 0 }
  claim @answer_times == old @answer_times
  claim if result is :allowed { @is_within_rate(now) }

  if now < @paused_until { return :wait(@paused_until - now) }

  limit = limit_of(@rate)
  if @answered.remaining(limit, now) - @unanswered <= spare {
    refill = @answered.time_until_refill(limit, now)
    return :wait(if refill > 0s { refill } else { forever })
  }

  @unanswered += 1
  :allowed
}

// Notes that a request's answer has begun, or that it has been given up on.
pub fn Pacer.note_answer(edit self, now: MonotonicTime) {
  require @unanswered > 0
  claim @unanswered == old @unanswered - 1 and @answer_times == old @answer_times + [now]

  @unanswered -= 1
  @answer_times = proof_only(@answer_times + [now])
  spec before = @answered
  :allowed = @answered.try_take(limit_of(@rate), now) else panic("its turn was kept for it")

  proof rate_limit.take_keeps_well_formed(before, @answered, limit_of(@rate), now, 1)
  prove every t: Int {
    if t >= @answered.last_seen_micros() {
      recent_count(@answer_times, t) <= @answered.used_at(limit_of(@rate), t)
    }
  } by {
    rate_limit.take_counts_once(before, @answered, limit_of(@rate), now, 1, t)
  }
}

// Starts no turn until `until`. It never shortens an earlier pause.
pub fn Pacer.pause(edit self, until: MonotonicTime) { @paused_until = max(@paused_until, until) }
