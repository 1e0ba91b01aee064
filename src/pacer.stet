// Keeps requests under the store's limit, as the store counts them.
//
// The store counts a request when it arrives, which is some time between when it's sent and when
// its answer begins. So a request takes up a turn from when it's sent until a second after that
// answer. However unevenly the network delays them, the store can't then see too many in a second.
import rate_limit { Window, WindowLimit, micros_of }

// Requests per second. The upper bound is rate_limit's.
pub type Rate = Int where 1 <= it <= 0x7fff_ffff

// A little over a second, for a store whose clock is coarse or runs slow.
pub const period = 1010ms

pub type Pacer {
  pub readonly rate: Rate,
  pub readonly unanswered: Size = 0,
  answered: Window = Window.new(),
  pub readonly paused_until: MonotonicTime = MonotonicTime.distant_past(),
  pub readonly answer_times: ProofOnly<List<MonotonicTime>> = proof_only([]),
}
  claim every method { @rate == old @rate }
  claim every method except [pause] { @paused_until == old @paused_until }
  claim @answered.is_well_formed(limit_of(@rate))
  // The window has seen no time but those of the answers, and forgets none of them too soon.
  claim @answered.is_new()
    or any time in @answer_times { micros_of(time) == @answered.last_seen_micros() }
  claim every t: Int {
    if t >= @answered.last_seen_micros() {
      recent_count(@answer_times, t) <= @answered.used_at(limit_of(@rate), t)
    }
  }
  // Nor does it keep any of them for too long.
  claim @answered.has_short_groups(limit_of(@rate))
  claim if is_in_order(@answer_times) {
    every t: Int {
      @answered.taken_in_recent_groups(memory_of(@rate), t) <= held_count(@answer_times, t)
    }
  }

// How many of the times are no more than a second before `t`, which is in microseconds.
spec fn recent_count(times: [MonotonicTime], t: Int) -> Int {
  times.count(time => t - micros_of(time) <= 1_000_000)
}

// How many of them may still be holding a turn at `t`. That's a little longer than `period`, since
// the window rounds times up when the rate is high.
spec fn held_count(times: [MonotonicTime], t: Int) -> Int {
  times.count(time => t - micros_of(time) <= 1_030_000)
}

// The longest that the window counts an answer for, in microseconds.
spec fn memory_of(rate: Rate) -> Int { period.micros() + rate_limit.merge_interval(limit_of(rate)) }

spec fn is_in_order(times: [MonotonicTime]) -> Bool {
  every j in 0..times.size {
    every i in 0..j { times[i] <= times[j] }
  }
}

// Whether the clock hasn't gone backward up to `now`, and is within the 9,000 years that rate_limit
// allows for. That's always true of the real one.
pub spec fn Pacer.is_clock_steady(self, now: MonotonicTime) -> Bool {
  micros_of(now) <= 1 << 58
    and is_in_order(@answer_times)
    and every time in @answer_times { time <= now }
}

// Whether the store's limit leaves room for a request at `now`, and there's no pause.
pub spec fn Pacer.has_free_turn(self, now: MonotonicTime) -> Bool {
  @is_clock_steady(now)
    and now >= @paused_until
    and @unanswered + held_count(@answer_times, micros_of(now)) < @rate
}

// Whether the requests that the store could count in the second up to `now` are within its limit.
// That supposes only that the clock hasn't gone backward.
pub spec fn Pacer.is_within_rate(self, now: MonotonicTime) -> Bool {
  if every time in @answer_times { time <= now } {
    @unanswered + recent_count(@answer_times, micros_of(now)) <= @rate
  } else {
    true
  }
}

pub fn Pacer.new(rate: Rate) -> Pacer { Pacer { rate } }

fn limit_of(rate: Rate) -> WindowLimit { WindowLimit { n: rate, per: period } }

// Starts a turn if `spare` more would still be free. Otherwise says when to try again, which is
// `forever` if only an answer can help.
pub fn Pacer.try_start(edit self, now: MonotonicTime, spare: Size = 0) -> rate_limit.Decision {
  claim @unanswered == old @unanswered + if result is :allowed { 1 } else { 0 }
  claim @answer_times == old @answer_times
  claim if result is :allowed { @is_within_rate(now) }
  claim if result is :allowed { now >= @paused_until and @unanswered + spare <= @rate }
  claim if spare == 0 and (old self).has_free_turn(now) { result is :allowed }
  claim if result is :wait(delay) and @unanswered + spare < @rate and @is_clock_steady(now) {
    delay <= max(@paused_until - now, 1010ms)
  }

  if now < @paused_until { return :wait(@paused_until - now) }

  limit = limit_of(@rate)
  proof rate_limit.used_within_recent_groups(@answered, limit, micros_of(now))
  proof rate_limit.refill_time_is_earliest(@answered, limit, now, micros_of(now))
  if @answered.remaining(limit, now) - @unanswered <= spare {
    refill = @answered.time_until_refill(limit, now)
    return :wait(if refill > 0s { refill } else { forever })
  }

  @unanswered += 1
  :allowed
}

// Notes that a request's answer has begun, or that it has been given up on.
pub fn Pacer.note_answer(edit self, now: MonotonicTime) {
  require @unanswered > 0
  claim @unanswered == old @unanswered - 1 and @answer_times == old @answer_times + [now]

  @unanswered -= 1
  @answer_times = proof_only(@answer_times + [now])
  spec before = @answered
  :allowed = @answered.try_take(limit_of(@rate), now) else panic("its turn was kept for it")

  proof rate_limit.take_keeps_well_formed(before, @answered, limit_of(@rate), now, 1)
  prove every t: Int {
    if t >= @answered.last_seen_micros() {
      recent_count(@answer_times, t) <= @answered.used_at(limit_of(@rate), t)
    }
  } by {
    rate_limit.take_counts_once(before, @answered, limit_of(@rate), now, 1, t)
  }

  prove every t: Int {
    if is_in_order(@answer_times) {
      @answered.taken_in_recent_groups(memory_of(@rate), t) <= held_count(@answer_times, t)
    }
  } by {
    rate_limit.take_merges_only_nearby(
      before,
      @answered,
      limit_of(@rate),
      now,
      1,
      memory_of(@rate),
      t,
    )
  }
}

// Starts no turn until `until`. It never shortens an earlier pause.
pub fn Pacer.pause(edit self, until: MonotonicTime) { @paused_until = max(@paused_until, until) }
