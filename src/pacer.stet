// Keeps requests under the store's limit, as the store counts them.
//
// The store counts a request when it arrives, which is some time between when it's sent and when
// its answer begins. So a request takes up a turn from when it's sent until a second after that
// answer. However unevenly the network delays them, the store can't then see too many in a second.
import rate_limit { Window, WindowLimit }

// Requests per second. The upper bound is rate_limit's.
pub type Rate = Int where 1 <= it <= 0x7fff_ffff

// A little over a second, for a store whose clock is coarse or runs slow.
const period = 1010ms

pub type Pacer {
  pub readonly rate: Rate,
  pub readonly unanswered: Size = 0,
  answered: Window = Window.new(),
  paused_until: MonotonicTime = MonotonicTime.distant_past(),
}

pub fn Pacer.new(rate: Rate) -> Pacer { Pacer { rate } }

fn limit_of(rate: Rate) -> WindowLimit { WindowLimit { n: rate, per: period } }

// Starts a turn if `spare` more would still be free. Otherwise says when to try again, which is
// `forever` if only an answer can help.
pub fn Pacer.try_start(edit self, now: MonotonicTime, spare: Size = 0) -> rate_limit.Decision {
  if now < @paused_until { return :wait(@paused_until - now) }

  limit = limit_of(@rate)
  if @answered.remaining(limit, now) - @unanswered <= spare {
    refill = @answered.time_until_refill(limit, now)
    return :wait(if refill > 0s { refill } else { forever })
  }

  @unanswered += 1
  :allowed
}

// Notes that a request's answer has begun, or that it has been given up on.
pub fn Pacer.note_answer(edit self, now: MonotonicTime) {
  require @unanswered > 0

  @unanswered -= 1
  :allowed = @answered.try_take(limit_of(@rate), now) else panic("its turn was kept for it")
}

// Starts no turn until `until`. It never shortens an earlier pause.
pub fn Pacer.pause(edit self, until: MonotonicTime) { @paused_until = max(@paused_until, until) }
