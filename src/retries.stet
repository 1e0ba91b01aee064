// When to ask again for something that the restore can't do without.
import ./store { Failure }

const max_attempts = 10
const first_delay = 250ms
const max_delay = 30s

// Returns how long to wait after the latest of this many failed attempts.
pub fn delay(failure: Failure, attempts: Int) -> Duration {
  require 1 <= attempts < max_attempts

  backoff = min(first_delay * (1 << (attempts - 1)), max_delay)
  if failure.remedy is :retry_after(asked) { max(asked, backoff) } else { backoff }
}

// Returns none if it's time to give up.
pub fn delay_or_give_up(failure: Failure, attempts: Int) -> Duration? {
  require attempts >= 1

  if attempts >= max_attempts or failure.remedy is :give_up { return none }
  delay(failure, attempts)
}
