// When to ask again for something that the restore can't do without.
import ./store { Failure }

const max_attempts = 10
const first_delay = 250ms
const max_delay = 30s

// Returns how long to wait after the latest of this many failed attempts, or none to give up.
pub fn delay_after(failure: Failure, attempts: Int) -> Duration? {
  require attempts >= 1

  if attempts >= max_attempts { return none }
  backoff = min(first_delay * (1 << (attempts - 1)), max_delay)
  match failure.remedy {
    :retry => backoff
    :retry_after(asked) => max(asked, backoff)
    :give_up => none
  }
}
