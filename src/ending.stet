// How a run that fails ends: its exit code, its message, and whether that advises --resume.
import io
import system
import ./blocks { BadList }
import ./progress { Progress, RecordState }
import ./record { NotARecord, Refusal }
import ./scheduler { Totals }
import ./store { Failure }
import ./target { Clash, NotEmpty, Target }
import ./watch { Moved }

pub type Unfinished {
  exit_code: u8,
  message: Text,
  has_image_changed: Bool = false,
  advises_resume: Bool = false,
}

// Runs `work`, and puts any failure in the user's words.
pub fn explaining_failures(
  work: fn() -> Totals fails Failure | BadList | Clash | Refusal | NotARecord | NotEmpty | Moved | io.Error | Unfinished,
) -> Totals fails Unfinished {
  work() catch e {
    fail match e {
      Failure(failure) => Unfinished {
        exit_code: 1,
        message: failure.message,
        has_image_changed: failure.means_changed(),
      }
      BadList(list) => unfinished(2, list.message)
      Clash(clash) => unfinished(2, "{clash.role} is the target")
      Refusal(refusal) => unfinished(refusal.exit_code, "can't resume: {refusal.reason}")
      NotARecord(file) => unfinished(3, "{file.name} isn't a restore's record, or is damaged")
      NotEmpty { has_record: true } =>
        unfinished(3, "the target isn't empty, and neither --resume nor --overwrite was given")
      NotEmpty(_) => unfinished(3, "the target isn't empty, and --overwrite wasn't given")
      Moved { stuck_record: some(error) } =>
        unfinished(3, "the target was moved or replaced, and its record has to be removed: {error}")
      Moved(_) => unfinished(3, "the target was moved or replaced")
      io.Error(error) => disk_failure(error)
      Unfinished(explained) => explained
    }
  }
}

fn disk_failure(error: io.Error) -> Unfinished { unfinished(3, "{error}") }

fn unfinished(exit_code: u8, message: Str) -> Unfinished { Unfinished { exit_code, message } }

// Ends a run that has begun to copy. If what it wrote can't be synced, the disk's failure is the
// one to report.
pub fn wind_up(target: Target, failure: Unfinished) -> Unfinished {
  reported = if target.stop() is some(error) { disk_failure(error) } else { failure }
  advises_resume =
    should_advise_resume(target.has_written(), failure.has_image_changed, Progress.record_state())
  Unfinished { ..reported, advises_resume }
}

// A run only writes with the record as it was found if it has resumed from that record.
table should_advise_resume(
  has_written: Bool,
  has_image_changed: Bool,
  record: RecordState,
) -> Bool {
  false | _    | _                          => false
  _     | true | _                          => false
  _     | _    | :as_found                  => true
  _     | _    | :saved(some(_))            => true
  _     | _    | :saved(none) or :discarded => false
}

pub fn Unfinished.report(self) -> u8 {
  advice = if @advises_resume { ". To go on from there, use --resume" } else { "" }
  io.report(
    @exit_code,
    "restore: not finished: {system.unquoted_line(@message)}{system.unquoted_line(advice)}",
  )
}
