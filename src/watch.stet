// Watches that the target's name still leads to the file that's being written. The record goes by
// that name, so once it doesn't, a later run would take the record for another file's.
import io
import tasks
import ./record { RecordFile }

const interval = 1s

// The target's name no longer leads to the file that's being written. `stuck_record` is why that
// file's record is still there, if it is.
pub data Moved { stuck_record: io.Error? = none }

pub type Watch {
  path: Path,
  identity: io.Stat,  // the target's, which can't be asked for once a failed sync has closed it
  record_file: RecordFile,
}

pub fn Watch.new(take path: Path, target: io.File, take record_file: RecordFile) -> Watch {
  Watch { path, identity: target.stat(), record_file }
}

fn Watch.has_its_name(self) -> Bool {
  // A name that's become a loop of links is `invalid`.
  found = io.stat(@path) catch io.Error { reason: :invalid, .. } { none }
  found is some(file) and file.is_same_file(@identity)
}

// `while_in_place` can be a second late, so a step that would do harm after a move asks this first.
// A look that fails shows nothing, and is left to the next.
pub fn Watch.is_moved(self) -> Bool {
  not (@has_its_name() catch _ { true })
}

// Runs `work`, and cancels it if the target is moved or replaced. That outranks any other failure.
pub fn Watch.while_in_place<R, E>(self, work: fn() -> R fails E) -> R fails E | Moved | io.Error {
  var was_moved = false
  done = tasks.cancel_when_with(edit was_moved, work, (edit seen) => {
    while not seen and tasks.sleep(interval) is :woke { seen = @is_moved() }
  }) catch e {
    if was_moved or @is_moved() { fail @disown() }  // It may have moved since the last look.
    fail e
  }

  if was_moved { fail @disown() }
  @confirm_name()
  done
}

// The last look, which has to succeed.
fn Watch.confirm_name(self) {
  claim if succeeds {
    last io.stat(path) returned some(file)
      and path == @path
      and (file.device, file.inode) == (@identity.device, @identity.inode)
  }

  if not @has_its_name() { fail @disown() }
}

// The record goes even if a later restore has saved it, since that may have resumed from this
// one's.
fn Watch.disown(self) -> Moved {
  @record_file.remove() catch error {
    // A name that's too long is `invalid`, and can have no record.
    if error.reason is not :invalid and @record_file.may_exist() {
      return Moved { stuck_record: error }
    }
  }

  Moved {}
}
