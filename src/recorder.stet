// Writes to the target, and keeps its record in step with what's safely on the disk. A restore
// goes on without a record that it can't save, since the one that's there is still true.
import io
import system { Disk, Setting }
import tasks
import ./layout { ByteRange }
import ./progress { Progress }
import ./record { Record, RecordFile }
import ./version { KnownVersion }

// With the time that a checkpoint takes, a crash loses about five seconds' blocks at most.
const checkpoint_interval = 3s

// How often to look whether the target still has its name.
const watch_interval = 1s

// The target's name no longer leads to the file that's being written. `stuck_record` is why that
// file's record is still there, if it is.
pub data Moved { stuck_record: io.Error? = none }

pub type Recorder {
  pub readonly target: io.File,
  path: Path,
  identity: io.Stat,  // the target's, which can't be asked for once a failed sync has closed it
  record_file: RecordFile,
  pub readonly earlier: Record?,  // the record as this run found it
}

// Creates the target if it's missing.
pub fn open(name: Setting) -> Recorder { lock(io.open_to_write("{name}"), name) }

// Returns none unless the target holds something, and has a record.
pub fn open_to_resume(name: Setting) -> Recorder? {
  target = io.open_to_write("{name}", create: false) catch io.Error { reason: :missing, .. } {
    return none
  }

  recorder = lock(target, name)
  if recorder.earlier is not none and recorder.target.size() > 0 { recorder } else { none }
}

fn lock(take target: io.File, name: Setting) -> Recorder {
  target.lock(wait: 0s)  // Two restores at once would leave a mix of their images.

  // Until the lock was held, another restore could change the record.
  record_file = record.beside(name)
  Recorder {
    identity: target.stat(),
    target,
    path: "{name}",
    earlier: record_file.load(),
    record_file,
  }
}

fn Recorder.has_its_name(self) -> Bool {
  // A name that's become a loop of links is `invalid`.
  found = io.stat(@path) catch io.Error { reason: :invalid, .. } { none }
  found is some(file) and file.is_same_file(@identity)
}

// A look that fails shows nothing, and is left to the next.
pub fn Recorder.is_moved(self) -> Bool {
  not (@has_its_name() catch _ { true })
}

// Runs `work`, and cancels it if the target is moved or replaced. That outranks any other failure.
pub fn Recorder.while_in_place<R, E>(self, work: fn() -> R fails E) -> R
    fails E | Moved | io.Error {
  var was_moved = false
  done = tasks.cancel_when_with(edit was_moved, work, (edit seen) => {
    while not seen and tasks.sleep(watch_interval) is :woke { seen = @is_moved() }
  }) catch e {
    if was_moved or @is_moved() { fail @disown() }
    fail e
  }

  if was_moved { fail @disown() }
  @confirm_name()
  done
}

// The last look, which has to succeed.
fn Recorder.confirm_name(self) {
  claim if succeeds {
    last io.stat(path) returned some(file)
      and path == @path
      and (file.device, file.inode) == (@identity.device, @identity.inode)
  }

  if not @has_its_name() { fail @disown() }
}

// The record goes even if a later restore has saved it, since that may have resumed from this
// one's.
fn Recorder.disown(self) -> Moved {
  @record_file.remove() catch error {
    // A name that's too long is `invalid`, and can have no record.
    if error.reason is not :invalid and @record_file.may_exist() {
      return Moved { stuck_record: error }
    }
  }

  Moved {}
}

// This has to come before any change to the old contents, which that record counts.
pub fn Recorder.discard_earlier(self) {
  claim if succeeds and @earlier is not none { io.remove returned _ }

  if @is_moved() { fail Moved {} }  // The old contents may have been put aside to be kept.
  if @earlier is not none { @record_file.remove() }
}

pub fn Recorder.put_back_earlier(self) {
  if @earlier is some(earlier) { @record_file.save(earlier) } else { @record_file.remove() }
}

pub fn Recorder.write(self, at: Size, bytes: [u8]) {
  claim before Progress.note_written(range) {
    last io.File.write_at(_, offset, written) returned _
      and range.start == offset
      and range.end == offset + written.size
  }

  @target.write_at(at, bytes)
  Progress.note_written(ByteRange { start: at, end: at + bytes.size })
}

pub fn Recorder.sync(self) {
  // What's written while a sync is under way waits for the next. None counts after one has failed.
  claim before Progress.begin_sync() {
    io.File.sync never called and last Progress.failed_sync returned none
  }

  claim before Progress.end_sync() { last io.File.sync returned _ }

  if Progress.failed_sync() is some(error) { fail error }

  Progress.begin_sync()

  // A canceled sync would go on running, and the next could be answered with its result.
  tasks.uncanceled(forever, () => @target.sync()) catch error {
    @cut_back(error)
    fail error
  }

  Progress.end_sync()
}

// Space that the target gained before a failed sync can stay lost, even if a later run writes and
// syncs it again, until it's truncated away. This closes the target.
fn Recorder.cut_back(self, error: io.Error) {
  has_shrunk = Progress.note_failure(error)
  rest = Progress.record(KnownVersion.current())
  if has_shrunk {
    Log.line(
      "restore: a sync failed, so all from byte {rest.restored.end()} on has to be restored again"
    )

    // A save takes longer, and a kill meanwhile would leave a record that a resume could build on.
    Progress.note_resumable(false)
    @record_file.remove() catch e {
      warn("removed", e)

      // If it's gone, a power cut may bring it back, so the target has to keep what it counts. If
      // it's stuck, the cut is what stops a resume, which then finds the target too short.
      if not @record_file.may_exist() { return }
    }
  }

  :ok(_locked) = Disk.truncate_and_reopen(@target.handle, rest.restored.end()) else return
  if has_shrunk { @save(rest) }
}

fn Recorder.save(self, latest: Record) {
  if @is_moved() { return }

  {
    @record_file.check_writable()
    @record_file.save(latest)
  } catch e {
    return warn("saved", e)
  }

  Progress.note_resumable(latest.version is not none)
}

// Records all that has been written so far.
pub fn Recorder.checkpoint(self) {
  claim before RecordFile.save(_, saved) {
    last Progress.record returned counted and counted == saved
  }

  @sync()
  @save(Progress.record(KnownVersion.current()))
}

// Runs until it's canceled or a sync fails, which the next `sync` then reports.
pub fn Recorder.make_checkpoints(self) {
  while tasks.sleep(checkpoint_interval) is :woke {
    if not Progress.has_unsynced() or @is_moved() { continue }

    // A canceled save would be reported as a failure.
    tasks.uncanceled(forever, () => @checkpoint()) catch _ { return }
  }
}

pub fn Recorder.remove_record(self) {
  {
    @record_file.check_writable()
    @record_file.remove()
  } catch e {
    warn("removed", e)
  }
}

fn warn(action: Literal, error: io.Error) {
  if Progress.should_warn() { Log.line("restore: the record can't be {action}: {error}") }
}
