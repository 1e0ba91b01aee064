// Writes to the target, and keeps its record in step with what's safely on the disk. A restore
// goes on without a record that it can't save, since the one that's there is still true.
import io
import system { Disk, Setting }
import tasks
import ./layout { ByteRange }
import ./progress { Progress }
import ./record { Record, RecordFile }
import ./version { KnownVersion }
import ./watch { Moved, Watch }

// With the time that a checkpoint takes, a crash loses about five seconds' blocks at most.
const checkpoint_interval = 3s

pub type Recorder {
  pub readonly file: io.File,  // the target
  pub readonly watch: Watch,
  record_file: RecordFile,
  pub readonly earlier: Record?,  // the record as this run found it
}

// Creates the target if it's missing.
pub fn Recorder.open(name: Setting) -> Recorder { lock(io.open_to_write("{name}"), name) }

// Returns none unless the target holds something, and has a record.
pub fn Recorder.open_to_resume(name: Setting) -> Recorder? {
  file = io.open_to_write("{name}", create: false) catch io.Error { reason: :missing, .. } {
    return none
  }

  recorder = lock(file, name)
  if recorder.earlier is not none and recorder.file.size() > 0 { recorder } else { none }
}

fn lock(take file: io.File, name: Setting) -> Recorder {
  file.lock(wait: 0s)  // Two restores at once would leave a mix of their images.

  // Until the lock was held, another restore could change the record.
  record_file = record.beside(name)
  watch = Watch.new("{name}", file, record_file)
  Recorder { file, watch, earlier: record_file.load(), record_file }
}

// This has to come before any change to the old contents, which that record counts.
pub fn Recorder.discard_earlier(self) {
  claim if succeeds and @earlier is not none { io.remove returned _ }

  // The old contents may have been put aside to be kept.
  if @watch.is_moved() { fail Moved {} }
  if @earlier is not none { @record_file.remove() }
  Progress.note_record_state(:discarded)
}

pub fn Recorder.put_back_earlier(self) {
  if @earlier is some(earlier) { @record_file.save(earlier) } else { @record_file.remove() }
  Progress.note_record_state(:as_found)
}

pub fn Recorder.write(self, at: Size, bytes: [u8]) {
  claim before Progress.note_written(range) {
    last io.File.write_at(_, offset, written) returned _
      and range.start == offset
      and range.end == offset + written.size
  }

  @file.write_at(at, bytes)
  Progress.note_written(ByteRange { start: at, end: at + bytes.size })
}

pub fn Recorder.sync(self) {
  // What's written while a sync is under way waits for the next. None counts after one has failed.
  claim before Progress.begin_sync() {
    io.File.sync never called and last Progress.failed_sync returned none
  }

  claim before Progress.end_sync() { last io.File.sync returned _ }

  if Progress.failed_sync() is some(error) { fail error }

  Progress.begin_sync()

  // A canceled sync would go on running, and the next could be answered with its result.
  tasks.uncanceled(forever, () => @file.sync()) catch error {
    @cut_back(error)
    fail error
  }

  Progress.end_sync()
}

// Space that the target gained before a failed sync can stay lost, even if a later run writes and
// syncs it again, until it's truncated away. This closes the target.
fn Recorder.cut_back(self, error: io.Error) {
  has_shrunk = Progress.note_failure(error)
  rest = Progress.record(KnownVersion.current())
  if has_shrunk {
    Log.line(
      "restore: a sync failed, so all from byte {rest.restored.end()} on has to be restored again"
    )

    // A save takes longer, and a kill meanwhile would leave a record that a resume could build on.
    Progress.note_record_state(:discarded)
    @record_file.remove() catch e {
      warn("removed", e)

      // If it's gone, a power cut may bring it back, so the target has to keep what it counts. If
      // it's stuck, the cut is what stops a resume, which then finds the target too short.
      if not @record_file.may_exist() { return }
    }
  }

  :ok(_locked) = Disk.truncate_and_reopen(@file.handle, rest.restored.end()) else return
  if has_shrunk { @save(rest) }
}

fn Recorder.save(self, latest: Record) {
  if @watch.is_moved() { return }  // The record would be saved beside another file.

  {
    @record_file.check_writable()
    @record_file.save(latest)
  } catch e {
    return warn("saved", e)
  }

  Progress.note_record_state(:saved(latest.version))
}

// Records all that has been written so far.
pub fn Recorder.checkpoint(self) {
  claim before RecordFile.save(_, saved) {
    last Progress.record returned counted and counted == saved
  }

  @sync()
  @save(Progress.record(KnownVersion.current()))
}

// Runs until it's canceled or a sync fails, which the next `sync` then reports.
pub fn Recorder.make_checkpoints(self) {
  while tasks.sleep(checkpoint_interval) is :woke {
    // Syncing a file that has lost its last name fails, and would be reported as the disk's fault.
    if not Progress.has_unsynced() or @watch.is_moved() { continue }

    // A canceled save would be reported as a failure.
    tasks.uncanceled(forever, () => @checkpoint()) catch _ { return }
  }
}

pub fn Recorder.remove_record(self) {
  {
    @record_file.check_writable()
    @record_file.remove()
  } catch e {
    warn("removed", e)
  }
}

fn warn(action: Literal, error: io.Error) {
  if Progress.should_warn() { Log.line("restore: the record can't be {action}: {error}") }
}
