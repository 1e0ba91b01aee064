// How far a restore has got. A byte that's written to the target only counts as restored once a
// sync that began after its write has succeeded.
import io
import ./byte_set { ByteSet, covers }
import ./layout { ByteRange }
import ./record { Record }
import ./version { Version }

pub shared port Progress = Tracker {
  note_written,
  has_unsynced,
  note_failure,
  failed_sync,
  begin_sync,
  end_sync,
  record,
  note_record_state,
  record_state,
  should_warn,
}

// What this run has done with the record on the disk. One that's discarded is of no use, even if it
// couldn't be removed.
pub type RecordState = as_found | discarded | saved(Version?)

pub type Tracker {
  synced: Record,
  syncing: List<ByteRange> = [],  // written before the latest sync began
  written: List<ByteRange> = [],  // written since
  failure: io.Error? = none,      // After a sync has failed, a later one can't make up for it.
  on_disk: RecordState = :as_found,
  has_warned: Bool = false,
}
  // Only the end of a sync adds to what's counted, and only a write to what a sync may add.
  claim every method except [end_sync, note_failure] { @synced == old @synced }
  claim every method except [begin_sync, end_sync] { @syncing == old @syncing }
  claim every method except [note_written, begin_sync] { @written == old @written }

pub fn Tracker.new(take start: Record) -> Tracker { Tracker { synced: start } }

pub fn Tracker.note_written(edit self, range: ByteRange) {
  claim every byte: Int {
    covers(@written, byte) == (covers(old @written, byte) or range.start <= byte < range.end)
  }

  if @written.last() is some(last) and last.end == range.start {
    @written[@written.size - 1] = ByteRange { start: last.start, end: range.end }
  } else {
    @written.push(range)
  }
}

pub fn Tracker.has_unsynced(self) -> Bool { not @written.is_empty() }

pub fn Tracker.begin_sync(edit self) {
  claim @syncing == old @syncing + old @written and @written.is_empty()

  @syncing.append(replace(edit @written, []))
}

pub fn Tracker.end_sync(edit self) {
  claim every byte: Int {
    @synced.restored.has(byte) == ((old @synced).restored.has(byte) or covers(old @syncing, byte))
  }

  claim @syncing.is_empty()

  @synced.restored = ByteSet.of(@synced.restored.ranges + @syncing)
  @syncing.clear()
}

// Gives up every byte from the lowest that the failed sync may have lost. Returns whether any of
// them was counted.
pub fn Tracker.note_failure(edit self, take error: io.Error) -> Bool {
  claim every byte: Int {
    if @synced.restored.has(byte) { (old @synced).restored.has(byte) }
  }

  @failure = error
  lowest = (@syncing + @written).map(range => range.start).min() else return false
  if lowest >= @synced.restored.end() { return false }

  @synced.restored = @synced.restored.below(lowest)
  true
}

pub fn Tracker.failed_sync(self) -> io.Error? { @failure }

pub fn Tracker.record(self, version: Version?) -> Record {
  claim result.restored == @synced.restored

  Record { ..@synced, version }
}

pub fn Tracker.note_record_state(edit self, take state: RecordState) { @on_disk = state }

pub fn Tracker.record_state(self) -> RecordState { @on_disk }

// Trouble with the record is only reported once.
pub fn Tracker.should_warn(edit self) -> Bool { not replace(edit @has_warned, true) }
