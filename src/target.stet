// The local file that a restore writes to. It's written directly, and not beside an old one, since
// an image may be too large to keep twice. It and its record are left as they are until there's a
// whole block for it.
import io
import ./layout { ByteCount }
import ./record { Record }
import ./recorder { Recorder }

pub data NotEmpty { has_record: Bool }

// What else the target is being used as.
pub table Clash | role: Str {
  list          | "the block list"
  output        | "standard output"
  errors        | "standard error"
}

// What a run does with what it finds.
type Mode =
  | afresh         // It discards the earlier record and the old contents.
  | resume_whole   // It asks for every byte, so it can cut off what lies past the record.
  | resume_listed  // It keeps everything.

// How far the changes have got. A run goes through these in order, though it may skip some.
type Stage =
  | untouched(List<Piece>)  // with as much of the first block as has come
  | begun                   // The record may have been discarded or replaced.
  | cut                     // The old contents are gone.
  | written                 // The target has bytes from this run.

data Piece { at: Size, bytes: List<u8> }

pub type Target {
  pub readonly recorder: read Recorder,
  pub readonly start: read Record,  // the record that this run starts with
  block_size: ByteCount,
  mode: Mode,
  old_size: Size,
  stage: Stage = :untouched([]),
}
  claim every method { (old self).has_old_contents() or not @has_old_contents() }

// Whether something past the bytes that earlier runs restored is still to be cut off.
spec fn Target.has_old_contents(self) -> Bool {
  @stage is :untouched(_) | :begun
    and @mode is :afresh | :resume_whole
    and @old_size > @start.restored.end()
}

pub fn Target.start_afresh(
  recorder: Recorder,
  start: Record,
  block_size: ByteCount,
  overwrite: Bool,
) -> Target {
  require start.restored.ranges.is_empty()
  claim if succeeds { result.mode is :afresh }
  claim if succeeds and result.has_old_contents() { overwrite }

  old_size = recorder.file.size()
  if old_size > 0 and not overwrite { fail NotEmpty { has_record: recorder.earlier is not none } }
  Target { recorder, start, block_size, mode: :afresh, old_size }
}

pub fn Target.resume(
  recorder: Recorder,
  start: Record,
  block_size: ByteCount,
  is_whole_image: Bool,
) -> Target {
  claim if succeeds { result.start.restored == start.restored }

  mode: Mode = if is_whole_image { :resume_whole } else { :resume_listed }
  Target { recorder, start, block_size, mode, old_size: recorder.file.size() }
}

pub fn Target.has_written(self) -> Bool { @stage is :written }

// A block may come in several pieces, which have to be in order.
pub fn Target.write(edit self, at: Size, bytes: [u8]) {
  claim before io.File.resize(_, _) { (old self).has_old_contents() }

  // A cut keeps what earlier runs restored, or else comes after their record has been discarded.
  claim before io.File.resize(_, size) {
    size == (old self).start.restored.end()
      and (old @mode is not :afresh or Recorder.discard_earlier returned _)
  }

  :untouched(pieces) = edit @stage else return @recorder.write(at, bytes)
  pieces.push(Piece { at, bytes })
  block_end = min((at / @block_size + 1) * @block_size, @start.image_size)
  if @start.restored.first_gap(at + bytes.size, block_end) is not none { return }

  first_block = replace(edit pieces, [])
  @begin_changes()
  for piece in first_block {
    @recorder.write(piece.at, piece.bytes)
    @stage = :written
  }
}

fn Target.begin_changes(edit self) {
  proved require @stage is :untouched(_)

  @stage = :begun
  if @mode is :afresh { @recorder.discard_earlier() }

  // Writing over the old bytes isn't enough. If an earlier restore's sync failed, the space that it
  // added can stay lost, even after a good sync, until it's truncated away.
  kept_size = @start.restored.end()
  if @mode is not :resume_listed and @old_size > kept_size {
    @recorder.file.resize(kept_size)
    @stage = :cut
  }

  // A record is saved before the first write, so that the restore can be resumed from any point.
  @recorder.checkpoint()
}

pub fn Target.finish(edit self, keeps_record: Bool) {
  claim before io.File.resize(_, size) {
    size == (old self).start.image_size or (old self).has_old_contents()
  }

  if @stage is :untouched(_) { @begin_changes() }
  @recorder.file.resize(@start.image_size)
  if keeps_record { return @recorder.checkpoint() }

  @recorder.sync()
  @recorder.remove_record()
}

// Ends a restore that has failed. If the target is as it was, then so is its record. Returns
// the disk's failure if what was written can't be synced, and so isn't recorded.
pub fn Target.stop(self) -> io.Error? {
  // A moved target's record is about to be removed, so there's nothing to sync for or put back.
  if @recorder.watch.is_moved() { return none }

  match @stage {
    :untouched(_) | :cut => {}
    :begun => @put_back_record_if_unchanged() catch _ {}  // The first failure is the one to report.
    :written => @recorder.checkpoint() catch error { return error }
  }

  none
}

// Even a write or a resize that failed may have changed the size.
fn Target.put_back_record_if_unchanged(self) {
  if @recorder.file.size() == @old_size { @recorder.put_back_earlier() }
}
