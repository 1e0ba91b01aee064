// The local file that a restore writes to. It's written directly, and not beside an old one, since
// an image may be too large to keep twice. It and its record are left as they are until there's a
// whole block for it.
import io
import ./byte_set { ByteSet }
import ./layout { ByteCount }
import ./record { Record }
import ./recorder { Recorder }

pub data NotEmpty { has_record: Bool }

data Piece { at: Size, bytes: List<u8> }

pub type Target {
  recorder: read Recorder,
  image_size: Size,
  block_size: ByteCount,
  is_resumed: Bool = false,
  kept: ByteSet = ByteSet.of([]),  // what earlier runs restored, if it's resumed
  has_old_contents: Bool,          // whether what lies past that is still to be cut off
  old_size: Size?,                 // none once its old contents have been cut
  first_block: List<Piece>? = [],  // as much of it as has come, or none once the changes have begun
  pub readonly has_written: Bool = false,
}
  claim every method { old @has_old_contents or not @has_old_contents }

pub fn open(
  recorder: Recorder,
  overwrite: Bool,
  image_size: Size,
  block_size: ByteCount,
) -> Target {
  claim if succeeds and result.has_old_contents { overwrite }

  old_size = recorder.file.size()
  has_old_contents = old_size > 0
  if has_old_contents and not overwrite {
    fail NotEmpty { has_record: recorder.earlier is not none }
  }

  Target { recorder, image_size, block_size, has_old_contents, old_size }
}

// `is_whole_image` says that this run asks for every byte, so it loses nothing by cutting off what
// isn't recorded.
pub fn resume(
  recorder: Recorder,
  earlier: Record,
  block_size: ByteCount,
  is_whole_image: Bool,
) -> Target {
  claim if succeeds { result.kept == earlier.restored }

  old_size = recorder.file.size()
  Target {
    recorder,
    image_size: earlier.image_size,
    block_size,
    is_resumed: true,
    kept: earlier.restored,
    has_old_contents: is_whole_image and old_size > earlier.restored.end(),
    old_size,
  }
}

// A block may come in several pieces, which have to be in order.
pub fn Target.write(edit self, at: Size, bytes: [u8]) {
  claim before io.File.resize(_, _) { old @has_old_contents }

  // A cut keeps what earlier runs restored, or else comes after their record has been discarded.
  claim before io.File.resize(_, size) {
    size == (old @kept).end() and (old @is_resumed or Recorder.discard_earlier returned _)
  }

  var pieces = @first_block.take() else return @recorder.write(at, bytes)
  pieces.push(Piece { at, bytes })
  block_end = min((at / @block_size + 1) * @block_size, @image_size)
  if @kept.first_gap(at + bytes.size, block_end) is not none {
    @first_block = pieces
    return
  }

  if not @is_resumed { @recorder.discard_earlier() }
  @start_recording()
  for piece in pieces {
    @recorder.write(piece.at, piece.bytes)
    @has_written = true
  }
}

// A record is saved before the first write, so that the restore can be resumed from any point.
fn Target.start_recording(edit self) {
  // Writing over the old bytes isn't enough. If an earlier restore's sync failed, the space that it
  // added can stay lost, even after a good sync, until it's truncated away.
  if @has_old_contents {
    @recorder.file.resize(@kept.end())
    @has_old_contents = false
    @old_size = none
  }

  @recorder.checkpoint()
}

pub fn Target.finish(edit self, keeps_record: Bool) {
  claim before io.File.resize(_, size) { size == old @image_size or old @has_old_contents }

  if @first_block.take() is not none {
    if not @is_resumed { @recorder.discard_earlier() }
    @start_recording()
  }

  @recorder.file.resize(@image_size)
  if keeps_record { return @recorder.checkpoint() }

  @recorder.sync()
  @recorder.remove_record()
}

// Ends a restore that has failed. If the target is as it was, then so is its record. Returns
// the disk's failure if what was written can't be synced, and so isn't recorded.
pub fn Target.stop(self) -> io.Error? {
  // A moved target's record is about to be removed, so there's nothing to sync for or put back.
  if @recorder.watch.is_moved() { return none }

  if @has_written {
    @recorder.checkpoint() catch error { return error }
  } else if @first_block is none {
    @put_back_record_if_unchanged() catch _ {}  // The first failure is the one to report.
  }

  none
}

fn Target.put_back_record_if_unchanged(self) {
  if @old_size == @recorder.file.size() { @recorder.put_back_earlier() }
}
