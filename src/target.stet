// The local file that a restore writes to. It's written directly, and not beside an old one, since
// an image may be too large to keep twice. It and its record are left as they are until there's a
// whole block for it.
import io
import ./layout { ByteCount }
import ./recorder { Recorder }

pub type Target {
  recorder: read Recorder,
  image_size: Size,
  block_size: ByteCount,
  has_old_contents: Bool,
  old_size: Size?,              // none once its old contents have been cut
  first_block: List<u8>? = [],  // as much of it as has come, or none once the changes have begun
  has_written: Bool = false,
}
  claim every method { old @has_old_contents or not @has_old_contents }

pub fn open(
  recorder: Recorder,
  overwrite: Bool,
  image_size: Size,
  block_size: ByteCount,
) -> Target {
  claim if succeeds and result.has_old_contents { overwrite }

  old_size = recorder.target.size()
  has_old_contents = old_size > 0
  if has_old_contents and not overwrite { fail recorder.target.error(:exists) }
  Target { recorder, image_size, block_size, has_old_contents, old_size }
}

// A block may come in several pieces, which have to be in order.
pub fn Target.write(edit self, at: Size, bytes: [u8]) {
  claim before io.File.resize(_, _) { old @has_old_contents }

  var block = @first_block.take() else return @recorder.write(at, bytes)
  start = at - block.size
  block.extend(bytes)
  if block.size < min(@block_size, @image_size - start) {
    @first_block = block
    return
  }

  @recorder.discard_earlier()
  @start_recording()
  @recorder.write(start, block)
  @has_written = true
}

// A record is saved before the first write, so that the restore can be resumed from any point.
fn Target.start_recording(edit self) {
  // Writing over the old bytes isn't enough. If an earlier restore's sync failed, the space that it
  // added can stay lost, even after a good sync, until it's truncated away.
  if @has_old_contents {
    @recorder.target.resize(0)
    @has_old_contents = false
    @old_size = none
  }

  @recorder.checkpoint()
}

pub fn Target.finish(edit self) {
  claim before io.File.resize(_, size) { size == old @image_size or old @has_old_contents }

  if @first_block.take() is not none {
    @recorder.discard_earlier()

    // After an empty list the old contents are still there, and stay if the disk refuses this size.
    if @has_old_contents { @recorder.target.resize(@image_size) }
    @start_recording()
  }

  @recorder.target.resize(@image_size)
  @recorder.sync()
  @recorder.remove_record()
}

// Ends a restore that has failed. If the target is as it was, then so is its record.
pub fn Target.stop(self) {
  if @has_written {
    @recorder.checkpoint()
  } else if @first_block is none and @old_size == @recorder.target.size() {
    @recorder.put_back_earlier() catch _ {}  // The first failure is the one to report.
  }
}
