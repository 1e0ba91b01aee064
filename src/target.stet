// The local file that a restore writes to. It's written directly, and not beside an old one, since
// an image may be too large to keep twice. It's left as it is until there's a whole block for it.
import io
import ./layout { ByteCount }

pub type Target {
  file: io.File,
  image_size: Size,
  block_size: ByteCount,
  has_old_contents: Bool,
  first_block: List<u8>? = [],  // as much of it as has come, or none once it has been written
}
  claim every method { old @has_old_contents or not @has_old_contents }

pub fn open(path: Path, overwrite: Bool, image_size: Size, block_size: ByteCount) -> Target {
  claim if succeeds and result.has_old_contents { overwrite }

  file = io.open_to_write(path)
  file.lock(wait: 0s)  // Two restores at once would leave a mix of their images.
  has_old_contents = file.size() > 0
  if has_old_contents and not overwrite { fail file.error(:exists) }
  Target { file, image_size, block_size, has_old_contents }
}

// A block may come in several pieces, which have to be in order.
pub fn Target.write(edit self, at: Size, bytes: [u8]) {
  claim before io.File.resize(_, _) { old @has_old_contents }

  var block = @first_block.take() else return @file.write_at(at, bytes)
  start = at - block.size
  block.extend(bytes)
  if block.size < min(@block_size, @image_size - start) {
    @first_block = block
    return
  }

  @discard_old_contents()
  @file.write_at(start, block)
}

// Writing over the old bytes isn't enough. If an earlier restore's sync failed, the space that it
// added can stay lost, even after a good sync, until it's truncated away.
fn Target.discard_old_contents(edit self) {
  if @has_old_contents { @file.resize(0) }
  @has_old_contents = false
}

pub fn Target.finish(edit self) {
  claim before io.File.resize(_, size) { size == old @image_size or old @has_old_contents }

  // After an empty list the old contents are still there, and stay if the disk refuses this size.
  @file.resize(@image_size)
  if @has_old_contents {
    @discard_old_contents()
    @file.resize(@image_size)
  }

  @file.sync()
}
