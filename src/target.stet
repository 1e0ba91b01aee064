// The local file that a restore writes to. It's written directly, and not beside an old one, since
// an image may be too large to keep twice.
import io

pub type Target { file: io.File }

pub fn open(path: Path, overwrite: Bool) -> Target {
  claim before io.File.resize(_, _) { overwrite }

  file = io.open_to_write(path)
  file.lock(wait: 0s)  // Two restores at once would leave a mix of their images.
  if file.size() > 0 {
    if not overwrite { fail file.error(:exists) }

    // Writing over the old bytes isn't enough. If an earlier restore's sync failed, the space that
    // it added can stay lost, even after a good sync, until it's truncated away.
    file.resize(0)
  }

  Target { file }
}

pub fn Target.write(self, at: Size, bytes: [u8]) { @file.write_at(at, bytes) }

pub fn Target.finish(self, image_size: Size) {
  @file.resize(image_size)
  @file.sync()
}
