// The record of which bytes a target holds, and from which image. It's a file beside the target.
import bytes { Bytes }
import crc
import file_details
import io
import system { Setting }
import unix { FileInfo }
import ./byte_set { ByteSet }
import ./layout { ByteRange }
import ./version { Version }

// `address` is the image's URL without its query, which may be a secret.
pub data Record { address: Text, image_size: Size, version: Version?, restored: ByteSet }

// Why a restore can't be resumed, as far as that's known before any request.
pub table Refusal | exit_code: u8 | reason: Str {
  other_url       | 2             | "the target's record is for another URL"
  too_short       | 3             | "the target is too short to hold what its record counts"
  unversioned     | 1             | "the store gave no ETag or Last-Modified, so a change to the image can't be seen"
}

pub fn Record.refusal(self, address: Str, target_size: Size) -> Refusal? {
  claim if result is none {
    address == @address and @version is not none and every byte: Int {
      if @restored.has(byte) { byte < target_size }
    }
  }

  if address != @address { return :other_url }
  if target_size < @restored.end() { return :too_short }
  if @version is none { return :unversioned }
  none
}

// The file holds the signature, these fields, and a checksum of both.
data Saved { address: Text, image_size: Size, version: Version?, ranges: List<ByteRange> }
Saved is Bytes { is_saved = true }

const signature = "restore record\n"

fn encode(record: Record) -> List<u8> {
  Record { address, image_size, version, restored } = record
  var contents = copy signature.bytes
  bytes.encode_to(Saved { address, image_size, version, ranges: restored.ranges }, edit contents)
  contents.put_be32(crc.crc32(0, contents))
  contents
}

fn decode(contents: [u8]) -> Record? {
  checked = try contents.slice(0, contents.size - 4)
  if contents.be32(checked.size) != crc.crc32(0, checked) { return none }

  Saved { address, image_size, version, ranges } =
    try bytes.try_decode<Saved>(try checked.strip_prefix(signature))
  restored = ByteSet.of(ranges)
  if restored.end() > image_size { return none }
  Record { address, image_size, version, restored }
}

// Something else has the record's name. It may be the user's, so it's never replaced.
pub data NotARecord { name: Text }

pub type RecordFile { path: Path, folder: Path }

pub fn beside(target: Setting) -> RecordFile {
  RecordFile { path: "{target}.resume", folder: "{target.parent_folder()}" }
}

// Fails if the folder is read-only. A save or a removal would too, but the runtime would then print
// a message of its own.
pub fn RecordFile.check_writable(self) {
  if FileInfo.check_access(@folder, :write) is :failed(reason) and reason is :denied | :read_only {
    fail io.error(@path, reason)
  }
}

// Returns none if nothing has the record's name.
pub fn RecordFile.load(self) -> Record? {
  // A target's name may be too long to add to. There can be no record then.
  found = try (file_details.metadata(@path, follow: false) catch io.Error { reason: :invalid, .. } {
    none
  })

  wrong = NotARecord { name: @path.display() }
  if found.kind is not :file { fail wrong }

  // Another kind of file may be too large to read whole.
  file = io.open(@path)
  if file.read_exact(0, signature.size)?.starts_with(signature) != true { fail wrong }
  decode(file.read_all()) else fail wrong
}

// After a crash, the file holds this record whole, or what it held before.
pub fn RecordFile.save(self, record: Record) {
  claim before io.save(path, _, is_durable) { path == @path and is_durable }

  io.save(@path, encode(record))
}

pub fn RecordFile.remove(self) {
  claim before io.remove(path, is_durable) { path == @path and is_durable }

  io.remove(@path)
}

pub fn RecordFile.may_exist(self) -> Bool {
  io.exists(@path) catch _ { true }
}
