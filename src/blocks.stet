// Reads the list of blocks that a restore asks for. A line has a block number, such as `7`, or a
// run that includes both of its ends, such as `7-12`.
import io
import ./layout { ByteCount, ByteRange }

pub table Mistake | message: Str {
  malformed       | "expected a block number, or FIRST-LAST"
  backward        | "the run ends before it begins"
  past_end        | "the block is past the image's end"
}

// The message says where the list is wrong, or why it can't be read.
pub data BadList { message: Text }

// The bytes of the blocks from `first` to `last`. The image's last block may be short.
fn bytes_of(first: Size, last: Size, block_size: ByteCount, image_size: Size) -> ByteRange
    fails Mistake {
  claim succeeds == (first <= last and last * block_size < image_size)
  claim if succeeds {
    result.start == first * block_size and result.end == min((last + 1) * block_size, image_size)
  }

  if last < first { fail Mistake.backward }
  if last >= image_size.ceil_div(block_size) { fail Mistake.past_end }
  ByteRange { start: first * block_size, end: min((last + 1) * block_size, image_size) }
}

// Returns a block number's digits, without its leading zeros.
fn digits_of(text: [u8]) -> [u8] fails Mistake {
  if text.is_empty() or not text.all(byte => byte.is_digit()) { fail Mistake.malformed }
  text[min(text.skip(0, "0"), text.size - 1)..]
}

// Returns the digits of a line's first and last blocks. It finds the mistakes that don't depend on
// the image, even in numbers that are too large for any image.
fn parse_run(line: [u8]) -> ([u8], [u8]) fails Mistake {
  (before, after) = line.trim().cut('-')
  (first, last) = (digits_of(before), digits_of(after else before))
  if (last.size, last) < (first.size, first) { fail Mistake.backward }
  (first, last)
}

fn block_number(digits: [u8]) -> Size fails Mistake {
  number = digits.parse_digits(10) else fail Mistake.past_end
  Size.of(number) else fail Mistake.past_end
}

fn parse_line(line: [u8], block_size: ByteCount, image_size: Size) -> ByteRange fails Mistake {
  (first, last) = parse_run(line)
  bytes_of(block_number(first), block_number(last), block_size, image_size)
}

pub unique type BlockList {
  reader: io.Reader,
  block_size: ByteCount,
  is_named_file: Bool,  // Only such a list is checked ahead. Any other is taken as it comes.
  line_number: Size = 0,
  has_blocks: Bool = false,  // whether any of those lines wasn't blank
}

// Reads standard input if there's no path. It refuses a folder, or a file that's empty or has a
// malformed or backward line.
pub fn open(path: Path?, block_size: ByteCount) -> BlockList {
  reader = open_reader(path) catch e { fail BadList { message: "{e}" } }
  is_named_file = path is not none and reader.size() is not none
  var list = BlockList { reader, block_size, is_named_file }
  list.check_ahead(line => _ = parse_run(line))
  list
}

fn open_reader(path: Path?) -> io.Reader {
  name = path else "/dev/stdin"
  if io.stat(name)?.kind == :folder { fail io.error(name, :is_folder) }
  io.reader_or_stdin(path)
}

// Refuses a file that has a line past the image's end.
pub fn BlockList.check_within(edit self, image_size: Size) {
  block_size = @block_size
  @check_ahead(line => _ = parse_line(line, block_size, image_size))
}

// Reads to the end and goes back, since a list may be too long to hold in memory.
fn BlockList.check_ahead(edit self, check: fn([u8]) fails Mistake) {
  if not @is_named_file { return }

  start = Size(@reader.position())
  while @next_line() is some(line) {
    check(line) catch mistake { fail @wrong_line(mistake) }
  }

  _ = @reader.seek(start) catch e { fail BadList { message: "{e}" } }
  @line_number = 0
  @has_blocks = false
}

// Waits for the next line that isn't blank, and returns the bytes that it asks for.
pub fn BlockList.next_range(edit self, image_size: Size) -> ByteRange? {
  line = try @next_line()
  parse_line(line, @block_size, image_size) catch mistake { fail @wrong_line(mistake) }
}

fn BlockList.next_line(edit self) -> List<u8>? {
  while (@reader.read_line() catch e { fail BadList { message: "{e}" } }) is some(line) {
    @line_number += 1
    if line.trim().is_empty() { continue }

    @has_blocks = true
    return line
  }

  // This is what a pipe gives if the command before it fails.
  if not @has_blocks { fail BadList { message: "the block list is empty" } }
  none
}

fn BlockList.wrong_line(self, mistake: Mistake) -> BadList {
  BadList { message: "line {@line_number} of the block list: {mistake.message}" }
}
