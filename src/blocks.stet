// Reads the list of blocks that a restore asks for. A line has a block number, such as `7`, or a
// run that includes both of its ends, such as `7-12`.
import io
import ./layout { ByteCount, ByteRange }

pub table Mistake | message: Str {
  malformed       | "expected a block number, or FIRST-LAST"
  backward        | "the run ends before it begins"
  past_end        | "the block is past the image's end"
}

// The message says where the list is wrong, or why it can't be read.
pub data BadList { message: Text }

// The bytes of the blocks from `first` to `last`. The image's last block may be short.
fn bytes_of(first: Size, last: Size, block_size: ByteCount, image_size: Size) -> ByteRange
    fails Mistake {
  claim succeeds == (first <= last and last * block_size < image_size)
  claim if succeeds {
    result.start == first * block_size and result.end == min((last + 1) * block_size, image_size)
  }

  if last < first { fail Mistake.backward }
  if last >= image_size.ceil_div(block_size) { fail Mistake.past_end }
  ByteRange { start: first * block_size, end: min((last + 1) * block_size, image_size) }
}

fn parse_block(digits: [u8]) -> Size fails Mistake {
  if digits.is_empty() or not digits.all(byte => byte.is_digit()) { fail Mistake.malformed }
  number = digits.parse_digits(10) else fail Mistake.past_end
  Size.of(number) else fail Mistake.past_end
}

fn parse_line(line: [u8], block_size: ByteCount, image_size: Size) -> ByteRange fails Mistake {
  (first, last) = line.trim().cut('-')
  bytes_of(parse_block(first), parse_block(last else first), block_size, image_size)
}

pub unique type BlockList { reader: io.Reader, block_size: ByteCount, line_number: Size = 0 }

// Reads standard input if there's no path.
pub fn open(path: Path?, block_size: ByteCount) -> BlockList {
  reader = io.reader_or_stdin(path) catch e { fail BadList { message: "{e}" } }
  BlockList { reader, block_size }
}

// Waits for the next line that isn't blank, and returns the bytes that it asks for.
pub fn BlockList.next_range(edit self, image_size: Size) -> ByteRange? {
  loop {
    line = try (@reader.read_line() catch e { fail BadList { message: "{e}" } })
    @line_number += 1
    if line.trim().is_empty() { continue }
    return parse_line(line, @block_size, image_size) catch mistake {
      fail BadList { message: "line {@line_number} of the block list: {mistake.message}" }
    }
  }
}
