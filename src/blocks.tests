// The image has blocks 0, 1 and a short 2.
fn parse(line: Str) -> ByteRange { parse_line(line, block_size: 10, image_size: 25) }

test parse {
  "0"      => ByteRange { start: 0, end: 10 }
  " 1-1\t" => ByteRange { start: 10, end: 20 }
  "1-2"    => ByteRange { start: 10, end: 25 }
}

test "a wrong line says what's wrong with it" {
  expect parse(each("x", "-1", "1-", "+1", "0-1-2", "0 1")) fails :malformed
  expect parse("2-1") fails :backward
}

test "a block past the end is refused, however far" {
  expect parse(
    each("3", "0-3", "72057594037927936", "9223372036854775807", "99999999999999999999")
  ) fails :past_end
}

test "a run is backward just when its last number is the smaller" (first: u16, last: u16) {
  line = "{first.zero_pad(each(1, 7))}-{last.zero_pad(each(1, 6))}"
  if last < first {
    expect parse_run(line) fails :backward
  } else {
    expect parse_line(line, block_size: 1, image_size: 1 << 16)
      == ByteRange { start: first, end: Int(last) + 1 }
  }
}
