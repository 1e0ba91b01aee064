type Offset = Int where 0 <= it <= 30
type Pairs = List<(Offset, Offset)> where it.size <= 6

fn ranges_of(pairs: [(Offset, Offset)]) -> List<ByteRange> {
  pairs.map(((a, b)) => ByteRange { start: min(a, b), end: max(a, b) + 1 })
}

// The plain version of a set: each of its bytes, in order.
fn bytes_in(ranges: [ByteRange]) -> List<Int> {
  List.filled_by(32, at => Int(at)).filter(at => ranges.any(range => range.start <= at < range.end))
}

test "ranges that touch or overlap become one" {
  expect ByteSet.of(ranges_of([(8, 9), (0, 3), (4, 6), (1, 2)])).ranges
    == ranges_of([(0, 6), (8, 9)])
}

test "a set has just the bytes that it was given" (pairs: Pairs) {
  expected = bytes_in(ranges_of(pairs))
  set = ByteSet.of(ranges_of(pairs))
  expect bytes_in(set.ranges) == expected
  expect set.size() == expected.size and set.end() == (expected.last() else -1) + 1
}

test "a set can be cut at any byte" (pairs: Pairs, limit: Offset) {
  expect bytes_in(ByteSet.of(ranges_of(pairs)).below(limit).ranges)
    == bytes_in(ranges_of(pairs)).filter(byte => byte < limit)
}

test "a set's gaps are the other bytes, in order" (pairs: Pairs, start: Offset, end: Offset) {
  set = ByteSet.of(ranges_of(pairs))
  var at: Size = start, found = List<Int>()
  while set.first_gap(at, end) is some(gap) {
    expect found.last() != gap.start - 1
    found += bytes_in([gap])
    at = gap.end
  }

  held = bytes_in(ranges_of(pairs))
  expect found
    == List.filled_by(end, byte => Int(byte)).filter(byte => byte >= start and not held.has(byte))
}
