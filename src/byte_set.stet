// A set of an image's bytes. Its size depends on how scattered they are, and not on how many.
import ./layout { ByteRange }

pub type ByteSet { pub readonly ranges: List<ByteRange> = [] }
  claim are_in_order(@ranges)

// Whether the ranges go up, with a gap between each and the next.
spec fn are_in_order(ranges: [ByteRange]) -> Bool {
  every j in 0..ranges.size {
    every i in 0..j { ranges[i].end < ranges[j].start }
  }
}

pub spec fn covers(ranges: [ByteRange], byte: Int) -> Bool {
  any range in ranges { range.start <= byte < range.end }
}

pub spec fn ByteSet.has(self, byte: Int) -> Bool { covers(@ranges, byte) }

// The ranges may overlap, and come in any order.
pub fn ByteSet.of(take ranges: List<ByteRange>) -> ByteSet {
  claim every byte: Int { result.has(byte) == covers(old ranges, byte) }

  ranges.sort_by(range => range.start)
  var merged = List<ByteRange>()
  for index, range in ranges {
    invariant every i in index..ranges.size {
      every done in merged { done.start <= ranges[i].start }
    }

    invariant every byte: Int { covers(merged, byte) == covers(ranges[..index], byte) }

    if merged.last() is some(last) and range.start <= last.end {
      merged[merged.size - 1] = ByteRange { start: last.start, end: max(last.end, range.end) }
    } else {
      merged.push(range)
    }
  }

  ByteSet { ranges: merged }
}

pub fn ByteSet.size(self) -> Int { @ranges.sum(range => range.size()) }

// How long a file has to be to hold these bytes.
pub fn ByteSet.end(self) -> Size {
  claim every byte: Int {
    if @has(byte) { byte < result }
  }

  @ranges.last()?.end else 0
}

pub fn ByteSet.below(self, limit: Size) -> ByteSet {
  claim every byte: Int { result.has(byte) == (@has(byte) and byte < limit) }

  ByteSet.of(@ranges.filter_map(range => if range.start < limit {
    ByteRange { start: range.start, end: min(range.end, limit) }
  } else {
    none
  }))
}

// Returns the first run of bytes from `start` up to `end` that aren't in the set.
pub fn ByteSet.first_gap(self, start: Size, end: Size) -> ByteRange? {
  claim if result is some(gap) {
    start <= gap.start and gap.end <= end and every byte in gap.start..gap.end { not @has(byte) }
  }

  // Nothing is passed over unless it's in the set.
  claim every byte in start..(result?.start else end) { @has(byte) }

  var next = @ranges.partition_point(range => range.end <= start), from = start
  if @ranges.get(next) is some(range) and range.start <= start {
    from = range.end
    next += 1
  }

  until = if @ranges.get(next) is some(range) { min(range.start, end) } else { end }
  if from < until { ByteRange { start: from, end: until } } else { none }
}
