// How an image divides into clusters, and how many of them fit in one request.

pub type ByteCount = Size where it >= 1

// A size as it's typed on the command line.
pub fn size_text(bytes: ByteCount) -> Text {
  for (shift, unit) in [(30, "G"), (20, "M"), (10, "K")] {
    if bytes % (1 << shift) == 0 { return "{bytes >> shift}{unit}" }
  }

  "{bytes}"
}

// What the store accepts.
pub data Shape { cluster_size: ByteCount, max_request: ByteCount } where cluster_size <= max_request

pub data Layout { shape: Shape, image_size: Size }

// The clusters from `first` up to, but not including, `end`.
pub data Span { first: Size, end: Size } where first < end

// The bytes from `start` up to, but not including, `end`.
pub data ByteRange { start: Size, end: Size } where start < end

pub fn Span.size(self) -> Size { @end - @first }

pub fn Span.has(self, cluster: Int) -> Bool { @first <= cluster < @end }

pub fn ByteRange.size(self) -> Size { @end - @start }

// The most clusters that one request may ask for.
pub fn Shape.max_clusters(self) -> Size {
  claim result >= 1
  claim result * @cluster_size <= @max_request < (result + 1) * @cluster_size

  @max_request / @cluster_size
}

// The last cluster may be short.
pub fn Layout.cluster_count(self) -> Size {
  claim (result - 1) * @shape.cluster_size < @image_size <= result * @shape.cluster_size

  @image_size.ceil_div(@shape.cluster_size)
}

// Whether a request for these bytes keeps to the store's rules.
pub spec fn Layout.allows(self, range: ByteRange) -> Bool {
  range.start % @shape.cluster_size == 0
    and (range.end % @shape.cluster_size == 0 or range.end == @image_size)
    and range.end <= @image_size
    and range.end - range.start <= @shape.max_request
}

pub spec fn Layout.is_range_of(self, span: Span, range: ByteRange) -> Bool {
  range.start == span.first * @shape.cluster_size
    and range.end == min(span.end * @shape.cluster_size, @image_size)
}

pub fn Layout.bytes_of(self, span: Span) -> ByteRange {
  require span.end <= @cluster_count()
  claim @is_range_of(span, result)
  claim if span.size() <= @shape.max_clusters() { @allows(result) }

  ByteRange {
    start: span.first * @shape.cluster_size,
    end: min(span.end * @shape.cluster_size, @image_size),
  }
}
