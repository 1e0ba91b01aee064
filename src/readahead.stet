// Guesses which clusters the restore will read next, from those that it has read.
//
// Reads that move forward through the image make a stream, and several streams may interleave. Each
// stream expects the clusters in a window ahead of it, which grows for as long as the stream goes
// on. A lone read expects nothing, so a restore that jumps about wastes no requests.
import ./layout { Layout, Shape, Span }
import ./merging

const max_streams = 32

// A window reaches this many times as far as its stream has come.
const growth = 4

type Stream {
  last: Size,        // the cluster that it read most recently
  stride: Size = 0,  // how far apart its reads are expected to be, or 0 before its second
  steps: Size = 0,   // how many times it has moved forward
  unsent: Size,      // the guesses before this cluster have been dealt with
  idle: Size = 0,    // how many clusters other streams have read since `last`
}

pub type Readahead {
  pub readonly layout: Layout,
  budget: Size,                // how many clusters all of the windows may cover together
  streams: List<Stream> = [],  // the most recently read comes first
}

pub fn Readahead.new(layout: Layout, budget: Size) -> Readahead { Readahead { layout, budget } }

pub fn Readahead.set_shape(edit self, shape: Shape) { @layout.shape = shape }

fn Stream.step_to(edit self, cluster: Size) {
  require cluster > @last

  step = cluster - @last
  if @steps == 0 {
    @stride = step
  } else if step != @stride and @stride != 1 {
    // Uneven steps could land anywhere, so from now on it expects every cluster.
    @stride = 1
    @unsent = 0
  }

  @steps += 1
  @last = cluster
  @unsent = max(@unsent, cluster + 1)
}

pub fn Readahead.note_read(edit self, cluster: Size) {
  if @streams.first() is some(latest) and latest.last == cluster { return }

  var stream = @remove_stream_for(cluster) else Stream { last: cluster, unsent: cluster + 1 }
  if cluster > stream.last { stream.step_to(cluster) }
  stream.idle = 0

  // A stream that has ended gives up its share of the budget, and its guesses.
  for edit other in @streams { other.idle += 1 }
  budget = @budget
  @streams.retain(other => other.idle <= budget)
  @streams.truncate(max_streams - 1)
  @streams.insert(0, stream)
}

// Takes out the closest stream that this read continues.
fn Readahead.remove_stream_for(edit self, cluster: Size) -> Stream? {
  index =
    try @streams.find_min_by(stream => (not @continues(stream, cluster), cluster - stream.last))
  if @continues(@streams[index], cluster) { @streams.remove(index) } else { none }
}

// A step has to be short enough to merge over, or land on a guess. Following longer strides would
// save no requests, and would take evenly spaced streams for a single one.
fn Readahead.continues(self, stream: Stream, cluster: Size) -> Bool {
  0 <= cluster - stream.last <= merging.max_gap(@layout.shape) + 1
    or @stream_expects(stream, cluster)
}

// How many clusters the stream's window covers, if the image goes on that far.
fn Readahead.reach(self, stream: Stream) -> Int {
  if stream.steps == 0 { return 0 }
  share = @budget / @streams.count(other => other.steps > 0)
  min(share, growth * stream.steps * stream.stride)
}

fn Readahead.stream_expects(self, stream: Stream, cluster: Int) -> Bool {
  distance = cluster - stream.last
  0 < distance <= @reach(stream) and distance % stream.stride == 0
}

pub fn Readahead.expects(self, cluster: Int) -> Bool {
  @streams.any(stream => @stream_expects(stream, cluster))
}

// Returns the cluster at which the next speculative request should start, if one is due.
//
// A window moves on by one cluster at each read. So that those don't each get a request, they wait
// until they would fill one, or are half of the window, or have reached the image's end.
pub fn Readahead.next_guess(edit self, is_held: pure fn(Int) -> Bool) -> Size? {
  claim if result is some(cluster) { cluster < @layout.cluster_count() and not is_held(cluster) }
  claim @layout == old @layout

  for index in 0..@streams.size {
    stream = @streams[index]
    reach = @reach(stream)
    end = min(stream.last + 1 + reach, @layout.cluster_count())
    batch = if end == @layout.cluster_count() {
      1
    } else {
      min(reach / 2, @layout.shape.max_clusters())
    }

    var cluster = stream.unsent
    while cluster < end and (is_held(cluster) or not @stream_expects(stream, cluster)) {
      cluster += 1
    }

    @streams[index].unsent = cluster
    if end - cluster >= max(batch, 1) { return cluster }
  }

  none
}

// A guess is only made once. If its request fails, it's left until the restore asks for it.
pub fn Readahead.note_sent(edit self, span: Span) {
  for edit stream in @streams {
    if span.has(stream.unsent) { stream.unsent = span.end }
  }
}
