// A request holds 8 clusters, so a step of up to 3 is near. The windows share 16 clusters.
fn after_reading(clusters: [Size]) -> Readahead {
  layout = Layout { shape: Shape { cluster_size: 1, max_request: 8 }, image_size: 1000 }
  var readahead = Readahead.new(layout, 16)
  for cluster in clusters { readahead.note_read(cluster) }
  readahead
}

fn expected_after(clusters: [Size]) -> List<Int> {
  readahead = after_reading(clusters)
  between(0, 1000).filter(cluster => readahead.expects(cluster)).map(cluster => Int(cluster))
}

fn between(first: Size, end: Size) -> List<Size> {
  List.filled_by(end - first, i => Size(first + i))
}

test "scattered reads expect nothing" {
  expect expected_after([5]) == []
  expect expected_after([5, 5, 5]) == []
  expect expected_after([500, 20, 900, 310, 77, 640]) == []
}

test "a window grows with its stream, up to the budget" {
  expect expected_after([10, 11]) == [12, 13, 14, 15]
  expect expected_after([10, 11, 12]).size == 8
  expect expected_after(between(10, 100)).size == 16
}

test "an even stride is followed if it's short enough to merge over" {
  expect expected_after([10, 12]) == [14, 16, 18, 20]
  expect expected_after([10, 15, 20]) == []
}

test "short uneven steps expect every cluster" {
  expect expected_after([10, 12, 13]) == [14, 15, 16, 17, 18, 19, 20, 21]
}

test "a stream goes on past a hole that's inside its window" {
  expect expected_after(between(0, 10) + between(20, 21)).size == 16
  expect expected_after(between(0, 10) + between(20, 21)).first() == 21
}

test "interleaved streams share the budget" {
  expected = expected_after([0, 500, 1, 501, 2, 502, 3, 503, 4, 504])
  expect expected == [5, 6, 7, 8, 9, 10, 11, 12, 505, 506, 507, 508, 509, 510, 511, 512]
}

test "evenly spaced streams are told apart" {
  expected = expected_after([0, 100, 200, 300, 1, 101, 201, 301])
  expect expected.size == 16 and [2, 102, 202, 302].all(cluster => expected.has(cluster))
}

test "up to 32 streams are followed" {
  layout = Layout { shape: Shape { cluster_size: 1, max_request: 8 }, image_size: 4000 }
  var readahead = Readahead.new(layout, 1000)
  for step in 0..3 {
    for stream in 0..32 { readahead.note_read(stream * 100 + step) }
  }

  expect between(0, 32).all(stream => readahead.expects(stream * 100 + 3))
}

test "a stream that has ended gives up its window" {
  expected = expected_after(between(500, 510) + between(0, 20))
  expect expected.size == 16 and expected.all(cluster => cluster < 500)
}

test "guesses wait until they are worth a request" {
  var readahead = after_reading(between(0, 10))
  expect readahead.next_guess(_ => false) == 10
  readahead.note_sent(Span { first: 10, end: 26 })

  for cluster in between(10, 17) { readahead.note_read(cluster) }
  expect readahead.next_guess(_ => false) is none
  readahead.note_read(17)
  expect readahead.next_guess(_ => false) == 26
}

test "guesses skip what is held, and stop at the image's end" {
  var readahead = after_reading(between(980, 990))
  expect readahead.next_guess(cluster => cluster < 999) == 999
  expect readahead.next_guess(_ => true) is none
}
