// Merges the readahead windows that follow a cluster into one request.
import ./layout { Layout, Shape, Span }

// Windows are nearby if at most this many clusters lie between them. Requests are what the store
// rations, so saving one is worth some bytes that nobody expects to read.
pub fn max_gap(shape: Shape) -> Size { shape.max_clusters() / 4 }

// Returns the span to request for `first`. It takes in the expected clusters that follow, and the
// small gaps between them. It stops before a held cluster, which is one that's cached or on its
// way.
pub fn merge_from(
  layout: Layout,
  first: Size,
  is_expected: pure fn(Int) -> Bool,
  is_held: pure fn(Int) -> Bool,
) -> Span {
  require first < layout.cluster_count()
  claim result.first == first and result.end <= layout.cluster_count()
  claim result.size() <= layout.shape.max_clusters()
  claim every cluster in first + 1..result.end { not is_held(cluster) }

  limit = min(first + layout.shape.max_clusters(), layout.cluster_count())
  var end = first + 1
  for cluster in first + 1..limit {
    if is_held(cluster) or cluster - end > max_gap(layout.shape) { break }
    if is_expected(cluster) { end = cluster + 1 }
  }

  Span { first, end }
}
