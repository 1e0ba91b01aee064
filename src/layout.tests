fn layout_of(image_size: Size) -> Layout {
  Layout { shape: Shape { cluster_size: 100, max_request: 450 }, image_size }
}

test "a request holds only whole clusters" { expect layout_of(0).shape.max_clusters() == 4 }

test "a short last cluster counts" {
  expect layout_of(0).cluster_count() == 0
  expect layout_of(1).cluster_count() == 1
  expect layout_of(300).cluster_count() == 3
  expect layout_of(301).cluster_count() == 4
}

test "only the last cluster is clipped" {
  layout = layout_of(350)
  expect layout.bytes_of(Span { first: 1, end: 3 }) == ByteRange { start: 100, end: 300 }
  expect layout.bytes_of(Span { first: 1, end: 4 }) == ByteRange { start: 100, end: 350 }
}
