// Merges from the first cluster of an image that's drawn with a character for each cluster: `e` is
// expected, `#` is held and `.` is neither. A request holds 8 clusters, and bridges a gap of 2.
fn merged_size(picture: Str) -> Int {
  layout = Layout { shape: Shape { cluster_size: 1, max_request: 8 }, image_size: picture.size }
  merge_from(layout, 0, cluster => picture[cluster] == 'e', cluster => picture[cluster] == '#').end
}

test "a cluster with nothing expected after it goes alone" { expect merged_size("e.....") == 1 }

test "windows that touch or are near each other merge" {
  expect merged_size("eeee....") == 4
  expect merged_size("ee..e.e.") == 7
}

test "windows that are far apart don't merge" { expect merged_size("ee...ee.") == 2 }

test "a request stops before a held cluster, and doesn't end in a gap" {
  expect merged_size("ee#ee") == 2
  expect merged_size("ee.#e") == 2
}

test "a request stops at its maximum size, and at the image's end" {
  expect merged_size("eeeeeeeeeeee") == 8
  expect merged_size("eeeeeee.eeee") == 7
  expect merged_size("eee") == 3
}
