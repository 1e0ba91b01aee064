const tag = Version { name: "etag", value: "a" }
const new_tag = Version { name: "etag", value: "b" }
const date = Version { name: "last-modified", value: "Mon" }
const new_date = Version { name: "last-modified", value: "Tue" }

fn judged(known: Version?, versions: [Version], is_from_head: Bool) -> Version? {
  Sighting { versions, is_from_head }.version_after(known)
}

test "the first answer that has a version sets it" {
  is_from_head = each(true, false)
  expect judged(none, [], is_from_head) is none
  expect judged(none, [date], is_from_head) == date
  expect judged(none, [tag, date], is_from_head) == tag
}

test "only the known header is compared, and an ETag then takes over" {
  is_from_head = each(true, false)
  expect judged(tag, [tag, new_date], is_from_head) == tag
  expect judged(date, [new_tag, date], is_from_head) == new_tag
  expect judged(tag, [new_tag, date], is_from_head) fails Changed {}
  expect judged(date, [tag, new_date], is_from_head) fails Changed {}
}

test "only an answer to HEAD may leave out the known header" {
  (known, versions): (Version, List<Version>) =
    each((tag, []), (tag, [date]), (date, []), (date, [tag]))
  expect judged(known, versions, is_from_head: true) == known
  expect judged(known, versions, is_from_head: false) fails Changed {}
}
