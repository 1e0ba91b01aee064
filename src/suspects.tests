fn after_failing(spans: [(Size, Size)]) -> Suspects {
  var suspects = Suspects.new()
  for (first, end) in spans { suspects.note_failure(Span { first, end }) }
  suspects
}

test "failures that don't overlap limit nothing" {
  expect after_failing([(0, 16), (16, 32)]).limit_from(each(0..40)) is none
}

test "after two failures that overlap, a request takes half of what's left of the later one" {
  suspects = after_failing([(9, 25), (10, 26)])
  expect [0, 10, 18, 25].map(first => suspects.limit_from(first) else -1) == [18, 18, 22, 25]
  expect suspects.limit_from(26) is none
}

test "a limit ends once the failed range's last cluster has come" {
  var suspects = after_failing([(9, 25), (10, 26)])
  suspects.note_success(Span { first: 10, end: 25 })
  expect suspects.limit_from(0) is not none
  suspects.note_success(Span { first: 25, end: 26 })
  expect suspects.limit_from(0) is none
}

test "each bad cluster is closed in on by itself" {
  suspects = after_failing([(0, 16), (100, 116), (1, 17), (101, 117), (2, 8)])
  expect suspects.limit_from(2) == 5 and suspects.limit_from(101) == 109
}
