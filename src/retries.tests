fn failure(remedy: store.Remedy) -> Failure { Failure { message: "", remedy } }

test delay_or_give_up {
  failure(:retry), 1           => 250ms
  failure(:retry), 2           => 500ms
  failure(:retry), 9           => 30s
  failure(:retry), 10          => none
  failure(:retry_after(1m)), 1 => 1m
  failure(:retry_after(0s)), 3 => 1s
  failure(:give_up), 1         => none
}
