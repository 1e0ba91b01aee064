test "a turn lasts until a second after its answer" {
  start = Clock.monotonic()
  var pacer = Pacer.new(2)
  expect pacer.try_start(start) == :allowed
  expect pacer.try_start(start) == :allowed
  expect pacer.try_start(start + 5s) == :wait(forever)

  pacer.note_answer(start + 5s)
  expect pacer.try_start(start + 6s) == :wait(10ms)
  expect pacer.try_start(start + 6010ms) == :allowed
}

test "a caller can leave a turn spare" {
  now = Clock.monotonic()
  var pacer = Pacer.new(2)
  expect pacer.try_start(now, spare: 1) == :allowed
  expect pacer.try_start(now, spare: 1) == :wait(forever)
  expect pacer.try_start(now) == :allowed
}

test "the longest pause holds" {
  start = Clock.monotonic()
  var pacer = Pacer.new(2)
  pacer.pause(start + 3s)
  pacer.pause(start + 1s)
  expect pacer.try_start(start + 2s) == :wait(1s)
  expect pacer.try_start(start + 3s) == :allowed
}

type SmallRate = Int where 1 <= it <= 4
type Delay = Int where 0 <= it <= 1200

// `arrive` and `answer` apply to the request that has waited longest for them.
type Event = send | arrive | answer | pass(Delay)

test "however requests are delayed, the store never sees too many" (
  rate: SmallRate,
  events: List<Event>,
) {
  var pacer = Pacer.new(rate), now = Clock.monotonic()
  var on_the_way = 0, at_the_store = 0, arrivals = List<MonotonicTime>()
  for event in events {
    match event {
      :send => while pacer.try_start(now) is :allowed { on_the_way += 1 }
      :arrive => if on_the_way > 0 {
        on_the_way -= 1
        at_the_store += 1
        arrivals.push(now)
        expect arrivals.count(arrival => now - arrival <= 1s) <= rate
      }
      :answer => if at_the_store > 0 {
        at_the_store -= 1
        pacer.note_answer(now)
      }
      :pass(delay) => now += 1ms * delay
    }
  }
}
