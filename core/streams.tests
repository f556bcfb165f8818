fn second(count: Int) -> Moment { Moment.from_seconds(count) }

test "a stream releases evenly, and stops at its end" {
  var streams = Streams.new(second(0))
  streams.start(grains.from_units(100), second(10))
  expect grains.whole_units(streams.advance_to(second(3))) == 30
  expect grains.whole_units(streams.advance_to(second(50))) == 70
  expect streams.advance_to(second(60)).is_zero()
}

test "streams overlap, and may end in any order or together" {
  var streams = Streams.new(second(0))
  streams.start(grains.from_units(90), second(9))
  streams.start(grains.from_units(3), second(3))
  streams.start(grains.from_units(300), second(3))
  expect grains.whole_units(streams.advance_to(second(4))) == 40 + 3 + 300
  expect streams.running.size == 1
}

test "a stream releases fractions, and doesn't wait for whole units" {
  var streams = Streams.new(second(0))
  streams.start(grains.from_units(1), second(4))
  expect grains.fraction(streams.advance_to(second(1))) == 0.25
}

test "stopping on the way releases the same, to the grain" (plans: [(u32, u8)], stops: [u8]) {
  var direct = Streams.new(second(0))
  for (units, length) in plans {
    direct.start(grains.from_units(units), second(Int(length) + 1))
  }

  var stopping = copy direct, released = grains.zero()
  for stop in stops.sorted() { released = released.add(stopping.advance_to(second(stop))) }
  expect released == direct.advance_to(stopping.now)
}

test "streams are saved alike whatever order they came in, and carry on to the grain" (
  plans: [(u8, u8)],
) {
  var forward = Streams.new(second(0)), backward = Streams.new(second(0))
  for (units, length) in plans {
    forward.start(grains.from_units(units), second(1 + length % 4))
  }

  for (units, length) in plans.reversed() {
    backward.start(grains.from_units(units), second(1 + length % 4))
  }

  expect forward.to_saved() == backward.to_saved()
  var restored = Streams.from_saved(second(0), forward.to_saved()) else panic("they're all running")
  for time in 1..=4 {
    expect restored.advance_to(second(time)) == forward.advance_to(second(time))
  }
}
