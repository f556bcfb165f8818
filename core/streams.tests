fn second(count: Int) -> Moment { Moment.from_seconds(count) }

test "a stream releases evenly, and stops at its end" {
  var streams = Streams.new(second(0))
  streams.start(grains.from_units(100), second(10))
  expect grains.whole_units(streams.advance_to(second(3))) == 30
  expect grains.whole_units(streams.advance_to(second(50))) == 70
  expect streams.advance_to(second(60)).is_zero()
}

test "streams overlap, and may end in any order or together" {
  var streams = Streams.new(second(0))
  streams.start(grains.from_units(90), second(9))
  streams.start(grains.from_units(3), second(3))
  streams.start(grains.from_units(300), second(3))
  expect grains.whole_units(streams.advance_to(second(4))) == 40 + 3 + 300
  expect streams.running.size == 1
}

test "a stream releases fractions, and doesn't wait for whole units" {
  var streams = Streams.new(second(0))
  streams.start(grains.from_units(1), second(4))
  expect grains.fraction(streams.advance_to(second(1))) == 0.25
}

test "stopping on the way releases the same, to the grain" (plans: [(u32, u8)], stops: [u8]) {
  var direct = Streams.new(second(0))
  for (units, length) in plans {
    direct.start(grains.from_units(units), second(Int(length) + 1))
  }

  var stopping = copy direct, released = grains.zero()
  for stop in stops.sorted() { released = released.add(stopping.advance_to(second(stop))) }
  expect released == direct.advance_to(stopping.now)
}

test "streams are saved alike whatever order they came in, and carry on to the grain" (
  plans: [(u8, u8)],
) {
  var forward = Streams.new(second(0)), backward = Streams.new(second(0))
  for (units, length) in plans {
    forward.start(grains.from_units(units), second(1 + length % 4))
  }

  for (units, length) in plans.reversed() {
    backward.start(grains.from_units(units), second(1 + length % 4))
  }

  expect forward.to_saved() == backward.to_saved()
  var restored = Streams.from_saved(second(0), forward.to_saved()) else panic("they're all running")
  for time in 1..=4 {
    expect restored.advance_to(second(time)) == forward.advance_to(second(time))
  }
}

test "a stream is known by its rate and its end" {
  var streams = Streams.new(second(0))
  streams.start(grains.from_units(100), second(6))
  expect streams.has(Stream.new(grains.from_units(100), second(0), second(6)))
  expect streams.has(Stream.new(grains.from_units(50), second(3), second(6)))
  expect not streams.has(Stream.new(grains.from_units(50), second(0), second(3)))
  expect not streams.has(Stream.new(grains.from_units(99), second(0), second(6)))
}

test "a stop takes out one stream, and the others carry on to the grain" (
  plans: [(u8, u8)],
  chosen: u8,
) {
  if plans.is_empty() { return }

  // Few amounts and ends, so that some streams are alike.
  alike = plans.map(((units, length)) => (grains.from_units(units % 3), second(2 + length % 5)))
  stopped = Int(chosen) % alike.size
  var all = Streams.new(second(0)), others = Streams.new(second(0))
  for position, (amount, end) in alike {
    all.start(amount, end)
    if position != stopped { others.start(amount, end) }
  }

  _ = all.advance_to(second(1))
  _ = others.advance_to(second(1))
  stream = Stream.new(alike[stopped].0, second(0), alike[stopped].1)
  expect stream.left_at(second(1)) == all.left.sub(others.left)
  all.stop(stream)
  expect all.to_saved() == others.to_saved()
  for time in 2..=6 {
    expect all.advance_to(second(time)) == others.advance_to(second(time))
  }
}

test "stopped streams don't pile up, however far off their ends are" {
  var streams = Streams.new(second(0))
  for units in 0..10 { streams.start(grains.from_units(units % 4), second(100)) }
  for units in 0..1000 {
    streams.start(grains.from_units(units), second(100))
    streams.stop(Stream.new(grains.from_units(units), second(0), second(100)))
    expect streams.queue.size <= 20 and streams.running.size == 4
  }

  expect grains.whole_units(streams.advance_to(second(100))) == 13
  expect streams.queue.is_empty() and streams.running.is_empty() and streams.left.is_zero()
}

fn micro(count: Int) -> Moment { Moment.epoch() + count * 1us }

// The slow list has the units that each stream releases in a microsecond, and its end.
test "any starts, stops and waits leave the same streams as in a list" (steps: [(u8, u8, u8)]) {
  var streams = Streams.new(micro(0)), slow = List<(Int, Int)>(), now = 0
  for (kind, number, length) in steps {
    (rate, end) = (Int(number % 2), now + 1 + length % 3)
    amount = grains.from_units(rate * (end - now))
    stream = Stream.new(amount, micro(now), micro(end))
    expect streams.has(stream) == slow.has((rate, end))
    if kind % 5 == 0 {
      now += 1
      expect streams.advance_to(micro(now)) == grains.from_units(slow.sum(one => one.0))
      slow.retain(one => one.1 > now)
    } else if kind % 5 <= 2 and slow.find((rate, end)) is some(position) {
      slow.remove(position)
      streams.stop(stream)
    } else {
      slow.push((rate, end))
      streams.start(amount, micro(end))
    }

    expect streams.to_saved().size == slow.size
    expect streams.left == grains.from_units(slow.sum(one => one.0 * (one.1 - now)))
  }
}
