// Releases amounts steadily as time passes.
//
// Only the sum of the streams' rates is needed to say what a stretch of time releases, so a stream
// is touched just twice: when it starts, and when it ends. Only a stop has to search for one.

import ./form { SavedStream }
import ./grains { Grains }

// The rate is in grains per microsecond. Streams with the same rate and end can't be told apart.
pub data Stream { rate: Grains, end: Moment }

// Returns the stream that releases an amount evenly from `start` until `end`.
pub fn Stream.new(amount: Grains, start: Moment, end: Moment) -> Stream {
  require end > start
  claim result.pace() == pace_of(amount.value(), start, end)

  Stream { rate: grains.divide_up(amount, (end - start).micros()), end }
}

pub type Streams {
  pub readonly now: Moment,
  running: Heap<Stream> = Heap(),
  total_rate: Grains = grains.zero(),
}
  claim is_heap(@running.items(), ends_sooner)
  claim every stream in @running.items() { stream.end > @now and stream.rate.value() >= 0 }
  claim @total_rate.value() == @running.items().sum(stream => stream.rate.value())

// The grains that the streams will still have to release at a time.
pub spec fn Streams.left_at(self, time: Moment) -> Int {
  claim result >= 0

  left_in(@running.items(), time)
}

spec fn left_in(streams: [Stream], time: Moment) -> Int {
  streams.sum(stream => stream.rate.value() * micros_left(time, stream.end))
}

pub spec fn micros_left(time: Moment, end: Moment) -> Int { max(end.micros() - time.micros(), 0) }

// A Stream as the claims see it.
pub spec data Pace { rate: Int, end: Moment }

pub spec fn Stream.pace(self) -> Pace { Pace { rate: @rate.value(), end: @end } }

pub spec fn pace_of(amount: Int, start: Moment, end: Moment) -> Pace {
  Pace { rate: amount.ceil_div(max(micros_left(start, end), 1)), end }
}

pub spec fn Pace.left_at(self, time: Moment) -> Int { @rate * micros_left(time, @end) }

// How many such streams are running. `left_at` can't tell two streams from one of twice the rate.
pub spec fn Streams.count(self, pace: Pace) -> Int {
  claim result >= 0

  count_in(@running.items(), pace)
}

spec fn count_in(streams: [Stream], pace: Pace) -> Int {
  streams.count(stream => stream.pace() == pace)
}

pub spec fn Streams.are_saved_as(self, saved: [SavedStream]) -> Bool {
  every time: Moment {
    @left_at(time) == saved.sum(stream => big_endian(stream.rate) * micros_left(time, stream.end))
  }
    and every pace: Pace {
      @count(pace)
        == saved.count(stream => big_endian(stream.rate) == pace.rate and stream.end == pace.end)
    }
}

pub fn Streams.new(now: Moment) -> Streams {
  claim result.now == now and every time: Moment { result.left_at(time) == 0 }
  claim every pace: Pace { result.count(pace) == 0 }

  Streams { now }
}

// Starts to release an amount, evenly from now until `end`.
pub fn Streams.start(edit self, amount: Grains, end: Moment) {
  require end > @now
  require not amount.negative
  claim @now == old @now
  claim every time: Moment {
    @left_at(time)
      == (old self).left_at(time)
        + amount.value().ceil_div(micros_left(@now, end)) * micros_left(time, end)
  }

  claim every pace: Pace {
    @count(pace) == (old self).count(pace) + Int(pace == pace_of(amount.value(), @now, end))
  }

  @add(Stream.new(amount, @now, end))
}

// Whether such a stream is running. It may visit them all.
pub fn Streams.has(self, stream: Stream) -> Bool {
  claim result == (@count(stream.pace()) > 0)

  prove every one in @running.items() { (one == stream) == (one.pace() == stream.pace()) } by {
    one.rate.equals_by_value(stream.rate)
  }

  @running.unordered().has(stream)
}

// Takes out one such stream, and returns what it had yet to release. It visits them all.
pub fn Streams.stop(edit self, stream: Stream) -> Grains {
  require @has(stream)
  claim @now == old @now
  claim result.value() == stream.pace().left_at(@now) and stream.rate.value() >= 0
  claim every time: Moment {
    @left_at(time) == (old self).left_at(time) - stream.pace().left_at(time)
  }

  claim every pace: Pace {
    @count(pace) == (old self).count(pace) - Int(pace == stream.pace())
  }

  position = @running.unordered().find(stream) else panic("it's running")
  var others = replace(edit @running, Heap()).into_list()
  others.remove(position)
  @running = Heap.of(others, ends_sooner)
  @total_rate = @total_rate.sub(stream.rate)
  stream.rate.mul_int((stream.end - @now).micros())
}

// Moves the time forward, and returns what the streams released on the way.
pub fn Streams.advance_to(edit self, time: Moment) -> Grains {
  require time >= @now
  claim @now == time
  claim result.value() == (old self).left_at(old @now) - (old self).left_at(time)
  claim result.value() >= 0 and not result.negative
  claim every later: Moment {
    if later >= time { @left_at(later) == (old self).left_at(later) }
  }

  claim every pace: Pace {
    if pace.end > time { @count(pace) == (old self).count(pace) }
  }

  var released = grains.zero()
  while @running.peek() is some(next) and next.end <= time {
    invariant every stream in @running.items() { stream.end > @now and stream.rate.value() >= 0 }
    invariant @total_rate.value() == @running.items().sum(stream => stream.rate.value())
    invariant released.value() >= 0
    invariant released.value() + left_in(@running.items(), @now) == (old self).left_at(@now)
    invariant every later: Moment {
      if later >= time {
        left_in(@running.items(), later) == (old self).left_at(later)
      }
    }

    decreases @running.size

    ended = @running.pop(ends_sooner) else panic("the heap isn't empty")
    released = released.add(ended.rate.mul_int((ended.end - @now).micros()))
    @total_rate = @total_rate.sub(ended.rate)
  }

  // The streams that are left ran the whole way.
  proof heap_root_is_minimum(@running.items(), ends_sooner)
  proof unbroken_stretch(@running.items(), @now, time)
  released = released.add(@total_rate.mul_int((time - @now).micros()))
  @now = time

  // It equals its absolute value, so it has no minus sign.
  proof released.equals_by_value(released.abs())
  released
}

// Returns what the streams have yet to release. It visits them all.
pub fn Streams.left(self) -> Grains {
  claim result.value() == @left_at(@now)

  var left = grains.zero()
  for stream in @running.unordered() {
    left = left.add(stream.rate.mul_int((stream.end - @now).micros()))
  }

  left
}

// Whether the units that are left fit in an Int.
pub fn Streams.fits_an_int(self) -> Bool {
  claim never panics
  claim result == (@left_at(@now) < 1 << 319)

  grains.checked_whole_units(@left()) is not none
}

// They're sorted, since the heap's own order would show whether the pool had been restored before.
pub fn Streams.to_saved(self) -> List<SavedStream> {
  require @fits_an_int()
  claim never panics
  claim @are_saved_as(result) and every stream in result { stream.end > @now }

  prove every stream in @running.items() {
    stream.rate.value() <= stream.rate.value() * micros_left(@now, stream.end) <= @left_at(@now)
  }

  var saved =
    @running.unordered().map(one => SavedStream { rate: form.to_amount(one.rate), end: one.end })
  saved.sort_by(stream => (stream.end, stream.rate[..]))
  saved
}

// Returns none if one of them has already ended.
pub fn Streams.from_saved(now: Moment, saved: [SavedStream]) -> Streams? {
  claim (result is not none) == every stream in saved { stream.end > now }
  claim if result is some(streams) { streams.now == now and streams.are_saved_as(saved) }

  var streams = Streams.new(now)
  for stream in saved {
    if stream.end <= now { return none }
    streams.add(Stream { rate: form.to_grains(stream.rate), end: stream.end })
  }

  streams
}

fn Streams.add(edit self, take stream: Stream) {
  proved require stream.end > @now and stream.rate.value() >= 0
  claim @now == old @now
  claim every time: Moment {
    @left_at(time) == (old self).left_at(time) + stream.rate.value() * micros_left(time, stream.end)
  }

  claim every pace: Pace {
    @count(pace) == (old self).count(pace) + Int(pace == stream.pace())
  }

  @total_rate = @total_rate.add(stream.rate)
  @running.push(stream, ends_sooner)
}

fn ends_sooner(a: Stream, b: Stream) -> Bool { a.end < b.end }

// While no stream ends, they release at the sum of their rates.
proof fn unbroken_stretch(streams: [Stream], from: Moment, to: Moment) {
  require from <= to, every stream in streams { stream.end > to }
  claim left_in(streams, from) - left_in(streams, to)
    == streams.sum(stream => stream.rate.value()) * micros_left(from, to)

  // This is by induction, which takes the prover a long search to find for itself.
  if streams.size > 0 { unbroken_stretch(streams[..streams.size - 1], from, to) }
}
