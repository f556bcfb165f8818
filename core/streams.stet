// Releases amounts steadily as time passes.
//
// Only the sum of the streams' rates is needed to say what a stretch of time releases, so a stream
// isn't visited as time passes, until its end comes. Two collections keep track of the streams:
// - The map, `running`, says which are running, and how many of each. A stop looks its stream up
//   there, and a save is made from it.
// - The heap, `queue`, only says which end comes next. It has an entry for every running stream.
//
// A heap can't find an entry, so a stop only changes the map, and leaves a stale entry in the heap.
// When an entry's end comes, all of the map's streams that are like it end together. If there are
// none, it's skipped. So that stale entries don't fill the memory, the heap is rebuilt from the map
// once there have been stops for more than half of its entries. That visits every running stream,
// but fewer than two for each stop since the last rebuild, so the average stop stays cheap.

import ./form { SavedStream }
import ./grains { Grains }

// The rate is in grains per microsecond. Streams with the same rate and end can't be told apart.
pub data Stream { rate: Grains, end: Moment }

// Returns the stream that releases an amount evenly from `start` until `end`.
pub fn Stream.new(amount: Grains, start: Moment, end: Moment) -> Stream {
  require end > start
  claim result.pace() == pace_of(amount.value(), start, end)

  Stream { rate: grains.divide_up(amount, (end - start).micros()), end }
}

// Returns what it has yet to release, at a time that isn't after its end.
pub fn Stream.left_at(self, time: Moment) -> Grains {
  require time <= @end
  claim result.value() == @pace().left_at(time)

  @rate.mul_int((@end - time).micros())
}

pub type Streams {
  pub readonly now: Moment,
  running: Map<Stream, Int> = Map(),
  queue: Heap<Stream> = Heap(),
  stops_since_rebuild: Int = 0,
  total_rate: Grains = grains.zero(),

  // What the streams have yet to release.
  pub readonly left: Grains = grains.zero(),
}
  claim is_heap(@queue.items(), ends_sooner) and 0 <= @stops_since_rebuild < Int.max_value()
  claim every stream, count in @running {
    stream.end > @now and stream.rate.value() >= 0 and 0 < count <= @queue.items().count_of(stream)
  }

  claim @total_rate.value() == rate_of(@running.entry_list())
  claim @left.value() == left_in(@running.entry_list(), @now)

// The grains that the streams will still have to release at a time.
pub spec fn Streams.left_at(self, time: Moment) -> Int {
  claim result >= 0

  left_in(@running.entry_list(), time)
}

spec fn left_in(entries: [MapEntry<Stream, Int>], time: Moment) -> Int {
  entries.sum(entry => entry.value * entry.key.pace().left_at(time))
}

spec fn rate_of(entries: [MapEntry<Stream, Int>]) -> Int {
  entries.sum(entry => entry.value * entry.key.rate.value())
}

pub spec fn micros_left(time: Moment, end: Moment) -> Int { max(end.micros() - time.micros(), 0) }

// A Stream as the claims see it.
pub spec data Pace { rate: Int, end: Moment }

pub spec fn Stream.pace(self) -> Pace { Pace { rate: @rate.value(), end: @end } }

pub spec fn pace_of(amount: Int, start: Moment, end: Moment) -> Pace {
  Pace { rate: amount.ceil_div(max(micros_left(start, end), 1)), end }
}

pub spec fn Pace.left_at(self, time: Moment) -> Int { @rate * micros_left(time, @end) }

// How many such streams are running. `left_at` can't tell two streams from one of twice the rate.
pub spec fn Streams.count(self, pace: Pace) -> Int {
  claim result >= 0

  count_in(@running.entry_list(), pace)
}

spec fn count_in(entries: [MapEntry<Stream, Int>], pace: Pace) -> Int {
  entries.sum(entry => if entry.key.pace() == pace { entry.value } else { 0 })
}

pub spec fn Streams.are_saved_as(self, saved: [SavedStream]) -> Bool {
  every time: Moment {
    @left_at(time) == saved.sum(stream => big_endian(stream.rate) * micros_left(time, stream.end))
  }
    and every pace: Pace {
      @count(pace)
        == saved.count(stream => big_endian(stream.rate) == pace.rate and stream.end == pace.end)
    }
}

pub fn Streams.new(now: Moment) -> Streams {
  claim result.now == now and every time: Moment { result.left_at(time) == 0 }
  claim every pace: Pace { result.count(pace) == 0 }

  Streams { now }
}

// Starts to release an amount, evenly from now until `end`.
pub fn Streams.start(edit self, amount: Grains, end: Moment) {
  require end > @now
  require not amount.negative
  claim @now == old @now
  claim every time: Moment {
    @left_at(time)
      == (old self).left_at(time)
        + amount.value().ceil_div(micros_left(@now, end)) * micros_left(time, end)
  }

  claim every pace: Pace {
    @count(pace) == (old self).count(pace) + Int(pace == pace_of(amount.value(), @now, end))
  }

  @add(Stream.new(amount, @now, end))
}

// Whether such a stream is running.
pub fn Streams.has(self, stream: Stream) -> Bool {
  claim result == (@count(stream.pace()) > 0)
  claim if result { stream.rate.value() >= 0 }

  prove every one, _ in @running { (one == stream) == (one.pace() == stream.pace()) } by {
    one.rate.equals_by_value(stream.rate)
  }

  @running.has(stream)
}

// Takes out one such stream.
pub fn Streams.stop(edit self, stream: Stream) {
  require @has(stream)
  claim @now == old @now
  claim every time: Moment {
    @left_at(time) == (old self).left_at(time) - stream.pace().left_at(time)
  }

  claim every pace: Pace {
    @count(pace) == (old self).count(pace) - Int(pace == stream.pace())
  }

  count = @running[stream]
  if count == 1 { @running.swap_remove(stream) } else { @running[stream] = count - 1 }
  @total_rate = @total_rate.sub(stream.rate)
  @left = @left.sub(stream.left_at(@now))

  @stops_since_rebuild += 1
  if @stops_since_rebuild > @queue.size / 2 {
    @queue = Heap.of(list_of(@running), ends_sooner)
    @stops_since_rebuild = 0
  }
}

// Moves the time forward, and returns what the streams released on the way.
pub fn Streams.advance_to(edit self, time: Moment) -> Grains {
  require time >= @now
  claim @now == time
  claim result.value() == (old self).left_at(old @now) - (old self).left_at(time)
  claim result.value() >= 0 and not result.negative
  claim every later: Moment {
    if later >= time { @left_at(later) == (old self).left_at(later) }
  }

  claim every pace: Pace {
    if pace.end > time { @count(pace) == (old self).count(pace) }
  }

  var released = grains.zero()
  while @queue.peek() is some(next) and next.end <= time {
    invariant every stream, count in @running {
      stream.end > @now
        and stream.rate.value() >= 0
        and 0 < count <= @queue.items().count_of(stream)
    }

    invariant @total_rate.value() == rate_of(@running.entry_list())
    invariant released.value() >= 0
    invariant released.value() + left_in(@running.entry_list(), @now) == (old self).left_at(@now)
    invariant every later: Moment {
      if later >= time {
        left_in(@running.entry_list(), later) == (old self).left_at(later)
      }
    }

    invariant every pace: Pace {
      if pace.end > time {
        count_in(@running.entry_list(), pace) == (old self).count(pace)
      }
    }

    decreases @queue.size

    ended = @queue.pop(ends_sooner) else panic("the heap isn't empty")
    count = @running.swap_remove(ended) else continue  // It was stopped, or has just ended.
    rate = ended.rate.mul_int(count)
    released = released.add(rate.mul_int((ended.end - @now).micros()))
    @total_rate = @total_rate.sub(rate)
  }

  // The streams that are left ran the whole way.
  proof heap_root_is_minimum(@queue.items(), ends_sooner)
  proof unbroken_stretch(@running.entry_list(), @now, time)
  released = released.add(@total_rate.mul_int((time - @now).micros()))
  @left = @left.sub(released)
  @now = time

  // It equals its absolute value, so it has no minus sign.
  proof released.equals_by_value(released.abs())
  released
}

// Whether the units that are left fit in an Int.
pub fn Streams.fits_an_int(self) -> Bool {
  claim never panics
  claim result == (@left_at(@now) < 1 << 319)

  grains.checked_whole_units(@left) is not none
}

// They're sorted, since the map's order depends on how the streams came and went, and on whether
// the pool has been restored. The same streams have to give the same bytes.
pub fn Streams.to_saved(self) -> List<SavedStream> {
  require @fits_an_int()
  claim never panics
  claim @are_saved_as(result) and every stream in result { stream.end > @now }

  streams = list_of(@running)
  prove every stream in streams {
    stream.rate.value() <= stream.pace().left_at(@now) <= @left_at(@now)
  }

  var saved = streams.map(one => SavedStream { rate: form.to_amount(one.rate), end: one.end })
  prove every pace: Pace {
    saved.count(one => big_endian(one.rate) == pace.rate and one.end == pace.end)
      == streams.count(one => one.pace() == pace)
  }

  saved.sort_by(stream => (stream.end, stream.rate[..]))
  saved
}

// Returns none if one of them has already ended.
pub fn Streams.from_saved(now: Moment, saved: [SavedStream]) -> Streams? {
  claim (result is not none) == every stream in saved { stream.end > now }
  claim if result is some(streams) { streams.now == now and streams.are_saved_as(saved) }

  var streams = Streams.new(now)
  for stream in saved {
    if stream.end <= now { return none }
    streams.add(Stream { rate: form.to_grains(stream.rate), end: stream.end })
  }

  streams
}

fn Streams.add(edit self, take stream: Stream) {
  proved require stream.end > @now and stream.rate.value() >= 0
  claim @now == old @now
  claim every time: Moment {
    @left_at(time) == (old self).left_at(time) + stream.rate.value() * micros_left(time, stream.end)
  }

  claim every pace: Pace {
    @count(pace) == (old self).count(pace) + Int(pace == stream.pace())
  }

  @total_rate = @total_rate.add(stream.rate)
  @left = @left.add(stream.left_at(@now))
  @running.increment(stream)
  @queue.push(stream, ends_sooner)
}

// Lists each stream as many times as it's running.
fn list_of(running: Map<Stream, Int>) -> List<Stream> {
  proved require every _, count in running { count > 0 }
  claim every stream in result { running.has(stream) }
  claim every stream, count in running { result.count_of(stream) >= count }
  claim every time: Moment {
    result.sum(stream => stream.pace().left_at(time)) == left_in(running.entry_list(), time)
  }

  claim every pace: Pace {
    result.count(stream => stream.pace() == pace) == count_in(running.entry_list(), pace)
  }

  var streams = List<Stream>()
  for stream, count in running {
    invariant every one in streams { running.has(one) }
    invariant every one, times in running { _rest.has(one) or streams.count_of(one) >= times }
    invariant every time: Moment {
      streams.sum(one => one.pace().left_at(time)) + left_in(_rest.entry_list(), time)
        == left_in(running.entry_list(), time)
    }

    invariant every pace: Pace {
      streams.count(one => one.pace() == pace) + count_in(_rest.entry_list(), pace)
        == count_in(running.entry_list(), pace)
    }

    streams.grow_by(count, stream)
  }

  streams
}

fn ends_sooner(a: Stream, b: Stream) -> Bool { a.end < b.end }

// While no stream ends, they release at the sum of their rates.
proof fn unbroken_stretch(entries: [MapEntry<Stream, Int>], from: Moment, to: Moment) {
  require from <= to, every entry in entries { entry.key.end > to }
  claim left_in(entries, from) - left_in(entries, to) == rate_of(entries) * micros_left(from, to)

  // This is by induction, which takes the prover a long search to find for itself.
  if entries.last() is some(last) {
    earlier = entries[..entries.size - 1]
    unbroken_stretch(earlier, from, to)
    rate = last.value * last.key.rate.value()
    prove rate_of(entries) == rate_of(earlier) + rate
    prove left_in(entries, from)
      == left_in(earlier, from) + last.value * last.key.pace().left_at(from)
    prove left_in(entries, to) == left_in(earlier, to) + last.value * last.key.pace().left_at(to)
    prove last.value * last.key.pace().left_at(from) - last.value * last.key.pace().left_at(to)
      == rate * micros_left(from, to)
  }
}
