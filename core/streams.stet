// Releases amounts steadily as time passes.
//
// Only the sum of the streams' rates is needed to say what a stretch of time releases, so a stream
// is touched just twice: when it starts, and when it ends.

import ./grains { Grains }

// The rate is in grains per microsecond.
type Stream { rate: Grains, end: Moment }

pub type Streams {
  pub readonly now: Moment,
  running: Heap<Stream> = Heap(),
  total_rate: Grains = grains.zero(),
}

pub fn Streams.new(now: Moment) -> Streams { Streams { now } }

// Starts to release an amount, evenly from now until `end`.
pub fn Streams.start(edit self, amount: Grains, end: Moment) {
  require end > @now

  rate = grains.divide_up(amount, (end - @now).micros())
  @total_rate = @total_rate.add(rate)
  @running.push(Stream { rate, end }, ends_sooner)
}

// Moves the time forward, and returns what the streams released on the way.
pub fn Streams.advance_to(edit self, time: Moment) -> Grains {
  require time >= @now

  var released = grains.zero()
  while @running.peek() is some(next) and next.end <= time {
    ended = @running.pop(ends_sooner) else panic("the heap isn't empty")
    released = released.add(ended.rate.mul_int((ended.end - @now).micros()))
    @total_rate = @total_rate.sub(ended.rate)
  }

  // The streams that are left ran the whole way.
  released = released.add(@total_rate.mul_int((time - @now).micros()))
  @now = time
  released
}

fn ends_sooner(a: Stream, b: Stream) -> Bool { a.end < b.end }
