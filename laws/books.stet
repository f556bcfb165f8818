// What SPEC.md says a history of reports comes to, in exact fractions. It uses nothing of the
// pool's, so that a slip there can't change this too.

import ./ratio { Ratio, whole }
import ./reports { Report, Step }

pub spec data Flow { amount: Int, start: Moment, end: Moment }

// An amount, and the stakes that were held when it was released.
pub spec data Release { amount: Ratio, stakes: SpecMap<Text, Int> }

pub spec data Books {
  now: Moment,
  stakes: SpecMap<Text, Int> = SpecMap<Text, Int>(),
  flows: [Flow] = [],
  releases: [Release] = [],
  paid_in: Int = 0,
  report_count: Int = 0,
}

// Claims have no part in the books.
pub spec fn exact_books(start: Moment, steps: [Step]) -> Books {
  last = steps.last() else return Books { now: start }
  books = exact_books(start, steps[..steps.size - 1])
  if last is :report(report) and books.accepts(report) { books.after(report) } else { books }
}

pub spec fn Books.accepts(self, report: Report) -> Bool {
  largest = (1 << 63) - 1
  has_room = not report.is_counted() or @report_count < largest
  report.at >= @now and has_room and match report.action {
    :set_stake(holder, stake) => stake >= 0 and @total_stake() - @stake(holder) + stake <= largest
    :pay(amount) => amount >= 0 and @paid_in + amount <= largest
    :stream(amount, until) => amount >= 0 and @paid_in + amount <= largest and until > report.at
    :stop(amount, start, end) =>
      start <= report.at < end and @find(Flow { amount, start, end }) is not none
    :advance => true
  }
}

pub spec fn Books.after(self, report: Report) -> Books {
  books = Books {
    ..@waiting_until(report.at),
    report_count: @report_count + Int(report.is_counted()),
  }

  match report.action {
    :set_stake(holder, stake) => Books { ..books, stakes: @stakes.with_entry(holder, stake) }
    :pay(amount) => Books { ..books.releasing(whole(amount)), paid_in: @paid_in + amount }
    :stream(amount, end) => Books {
      ..books,
      flows: @flows + [Flow { amount, start: report.at, end }],
      paid_in: @paid_in + amount,
    }
    :stop(amount, start, end) => books.stopping(Flow { amount, start, end })
    :advance => books
  }
}

// The books as they stand at a time, with what the streams have released until then. A report with
// that time starts from these.
pub spec fn Books.waiting_until(self, time: Moment) -> Books {
  Books { ..@releasing(flowed(@flows, @now, time)), now: time }
}

// The whole units that the stream has left are returned, and any fraction is released.
pub spec fn Books.stopping(self, named: Flow) -> Books {
  position = @find(named) else return self
  length = max(named.length(), 1)
  left = named.amount * (named.end.micros() - @now.micros())
  Books {
    ..@releasing(Ratio { top: left.floor_mod(length), bottom: length }),
    flows: @flows.without(position),
    paid_in: @paid_in - left.floor_div(length),
  }
}

pub spec fn Books.find(self, named: Flow) -> Int? { @flows.find_where(flow => flow.is_like(named)) }

// Whether the two have the same end, and exactly the same rate.
pub spec fn Flow.is_like(self, other: Flow) -> Bool {
  @end == other.end and @amount * other.length() == other.amount * @length()
}

pub spec fn Books.releasing(self, amount: Ratio) -> Books {
  Books { ..self, releases: @releases + [Release { amount, stakes: @stakes }] }
}

pub spec fn Books.stake(self, holder: Text) -> Int { @stakes.get(holder) else 0 }

pub spec fn Books.total_stake(self) -> Int { total_of(@stakes) }

spec fn total_of(stakes: SpecMap<Text, Int>) -> Int {
  stakes.entry_list().sum(entry => entry.value)
}

// The holder's part of each release, by the stakes at the time.
pub spec fn exact_share(releases: [Release], holder: Text) -> Ratio {
  last = releases.last() else return whole(0)
  earlier = exact_share(releases[..releases.size - 1], holder)
  total = total_of(last.stakes)
  if total == 0 {
    earlier
  } else {
    earlier.plus(last.amount.times(last.stakes.get(holder) else 0, total))
  }
}

pub spec fn exact_released(releases: [Release]) -> Ratio {
  last = releases.last() else return whole(0)
  exact_released(releases[..releases.size - 1]).plus(last.amount)
}

pub spec fn exact_set_aside(releases: [Release]) -> Ratio {
  last = releases.last() else return whole(0)
  earlier = exact_set_aside(releases[..releases.size - 1])
  if total_of(last.stakes) == 0 { earlier.plus(last.amount) } else { earlier }
}

// What streams that have started release between two times.
pub spec fn flowed(flows: [Flow], from: Moment, to: Moment) -> Ratio {
  flow = flows.last() else return whole(0)
  overlap = max(min(flow.end.micros(), to.micros()) - from.micros(), 0)
  flowed(flows[..flows.size - 1], from, to).plus(whole(flow.amount).times(overlap, flow.length()))
}

pub spec fn Flow.length(self) -> Int { @end.micros() - @start.micros() }
