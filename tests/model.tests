// Compares the package with a slow model of SPEC.md, which visits every holder at every payout and
// works in exact fractions.

import big { Integer }
import bytes { Bytes }
import payouts { Pool, Refusal, Totals }
import random
import ./helpers { largest }

data Ratio { top: Integer, bottom: Integer }

fn whole(n: Int) -> Ratio {
  Ratio { top: Integer.from_int(n), bottom: Integer.from_int(1) }
}

fn quotient(a: Integer, b: Integer) -> Integer {
  a.div_rounded(b, :floor) else panic("the model never divides by 0")
}

fn Ratio.plus(self, other: Ratio) -> Ratio {
  top = @top.mul(other.bottom).add(other.top.mul(@bottom))
  bottom = @bottom.mul(other.bottom)
  common = top.magnitude.gcd(bottom.magnitude).to_integer()
  Ratio { top: quotient(top, common), bottom: quotient(bottom, common) }
}

fn Ratio.times(self, top: Int, bottom: Int) -> Ratio {
  Ratio { top: @top.mul_int(top), bottom: @bottom.mul_int(bottom) }
}

fn Ratio.floor(self) -> Int {
  quotient(@top, @bottom).to_int() else panic("it fits in an Int")
}

fn Ratio.fraction(self) -> Ratio { @plus(whole(-@floor())) }

type Who = ann | bob | cy | dee
Who is Bytes

data Member { stake: Int = 0, earned: Ratio = whole(0), claimed: Int = 0 }

data Flow { amount: Int, start: Int, end: Int }

// Its times are microseconds.
type Model {
  now: Int = 0,
  holders: List<Who> = [],
  paid_in: Int = 0,
  report_count: Int = 0,
  members: List<Member> = Who.all.map(_ => Member {}),
  flows: List<Flow> = [],
  released: Ratio = whole(0),
  set_aside: Ratio = whole(0),
}

fn Model.share(edit self, amount: Ratio) {
  @released = @released.plus(amount)
  total = @members.sum(member => member.stake)
  if total == 0 {
    @set_aside = @set_aside.plus(amount)
    return
  }

  for edit member in @members {
    member.earned = member.earned.plus(amount.times(member.stake, total))
  }
}

fn Model.wait(edit self, micros: Int) {
  for flow in copy @flows {
    overlap = min(flow.end, @now + micros) - @now
    if overlap > 0 {
      @share(whole(flow.amount).times(overlap, flow.end - flow.start))
    }
  }

  @now += micros
}

// Finds a stream with the same rate and end as the one that's named, if that one is running.
fn Model.find(self, named: Flow, time: Int) -> Int? {
  if time < named.start or time >= named.end { return none }
  @flows.find_where(
    flow => flow.end == named.end
      and i128(flow.amount) * (named.end - named.start)
        == i128(named.amount) * (flow.end - flow.start)
  )
}

// Returns the stream's amount less what it has released, and shares any fraction of that.
fn Model.stop(edit self, named: Flow) -> Int {
  flow = @flows.remove(@find(named, @now) else panic("the stop has no faults"))
  released = whole(flow.amount).times(@now - flow.start, flow.end - flow.start)
  rest = whole(flow.amount).plus(released.times(-1, 1))
  @share(rest.fraction())
  @paid_in -= rest.floor()
  rest.floor()
}

fn Model.claim(edit self, who: Who) -> Int {
  edit member = @members[Int(who)]
  units = member.earned.floor() - member.claimed
  member.claimed += units
  units
}

fn Model.totals(self) -> Totals {
  var fractions = @set_aside.fraction()
  for member in @members { fractions = fractions.plus(member.earned.fraction()) }

  Totals {
    released: @released.floor(),
    claimed: @members.sum(member => member.claimed),
    claimable: @members.sum(member => member.earned.floor() - member.claimed),
    carried: fractions.floor(),
    set_aside: @set_aside.floor(),
  }
}

// Waiting isn't reported to the pool, which only learns the time from the next report. A negative
// wait turns the caller's clock back. A stream lasts a microsecond more than its second number. A
// stop names a stream by the same two numbers, and by how long ago it started. A restart saves the
// pool and restores it, which is nothing to the model.
type Step<N> =
  | set_stake(Who, N)
  | pay(N)
  | stream(N, N)
  | stop(N, N, N)
  | claim(Who)
  | advance
  | wait(N)
  | restart

fn flow_from(start: Int, amount: Int, length: Int) -> Flow {
  Flow { amount, start, end: start + length + 1 }
}

// A stop that's drawn at random would seldom name a running stream, so this points each at one, or
// leaves it out if there's none. With `misses`, it leaves every other stop as it is.
fn aimed(steps: [Step<Int>], misses: Bool = false) -> List<Step<Int>> {
  var changed = List<Step<Int>>(), running = List<Flow>(), time = 0
  for position, step in steps {
    if step is :wait(micros) { time += micros }
    if step is :stream(amount, length) { running.push(flow_from(time, amount, length)) }
    running.retain(flow => flow.end > time)
    if step is not :stop(_, _, _) or (misses and position % 2 == 0) {
      changed.push(step)
    } else if not running.is_empty() {
      flow = running.remove(position % running.size)
      changed.push(:stop(flow.amount, flow.end - flow.start - 1, time - flow.start))
    }
  }

  changed
}

// Returns all that's wrong with a report, as README.md has it.
fn Model.faults(self, step: Step<Int>, time: Int) -> List<Refusal> {
  var faults = List<Refusal>()
  if step is :claim(_) { return faults }
  if time < @now { faults.push(:out_of_order) }
  if step is :stream(_, length) and length < 0 { faults.push(:ends_too_soon) }
  if step is :stop(amount, length, age) and faults.is_empty() {
    if @find(flow_from(time - age, amount, length), time) is none { faults.push(:no_such_stream) }
  }

  (number, others) = match step {
    :set_stake(who, stake) => (stake, @members.sum(one => one.stake) - @members[Int(who)].stake)
    :pay(amount) | :stream(amount, _) => (amount, @paid_in)
    :stop(_, _, _) | :claim(_) | :advance | :wait(_) | :restart => return faults
  }

  if number < 0 { faults.push(:negative) }
  if i128(others) + i128(number) > largest { faults.push(:too_large) }
  faults
}

// Takes a step that has no faults, and returns the units that it claimed or took back. A claim has
// no time.
fn Model.report(edit self, step: Step<Int>, time: Int) -> Int {
  if step is not :claim(_) { @wait(time - @now) }
  if step is :set_stake(_, _) | :pay(_) | :stream(_, _) | :stop(_, _, _) { @report_count += 1 }
  match step {
    :set_stake(who, stake) => {
      @members[Int(who)].stake = stake
      @holders.push_unique(who)
    }
    :pay(amount) => {
      @share(whole(amount))
      @paid_in += amount
    }
    :stream(amount, length) => {
      @flows.push(flow_from(time, amount, length))
      @paid_in += amount
    }
    :stop(amount, length, age) => return @stop(flow_from(time - age, amount, length))
    :claim(who) => return @claim(who)
    :advance | :wait(_) | :restart => {}
  }

  0
}

fn moment(micros: Int) -> Moment { Moment.epoch() + micros * 1us }

// Makes the same report to a real pool.
fn report(edit pool: Pool<Who>, step: Step<Int>, at: Moment) -> Int {
  match step {
    :set_stake(who, stake) => pool.set_stake(who, stake, at)
    :pay(amount) => pool.pay(amount, at)
    :stream(amount, length) => pool.stream(amount, at, until: at + (length + 1) * 1us)
    :stop(amount, length, age) => {
      start = at - age * 1us
      return pool.stop_stream(amount, start, until: start + (length + 1) * 1us, at)
    }
    :claim(who) => return pool.claim(who)
    :advance => pool.advance_to(at)
    :wait(_) | :restart => {}
  }

  0
}

// Returns the kinds of refusal that it met.
fn compare(steps: [Step<Int>]) -> Set<Refusal> {
  var pool = Pool<Who>.new(moment(0)), model = Model {}, time = 0, refusals = Set<Refusal>()
  for step in steps {
    if step is :wait(micros) {
      time += micros
      continue
    }

    if step is :restart {
      total_claimed = model.members.sum(member => member.claimed)
      pool = Pool<Who>.restore(pool.save(), total_claimed, model.report_count)
      expect_same(pool, model)
      continue
    }

    faults = model.faults(step, time)
    units = report(edit pool, step, moment(time)) catch refusal {
      expect faults.has(refusal)
      expect_same(pool, model)
      refusals.add(refusal)
      continue
    }

    expect faults.is_empty()
    expect units == model.report(step, time)
    expect_same(pool, model)
  }

  refusals
}

fn expect_same(pool: Pool<Who>, model: Model) {
  expect pool.now() == moment(model.now) and pool.paid_in == model.paid_in
  expect pool.holders() == model.holders and pool.report_count == model.report_count
  expect pool.total_stake() == model.members.sum(member => member.stake)
  for who in Who.all {
    member = model.members[Int(who)]
    expect pool.stake(who) == member.stake and pool.claimed(who) == member.claimed
    expect pool.claimable(who) == member.earned.floor() - member.claimed
    expect pool.carried(who).units == member.earned.fraction().times(1_000_000_000, 1).floor()
  }

  expect pool.set_aside_fraction().units
    == model.set_aside.fraction().times(1_000_000_000, 1).floor()

  totals = pool.totals()
  expect totals == model.totals()
  expect totals.released == totals.claimed + totals.claimable + totals.carried + totals.set_aside
}

// Small numbers often make shares that are exactly whole, which is where rounding would show.
type Small = Int where 0 <= it <= 7

// These can also be negative or too large, since a stake or an amount of 8 stands for the largest
// Int.
type Careless = Int where -2 <= it <= 8

// Turns a step whose numbers are Small or Careless into one that can be taken.
fn widened<N: Plain>(step: Step<N>, to_int: fn(N) -> Int) -> Step<Int> {
  match step {
    :set_stake(who, stake) => :set_stake(who, stretched(to_int(stake)))
    :pay(amount) => :pay(stretched(to_int(amount)))
    :stream(amount, length) => :stream(stretched(to_int(amount)), to_int(length))
    :stop(amount, length, age) => :stop(stretched(to_int(amount)), to_int(length), to_int(age))
    :claim(who) => :claim(who)
    :advance => :advance
    :wait(micros) => :wait(to_int(micros))
    :restart => :restart
  }
}

fn stretched(number: Int) -> Int {
  if number == 8 { largest } else { number }
}

fn careless(step: Step<Careless>) -> Step<Int> { widened(step, number => number) }

test "the pool agrees with exact fractions" (steps: List<Step<Small>>) {
  expect compare(aimed(steps.map(step => widened(step, number => number)))).is_empty()
}

test "it refuses what the model does, and carries on as if nothing was said" (
  steps: List<Step<Careless>>,
) {
  _ = compare(aimed(steps.map(step => careless(step)), misses: true))
}

test "it agrees over a long run that has every kind of refusal" {
  var rng = random.new(each(0, 1, 2))

  // A largest stake or amount that came first would leave no room for the rest.
  var steps: List<Step<Int>> = [:set_stake(:dee, 1), :pay(1)]
  for _ in 0..1000 {
    who = Who.all[rng.below(3)]
    number = rng.below(11) - 2
    steps.push(careless(match rng.below(7) {
      0 => :set_stake(who, number)
      1 => :pay(number)
      2 => :stream(number, rng.below(11) - 2)
      3 => :claim(who)
      4 => :advance
      5 => :stop(number, rng.below(11) - 2, rng.below(11) - 2)
      else => :wait(number)
    }))
  }

  expect compare(aimed(steps, misses: true)) == Set.of(Refusal.all)
}

// Returns steps whose numbers have up to this many bits.
fn random_steps(seed: Int, count: Int, bits: Int) -> List<Step<Int>> {
  var rng = random.new(u64(seed)), steps = List<Step<Int>>()
  for _ in 0..count {
    who = Who.all[rng.below(4)]
    number = rng.below(1 << bits)
    steps.push(match rng.below(8) {
      0 => :set_stake(who, number)
      1 => :set_stake(who, 0)
      2 => :pay(number)
      3 => :stream(number, rng.below(1 << bits))
      4 => :claim(who)
      5 => :advance
      6 => :stop(0, 0, 0)
      else => :wait(number)
    })
  }

  aimed(steps)
}

test "it agrees over a long run" {
  expect compare(random_steps(each(0..3), 3000, bits: 3)).is_empty()
}

test "it agrees on huge stakes, amounts and times" {
  expect compare(random_steps(each(0..10), 60, bits: 54)).is_empty()
}

// How a history ends: each refusal with its step's position, and for each holder, the units that
// they get in all and the fraction that they're left with.
data Outcome { refusals: List<(Int, Refusal)>, totals: List<(Int, Int)> }

fn outcome(steps: [Step<Int>], makes_claims: Bool) -> Outcome {
  var pool = Pool<Who>.new(moment(0)), at = moment(0), received = [0; 4]
  var refusals = List<(Int, Refusal)>()
  for position, step in steps {
    match step {
      :claim(who) => if makes_claims { received[Int(who)] += pool.claim(who) }
      :wait(micros) => at += micros * 1us
      else => _ = report(edit pool, step, at) catch refusal { refusals.push((position, refusal)) }
    }
  }

  pool.advance_to(max(at, pool.now()))
  totals = Who.all.map(who => (received[Int(who)] + pool.claim(who), pool.carried(who).units))
  Outcome { refusals, totals }
}

test "claiming often or only at the end gives everyone the same" {
  steps = random_steps(each(0..10), 500, bits: each(3, 20, 50))
  often = outcome(steps, makes_claims: true)
  expect often.refusals.is_empty() and often == outcome(steps, makes_claims: false)
}

test "claims change no total and no refusal, even among late and faulty reports" (
  drawn: List<Step<Careless>>,
) {
  steps = aimed(drawn.map(step => careless(step)), misses: true)
  expect outcome(steps, makes_claims: true) == outcome(steps, makes_claims: false)
}

// Returns the units that the step claimed or took back, or why it was refused.
fn answer(edit pool: Pool<Who>, step: Step<Int>, at: Moment) -> (Int, Refusal?) {
  (report(edit pool, step, at) catch refusal { return (0, refusal) }, none)
}

// One pool is restarted where the steps say, and the other never is. Their saves hold every grain.
fn expect_restarts_change_nothing(steps: [Step<Int>]) {
  var pool = Pool<Who>.new(moment(0)), steady = Pool<Who>.new(moment(0))
  var at = moment(0), received = 0
  for step in steps {
    if step is :wait(micros) { at += micros * 1us }
    if step is :restart {
      pool = Pool<Who>.restore(pool.save(), received, steady.report_count)
    }

    got = answer(edit pool, step, at)
    if step is :claim(_) { received += got.0 }
    expect got == answer(edit steady, step, at) and pool.save() == steady.save()
  }
}

test "restarts change no answer and no refusal, even among late and faulty reports" (
  drawn: List<Step<Careless>>,
) {
  expect_restarts_change_nothing(aimed(drawn.map(step => careless(step)), misses: true))
}

test "restarts change nothing over a long run, with small numbers or huge ones" {
  (count, bits) = each((1000, 3), (1000, 20), (60, 54))
  steps = random_steps(each(0..3), count, bits)
  var restarting = List<Step<Int>>()
  gap = each(1, 7)
  for position, step in steps {
    restarting.push(step)
    if position % gap == 0 { restarting.push(:restart) }
  }

  expect_restarts_change_nothing(restarting)
}
