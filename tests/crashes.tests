// Follows RECOVERY.md's steps for recording, saving and handing over, with crashes anywhere in
// them.

import payouts { Pool }
import ./helpers { day }

type Who = Int where 0 <= it <= 2

// A stream releases this many units a day until the end of the week. There are few, so that streams
// are often alike, and a stop often finds one.
type Rate = Int where 99 <= it <= 100

type Action = set_stake(Who, u8) | pay(u16) | stream(Rate) | stop(Rate) | advance | claim(Who)

data Event { day: Int, action: Action }

// Where the program crashes, if it does.
type Crash = nowhere | before_recording | before_saving | before_clearing | before_handing_over

// What a stop returns is handed to the caller, who comes after the holders.
const caller = 3

// An event in the log, and the caller's total and count just after it.
data Entry { event: Event, total_claimed: Int, report_count: Int }

// What survives a crash: the last save, and the caller's own records.
data Stored {
  save: List<u8>,
  log: List<Entry> = [],
  total_claimed: Int = 0,
  report_count: Int = 0,
  to_hand_over: List<(Int, Int)> = [],
  received: [Int; 4] = [0; 4],
}

// Returns the units that were claimed or taken back.
fn make(edit pool: Pool<Int>, event: Event) -> Int {
  at = day(event.day)
  days_left = 7 - event.day % 7
  until = day(event.day + days_left)
  match event.action {
    :set_stake(who, stake) => pool.set_stake(who, stake, at)
    :pay(amount) => pool.pay(amount, at)
    :stream(rate) => pool.stream(rate * days_left, at, until)
    :stop(rate) => return pool.stop_stream(rate * days_left, start: at, until, at)
    :advance => pool.advance_to(at)
    :claim(who) => return pool.claim(who)
  }

  0
}

fn Event.payee(self) -> Int {
  if @action is :claim(who) { who } else { caller }
}

// Goes through the steps, as far as the crash. Saving and clearing the log may be left for later.
fn Stored.carry_out(
  edit self,
  edit pool: Pool<Int>,
  event: Event,
  crash: Crash,
  saves: Bool = true,
) {
  units = make(edit pool, event) catch :no_such_stream { return }
  if crash is :before_recording { return }

  if event.action is :claim(_) { @total_claimed += units }
  if event.action is not :claim(_) | :advance { @report_count += 1 }
  @log.push(Entry { event, total_claimed: @total_claimed, report_count: @report_count })
  @to_hand_over.push((event.payee(), units))
  @finish(pool, crash, saves)
}

// The steps from saving on.
fn Stored.finish(edit self, pool: Pool<Int>, crash: Crash, saves: Bool) {
  if crash is :before_saving { return }
  if saves { @save = pool.save() }

  if crash is :before_clearing { return }
  if saves { @log.clear() }

  if crash is :before_handing_over { return }
  for (payee, units) in copy @to_hand_over { @received[payee] += units }
  @to_hand_over.clear()
}

// The program may crash again as it recovers.
fn Stored.recover(edit self, crash: Crash = :nowhere) -> Pool<Int> {
  var pool = Pool<Int>.restore(@save, @total_claimed, @report_count) catch refusal {
    expect refusal is :wrong_total(saved, given) | :wrong_count(saved, given) and saved < given
    Pool<Int>.restore_that_can_pay_again(@save)
  }

  saved_total = pool.totals().claimed
  for entry in @log {
    is_missing = match entry.event.action {
      :set_stake(_, _) | :pay(_) | :stream(_) | :stop(_) => entry.report_count > pool.report_count
      :advance => day(entry.event.day) > pool.now()
      :claim(_) => entry.total_claimed > saved_total
    }

    if is_missing { _ = make(edit pool, entry.event) }
  }

  expect pool.totals().claimed == @total_claimed and pool.report_count == @report_count
  @finish(pool, crash, saves: true)
  pool
}

// An action comes up to two days after the last. The program crashes in its steps, and then in each
// recovery but the last.
data Turn {
  wait: Int where 0 <= it <= 2,
  action: Action,
  saves: Bool,
  crash: Crash,
  later_crashes: List<Crash>,
}

test "wherever the program crashes, each unit is handed over or taken back once" (turns: [Turn]) {
  var pool = Pool<Int>.new(day(0)), steady = Pool<Int>.new(day(0))
  var stored = Stored { save: pool.save() }, expected = [0; 4], today = 0
  for turn in turns {
    today += turn.wait
    event = Event { day: today, action: turn.action }
    stored.carry_out(edit pool, event, turn.crash, turn.saves)
    if turn.crash is not :nowhere {
      for crash in turn.later_crashes { _ = stored.recover(crash) }
      pool = stored.recover()
    }

    // What was never recorded never happened.
    if turn.crash is not :before_recording {
      expected[event.payee()] += make(edit steady, event) catch :no_such_stream { 0 }
    }

    expect stored.received == expected and pool.save() == steady.save()
  }
}

test "a lump sum that's both in the save and in the log is paid once" {
  var pool = Pool<Int>.new(day(0))
  var stored = Stored { save: pool.save() }
  stored.carry_out(edit pool, Event { day: 0, action: :set_stake(0, 1) }, crash: :nowhere)
  stored.carry_out(edit pool, Event { day: 5, action: :pay(1000) }, crash: :before_clearing)

  pool = stored.recover()
  expect pool.claim(0) == 1000
}

test "a stop, a claim and advances that are both in the save and in the log are made once" {
  var pool = Pool<Int>.new(day(0))
  var stored = Stored { save: pool.save() }
  history: List<(Int, Action)> = [
    (0, :set_stake(0, 1)),
    (0, :stream(100)),
    (0, :stream(100)),
    (2, :stop(100)),
    (3, :advance),
    (3, :claim(0)),
  ]

  for (day, action) in history {
    stored.carry_out(edit pool, Event { day, action }, crash: :nowhere, saves: false)
  }

  expect stored.received == [500, 0, 0, 500]
  last = Event { day: 5, action: :advance }
  stored.carry_out(edit pool, last, crash: each(:before_clearing, :before_saving))
  expect stored.log.size == 7

  pool = stored.recover()
  stored.carry_out(edit pool, Event { day: 7, action: :advance }, crash: :nowhere)
  stored.carry_out(edit pool, Event { day: 7, action: :claim(0) }, crash: :nowhere)
  expect stored.received == [500 + 400, 0, 0, 500]
}
