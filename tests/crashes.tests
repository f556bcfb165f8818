// Follows README.md's order for claiming, saving and handing over, with crashes anywhere in it.

import payouts { Pool }

type Who = Int where 0 <= it <= 2
type Event = set_stake(Who, u8) | pay(u16) | claim(Who)

// Where the program crashes, if it does. A report has nothing to hand over.
type Crash = nowhere | before_recording | before_saving | before_handing_over

// What survives a crash: the last save, and the caller's own records.
data Stored {
  save: List<u8>,
  since_save: List<Event> = [],
  total_claimed: Int = 0,
  to_hand_over: List<(Who, Int)> = [],
  received: [Int; 3] = [0; 3],
}

fn make(edit pool: Pool<Int>, event: Event) -> Int {
  match event {
    :set_stake(who, stake) => pool.set_stake(who, stake, at: pool.now())
    :pay(amount) => pool.pay(amount, at: pool.now())
    :claim(who) => return pool.claim(who)
  }

  0
}

fn Stored.store(edit self, pool: Pool<Int>) {
  @save = pool.save()
  @since_save.clear()
}

fn Stored.hand_over(edit self) {
  for (who, units) in copy @to_hand_over { @received[who] += units }
  @to_hand_over.clear()
}

// Goes through the four steps, as far as the crash.
fn Stored.carry_out(edit self, edit pool: Pool<Int>, event: Event, crash: Crash) {
  units = make(edit pool, event)
  if crash is :before_recording { return }

  @since_save.push(event)
  @total_claimed += units
  if event is :claim(who) { @to_hand_over.push((who, units)) }
  if crash is :before_saving { return }

  @store(pool)
  if crash is :before_handing_over { return }
  @hand_over()
}

fn Stored.recover(edit self) -> Pool<Int> {
  var pool = Pool<Int>.restore(@save, @total_claimed) catch :wrong_total(saved, given) {
    expect saved < given
    Pool<Int>.restore_that_can_pay_again(@save)
  }

  for event in @since_save { _ = make(edit pool, event) }
  expect pool.totals().claimed == @total_claimed
  @store(pool)
  @hand_over()
  pool
}

test "wherever the program crashes, each holder is handed their units once" (
  steps: List<(Event, Crash)>,
) {
  var pool = Pool<Int>.new(Moment.epoch()), steady = Pool<Int>.new(Moment.epoch())
  var stored = Stored { save: pool.save() }, expected = [0; 3]
  for (event, crash) in steps {
    stored.carry_out(edit pool, event, crash)
    if crash is not :nowhere { pool = stored.recover() }

    // What was never recorded never happened.
    if crash is not :before_recording {
      units = make(edit steady, event)
      if event is :claim(who) { expected[who] += units }
    }

    expect stored.received == expected and pool.save() == steady.save()
  }
}

test "a lump sum that's both in the save and in the log is paid once" {
  var pool = Pool<Int>.new(Moment.epoch())
  var stored = Stored { save: pool.save() }
  stored.carry_out(edit pool, :set_stake(0, 1), crash: :nowhere)

  // The program crashes before it clears its log.
  stored.carry_out(edit pool, :pay(1000), crash: :before_saving)
  stored.save = pool.save()

  pool = stored.recover()
  expect pool.claim(0) == 1000
}
