import ./laws/reports { Action }

fn at(seconds: Int, action: Action) -> Report {
  Report { at: Moment.from_seconds(seconds), action }
}

test "leaving out a claim doesn't matter, even if a late report follows it" {
  steps: List<Step> = [
    :report(at(0, :set_stake("ann", 1))),
    :report(at(0, :stream(1000, Moment.from_seconds(10)))),
    :report(at(5, :advance)),
    :claim("ann"),
    :report(at(each(3, 5, 7), :set_stake("bob", 1))),
    :report(at(10, :advance)),
  ]

  expect leave_out_claims(Pool<Text>.new(Moment.epoch()), each("ann", "bob"), steps)
}

test "leaving out an advance only matters if a report goes behind it" {
  paid_at = each(3, 5, 7)
  history = [at(0, :set_stake("ann", 1)), at(5, :advance), at(paid_at, :pay(100))]
  expect leave_out_advances(Pool<Text>.new(Moment.epoch()), "ann", history) == (paid_at >= 5)
}

test "totals differ if their whole units or their fractions do" {
  var pool = Pool<Text>.new(Moment.epoch())
  for holder in ["ann", "bob"] { pool.set_stake(holder, 1, at: pool.now()) }
  var richer = pool.copy_that_can_pay_again()
  amount = each(0, 1, 2)
  richer.pay(amount, at: pool.now())
  expect have_same_total(pool, richer, "ann") == (amount == 0)
}

test "a save from before a claim is only restored if that claim paid nothing" {
  var pool = Pool<Text>.new(Moment.epoch())
  pool.set_stake("ann", 1, at: pool.now())
  amount = each(0, 100)
  pool.stream(amount, at: pool.now(), until: pool.now() + 1s)
  steps: List<Step> = [:report(at(1, :advance)), :claim("ann")]
  if amount == 0 {
    expect restart_from_an_old_save(edit pool, "ann", steps).now() == Moment.epoch()
  } else {
    expect restart_from_an_old_save(edit pool, "ann", steps) fails :wrong_total(0, 100)
  }
}

test "a save from before a report isn't restored, even if that report paid nothing" {
  var pool = Pool<Text>.new(Moment.epoch())
  steps: List<Step> = [:report(at(1, :pay(0))), :claim("ann")]
  expect restart_from_an_old_save(edit pool, "ann", steps) fails :wrong_count(0, 1)
}

test "a stop is taken alike with claims or without, and with restarts or without" {
  steps: List<Step> = [
    :report(at(0, :set_stake("ann", 1))),
    :report(at(0, :stream(100, Moment.from_seconds(3)))),
    :report(at(1, :advance)),
    :claim("ann"),
    :report(at(1, :stop(100, Moment.epoch(), Moment.from_seconds(3)))),
    :report(at(3, :advance)),
  ]

  pool = replay(Moment.epoch(), steps, "ann")
  expect pool.paid_in == 34 and pool.claimed("ann") == 33 and pool.claimable("ann") == 1
  expect leave_out_claims(Pool<Text>.new(Moment.epoch()), "ann", steps)
  turns = steps.map(step => Turn { restarts: 1, step })
  expect leave_out_restarts(Pool<Text>.new(Moment.epoch()), "ann", turns)
}
