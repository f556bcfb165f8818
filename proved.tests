import ./laws/reports { Action }

fn at(seconds: Int, action: Action) -> Report {
  Report { at: Moment.from_seconds(seconds), action }
}

test "leaving out a claim only matters if a report goes behind it" {
  pool = Pool<Text>.new(Moment.epoch())
  paid_at = each(3, 5, 7)
  left_out: Action = each(:claim("ann"), :advance)
  history = [at(0, :set_stake("ann", 1)), at(5, left_out), at(paid_at, :pay(100))]
  expect claim_often_or_never(pool, "ann", history) == (paid_at >= 5)
  expect claim_or_only_advance(pool, "ann", history)
}

test "totals differ if their whole units or their fractions do" {
  var pool = Pool<Text>.new(Moment.epoch())
  for holder in ["ann", "bob"] { pool.set_stake(holder, 1, at: pool.now()) }
  var richer = copy pool
  amount = each(0, 1, 2)
  richer.pay(amount, at: pool.now())
  expect have_same_total(pool, richer, "ann") == (amount == 0)
}
