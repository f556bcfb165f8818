// Laws about any number of reports. Each is a function that makes the reports on a real Pool, and
// is only here for its proof.

import ./core/ledger { share }
import ./laws/reports { Report, send }
import ./payouts { Pool }

// Whatever happens while a holder has no stake, they neither earn nor lose a grain by it. That
// includes the report that gives them a stake, where this stops.
pub fn wait_for_a_stake(edit pool: Pool<Text>, holder: Text, reports: [Report]) {
  claim pool.earnings(holder) == (old pool).earnings(holder)

  // It makes each report in turn, and doesn't stop early.
  claim before send(_, report) { reports.get(send.calls.size) == report }
  claim send.calls.size == reports.size or pool.stake(holder) != 0

  for done, report in reports {
    invariant send.calls.size == done
    invariant pool.earnings(holder) == (old pool).earnings(holder)

    if pool.stake(holder) != 0 { return }
    send(edit pool, report) catch _ {}
  }
}

// From one stake change to the next, each holder earns their exact share of what's released in
// between, rounded up by less than a grain for each unit of stake.
pub fn hold_stakes_steady(edit pool: Pool<Text>, holder: Text, reports: [Report]) {
  proved require pool.ledger.unbanked() == 0  // As it is in a new pool, and after a stake change.

  claim is_fair_stretch(old pool, pool, holder)

  // It makes each report in turn, and doesn't stop early.
  claim before send(_, report) { reports.get(send.calls.size) == report }
  claim if reports.get(send.calls.size) is some(next) { next.action is :set_stake(_, _) }

  for done, report in reports {
    invariant send.calls.size == done

    // However many reports there have been, it's as if one sum had been released.
    invariant pool.ledger.has_shared((old pool).ledger, pool.released() - (old pool).released())

    if report.action is :set_stake(_, _) { break }
    send(edit pool, report) catch _ {}
  }

  proof sharing_is_fair(old pool, pool, holder)
}

proof fn sharing_is_fair(before: Pool<Text>, after: Pool<Text>, holder: Text) {
  require before.ledger.unbanked() == 0
  require after.ledger.has_shared(before.ledger, after.released() - before.released())
  claim is_fair_stretch(before, after, holder)

  amount = after.ledger.unbanked()
  if before.total_stake() > 0 {
    share_is_close(before.stake(holder), amount, before.total_stake())
  }
}

proof fn share_is_close(stake: Int, amount: Int, total: Int) {
  require stake >= 0, total > 0
  claim stake * amount <= stake * share(amount, total) * total <= stake * (amount + total - 1)
}

spec fn is_fair_stretch(before: Pool<Text>, after: Pool<Text>, holder: Text) -> Bool {
  stake = before.stake(holder)
  total = before.total_stake()
  released = after.released() - before.released()
  earned = after.earnings(holder) - before.earnings(holder)
  set_aside = after.ledger.ownerless() - before.ledger.ownerless()

  if total == 0 {
    earned == 0 and set_aside == released
  } else {
    stake * released <= earned * total <= stake * (released + total - 1) and set_aside == 0
  }
}

// Two pools start out the same. One gets every report, and the other only the stake changes and the
// payouts. Every holder's total is the same in both, down to the fraction.
pub fn claim_often_or_never(pool: Pool<Text>, holder: Text, reports: [Report]) -> Bool {
  claim result

  var often = copy pool, seldom = copy pool
  for report in reports {
    // Only the time and the claims ever differ between the two.
    invariant is_further_on(often, seldom)

    if not send_to_both(edit often, edit seldom, report) { return false }
  }

  seldom.advance_to(often.now()) catch _ { return false }
  often.claimed(holder) + often.claimable(holder)
      == seldom.claimed(holder) + seldom.claimable(holder)
    and often.carried(holder) == seldom.carried(holder)
}

// Returns false if `seldom` refuses a report that `often` took.
fn send_to_both(edit often: Pool<Text>, edit seldom: Pool<Text>, report: Report) -> Bool {
  proved require is_further_on(often, seldom)
  claim result and is_further_on(often, seldom)

  at = report.at
  match report.action {
    :set_stake(holder, stake) => {
      often.set_stake(holder, stake, at) catch _ { return true }
      seldom.set_stake(holder, stake, at) catch _ { return false }
    }
    :pay(amount) => {
      often.pay(amount, at) catch _ { return true }
      seldom.pay(amount, at) catch _ { return false }
    }
    :stream(amount, until) => {
      often.stream(amount, at, until) catch _ { return true }
      seldom.stream(amount, at, until) catch _ { return false }
    }
    :claim(_) | :advance => send(edit often, report) catch _ {}
  }

  true
}

// Whether `ahead` is what `behind` will be when its time catches up, apart from what's been
// claimed.
spec fn is_further_on(ahead: Pool<Text>, behind: Pool<Text>) -> Bool {
  behind.now() <= ahead.now()
    and ahead.paid_in == behind.paid_in
    and ahead.ledger.has_shared(
      behind.ledger,
      behind.left_at(behind.now()) - behind.left_at(ahead.now()),
    )
    and every later: Moment {
      if later >= ahead.now() { ahead.left_at(later) == behind.left_at(later) }
    }
}
