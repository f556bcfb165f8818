// Laws about any number of reports, claims and restarts. Each is a function that makes them on a
// real Pool, and is only here for its proof.

import ./core/grains { unit }
import ./core/ledger { share }
import ./core/streams { Pace }
import ./laws/agreement { agrees }
import ./laws/books { exact_books, exact_released, exact_set_aside, exact_share }
import ./laws/counts { has_few_roundings }
import ./laws/ratio { is_all_but_exact, is_whole_part }
import ./laws/reports { Report, Step, has_recorded, has_released, is_acceptable, send, take_step }
import ./laws/totals { totals_agree }
import ./payouts { Pool }

// Returns a new pool after any history of claims and reports, of which it may refuse some.
pub fn replay(start: Moment, steps: [Step], holder: Text) -> Pool<Text> {
  spec exact = exact_books(start, steps)
  spec due = exact_share(exact.releases, holder)

  claim result.now() == exact.now and result.paid_in == exact.paid_in
  claim result.report_count == exact.report_count
  claim result.stake(holder) == exact.stake(holder) and result.total_stake() == exact.total_stake()

  // The holder is never short of their exact share, and is less than 2^-128 of a unit over it.
  claim is_all_but_exact(result.earnings(holder), due)
  claim if result.claimable(holder) returns units {
    is_whole_part(result.claimed(holder) + units, due)
  }

  // The same goes for what's been released in all, and what's been set aside.
  claim is_all_but_exact(result.ledger.ownerless(), exact_set_aside(exact.releases))
  claim if result.totals() returns sums {
    is_whole_part(sums.released, exact_released(exact.releases))
      and is_whole_part(sums.set_aside, exact_set_aside(exact.releases))
  }

  var pool = Pool<Text>.new(start)
  proof agreement.new_pool_agrees(pool, holder)
  for done, step in steps {
    // After each step, the holder's share is close to the exact one.
    invariant agrees(pool, exact_books(start, steps[..done]), holder)

    // So are the amounts released and set aside.
    invariant totals_agree(pool, exact_books(start, steps[..done]))

    // No count comes near its limit.
    invariant has_few_roundings(pool) and pool.report_count <= done

    spec before = pool
    spec so_far = exact_books(start, steps[..done])
    match step {
      :claim(claimant) => {
        _ = pool.claim(claimant)
        proof agreement.claim_keeps_agreement(before, pool, so_far, holder)
      }
      :report(report) => {
        proof agreement.both_find_the_stream(pool, report, so_far)
        proof counts.there_is_room(pool, report)
        prove so_far.accepts(report) == is_acceptable(pool, report)
        if send(edit pool, report) is none {
          proof agreement.report_keeps_agreement(before, pool, report, so_far, holder)
          proof totals.report_keeps_totals(before, pool, report, so_far)
          proof counts.report_keeps_roundings_few(before, pool, report)
        }
      }
    }
  }

  proof agreement.earnings_are_close(pool, exact, holder)
  proof ratio.closeness_in_units(pool.earnings(holder), due)
  proof totals.totals_are_close(pool, exact)
  pool
}

// Whatever happens while a holder has no stake, they neither earn nor lose a grain by it. That
// includes the report that gives them a stake, where this stops.
pub fn wait_for_a_stake(edit pool: Pool<Text>, holder: Text, steps: [Step]) {
  claim pool.earnings(holder) == (old pool).earnings(holder)

  // It takes each step in turn, and doesn't stop early.
  claim before take_step(_, step) { steps.get(take_step.calls.size) == step }
  claim take_step.calls.size == steps.size or pool.stake(holder) != 0

  for step in steps {
    // It holds after each step, and not just in the end.
    invariant pool.earnings(holder) == (old pool).earnings(holder)

    if pool.stake(holder) != 0 { return }
    take_step(edit pool, step)
  }
}

// From one stake change to the next, each holder earns their exact share of what's released in
// between, rounded up by less than a grain for each unit of stake.
pub fn hold_stakes_steady(edit pool: Pool<Text>, holder: Text, steps: [Step]) {
  proved require pool.ledger.unbanked() == 0  // As it is in a new pool, and after a stake change.

  claim is_fair_stretch(old pool, pool, holder)

  // It takes each step in turn, and doesn't stop early.
  claim before take_step(_, step) { steps.get(take_step.calls.size) == step }
  claim if steps.get(take_step.calls.size) is some(next) { sets_a_stake(next) }

  for step in steps {
    // However many steps there have been, it's as if one sum had been released.
    invariant has_only_shared(old pool, pool)

    if sets_a_stake(step) { break }
    take_step(edit pool, step)
  }

  proof sharing_is_fair(old pool, pool, holder)
}

fn sets_a_stake(step: Step) -> Bool {
  step is :report(report) and report.action is :set_stake(_, _)
}

spec fn has_only_shared(before: Pool<Text>, after: Pool<Text>) -> Bool {
  after.ledger.has_shared_with_roundings(
    before.ledger,
    after.released() - before.released(),
    roundings: after.ledger.roundings - before.ledger.roundings,
  )
}

proof fn sharing_is_fair(before: Pool<Text>, after: Pool<Text>, holder: Text) {
  require before.ledger.unbanked() == 0
  require has_only_shared(before, after)
  claim is_fair_stretch(before, after, holder)

  amount = after.ledger.unbanked()
  if before.total_stake() > 0 {
    share_is_close(before.stake(holder), amount, before.total_stake())
  }
}

proof fn share_is_close(stake: Int, amount: Int, total: Int) {
  require stake >= 0, total > 0
  claim stake * amount <= stake * share(amount, total) * total <= stake * (amount + total - 1)
}

spec fn is_fair_stretch(before: Pool<Text>, after: Pool<Text>, holder: Text) -> Bool {
  stake = before.stake(holder)
  total = before.total_stake()
  released = after.released() - before.released()
  earned = after.earnings(holder) - before.earnings(holder)
  set_aside = after.ledger.ownerless() - before.ledger.ownerless()

  if total == 0 {
    earned == 0 and set_aside == released
  } else {
    stake * released <= earned * total <= stake * (released + total - 1) and set_aside == 0
  }
}

// Two pools start out the same, and get the same reports, but only the first gets any claims. In
// any history at all, they refuse the same reports, and every holder's total is the same in both,
// down to the fraction.
pub fn leave_out_claims(pool: Pool<Text>, holder: Text, steps: [Step]) -> Bool {
  claim result

  // It takes each step in turn, so both pools get every report, and the first gets every claim.
  claim send_to_both.calls.size + Pool.claim.calls.size == steps.size
  claim before send_to_both(_, _, report) {
    steps.get(send_to_both.calls.size + Pool.claim.calls.size) == Step.report(report)
  }

  claim before Pool<Text>.claim(_, claimant) {
    steps.get(send_to_both.calls.size + Pool.claim.calls.size) == Step.claim(claimant)
  }

  var claiming = pool.copy_that_can_pay_again(), waiting = pool.copy_that_can_pay_again()
  for step in steps {
    // Only what's been claimed ever differs between the two.
    invariant is_further_on(claiming, waiting) and claiming.now() == waiting.now()

    match step {
      :claim(claimant) => _ = claiming.claim(claimant)
      :report(report) => if not send_to_both(edit claiming, edit waiting, report) { return false }
    }
  }

  have_same_total(claiming, waiting, holder)
}

// The same goes for leaving out `advance_to`, but that moves a pool's time, so no report may be
// dated before an earlier one of those.
pub fn leave_out_advances(pool: Pool<Text>, holder: Text, reports: [Report]) -> Bool {
  claim if never_goes_behind_an_advance(reports) { result }

  // Both pools get every stake change, payout and stop, and the second gets nothing else until the
  // end.
  claim before send_to_both(_, _, report) { report.is_counted() }
  claim if result {
    send_to_both.calls.size == reports.count(report => report.is_counted())
  }

  var often = pool.copy_that_can_pay_again(), seldom = pool.copy_that_can_pay_again()
  for done, report in reports {
    // Only the time ever differs between the two.
    invariant is_further_on(often, seldom)
    invariant send_to_both.calls.size == reports[..done].count(one => one.is_counted())
    invariant often.now() == seldom.now()
      or any earlier in reports[..done] { earlier.action is :advance and earlier.at == often.now() }

    if report.action is :advance {
      _ = send(edit often, report)
    } else if not send_to_both(edit often, edit seldom, report) {
      return false
    }
  }

  seldom.advance_to(often.now()) catch _ { return false }
  have_same_total(often, seldom, holder)
}

spec fn never_goes_behind_an_advance(reports: [Report]) -> Bool {
  every later in 0..reports.size {
    every earlier in 0..later {
      if reports[earlier].action is :advance { reports[earlier].at <= reports[later].at }
    }
  }
}

fn have_same_total(a: Pool<Text>, b: Pool<Text>, holder: Text) -> Bool {
  a.claimed(holder) + a.claimable(holder) == b.claimed(holder) + b.claimable(holder)
    and a.carried(holder) == b.carried(holder)
}

// Gives each pool the report, whatever the other does. Returns false if just one of them refuses.
fn send_to_both(edit ahead: Pool<Text>, edit behind: Pool<Text>, report: Report) -> Bool {
  proved require is_further_on(ahead, behind)
  claim result or (old behind).now() <= report.at < (old ahead).now()
  claim if result { is_further_on(ahead, behind) }
  claim if result {
    ahead.now() == behind.now()
      or (ahead.now() == (old ahead).now() and behind.now() == (old behind).now())
  }

  taken_ahead = send(edit ahead, report) is none
  taken_behind = send(edit behind, report) is none
  if taken_ahead and taken_behind {
    proof both_end_up_level(old ahead, ahead, old behind, behind, report)
  }

  taken_ahead == taken_behind
}

proof fn both_end_up_level(
  ahead: Pool<Text>,
  ahead_after: Pool<Text>,
  behind: Pool<Text>,
  behind_after: Pool<Text>,
  report: Report,
) {
  require is_further_on(ahead, behind), report.at >= ahead.now()
  require has_recorded(ahead, ahead_after, report), has_released(ahead, ahead_after, report)
  require has_recorded(behind, behind_after, report), has_released(behind, behind_after, report)
  claim is_further_on(ahead_after, behind_after) by { cases report.action }
}

// Whether `ahead` is what `behind` will be when its time catches up, apart from what's been
// claimed.
spec fn is_further_on(ahead: Pool<Text>, behind: Pool<Text>) -> Bool {
  behind.now() <= ahead.now()
    and ahead.paid_in == behind.paid_in
    and ahead.report_count == behind.report_count
    and ahead.ledger.has_shared(
      behind.ledger,
      behind.left_at(behind.now()) - behind.left_at(ahead.now()),
    )
    and every later: Moment {
      if later >= ahead.now() { ahead.left_at(later) == behind.left_at(later) }
    }
    and every pace: Pace {
      if pace.end > ahead.now() { ahead.running(pace) == behind.running(pace) }
    }
}

// Any pool can be saved, and comes back as it was if the total and the count are right, and not at
// all otherwise.
pub fn restarted(pool: Pool<Text>, total_claimed: Int, report_count: Int) -> Pool<Text> {
  claim succeeds
    == (total_claimed == pool.ledger.all_claimed() and report_count == pool.report_count)
  claim if succeeds { result.is_same_as(pool) }

  Pool<Text>.restore(pool.save(), total_claimed, report_count)
}

// The same goes for holders that are whole numbers.
pub fn restarted_with_numbers(pool: Pool<Int>, total_claimed: Int, report_count: Int) -> Pool<Int> {
  claim succeeds
    == (total_claimed == pool.ledger.all_claimed() and report_count == pool.report_count)
  claim if succeeds { result.is_same_as(pool) }

  Pool<Int>.restore(pool.save(), total_claimed, report_count)
}

// A caller whose holders are texts or whole numbers needn't ask.
pub fn can_save_both(texts: Pool<Text>, text: Text, numbers: Pool<Int>, number: Int) -> Bool {
  claim result

  texts.can_save(text) and numbers.can_save(number)
}

// A step of a history, and how many times the program is restarted just before it.
pub data Turn { restarts: Size, step: Step }

// Two pools start out the same, and get the same reports and claims, but only the first is ever
// restarted. Its caller adds up what the claims return, and counts the reports. No restart is
// refused, both pools answer each step alike, and every read is the same in the end.
pub fn leave_out_restarts(pool: Pool<Text>, holder: Text, turns: [Turn]) -> Bool {
  claim succeeds and result

  // It takes each step in turn, and makes each restart.
  claim step_both.calls.size == turns.size
  claim before step_both(_, _, _, _, step) { turns.get(step_both.calls.size)?.step == step }
  claim restarted.calls.size == turns.sum(turn => turn.restarts)

  var restarting = pool.copy_that_can_pay_again(), steady = pool.copy_that_can_pay_again()
  var total = pool.totals().claimed, report_count = pool.report_count
  for done, turn in turns {
    // The two never differ by a grain, and the caller's total is always the true one.
    invariant restarting.is_same_as(steady) and total == steady.ledger.all_claimed()

    // So is the caller's count.
    invariant report_count == steady.report_count
    invariant step_both.calls.size == done
    invariant restarted.calls.size == turns[..done].sum(one => one.restarts)

    for count in 0..turn.restarts {
      // No restart changes anything, however many come in a row.
      invariant restarting.is_same_as(steady)
      invariant restarted.calls.size == turns[..done].sum(one => one.restarts) + count

      proof ledger.sums_are_alike(restarting.ledger, steady.ledger)
      restarting = restarted(restarting, total, report_count)
    }

    if not step_both(edit restarting, edit steady, edit total, edit report_count, turn.step) {
      return false
    }
  }

  read_alike(restarting, steady, holder)
}

// Gives each pool the step, and keeps the caller's total and count. Returns whether they answer
// alike.
fn step_both(
  edit a: Pool<Text>,
  edit b: Pool<Text>,
  edit total: Int,
  edit report_count: Int,
  step: Step,
) -> Bool {
  proved require a.is_same_as(b) and total == b.ledger.all_claimed()
  proved require report_count == b.report_count
  claim result and a.is_same_as(b) and total == b.ledger.all_claimed()
  claim report_count == b.report_count

  match step {
    :claim(holder) => {
      units = b.claim(holder)
      total += units
      a.claim(holder) == units
    }
    :report(report) => {
      first = send(edit a, report)
      second = send(edit b, report)
      prove first == second
      if first is none {
        proof both_end_up_level(old a, a, old b, b, report)
        if report.is_counted() { report_count += 1 }
      }

      first == second
    }
  }
}

fn read_alike(a: Pool<Text>, b: Pool<Text>, holder: Text) -> Bool {
  proved require a.is_same_as(b)
  claim result

  proof ledger.sums_are_alike(a.ledger, b.ledger)
  a.now() == b.now()
    and a.paid_in == b.paid_in
    and a.report_count == b.report_count
    and a.holders() == b.holders()
    and a.total_stake() == b.total_stake()
    and a.stake(holder) == b.stake(holder)
    and a.claimed(holder) == b.claimed(holder)
    and a.claimable(holder) == b.claimable(holder)
    and a.carried(holder) == b.carried(holder)
    and a.set_aside_fraction() == b.set_aside_fraction()
    and a.totals() == b.totals()
}

// A pool is saved, and then has any history at all before its program stops. If that save is
// restored with the true total and count, it knows of every unit that's been paid or taken back.
pub fn restart_from_an_old_save(edit pool: Pool<Text>, holder: Text, steps: [Step]) -> Pool<Text> {
  claim if succeeds {
    result.is_same_as(old pool) and result.claimed(holder) == pool.claimed(holder)
  }

  // All that it can lack is time. It owes nothing that's been taken back, and has lost no payout.
  claim if succeeds { is_further_on(pool, result) }

  // It's refused only if it's missed some units or a report.
  claim succeeds
    == (pool.ledger.all_claimed() == (old pool).ledger.all_claimed()
      and pool.report_count == (old pool).report_count)

  // It takes each step in turn.
  claim send.calls.size + Pool.claim.calls.size == steps.size
  claim before send(_, report) {
    steps.get(send.calls.size + Pool.claim.calls.size) == Step.report(report)
  }

  claim before Pool<Text>.claim(_, claimant) {
    steps.get(send.calls.size + Pool.claim.calls.size) == Step.claim(claimant)
  }

  save = pool.save()
  var total = pool.totals().claimed, report_count = pool.report_count
  for step in steps {
    invariant total == pool.ledger.all_claimed()
    invariant report_count == pool.report_count >= (old pool).report_count
    invariant if report_count == (old pool).report_count { is_further_on(pool, old pool) }
    invariant 0
      <= pool.claimed(holder) - (old pool).claimed(holder)
      <= total - (old pool).ledger.all_claimed()

    match step {
      :claim(claimant) => total += pool.claim(claimant)
      :report(report) => if send(edit pool, report) is none and report.is_counted() {
        report_count += 1
      }
    }
  }

  Pool<Text>.restore(save, total, report_count)
}
