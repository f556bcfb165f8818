// The lemmas about a ledger. None of this is run.

part of ledger

// The saved form leaves nothing out.
pub proof fn saved_alike<Holder: Key + Copy + Owned>(
  a: Ledger<Holder>,
  b: Ledger<Holder>,
  holders: [Holder],
  saved: SavedLedger,
) {
  require a.is_saved_as(holders, saved), b.is_saved_as(holders, saved)
  claim a.has_shared(b, 0) and a.has_same_claims(b)
}

pub proof fn sums_are_alike<Holder: Key + Copy + Owned>(a: Ledger<Holder>, b: Ledger<Holder>) {
  require a.has_shared(b, 0), a.has_same_claims(b)
  claim a.all_claimed() == b.all_claimed() and a.all_claimable() == b.all_claimable()
}

pub proof fn released_is_not_negative<Holder: Key + Copy + Owned>(ledger: Ledger<Holder>) {
  claim ledger.released() >= 0

  earnings_add_up(ledger.accounts.values(), ledger.settled_per_stake.value())
}

proof fn earnings_add_up(accounts: [Account], per_stake: Int) {
  claim accounts.sum(account => account.earnings(per_stake))
    == accounts.sum(account => account.stake) * per_stake
      + accounts.sum(account => account.offset.value())

  if accounts.size > 0 { earnings_add_up(accounts[..accounts.size - 1], per_stake) }
}

proof fn claims_add_up<Holder: Key + Copy + Owned>(ledger: Ledger<Holder>) {
  claim ledger.all_claimed() == ledger.accounts.values().sum(account => account.claimed)
}

// A report may add a holder, but that one has claimed nothing.
pub proof fn same_claims_same_total<Holder: Key + Copy + Owned>(
  before: Ledger<Holder>,
  after: Ledger<Holder>,
  newcomer: Holder,
) {
  require after.has_same_claims(before)
  require after.holders() == before.holders()
    or after.holders() == with_holder(before.holders(), newcomer)
  claim after.all_claimed() == before.all_claimed()

  sum_same(before.holders(), holder => after.claimed(holder), holder => before.claimed(holder))
}

// The rest of this file is the proof of `Ledger.totals`, which tallies the accounts one by one.

// Whether these are the sums so far, when the `rest` of the accounts have yet to be visited.
spec fn Ledger.is_tallied(
  self,
  claimed: Int,
  claimable: Int,
  carried: Int,
  rest: [MapEntry<Holder, Account>],
) -> Bool {
  rate = @rate()
  to_come = rest.sum(entry => entry.value.earnings(rate))
  set_aside = @ownerless().floor_div(unit())

  // No grain is lost. No part is negative either, so each is within a whole that fits in an Int.
  (claimed + claimable + set_aside) * unit() + carried + to_come == @credited()
    and claimed + rest.sum(entry => entry.value.claimed) == @all_claimed()
    and claimable + rest.sum(entry => entry.value.claimable(rate)) == @all_claimable()
    and claimed >= 0
    and claimable >= 0
    and every entry in rest {
      0 <= entry.value.claimed * unit() <= entry.value.earnings(rate)
    }
    and 0 <= carried < (@accounts.size - rest.size + 1) * unit()
}

spec fn Account.claimable(self, per_stake: Int) -> Int {
  @earnings(per_stake).floor_div(unit()) - @claimed
}

// At first, there's only the fraction that's set aside.
proof fn tally_starts<Holder: Key + Copy + Owned>(ledger: Ledger<Holder>) {
  claim ledger.is_tallied(0, 0, ledger.ownerless().floor_mod(unit()), ledger.accounts.entry_list())

  earnings_add_up(ledger.accounts.values(), ledger.rate())
  holders_add_up(ledger)
}

// The next account's units fit in the sums, and adding them keeps the tally.
proof fn tally_goes_on<Holder: Key + Copy + Owned>(
  ledger: Ledger<Holder>,
  claimed: Int,
  claimable: Int,
  carried: Int,
  rest: [MapEntry<Holder, Account>],
) {
  require rest.size > 0, ledger.is_tallied(claimed, claimable, carried, rest)

  spec account = rest[0].value
  spec earned = account.earnings(ledger.rate())

  claim 0 <= account.claimed <= earned.floor_div(unit())
  claim claimed + claimable + earned.floor_div(unit()) <= ledger.credited().floor_div(unit())
  claim ledger.is_tallied(
    claimed + account.claimed,
    claimable + account.claimable(ledger.rate()),
    carried + earned.floor_mod(unit()),
    rest[1..],
  )

  // The accounts after this one have earned 0 or more, so the sums are still within the whole.
  prove rest[1..].sum(entry => entry.value.earnings(ledger.rate())) >= 0
  prove (claimed + claimable) * unit() + earned <= ledger.credited()
}

// With every account visited, the whole units of the parts are those of all that's been released.
proof fn tally_ends<Holder: Key + Copy + Owned>(
  ledger: Ledger<Holder>,
  claimed: Int,
  claimable: Int,
  carried: Int,
) {
  spec set_aside = ledger.ownerless().floor_div(unit())

  require ledger.is_tallied(claimed, claimable, carried, [])

  claim claimed + claimable + carried.floor_div(unit()) + set_aside
    == ledger.credited().floor_div(unit())
  claim set_aside >= 0 and 0 <= carried.floor_div(unit()) <= ledger.accounts.size

  whole_units_add(carried, claimed + claimable + set_aside)
}

// The sums over the holders are the sums over their accounts.
proof fn holders_add_up<Holder: Key + Copy + Owned>(ledger: Ledger<Holder>) {
  spec entries = ledger.accounts.entry_list()
  spec rate = ledger.rate()

  claim ledger.all_claimed() == entries.sum(entry => entry.value.claimed)
  claim ledger.all_claimable() == entries.sum(entry => entry.value.claimable(rate))

  prove every entry in entries {
    ledger.earnings(entry.key) == entry.value.earnings(rate)
      and ledger.claimed(entry.key) == entry.value.claimed
  }

  sum_same(
    entries,
    entry => ledger.earnings(entry.key).floor_div(unit()) - ledger.claimed(entry.key),
    entry => entry.value.claimable(rate),
  )
}

proof fn whole_units_add(amount: Int, units: Int) {
  claim (amount + units * unit()).floor_div(unit()) == amount.floor_div(unit()) + units
}
