// The lemmas about a ledger. None of this is run.

part of ledger

// The saved form leaves nothing out.
pub proof fn saved_alike<Holder: Key + Copy + Owned>(
  a: Ledger<Holder>,
  b: Ledger<Holder>,
  holders: [Holder],
  saved: SavedLedger,
) {
  require a.is_saved_as(holders, saved), b.is_saved_as(holders, saved)
  claim a.has_shared(b, 0) and a.has_same_claims(b)
}

pub proof fn sums_are_alike<Holder: Key + Copy + Owned>(a: Ledger<Holder>, b: Ledger<Holder>) {
  require a.has_shared(b, 0), a.has_same_claims(b)
  claim a.all_claimed() == b.all_claimed() and a.all_claimable() == b.all_claimable()
}

pub proof fn released_is_not_negative<Holder: Key + Copy + Owned>(ledger: Ledger<Holder>) {
  claim ledger.released() >= 0

  earnings_add_up(ledger.accounts.values(), ledger.settled_per_stake.value())
}

proof fn earnings_add_up(accounts: [Account], per_stake: Int) {
  claim accounts.sum(account => account.earnings(per_stake))
    == accounts.sum(account => account.stake) * per_stake
      + accounts.sum(account => account.offset.value())

  if accounts.size > 0 { earnings_add_up(accounts[..accounts.size - 1], per_stake) }
}

proof fn holders_add_up<Holder: Key + Copy + Owned>(ledger: Ledger<Holder>, rate: Int) {
  spec entries = ledger.accounts.entry_list()

  require rate == ledger.settled_per_stake.value() + share(ledger.unbanked(), ledger.total_stake)

  claim ledger.all_claimed() == entries.sum(entry => entry.value.claimed)
  claim ledger.all_claimable()
    == entries.sum(entry => entry.value.earnings(rate).floor_div(unit()) - entry.value.claimed)

  prove every entry in entries {
    ledger.earnings(entry.key) == entry.value.earnings(rate)
      and ledger.claimed(entry.key) == entry.value.claimed
  }

  sum_same(
    entries,
    entry => ledger.earnings(entry.key).floor_div(unit()) - ledger.claimed(entry.key),
    entry => entry.value.earnings(rate).floor_div(unit()) - entry.value.claimed,
  )
}

proof fn claims_add_up<Holder: Key + Copy + Owned>(ledger: Ledger<Holder>) {
  claim ledger.all_claimed() == ledger.accounts.values().sum(account => account.claimed)
}

// A report may add a holder, but that one has claimed nothing.
pub proof fn same_claims_same_total<Holder: Key + Copy + Owned>(
  before: Ledger<Holder>,
  after: Ledger<Holder>,
  newcomer: Holder,
) {
  require after.has_same_claims(before)
  require after.holders() == before.holders()
    or after.holders() == with_holder(before.holders(), newcomer)
  claim after.all_claimed() == before.all_claimed()

  sum_same(before.holders(), holder => after.claimed(holder), holder => before.claimed(holder))
}

proof fn whole_units_add(amount: Int, units: Int) {
  claim (amount + units * unit()).floor_div(unit()) == amount.floor_div(unit()) + units
}

proof fn fits_under(units: Int, more: Int, limit: Int) {
  require units * unit() + more <= limit, limit.floor_div(unit()) <= Int.max_value()
  claim units + more.floor_div(unit()) <= Int.max_value()
}
