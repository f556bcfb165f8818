// The definitions that a ledger's claims are written in. Their amounts are grains.

part of ledger

// What a unit of stake earns from an amount.
pub spec fn share(amount: Int, total_stake: Int) -> Int {
  if total_stake <= 0 { 0 } else { amount.ceil_div(total_stake) }
}

// The holders, once this one's stake has been set. A newcomer goes last.
pub spec fn with_holder<Holder: Exact + Equal>(holders: [Holder], holder: Holder) -> [Holder] {
  if holders.has(holder) { holders } else { holders + [holder] }
}

spec fn Account.earnings(self, per_stake: Int) -> Int { @stake * per_stake + @offset.value() }

// What a unit of stake would have earned, had it been held from the start.
spec fn Ledger.rate(self) -> Int {
  @settled_per_stake.value() + share(@unbanked(), @total_stake)
}

// What the holder had earned when a stake last changed.
pub spec fn Ledger.banked(self, holder: Holder) -> Int {
  account = @accounts.get(holder) else return 0
  account.earnings(@settled_per_stake.value())
}

// What's been released to holders since then.
pub spec fn Ledger.unbanked(self) -> Int { @pending.value() }

pub spec fn Ledger.earnings(self, holder: Holder) -> Int {
  @banked(holder) + @stake(holder) * share(@unbanked(), @total_stake)
}

pub spec fn Ledger.ownerless(self) -> Int { @set_aside.value() }

// All that's been released, with the rounding up to the last stake change.
pub spec fn Ledger.released(self) -> Int { @settled.value() + @unbanked() + @ownerless() }

// The same, with the rounding since then too.
pub spec fn Ledger.credited(self) -> Int {
  claim result >= 0 by { earnings_add_up(@accounts.values(), @rate()) }

  @settled.value() + @total_stake * share(@unbanked(), @total_stake) + @ownerless()
}

// These add up what each holder would be told, one by one.
pub spec fn Ledger.all_claimed(self) -> Int { @accounts.keys().sum(holder => @claimed(holder)) }

pub spec fn Ledger.all_claimable(self) -> Int {
  @accounts.keys().sum(holder => @earnings(holder).floor_div(unit()) - @claimed(holder))
}

// Whether `amount` has been released since `before`, with no change of holders or stakes.
pub spec fn Ledger.has_shared(self, before: Ledger<Holder>, amount: Int) -> Bool {
  @has_shared_with_roundings(before, amount, roundings: 0)
}

// The same, but stops have added this many roundings.
pub spec fn Ledger.has_shared_with_roundings(
  self,
  before: Ledger<Holder>,
  amount: Int,
  roundings: Int,
) -> Bool {
  to_holders = if before.total_stake == 0 { 0 } else { amount }
  @released() == before.released() + amount
    and @unbanked() == before.unbanked() + to_holders
    and @ownerless() == before.ownerless() + amount - to_holders
    and @total_stake == before.total_stake
    and @roundings == before.roundings + roundings
    and @holders() == before.holders()
    and every holder: Holder {
      @stake(holder) == before.stake(holder) and @banked(holder) == before.banked(holder)
    }
}

pub spec fn Ledger.has_same_claims(self, before: Ledger<Holder>) -> Bool {
  every holder: Holder { @claimed(holder) == before.claimed(holder) }
}
