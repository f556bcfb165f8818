// Turns a ledger into its saved form, and back.

part of ledger

// Returns all but the holders themselves. The accounts are in the order of `holders()`.
pub fn Ledger.to_saved(self) -> SavedLedger {
  require @fits_an_int()
  claim never panics except ["deep recursion"]
  claim @is_saved_as(@holders(), result) and is_restorable(@holders(), result)

  spec rate = @settled_per_stake.value()
  proof earnings_add_up(@accounts.values(), rate)
  prove @settled.value() == @accounts.values().sum(account => account.earnings(rate))
  prove @released() <= @credited() < 1 << 320
  prove every _, account in @accounts { account.earnings(rate) <= @settled.value() }
  var accounts = List<SavedAccount>()
  for _, account in @accounts {
    invariant accounts.size == @accounts.size - _rest.size()
    invariant every i in 0..accounts.size { @accounts.values()[i].is_saved_as(accounts[i], rate) }

    banked = account.earned(@settled_per_stake)
    prove 0 <= banked.value() < 1 << 320 and account.claimed >= 0
    accounts.push(SavedAccount {
      stake: account.stake,
      banked: form.to_amount(banked),
      claimed: account.claimed,
    })
  }

  prove @total_stake == accounts.sum(account => account.stake)
  SavedLedger {
    accounts,
    pending: form.to_amount(@pending),
    set_aside: form.to_amount(@set_aside),
    stake_changes: @roundings,
  }
}

// Returns none if no ledger would be saved like that. The amount per unit of stake starts again
// from 0, so an account's offset is just what it had banked.
pub fn Ledger.from_saved(holders: [Holder], saved: SavedLedger) -> Ledger<Holder>? {
  claim never panics except ["deep recursion"]
  claim (result is not none) == is_restorable(holders, saved)
  claim if result is some(ledger) { ledger.is_saved_as(holders, saved) }

  if holders.size != saved.accounts.size { return none }

  var accounts = Map<Holder, Account>(), total_stake = 0, settled = grains.zero()
  for position, account in saved.accounts {
    invariant accounts.keys() == holders[..position]
    invariant every i in 0..position {
      accounts.get(holders[i]) is some(one) and one.is_saved_as(saved.accounts[i], 0)
    }

    invariant are_distinct(holders[..position])
    invariant total_stake == saved.accounts[..position].sum(one => one.stake)
    invariant total_stake == accounts.values().sum(one => one.stake)
    invariant settled.value() == saved.accounts[..position].sum(one => big_endian(one.banked))
    invariant settled.value() == accounts.values().sum(one => one.offset.value())

    if accounts.has(holders[position]) { return none }
    offset = form.to_grains(account.banked)
    total_stake = try total_stake.checked_add(account.stake)
    settled = settled.add(offset)
    accounts[holders[position]] = Account { stake: account.stake, offset, claimed: account.claimed }
  }

  pending = form.to_grains(saved.pending)
  if total_stake == 0 and not pending.is_zero() { return none }

  per_stake = share_of(pending, total_stake)
  prove every i in 0..holders.size { accounts.values()[i].is_saved_as(saved.accounts[i], 0) }
  if accounts.any((_, account) => account.is_overpaid(per_stake)) { return none }

  set_aside = form.to_grains(saved.set_aside)
  Ledger { accounts, total_stake, pending, set_aside, settled, roundings: saved.stake_changes }
}

fn Account.is_overpaid(self, per_stake: Grains) -> Bool {
  claim result == (@claimed * unit() > @earnings(per_stake.value()))

  grains.from_units(@claimed).compare(@earned(per_stake)) > 0
}

// The claims above are written in terms of these definitions.

// Whether a ledger can be made of these, by the rules in SAVE-FORMAT.md.
pub spec fn is_restorable<Holder: Exact + Equal>(holders: [Holder], saved: SavedLedger) -> Bool {
  total_stake = saved.accounts.sum(account => account.stake)
  pending = big_endian(saved.pending)
  holders.size == saved.accounts.size
    and are_distinct(holders)
    and total_stake <= Int.max_value()
    and (total_stake > 0 or pending == 0)
    and every account in saved.accounts {
      account.claimed * unit()
        <= big_endian(account.banked) + account.stake * share(pending, total_stake)
    }
}

spec fn are_distinct<Holder: Exact + Equal>(holders: [Holder]) -> Bool {
  every later in 0..holders.size {
    every earlier in 0..later { holders[earlier] != holders[later] }
  }
}

pub spec fn Ledger.is_saved_as(self, holders: [Holder], saved: SavedLedger) -> Bool {
  @holders() == holders
    and saved.accounts.size == holders.size
    and every i in 0..holders.size {
      @accounts.get(holders[i]) is some(account)
        and account.is_saved_as(saved.accounts[i], @settled_per_stake.value())
    }
    and @total_stake == saved.accounts.sum(account => account.stake)
    and @settled.value() == saved.accounts.sum(account => big_endian(account.banked))
    and @unbanked() == big_endian(saved.pending)
    and @ownerless() == big_endian(saved.set_aside)
    and @roundings == saved.stake_changes
}

spec fn Account.is_saved_as(self, saved: SavedAccount, per_stake: Int) -> Bool {
  @stake == saved.stake
    and @earnings(per_stake) == big_endian(saved.banked)
    and @claimed == saved.claimed
}
