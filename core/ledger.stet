// Shares what's released among holders, in proportion to their stakes.
//
// The ledger keeps a running amount earned per unit of stake. A release only moves that amount, and
// a holder's account is only touched when that holder's stake changes or they claim.

part ledger/saving, ledger/definitions, ledger/lemmas

import ./form { SavedAccount, SavedLedger }
import ./grains { Grains, unit }

pub type Stake = Int where it >= 0

// A holder has earned `stake * per_stake + offset` in all. When the stake changes, the offset moves
// to keep that sum as it was, so the new stake applies only to what's released later.
type Account { stake: Stake = 0, offset: Grains = grains.zero(), claimed: Int = 0 }

pub type Ledger<Holder: Key + Copy + Owned> {
  accounts: Map<Holder, Account> = Map(),
  pub readonly total_stake: Int = 0,

  // What a unit of stake had earned when a stake last changed.
  settled_per_stake: Grains = grains.zero(),

  // What's been released to holders since then. It's divided as one sum, so the rounding doesn't
  // depend on how many pieces it came in.
  pending: Grains = grains.zero(),

  // What was released while nobody held a stake.
  set_aside: Grains = grains.zero(),

  // What the holders had earned between them when a stake last changed.
  settled: Grains = grains.zero(),

  // One for each stake change and stop, as a rule. It sets the allowance (core/allowance.stet).
  pub readonly roundings: Int = 0,
}
  claim @total_stake == @accounts.values().sum(account => account.stake)
  claim @total_stake >= 0 and @roundings >= 0
  claim @set_aside.value() >= 0 and @pending.value() >= 0
  claim if @total_stake == 0 { @pending.value() == 0 }
  claim @settled.value()
    == @accounts.values().sum(account => account.offset.value())
      + @total_stake * @settled_per_stake.value()

  // What a holder has banked is saved without a sign.
  claim every _, account in @accounts { account.earnings(@settled_per_stake.value()) >= 0 }

  // Nobody has claimed more than they've earned.
  claim every _, account in @accounts {
    0
      <= account.claimed * unit()
      <= account.earnings(@settled_per_stake.value() + share(@pending.value(), @total_stake))
  }

// Where everything that's been released is, in whole units. The first is the sum of the others.
pub data Totals {
  released: Int,
  claimed: Int,
  claimable: Int,

  // The whole units that the fractions add up to. Each holder may have one, and so may the amount
  // that's set aside.
  carried: Int,

  // What was released while nobody held a stake. No holder ever gets it.
  set_aside: Int,
}

pub fn Ledger.new() -> Ledger<Holder> {
  claim result.released() == 0 and result.total_stake == 0 and result.roundings == 0
  claim result.holders().is_empty()

  Ledger {}
}

// Shares an amount among those who hold a stake now, or sets it aside if nobody does.
pub fn Ledger.release(edit self, amount: Grains) {
  require not amount.negative
  claim @has_shared(old self, amount.value()) and @has_same_claims(old self)

  if @total_stake == 0 {
    @set_aside = @set_aside.add(amount)
  } else {
    @pending = @pending.add(amount)
  }
}

// Whether the total stake would still be an Int, after this stake change.
pub fn Ledger.has_room_for_stake(self, holder: Holder, stake: Stake) -> Bool {
  @total_stake - @stake(holder) <= Int.max_value() - stake
}

pub fn Ledger.has_room_for_rounding(self) -> Bool { @roundings < Int.max_value() }

pub fn Ledger.set_stake(edit self, holder: Holder, stake: Stake) {
  require @has_room_for_stake(holder, stake), @has_room_for_rounding()
  claim every other: Holder {
    @stake(other) == if other == holder { stake } else { (old self).stake(other) }
  }

  claim @total_stake == old @total_stake - (old self).stake(holder) + stake
  claim @holders() == with_holder((old self).holders(), holder)

  // Nobody's earnings move when a stake does.
  claim every anyone: Holder { @banked(anyone) == (old self).earnings(anyone) }
  claim @unbanked() == 0 and @ownerless() == (old self).ownerless() and @has_same_claims(old self)
  claim @released() == (old self).credited() and @roundings == old @roundings + 1

  per_stake = @per_stake()
  @settled = @earned_by_all()
  edit account = @accounts.get_or_insert_by(holder, () => Account {})
  increase = stake - account.stake
  account.offset = account.offset.sub(per_stake.mul_int(increase))
  account.stake = stake

  @total_stake += increase
  @settled_per_stake = per_stake
  @pending = grains.zero()
  @roundings += 1
  prove @settled_per_stake.value()
    == (old @settled_per_stake).value() + share((old @pending).value(), old @total_stake)

  // What's settled is now what the old stakes had earned. Without this, the proof is a long search.
  prove @settled.value()
    == (old @accounts).values().sum(one => one.offset.value())
      + old @total_stake * @settled_per_stake.value()
}

// Takes the count that `allowance.roundings_after_stop` returned.
pub fn Ledger.raise_roundings_to(edit self, roundings: Int) {
  require roundings > @roundings
  claim @has_shared_with_roundings(old self, 0, roundings: roundings - old @roundings)
  claim @has_same_claims(old self)

  @roundings = roundings
}

// Marks the holder's claimable units as claimed, and returns how many there were.
pub fn Ledger.claim(edit self, holder: Holder) -> Int {
  claim result == (old self).earnings(holder).floor_div(unit()) - (old self).claimed(holder)
  claim result >= 0
  claim every other: Holder {
    @claimed(other) == (old self).claimed(other) + if other == holder { result } else { 0 }
  }

  claim @has_shared(old self, 0) and @all_claimed() == (old self).all_claimed() + result

  units = @claimable(holder)
  if edit @accounts.get(holder) is some(account) { account.claimed += units }
  proof claims_add_up(old self)
  proof claims_add_up(self)
  units
}

pub fn Ledger.stake(self, holder: Holder) -> Int {
  claim 0 <= result <= @total_stake

  @accounts.get(holder)?.stake else 0
}

pub fn Ledger.claimed(self, holder: Holder) -> Int { @accounts.get(holder)?.claimed else 0 }

pub fn Ledger.claimable(self, holder: Holder) -> Int {
  claim result == @earnings(holder).floor_div(unit()) - @claimed(holder) and result >= 0

  grains.whole_units(@earned(holder)) - @claimed(holder)
}

// Returns all that the holder has ever earned, whether or not they've claimed it.
pub fn Ledger.earned(self, holder: Holder) -> Grains {
  claim result.value() == @earnings(holder)
  claim 0 <= result.value() <= @credited()

  spec rate = @rate()
  proof earnings_add_up(@accounts.values(), rate)
  prove @credited() == @accounts.values().sum(one => one.earnings(rate)) + @ownerless()
  account = @accounts.get(holder) else return grains.zero()
  account.earned(@per_stake())
}

pub fn Ledger.set_aside_fraction(self) -> grains.Fraction { grains.fraction(@set_aside) }

pub fn Ledger.holders(self) -> List<Holder> { @accounts.keys() }

// `released` comes from the running sums, and the holders' parts from their own accounts.
pub fn Ledger.totals(self) -> Totals {
  require @fits_an_int()
  claim never panics except ["deep recursion"]
  claim result.released == @credited().floor_div(unit())
  claim result.set_aside == @ownerless().floor_div(unit())
  claim result.released == result.claimed + result.claimable + result.carried + result.set_aside
  claim result.claimed == @all_claimed() and result.claimable == @all_claimable()
  claim result.claimed >= 0 and result.claimable >= 0
  claim 0 <= result.carried <= @accounts.size

  // The proof shows that the parts add up to what's been released, and that no sum overflows. Its
  // steps are in ledger/lemmas.stet.
  per_stake = @per_stake()
  var claimed = 0, claimable = 0, carried = grains.remainder(@set_aside)
  proof tally_starts(self)
  for _, account in @accounts {
    invariant @is_tallied(claimed, claimable, carried.value(), rest: _rest.entry_list())

    earned = account.earned(per_stake)
    proof tally_goes_on(self, claimed, claimable, carried.value(), rest: _rest.entry_list())
    claimed += account.claimed
    claimable += grains.whole_units(earned) - account.claimed
    carried = carried.add(grains.remainder(earned))
  }

  proof tally_ends(self, claimed, claimable, carried.value())
  Totals {
    released: grains.whole_units(@earned_by_all().add(@set_aside)),
    claimed,
    claimable,
    carried: grains.whole_units(carried),
    set_aside: grains.whole_units(@set_aside),
  }
}

pub fn Ledger.released_grains(self) -> Grains {
  claim result.value() == @released()

  @settled.add(@pending).add(@set_aside)
}

// Whether the units that have been released fit in an Int. No total is more than those.
pub fn Ledger.fits_an_int(self) -> Bool {
  claim result == (Int.min_value() <= @credited().floor_div(unit()) <= Int.max_value())

  grains.checked_whole_units(@earned_by_all().add(@set_aside)) is not none
}

fn Account.earned(self, per_stake: Grains) -> Grains { per_stake.mul_int(@stake).add(@offset) }

fn Ledger.earned_by_all(self) -> Grains { @pending_per_stake().mul_int(@total_stake).add(@settled) }

// Returns what a unit of stake would have earned, had it been held from the start.
fn Ledger.per_stake(self) -> Grains {
  claim result.value() == @rate()

  @settled_per_stake.add(@pending_per_stake())
}

fn Ledger.pending_per_stake(self) -> Grains {
  claim result.value() == share(@pending.value(), @total_stake)

  share_of(@pending, @total_stake)
}

fn share_of(amount: Grains, total_stake: Stake) -> Grains {
  claim result.value() == share(amount.value(), total_stake)

  if total_stake == 0 { grains.zero() } else { grains.divide_up(amount, total_stake) }
}
