// Shares what's released among holders, in proportion to their stakes.
//
// The ledger keeps a running amount earned per unit of stake. A release only moves that amount, and
// a holder's account is only touched when that holder's stake changes or they claim.

import ./grains { Grains }

pub type Stake = Int where it >= 0

// A holder has earned `stake * per_stake + offset` in all. When the stake changes, the offset moves
// to keep that sum as it was, so the new stake applies only to what's released later.
type Account { stake: Stake = 0, offset: Grains = grains.zero(), claimed: Int = 0 }

pub type Ledger<Holder: Key + Copy + Owned> {
  accounts: Map<Holder, Account> = Map(),
  pub readonly total_stake: Int = 0,

  // What a unit of stake had earned when a stake last changed.
  settled_per_stake: Grains = grains.zero(),

  // What's been released to holders since then. It's divided as one sum, so the rounding doesn't
  // depend on how many pieces it came in.
  pending: Grains = grains.zero(),

  // What was released while nobody held a stake.
  set_aside: Grains = grains.zero(),

  // What the holders had earned between them when a stake last changed.
  settled: Grains = grains.zero(),
}

// Where everything that's been released is, in whole units. The first is the sum of the others.
pub data Totals {
  released: Int,
  claimed: Int,
  claimable: Int,

  // The whole units that the fractions add up to. Each holder may have one, and so may the amount
  // that's set aside.
  carried: Int,

  // What was released while nobody held a stake. No holder ever gets it.
  set_aside: Int,
}

pub fn Ledger.new() -> Ledger<Holder> { Ledger {} }

// Shares an amount among those who hold a stake now, or sets it aside if nobody does.
pub fn Ledger.release(edit self, amount: Grains) {
  if @total_stake == 0 {
    @set_aside = @set_aside.add(amount)
  } else {
    @pending = @pending.add(amount)
  }
}

// Whether the stakes would still add up to an Int, if the holder had this one.
pub fn Ledger.has_room_for(self, holder: Holder, stake: Stake) -> Bool {
  @total_stake - @stake(holder) <= Int.max_value() - stake
}

pub fn Ledger.set_stake(edit self, holder: Holder, stake: Stake) {
  require @has_room_for(holder, stake)

  per_stake = @per_stake()
  @settled = @earned_by_all()
  edit account = @accounts.get_or_insert_by(holder, () => Account {})
  increase = stake - account.stake
  account.offset = account.offset.sub(per_stake.mul_int(increase))
  account.stake = stake

  @total_stake += increase
  @settled_per_stake = per_stake
  @pending = grains.zero()
}

// Marks the holder's claimable units as claimed, and returns how many there were.
pub fn Ledger.claim(edit self, holder: Holder) -> Int {
  units = @claimable(holder)
  if edit @accounts.get(holder) is some(account) { account.claimed += units }
  units
}

pub fn Ledger.stake(self, holder: Holder) -> Int { @accounts.get(holder)?.stake else 0 }

pub fn Ledger.claimed(self, holder: Holder) -> Int { @accounts.get(holder)?.claimed else 0 }

pub fn Ledger.claimable(self, holder: Holder) -> Int {
  grains.whole_units(@earned(holder)) - @claimed(holder)
}

// Returns all that the holder has ever earned, whether or not they've claimed it.
pub fn Ledger.earned(self, holder: Holder) -> Grains {
  account = @accounts.get(holder) else return grains.zero()
  account.earned(@per_stake())
}

pub fn Ledger.holders(self) -> List<Holder> { @accounts.keys() }

// `released` comes from the running sums, and the holders' parts from their own accounts.
pub fn Ledger.totals(self) -> Totals {
  per_stake = @per_stake()
  var claimed = 0, claimable = 0, carried = grains.remainder(@set_aside)
  for _, account in @accounts {
    earned = account.earned(per_stake)
    claimed += account.claimed
    claimable += grains.whole_units(earned) - account.claimed
    carried = carried.add(grains.remainder(earned))
  }

  Totals {
    released: grains.whole_units(@earned_by_all().add(@set_aside)),
    claimed,
    claimable,
    carried: grains.whole_units(carried),
    set_aside: grains.whole_units(@set_aside),
  }
}

fn Account.earned(self, per_stake: Grains) -> Grains { per_stake.mul_int(@stake).add(@offset) }

fn Ledger.earned_by_all(self) -> Grains { @pending_per_stake().mul_int(@total_stake).add(@settled) }

// Returns what a unit of stake would have earned, had it been held from the start.
fn Ledger.per_stake(self) -> Grains { @settled_per_stake.add(@pending_per_stake()) }

fn Ledger.pending_per_stake(self) -> Grains {
  if @total_stake == 0 { grains.zero() } else { grains.divide_up(@pending, @total_stake) }
}
