// Saves a pool as bytes, and restores it. SAVE-FORMAT.md describes those.

part of payouts

// A pool wasn't saved, since the holder at this position in `holders()` wouldn't read back as
// itself. That never happens to an Int or a Text. For other holders, ask `can_save` first.
pub type UnwritableHolder = form.UnwritableHolder

// Why a save wasn't restored.
pub type RestoreRefusal =
  | damaged
  | later_version(version: Int)
  | unreadable_holders
  | wrong_total(saved: Int, given: Int)
  | wrong_count(saved: Int, given: Int)

pub RestoreRefusal is Shown {
  fn text(self) -> Text {
    match self {
      :damaged => "the save is damaged, or isn't a save of a pool"
      :later_version(version) =>
        "the save is of version {version}, which is later than this package knows"
      :unreadable_holders => "the save's holders can't be read as the kind that was asked for"
      :wrong_total(saved, given) =>
        "the claims in the save add up to {saved}, but the caller's add up to {given}"
      :wrong_count(saved, given) =>
        "the save's count of reports is {saved}, but the caller's is {given}"
    }
  }
}

// Returns bytes that hold all of the pool, for the caller to store. It visits every holder. To save
// holders of your own type, give that a line such as `Member is Bytes`.
pub fn Pool.save<Holder: Key + Copy + Owned + Bytes<Anywhere>>(self) -> List<u8>
    fails UnwritableHolder {
  claim never panics except ["deep recursion"]
  claim if bytes.is_lossless<Holder>() { succeeds and @is_saved_in(result) }

  proof owes_no_more_than_paid_in(self)
  state = State {
    now: @now(),
    paid_in: @paid_in,
    holders: form.write_holders(@holders()),
    ledger: @ledger.to_saved(),
    streams: @streams.to_saved(),
  }

  body = Body { pool: state, report_count: @report_count }
  prove if bytes.is_lossless<Holder>() { @is_saved_as(body) }
  frame.wrap(bytes.encode(body))
}

// Whether the holder would read back from a save as itself. Ask before you first set their stake,
// even to 0, since a holder is never removed, and one who can't be saved makes every save fail.
pub fn Pool.can_save<Holder: Key + Copy + Owned + Bytes<Anywhere>>(self, holder: Holder) -> Bool {
  claim never panics
  claim if bytes.is_lossless<Holder>() { result }

  form.write_holder(holder) is not none
}

// Returns the pool that was saved. `total_claimed` is the sum of all that the pool's claims have
// ever returned, and `report_count` is how many reports it has counted. Take both from your own
// records, and never from the save or from a refusal, since they're what stops an old save from
// paying units that have since been claimed, or returned by a stop.
pub fn Pool.restore<Holder: Key + Copy + Owned + Bytes<Anywhere>>(
  save: [u8],
  total_claimed: Int,
  report_count: Int,
) -> Pool<Holder> fails RestoreRefusal {
  claim never panics except ["deep recursion"]
  claim if not frame.is_intact(save) { fails :damaged or fails :later_version(_) }
  claim if succeeds {
    result.ledger.all_claimed() == total_claimed and result.report_count == report_count
  }

  claim every original: Pool<Holder> {
    if original.is_saved_in(save) {
      if original.ledger.all_claimed() != total_claimed {
        fails :wrong_total(saved, given)
          and saved == original.ledger.all_claimed()
          and given == total_claimed
      } else if original.report_count != report_count {
        fails :wrong_count(saved, given)
          and saved == original.report_count
          and given == report_count
      } else {
        succeeds and result.is_same_as(original)
      }
    }
  }

  pool = Pool<Holder>.restore_that_can_pay_again(save)
  prove every original: Pool<Holder> {
    if pool.is_same_as(original) { pool.ledger.all_claimed() == original.ledger.all_claimed() }
  } by {
    ledger.sums_are_alike(pool.ledger, original.ledger)
  }

  saved_total = pool.totals().claimed
  if saved_total != total_claimed { fail :wrong_total(saved: saved_total, given: total_claimed) }
  if pool.report_count != report_count {
    fail :wrong_count(saved: pool.report_count, given: report_count)
  }

  pool
}

// Returns the pool that was saved, however many claims and reports have been made since. It will
// pay again what those claimed or took back. So use it to look at an old save, or make them again
// without handing anything over.
pub fn Pool.restore_that_can_pay_again<Holder: Key + Copy + Owned + Bytes<Anywhere>>(
  save: [u8],
) -> Pool<Holder> fails RestoreRefusal {
  claim never panics except ["deep recursion"]
  claim never fails :wrong_total(_, _)
  claim never fails :wrong_count(_, _)
  claim if not frame.is_intact(save) { fails :damaged or fails :later_version(_) }
  claim every original: Pool<Holder> {
    if original.is_saved_in(save) { succeeds and result.is_same_as(original) }
  }

  contents = frame.unwrap(save) catch fault {
    match fault {
      :damaged => fail :damaged
      :later_version(version) => fail :later_version(version)
    }
  }

  body = form.read_body(contents.version, contents.body) else fail :damaged
  Pool<Holder>.from_body(body)
}

fn Pool.from_body<Holder: Key + Copy + Owned + Bytes<Anywhere>>(body: Body) -> Pool<Holder>
    fails RestoreRefusal {
  claim never panics except ["deep recursion"]
  claim if fails { fails :damaged or fails :unreadable_holders }
  claim every original: Pool<Holder> {
    if original.is_saved_as(body) { succeeds and result.is_same_as(original) }
  }

  state = body.pool
  holders = form.read_holders<Holder>(state.holders) else fail :unreadable_holders
  rebuilt = Ledger.from_saved(holders, state.ledger) else {
    // If two different holders were read as one, it's the kind that's wrong and not the save.
    if Set.of(holders).size < Set.of(state.holders).size { fail :unreadable_holders }
    fail :damaged
  }

  prove every original: Pool<Holder> {
    if original.is_saved_as(body) {
      rebuilt.has_shared(original.ledger, 0) and rebuilt.has_same_claims(original.ledger)
    }
  } by {
    ledger.saved_alike(rebuilt, original.ledger, holders, state.ledger)
  }

  streams = Streams.from_saved(state.now, state.streams) else fail :damaged
  excess = allowance.excess(owed: rebuilt.released_grains().add(streams.left), state.paid_in)
  if not allowance.covers(excess, state.paid_in, rebuilt.roundings) { fail :damaged }
  Pool { ledger: rebuilt, streams, paid_in: state.paid_in, report_count: body.report_count }
}

// The claims above are written in terms of these definitions.

internal spec fn Pool.is_saved_in<Holder: Key + Copy + Owned + Bytes<Anywhere>>(
  self,
  save: [u8],
) -> Bool {
  frame.is_intact(save) and any body: Body {
    form.is_written_as(body, save[8], frame.body_of(save)) and @is_saved_as(body)
  }
}

spec fn Pool.is_saved_as<Holder: Key + Copy + Owned + Bytes<Anywhere>>(self, body: Body) -> Bool {
  state = body.pool
  body.report_count == @report_count
    and state.now == @now()
    and state.paid_in == @paid_in
    and form.are_written_as(@holders(), state.holders)
    and @ledger.is_saved_as(@holders(), state.ledger)
    and ledger.is_restorable(@holders(), state.ledger)
    and @streams.are_saved_as(state.streams)
    and every stream in state.streams { stream.end > state.now }
}
