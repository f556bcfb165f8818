// What's inside a save of each version, as SAVE-FORMAT.md describes it. Every later version has to
// read these, so give a new form its own types and version, and leave these as they are.
//
// A save has no running sums. Restoring works them out again, so they can't disagree with their
// parts.

import big
import bytes { Anywhere, Bytes }
import ./grains { Grains }

// All that a save says of a pool, apart from its count of reports. In version 1, it's the whole
// body.
pub type State = SavedPool

// What's inside the frame of version 2, which is the state and that count. A save of any version is
// read as one of these.
pub type Body = CountedPool

// Importers record the types below by their names and this file's. If one were renamed or moved,
// they'd all have to run `stet accept` again, so the code uses the two aliases above instead.

pub type Count = Int where it >= 0

// Grains, as a big-endian number. Its width is fixed so that a save doesn't grow with its amounts,
// and so that no save can have a number that's slow to work with.
pub type Amount = List<u8> where it.size == 40

// `banked` is all that the holder had earned when a stake last changed, claimed or not.
pub data SavedAccount { stake: Count, banked: Amount, claimed: Count }

// `stake_changes` is the ledger's `roundings`, so it counts stops too.
pub data SavedLedger {
  accounts: List<SavedAccount>,
  pending: Amount,
  set_aside: Amount,
  stake_changes: Count,
}

pub data SavedStream { rate: Amount, end: Moment }

// Each holder is in bytes of its own, so that a save can be sound though they can't be read.
pub data SavedPool is Bytes {
  now: Moment,
  paid_in: Count,
  holders: List<List<u8>>,
  ledger: SavedLedger,
  streams: List<SavedStream>,
}

// The field `pool` holds a State, and not a Pool. A field's name is part of the saved form.
pub data CountedPool is Bytes { pool: SavedPool, report_count: Count }

// Version 1 has no count of reports, so its count is 0.
pub fn read_body(version: Int, written: [u8]) -> Body? {
  claim every body: Body {
    if is_written_as(body, version, written) { result == body }
  }

  if version == 1 {
    Body { pool: try bytes.try_decode<State>(written), report_count: 0 }
  } else {
    bytes.try_decode<Body>(written)
  }
}

pub spec fn is_written_as(body: Body, version: Int, written: [u8]) -> Bool {
  (version == 1 and bytes.spells(written, body.pool) and body.report_count == 0)
    or (version == 2 and bytes.spells(written, body))
}

pub fn to_amount(value: Grains) -> Amount {
  require value.compare(grains.zero()) >= 0
  claim big_endian(result) == value.value()

  value.magnitude.padded_bytes(40) else panic("no amount is more than the pool was given")
}

pub fn to_grains(amount: Amount) -> Grains {
  claim result.value() == big_endian(amount) and result.value() >= 0

  big.Nat.from_bytes(amount).to_integer()
}

pub data UnwritableHolder { position: Int }

pub UnwritableHolder is Shown {
  fn text(self) -> Text {
    "the holder at position {@position} wouldn't read back as itself"
  }
}

// Returns none if the holder wouldn't read back as itself. One that read back as some other would
// lose its units to that one, or spoil the whole save.
pub fn write_holder<Holder: Key + Bytes<Anywhere>>(holder: Holder) -> List<u8>? {
  claim if bytes.is_lossless<Holder>() { result is some(one) and bytes.spells(one, holder) }

  written = bytes.encode(holder)
  if bytes.try_decode<Holder>(written) != holder { return none }
  written
}

pub fn write_holders<Holder: Key + Bytes<Anywhere>>(holders: [Holder]) -> List<List<u8>>
    fails UnwritableHolder {
  claim if bytes.is_lossless<Holder>() { succeeds and are_written_as(holders, result) }

  var written = List<List<u8>>()
  for position, holder in holders {
    invariant if bytes.is_lossless<Holder>() { are_written_as(holders[..position], written) }

    written.push(write_holder(holder) else fail UnwritableHolder { position })
  }

  written
}

pub fn read_holders<Holder: Key + Owned + Bytes<Anywhere>>(written: [List<u8>]) -> List<Holder>? {
  claim every holders: List<Holder> {
    if are_written_as(holders, written) { result == holders }
  }

  var holders = List<Holder>()
  for done, one in written {
    invariant every all: List<Holder> {
      if are_written_as(all, written) { holders == all[..done] }
    }

    holders.push(try bytes.try_decode<Holder>(one))
  }

  holders
}

pub spec fn are_written_as<Holder: Bytes<Anywhere>>(
  holders: [Holder],
  written: [List<u8>],
) -> Bool {
  bytes.is_lossless<Holder>()
    and written.size == holders.size
    and every i in 0..holders.size { bytes.spells(written[i], holders[i]) }
}
