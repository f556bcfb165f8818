// What the test files have in common.
//
// The files in tests/ are run by `stet test`, in a sandbox where time is simulated. Those in test/
// are scripts, for what needs a real clock or the compiler. Stet chooses both folders' names.

import codec
import crc
import payouts { Pool }

pub const largest = Int.max_value()

pub fn day(count: Int) -> Moment { Moment.epoch() + 24h * count }

// Returns a pool that starts on day 0, with these stakes.
pub fn pool_of(stakes: [(Str, Int)]) -> Pool<Text> {
  var pool = Pool<Text>.new(day(0))
  for (holder, stake) in stakes { pool.set_stake(holder, stake, at: day(0)) }
  pool
}

// Returns the bytes of a save that's kept as lines of hex, which may have spaces.
pub fn from_hex_lines(lines: [Text]) -> List<u8> {
  codec.from_hex(lines.join("").replace(" ", "")) else panic("it's all hex")
}

// Ends a save that was written or edited by hand with the checksum that's right for it.
pub fn with_checksum(take save: List<u8>) -> List<u8> {
  save.put_be32(crc.crc32(0, save))
  save
}
