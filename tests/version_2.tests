// Keeps a save of version 2, which every later version has to open. Never change its bytes.

import payouts { Pool, Totals }
import ./helpers { day, from_hex_lines }

const kept_hex: List<Text> = [
  // The frame's start
  "895041594f55545302000000000000014a",
  // The body's names, and report_count
  "8240c55ee8 06",
  // The pool's names, the holders, paid_in and now
  "853411093846b2caebf0f2 624342637945447a6fc3a9 192503 1c00c0ae3b28",
  // Two streams
  "a202241fe432",
  "1c002086593c",
  "5828000000000000000000000001a831bdb32743ace8c4bc5fb9b68a1651ad7c588a6edd8f856e0c9f46",
  "1c0060920cb5",
  "5828000000000000000000000004f895391975cb06ba4e351f2d239e42f50875099f4c98ae904a25ddd1",
  // The ledger's names, set_aside and stake_changes
  "847c086f2e6bb983e6",
  "58280000000000000021555555555555555555555555555555555555555555555555555555616d844000",
  "03",
  // Two accounts
  "a203d513a49996bc",
  "00 5828000000000000000b1c71c71c71c71c71c71c71c71c71c71c71c71c71c71c71c71c71c72079d6c000 00",
  "02 5828000000000000001638e38e38e38e38e38e38e38e38e38e38e38e38e38e38e38e38e38e40f3ad8000 181b",
  // pending
  "582800000000000000050000000000000000000000000000000000000000000000000000000000000000",
  // The checksum
  "879dedb8",
]

pub fn kept_save() -> List<u8> { from_hex_lines(kept_hex) }

test "a save of version 2 opens, and the pool carries on" {
  var pool = Pool<Text>.restore(kept_save(), total_claimed: 27, report_count: 6)
  expect pool.now() == day(2) and pool.report_count == 6 and pool.holders() == ["cy", "zoé"]

  pool.advance_to(day(9))
  expect pool.totals()
    == Totals { released: 805, claimed: 27, claimable: 744, carried: 1, set_aside: 33 }
}

// This one only holds until there's a version 3.
test "saves are still written as version 2" {
  var pool = Pool<Text>.new(day(0))
  pool.stream(100, at: day(0), until: day(3))
  pool.set_stake("cy", 1, at: day(1))
  pool.set_stake("zoé", 2, at: day(1))
  pool.set_stake("cy", 0, at: day(2))
  pool.stream(700, at: day(2), until: day(9))
  pool.pay(5, at: day(2))
  expect pool.claim("zoé") == 27
  expect pool.save() == kept_save()
}
