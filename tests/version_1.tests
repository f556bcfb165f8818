// Keeps a save of version 1, which every later version has to open. Never change its bytes.

import payouts { Pool, Totals }
import ./helpers { day, from_hex_lines }

const kept_hex: List<Text> = [
  // The frame's start
  "895041594f555453010000000000000144",
  // The body's names, the holders, paid_in and now
  "853411093846b2caebf0f2 624342637945447a6fc3a9 192503 1c00c0ae3b28",
  // Two streams
  "a202241fe432",
  "1c002086593c",
  "5828000000000000000000000001a831bdb32743ace8c4bc5fb9b68a1651ad7c588a6edd8f856e0c9f46",
  "1c0060920cb5",
  "5828000000000000000000000004f895391975cb06ba4e351f2d239e42f50875099f4c98ae904a25ddd1",
  // The ledger's names, set_aside and stake_changes
  "847c086f2e6bb983e6",
  "58280000000000000021555555555555555555555555555555555555555555555555555555616d844000",
  "03",
  // Two accounts
  "a203d513a49996bc",
  "00 5828000000000000000b1c71c71c71c71c71c71c71c71c71c71c71c71c71c71c71c71c71c72079d6c000 00",
  "02 5828000000000000001638e38e38e38e38e38e38e38e38e38e38e38e38e38e38e38e38e38e40f3ad8000 181b",
  // pending
  "582800000000000000050000000000000000000000000000000000000000000000000000000000000000",
  // The checksum
  "bf667251",
]

pub fn kept_save() -> List<u8> { from_hex_lines(kept_hex) }

test "a save of version 1 opens, and the pool carries on" {
  var pool = Pool<Text>.restore(kept_save(), total_claimed: 27, report_count: 0)
  expect pool.now() == day(2) and pool.paid_in == 805 and pool.holders() == ["cy", "zoé"]
  expect pool.stake("cy") == 0 and pool.claimable("cy") == 11 and pool.carried("cy") == 0.111111111
  expect pool.stake("zoé") == 2 and pool.claimed("zoé") == 27 and pool.carried("zoé") == 0.222222222
  expect pool.set_aside_fraction() == 0.333333333 and pool.report_count == 0

  pool.advance_to(day(3))
  expect pool.claimable("zoé") == 133 and pool.carried("zoé") == 0.555555555

  pool.advance_to(day(9))
  expect pool.totals()
    == Totals { released: 805, claimed: 27, claimable: 744, carried: 1, set_aside: 33 }
}

test "a stream in a save of version 1 can be stopped" {
  var pool = Pool<Text>.restore(kept_save(), total_claimed: 27, report_count: 0)
  expect pool.stop_stream(700, start: day(2), until: day(9), at: day(4)) == 500
  expect pool.paid_in == 305

  pool = Pool<Text>.restore(pool.save(), total_claimed: 27, report_count: 1)
  pool.advance_to(day(9))
  expect pool.claimable("zoé") == 233
  expect pool.totals()
    == Totals { released: 305, claimed: 27, claimable: 244, carried: 1, set_aside: 33 }
}

test "a save of version 1 has a count of 0" {
  expect Pool<Text>.restore(kept_save(), total_claimed: 27, report_count: 1) fails :wrong_count(
    saved: 0,
    given: 1,
  )
}
