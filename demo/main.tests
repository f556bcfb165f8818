import system { FakeLog, FakeStdout }

test "the demo's books balance" {
  var stdout = FakeStdout.new()
  code = with Console = edit stdout, Log = FakeLog.new() { main() }
  expect code == 0
  expect stdout.out.utf8_lossy().lines() == [
    "On Wednesday:",
    "  Ann has a stake of 1, has claimed 0, can claim 366 and carries 0.666666666",
    "  Bob has a stake of 2, has claimed 0, can claim 733 and carries 0.333333333",
    "  Cy has a stake of 3, has claimed 0, can claim 0 and carries 0.000000000",
    "  1200 released = 0 claimed + 1099 claimable + 1 carried + 100 set aside",
    "On Thursday, Ann leaves with 383.",
    "At the end of the week:",
    "  Ann has a stake of 0, has claimed 383, can claim 0 and carries 0.333333333",
    "  Bob has a stake of 2, has claimed 0, can claim 926 and carries 0.666666666",
    "  Cy has a stake of 3, has claimed 0, can claim 290 and carries 0.000000000",
    "  1700 released = 383 claimed + 1216 claimable + 1 carried + 100 set aside",
  ]
}
