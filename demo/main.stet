// A week at a cooperative, with its earnings counted in cents.

import payouts { Pool }

fn print_books(pool: Pool<Text>, title: Str) {
  Console.print(title)
  for member in pool.holders() {
    Console.print(
      "  {member} has a stake of {pool.stake(member)}, has claimed {pool.claimed(member)}, "
        + "can claim {pool.claimable(member)} and carries {pool.carried(member)}"
    )
  }

  totals = pool.totals()
  Console.print(
    "  {totals.released} released = {totals.claimed} claimed + {totals.claimable} claimable "
      + "+ {totals.carried} carried + {totals.set_aside} set aside"
  )
}

fn main() {
  monday = Moment.from_seconds(1_799_020_800)
  day = 24h
  var pool = Pool<Text>.new(monday)

  // The week's rent comes in at 100 a day. Nobody has joined yet, so Monday's is set aside.
  pool.stream(700, at: monday, until: monday + day * 7)
  pool.set_stake("Ann", 1, at: monday + day)
  pool.set_stake("Bob", 2, at: monday + day)

  // A sale is shared at once. Cy joins just after it, and gets none of it.
  pool.pay(1000, at: monday + day * 2)
  pool.set_stake("Cy", 3, at: monday + day * 2)
  print_books(pool, "On Wednesday:")

  // Ann leaves with her whole cents. Her fraction stays on the books, in case she comes back.
  pool.set_stake("Ann", 0, at: monday + day * 3)
  cents = pool.claim("Ann")
  Console.print("On Thursday, Ann leaves with {cents}.")

  pool.advance_to(monday + day * 7)
  print_books(pool, "At the end of the week:")
}
