#!/bin/sh
# Checks that a program which saves holders of its own kind can be proved, as its release has to be.
# It would be asked to prove any `proved require` in our generic code again, for that kind.
set -eu

package=$PWD
app=$(mktemp -d)
trap 'rm -rf "$app"' EXIT
cd "$app"
stet new . tool empty
stet add "$package" coop/payouts

cat > src/main.stet <<'END'
import coop/payouts { Pool }

type Member { code: Text }

Member is StandIn {
  fn stand_in(self) -> Text { @code }
  fn from_stand_in(take code: Text) -> Member? { Member { code } }
}

fn main() {
  ann = Member { code: "ann" }
  var pool = Pool<Member>.new(Moment.epoch())
  if pool.can_save(ann) { pool.set_stake(ann, 1, at: pool.now()) }
  pool.stream(10, at: pool.now(), until: pool.now() + 2s)
  pool.advance_to(pool.now() + 1s)
  total_claimed = pool.claim(ann)
  Console.print("{Pool<Member>.restore(pool.save(), total_claimed, report_count: 2).claimed(ann)}")
}
END

stet prove
test "$(stet run src/main.stet)" = 5
