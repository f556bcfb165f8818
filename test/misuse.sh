#!/bin/sh
# Checks that the compiler refuses a caller's costly mistakes, and for the right reason.
set -eu

mkdir -p tmp/misuse
status=0

# Takes a name and words that the error must have, and reads the program without its import.
refused() {
  file="tmp/misuse/$1.stet"
  { echo 'import payouts { Pool }'; cat; } > "$file"
  if output=$(stet check "$file" 2>&1); then
    echo "$1: this compiles, and mustn't"
    status=1
  elif ! printf '%s\n' "$output" | grep -q "error: .*$2"; then
    printf '%s: this is refused for some other reason:\n%s\n' "$1" "$output"
    status=1
  fi
}

refused returned_by_a_helper "can't be copied" <<'END'
fn find(pools: Map<Int, Pool<Text>>, id: Int) -> Pool<Text> { pools[id] }

fn main() {
  var pools = Map<Int, Pool<Text>>()
  pools[1] = Pool<Text>.new(Moment.epoch())
  pools[1].set_stake("ann", 1, at: Moment.epoch())
  pools[1].pay(100, at: Moment.epoch())
  for _ in 0..2 {
    var pool = find(pools, 1)
    Console.print("Ann gets {pool.claim("ann")}")
  }
}
END

# Any copy, however it's written, needs a type that has Copy. So this one stands for them all.
refused has_copy "can be copied" <<'END'
fn needs_copy<T: Copy>(_value: T) {}

fn main() { needs_copy(Pool<Text>.new(Moment.epoch())) }
END

# These are the likeliest of the others.
refused taken_from_a_map "can't be copied" <<'END'
pub fn pay_ann(edit pools: Map<Int, Pool<Text>>) -> Int {
  var pool = pools.get(1) else return 0
  units = pool.claim("ann")
  pools[2] = pool
  units
}
END

refused used_after_a_take "can't be copied" <<'END'
fn pay_ann(take pool: Pool<Text>) -> Int { pool.claim("ann") }

pub fn pay_ann_twice(take pool: Pool<Text>) -> Int { pay_ann(pool) + pay_ann(pool) }
END

refused inside_a_record "isn't copied automatically" <<'END'
pub data Cooperative { name: Text, pool: Pool<Text> }

pub fn renamed(coop: Cooperative, name: Str) -> Cooperative { Cooperative { ..coop, name } }
END

# A caller who still passes a time expects to be paid up to then, and wouldn't be.
refused claim_with_a_time "takes 1 argument" <<'END'
pub fn pay_ann(edit pool: Pool<Text>, friday: Moment) -> Int { pool.claim("ann", at: friday) }
END

# The only way to skip the checks of the total and the count is to ask by name.
refused restore_without_a_total "total_claimed" <<'END'
pub fn start(save: [u8]) -> Pool<Text> { Pool<Text>.restore(save, report_count: 0) }
END

refused restore_without_a_count "report_count" <<'END'
pub fn start(save: [u8]) -> Pool<Text> { Pool<Text>.restore(save, total_claimed: 0) }
END

exit $status
