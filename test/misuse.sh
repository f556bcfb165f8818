#!/bin/sh
# Checks that the compiler refuses a caller's costly mistakes, and for the right reason.
set -eu

mkdir -p tmp/misuse
status=0

# Takes a name and words that the error must have, and reads the program without its import.
refused() {
  file="tmp/misuse/$1.stet"
  { echo 'import payouts { Pool }'; cat; } > "$file"
  if output=$(stet check "$file" 2>&1); then
    echo "$1: this compiles, and mustn't"
    status=1
  elif ! printf '%s\n' "$output" | grep -q "error: .*$2"; then
    printf '%s: this is refused for some other reason:\n%s\n' "$1" "$output"
    status=1
  fi
}

refused returned_by_a_helper "can't be copied" <<'END'
fn find(pools: Map<Int, Pool<Text>>, id: Int) -> Pool<Text> { pools[id] }

fn main() {
  var pools = Map<Int, Pool<Text>>()
  pools[1] = Pool<Text>.new(Moment.epoch())
  pools[1].set_stake("ann", 1, at: Moment.epoch())
  pools[1].pay(100, at: Moment.epoch())
  for _ in 0..2 {
    var pool = find(pools, 1)
    Console.print("Ann gets {pool.claim("ann")}")
  }
}
END

exit $status
