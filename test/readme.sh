#!/bin/sh
# Runs each example in README.md as it says to, and checks that it prints what README.md says.
set -eu

package=$PWD
folder=$(mktemp -d)
trap 'rm -rf "$folder"' EXIT
cd "$folder"
stet new coop tool empty
cd coop
stet add "$package" coop/payouts

count=$(grep -c '^```stet$' "$package/README.md")
for number in $(seq "$count"); do
  awk -v wanted="$number" '
    /^```$/ { inside = 0 }
    inside { print }
    /^```stet$/ { inside = ++seen == wanted }
  ' "$package/README.md" > src/main.stet

  expected=$(sed -n 's/.*It prints `\([^`]*\)`.*/\1/p' "$package/README.md" | sed -n "${number}p")
  stet needs src/main.stet --fix
  printed=$(stet run src/main.stet)
  if [ "$printed" != "$expected" ]; then
    echo "example $number prints \"$printed\", and not \"$expected\""
    exit 1
  fi
done
