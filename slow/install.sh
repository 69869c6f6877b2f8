#!/bin/sh
# Installs the package in a new program as README.md says to, proves it, and runs the examples.
set -eu

package=$(cd "$(dirname "$0")/.." && pwd)
scratch=$(mktemp -d)
trap 'rm -rf "$scratch"' EXIT

# A new user has none of the proofs that this machine has kept.
export STET_CACHE="$scratch/cache"

cd "$scratch"
stet new app tool
cd app
stet add "$package" kitchen/eightletters
stet prove deps

# Prints the README's nth block of code in this language.
block() {
  awk -v fence='```'"$1" -v n="$2" '
    $0 == "```" { is_inside = 0 }
    is_inside { print }
    $0 == fence && ++seen == n { is_inside = 1 }
  ' "$package/README.md"
}

# Each example is followed by what it prints, without the blank cells that end a row.
for n in $(seq "$(grep -c '^```stet$' "$package/README.md")"); do
  block stet "$n" > src/main.stet
  stet run > "$scratch/printed"
  block text "$n" | diff --ignore-trailing-space - "$scratch/printed"
done
