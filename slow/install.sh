#!/bin/sh
# Installs the package in a new program as README.md says to, and proves it there.
set -eu

package=$(cd "$(dirname "$0")/.." && pwd)
scratch=$(mktemp -d)
trap 'rm -rf "$scratch"' EXIT

# A new user has none of the proofs that this machine has kept.
export STET_CACHE="$scratch/cache"

cd "$scratch"
stet new app tool
cd app
stet add "$package" kitchen/eightletters
stet prove deps
