#!/bin/sh
# An install leaves proofs/ behind, and doesn't search as long as the gate does. So every claim has
# to be proved by the ordinary search, from the sources alone.
set -eu

scratch=$(mktemp -d)
trap 'rm -rf "$scratch"' EXIT

cp -R ./*.stet memory "$scratch"
cd "$scratch"
stet prove --fresh
