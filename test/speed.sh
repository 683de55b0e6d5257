#!/bin/sh
# Runs the programs in speed/ that check a promise about time. Those are for optimized code, so
# each is built here. `stet run` would make a development build, which is several times slower.
set -eu

scratch=$(mktemp -d)
trap 'rm -rf "$scratch"' EXIT

for name in strays readings pairs; do
  stet build "speed/$name.stet" -o "$scratch/$name"
  "$scratch/$name"
done
