#!/bin/sh
# Runs the programs in speed/, which check the promises about time. Those are for optimized code, so
# each is built here. A .stet script would get a development build, which is several times slower.
set -eu

scratch=$(mktemp -d)
trap 'rm -rf "$scratch"' EXIT

for name in strays readings pairs; do
  stet build "speed/$name.stet" -o "$scratch/$name"
  "$scratch/$name"
done
