#!/bin/sh
# Adds the package to a new program, and proves that program's own claims from the package's.
#
# An importer proves our lemmas again, and doesn't get proofs/found/. So a proof that only just
# passes here can fail there, and stop a release.
set -eu

package=$PWD
scratch=$(mktemp -d)
trap 'rm -rf "$scratch"' EXIT

stet new "$scratch/importer" tool empty
cd "$scratch/importer"
stet add "$package" local/borderline

cat > src/main.stet <<'END'
import local/borderline {
  Border, Line, Point, Separation, Step, is_best_border, is_refusal, is_trade_off, is_widest,
}

fn fence(west: [Point], east: [Point]) -> Line? {
  claim if result is some(line) { line.separates(west, east) }

  gap = borderline.widest_strip(west, east) catch _ { return none }
  if gap is :apart(strip, _) { strip.middle() } else { none }
}

// This needs every claim of `separate`, and so those of `widest_strip` and `best_border` too.
fn survey(west: [Point], east: [Point]) -> Separation {
  require west.size + east.size < 1 << 31
  claim fails == (west.is_empty() or east.is_empty())
  claim if succeeds {
    match result {
      :apart(strip, holders) => is_widest(strip, holders, west, east)
      :overlapping(witness, border) =>
        is_refusal(witness, west, east) and is_best_border(border, west, east)
    }
  }

  claim terminates
  claim never panics

  borderline.separate(west, east)
}

fn alarm(ordinary: [Point], rare: [Point]) -> Border {
  claim result.first_weight <= 50
  claim never panics

  borderline.capped_border(ordinary, rare, :first, 50)
}

fn choices(ordinary: [Point], rare: [Point]) -> List<Step> {
  claim is_trade_off(result, ordinary, rare)
  claim never panics

  borderline.trade_off(ordinary, rare)
}

fn main() {
  (west, east) = ([Point { x: 0, y: 0 }], [Point { x: 2, y: 0 }])
  _ = fence(west, east)
  _ = survey(west, east)
  _ = alarm(west, east)
  _ = choices(west, east)
}
END

stet prove --thorough
