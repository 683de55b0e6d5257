// Guesses where in a staircase to look for a step that's as good as some cost.
//
// A cost can move past dozens of steps from one line to the next, so the last position is a poor
// guess. These remember one for each narrow band of costs. They save time, and decide nothing.

import ./tally { Tally }

// A band is 2^band_bits wide. That's the next power of two above the usual gap between steps,
// doubled this many times, so that a band has four to eight steps.
const band_doublings = 2

// This is the highest power of two that an i128 holds.
const most_band_bits = 126

// Bands that are far apart may share a position, so a few huge gaps between steps need no room.
internal type Hints { positions: List<Size>, band_bits: Int }
  where positions.size > 0 and 0 <= band_bits <= most_band_bits

// Makes each band a few of these steps wide. They're in order.
internal fn Hints.new(steps: [Tally]) -> Hints {
  var gaps = List<i128>()
  for i in 1..steps.size { gaps.push(balance(steps[i]) -% balance(steps[i - 1])) }
  gaps.sort()
  usual_gap = gaps.get(gaps.size / 2) else 0

  var gap_bits = 0
  while gap_bits < most_band_bits and usual_gap >> gap_bits > 0 { gap_bits += 1 }
  band_bits = min(gap_bits + band_doublings, most_band_bits)
  Hints { positions: List.filled(1 << steps.size.bit_width(), Size(0)), band_bits }
}

internal fn Hints.position(self, cost: Tally) -> Size { @positions[@slot(cost)] }

internal fn Hints.remember(edit self, cost: Tally, position: Size) {
  @positions[@slot(cost)] = position
}

fn Hints.slot(self, cost: Tally) -> Size {
  Int.wrap(balance(cost) >> @band_bits) & (@positions.size - 1)
}

// This rises from each step to the next. It serves as a hash, so it may wrap.
fn balance(cost: Tally) -> i128 { cost.first -% cost.second }
