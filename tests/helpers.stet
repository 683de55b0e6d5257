// Short ways to write a point and to sum up a border. This isn't a .tests file, so that the
// programs in speed/ can import it too.

import borderline { Border, Point }

pub fn at(x: Int, y: Int, weight: Int = 1) -> Point { Point { x, y, weight } }

// Returns the misplaced weight of each group, and the number of misplaced points.
pub fn shares(border: Border) -> (i128, i128, Int) {
  (border.first_weight, border.second_weight, border.misplaced.count())
}

// Returns what the best border is ranked by. Two best borders agree on this, but may not on shares.
pub fn weight_and_count(border: Border) -> (i128, Int) { (border.weight, border.misplaced.count()) }
