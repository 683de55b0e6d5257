// Separates two groups of points in the plane by the widest empty strip, or shows why no line can
// and finds one that leaves the least weight misplaced. All the arithmetic is exact.

pub module

import ./plane

pub const max_coordinate = plane.max_coordinate

pub type Coordinate = plane.Coordinate
pub type Weight = plane.Weight
pub type Point = plane.Point
pub type Line = plane.Line
pub type Side = plane.Side
