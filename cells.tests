import random
import ./plane { max_coordinate }
import ./tests/helpers { at }

fn in_order(points: [Point]) -> List<Point> { points.sorted_by(point => (point.x, point.y)) }

// Returns a cloud, a slanted streak or a row, which may reach across the range.
fn drawn_points(edit rng: random.Rng) -> List<Point> {
  (width, height, slope) = (rng.below(2) * 30, rng.below(3) * 15, rng.between(-2, 2))
  scale = if rng.below(2) == 0 { 1 } else { max_coordinate / 90 }
  List.filled_by(rng.below(300), _ => {
    x = rng.between(-width, width)
    at(x * scale, (slope * x + rng.between(-height, height)) * scale)
  })
}

// Returns a half-plane whose edge is through one of the points.
fn drawn_half(edit rng: random.Rng, points: [Point]) -> HalfPlane {
  (p, q) = (rng.choice(points) else at(0, 0), rng.choice(points) else at(1, 1))
  normal = if rng.below(2) == 0 { p.to(q) } else { p.to(q).normal_toward(Vector { x: 1, y: 0 }) }
  HalfPlane { normal, edge: normal.level(p) }
}

test "the cells find just the points that a filter does" (seed: u32) {
  var rng = random.new(seed)
  points = drawn_points(edit rng)
  (within, excluded) = (drawn_half(edit rng, points), drawn_half(edit rng, points))
  expect in_order(Cells.of(points).between(within, excluded))
    == in_order(points.filter(point => within.has(point) and not excluded.has(point)))
}

test "the points near an edge include the nearest that's off it" (seed: u32) {
  var rng = random.new(seed)
  points = drawn_points(edit rng)
  half = drawn_half(edit rng, points)
  near = Cells.of(points).near_edge(half)
  inside = points.filter(point => half.normal.level(point) < half.edge)
  if inside.max_by(point => half.normal.level(point)) is some(nearest) { expect near.has(nearest) }
  expect near.all(point => half.has(point))
}

test "a line meets few cells, even along a thin slanted streak" {
  var rng = random.new(1)
  stretch = each(0, 1_000)
  points = List.filled_by(5_000, _ => {
    (x, y) = (rng.below(1 << 20), rng.below(1 << 20))
    at(x + stretch * x, y + stretch * x)
  })

  normal = points[0].to(points[1]).normal_toward(Vector { x: 0, y: 1 })
  half = HalfPlane { normal, edge: normal.level(points[0]) }
  cells = Cells.of(points).cells
  expect cells.count(cell => not cell.is_inside(half) and not cell.is_inside(half.opposite()))
    < cells.size / 3
}
