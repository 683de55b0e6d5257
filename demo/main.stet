// Draws the border between the farms of two villages, before and after one is built out of place.

import borderline { Line, Point, Positions }

const columns = 24
const rows = 10

fn main() {
  west = [
    Point { x: 2, y: 2 },
    Point { x: 5, y: 8 },
    Point { x: 7, y: 4, weight: 3 },  // This farm counts for three.
    Point { x: 11, y: 8 },
  ]

  east = [Point { x: 13, y: 1 }, Point { x: 19, y: 7, weight: 2 }, Point { x: 21, y: 2 }]

  report(west, east)
  report(west, east + [Point { x: 5, y: 5 }])
}

fn report(west: [Point], east: [Point]) {
  match borderline.separate(west, east) {
    :apart(strip, holders) => {
      Console.print("The widest strip is {strip.width().to_fixed(2)} across.")
      Console.print("It's held by {names(holders, west, east)}.")
      draw(strip.middle(), west, east)
    }
    :overlapping(witness, border) => {
      Console.print("No line separates {names(witness, west, east)}.")
      Console.print(
        "The best one misplaces {names(border.misplaced, west, east)}, of weight {border.weight}."
      )
      draw(border.line, west, east)
    }
  }
}

fn names(positions: Positions, west: [Point], east: [Point]) -> Text {
  in_west = positions.first.map(i => "W({west[i].x}, {west[i].y})")
  in_east = positions.second.map(i => "E({east[i].x}, {east[i].y})")
  (in_west + in_east).join(" ")
}

// Shades the western side of the line with dots.
fn draw(line: Line, west: [Point], east: [Point]) {
  sign = if line.b < 0 { "-" } else { "+" }
  Console.print("The border is {line.a}x {sign} {line.b.abs()}y = {line.c}.")
  for y in reverse 0..rows {
    var row = ""
    for x in 0..columns { row.add(symbol(Point { x, y }, line, west, east)) }
    Console.print(row.trim_end())
  }
}

fn symbol(place: Point, line: Line, west: [Point], east: [Point]) -> Str {
  if has_farm(west, place) { return "W " }
  if has_farm(east, place) { return "E " }

  match line.side(place) {
    :first => ". "
    :on_line => "+ "
    :second => "  "
  }
}

fn has_farm(farms: [Point], place: Point) -> Bool {
  farms.any(farm => farm.x == place.x and farm.y == place.y)
}
