// Tiles and directions. Columns run east from 0, and rows run south from 0.

// Every gallery is this size, which fills a terminal of 80 by 24.
pub const columns = 13
pub const rows = 7

pub type Column = Int where 0 <= it < columns
pub type Row = Int where 0 <= it < rows
pub data Spot { x: Column, y: Row }

type Step = Int where -1 <= it <= 1

// The ways that a notch's lip can point, in clockwise order.
pub table Heading | dx: Step | dy: Step | title: Str {
  north           | 0        | -1       | "north"
  north_east      | 1        | -1       | "north-east"
  east            | 1        | 0        | "east"
  south_east      | 1        | 1        | "south-east"
  south           | 0        | 1        | "south"
  south_west      | -1       | 1        | "south-west"
  west            | -1       | 0        | "west"
  north_west      | -1       | -1       | "north-west"
}

// The ways that the player can walk or reach.
pub table Side | heading: Heading | clockwise: Side | opposite: Side {
  north        | :north           | :east           | :south
  east         | :east            | :south          | :west
  south        | :south           | :west           | :north
  west         | :west            | :north          | :east
}

pub type Eighths = Int where -8 <= it <= 8

// Turns clockwise by this many eighths of a circle.
pub fn Heading.turned(self, eighths: Eighths) -> Heading {
  Heading.all[(Int(self) + eighths).floor_mod(8)]
}

// Returns none at the rim of the gallery.
pub fn Spot.beside(self, side: Side) -> Spot? {
  Spot { x: try Column.of(@x + side.heading.dx), y: try Row.of(@y + side.heading.dy) }
}

// Returns how many steps along `heading` lead to `target`, or none if it doesn't lie that way.
pub fn Spot.steps_to(self, target: Spot, heading: Heading) -> Int? {
  dx = target.x - @x
  dy = target.y - @y
  steps = max(dx.abs(), dy.abs())
  if steps > 0 and dx == steps * heading.dx and dy == steps * heading.dy { steps } else { none }
}

test "a heading leads the way that its title says" {
  heading = each(Heading.all)
  expect heading.title == heading.name.replace("_", "-")
  expect heading.dx == heading.title.count("east") - heading.title.count("west")
  expect heading.dy == heading.title.count("south") - heading.title.count("north")
}

expect Heading.north.turned(-1) == :north_west and Heading.west.turned(3) == :north_east
expect Spot { x: 0, y: 0 }.beside(:south) == Spot { x: 0, y: 1 }
expect Spot { x: 0, y: 0 }.beside(:west) is none and Spot { x: 12, y: 6 }.beside(:south) is none
expect Spot { x: 1, y: 4 }.steps_to(Spot { x: 4, y: 1 }, :north_east) == 3
expect Spot { x: 1, y: 4 }.steps_to(Spot { x: 4, y: 1 }, :south_west) is none
expect Spot { x: 1, y: 4 }.steps_to(Spot { x: 1, y: 4 }, :north) is none
