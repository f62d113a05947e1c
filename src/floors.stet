// Notched discs, and the floors that they suggest.
import ./grid { Eighths, Heading, Spot }

// How far a notch opens, in eighths of a circle. Four wide ones make a rectangle, and one wide and
// two narrow make a triangle.
pub table Notch | eighths: Eighths {
  narrow        | 1
  wide          | 2
}

// The notch opens clockwise from its first lip to its second.
pub data Disc { at: Spot, notch: Notch, first_lip: Heading }

pub fn Disc.second_lip(self) -> Heading { @first_lip.turned(@notch.eighths) }

// Returns whether a point at this offset from the center lies between the lips, or on one of them.
// The offset can be in any unit.
pub fn Disc.opens_toward(self, dx: Int, dy: Int) -> Bool {
  second_lip = @second_lip()
  @first_lip.dx * dy >= @first_lip.dy * dx and second_lip.dx * dy <= second_lip.dy * dx
}

// The corners are in clockwise order.
pub type Floor = triangle(Disc, Disc, Disc) | rectangle(Disc, Disc, Disc, Disc)

pub fn Floor.all_corners(self, test: fn(Disc) -> Bool) -> Bool {
  match self {
    :triangle(a, b, c) => test(a) and test(b) and test(c)
    :rectangle(a, b, c, d) => test(a) and test(b) and test(c) and test(d)
  }
}

// A floor is whatever lies in all of its notches, which includes its edges and corners.
pub fn Floor.covers(self, spot: Spot) -> Bool {
  @all_corners(corner => corner.opens_toward(spot.x - corner.at.x, spot.y - corner.at.y))
}

fn is_nearer(spot: Spot, from: Spot, heading: Heading, length: Int) -> Bool {
  from.steps_to(spot, heading) is some(steps) and steps < length
}

// Returns whether `to` lies along the heading, with no disc or pillar before it.
pub fn is_in_sight(from: Spot, heading: Heading, to: Spot, discs: [Disc], pillars: [Spot]) -> Bool {
  length = from.steps_to(to, heading) else return false
  not discs.any(disc => is_nearer(disc.at, from, heading, length))
    and not pillars.any(pillar => is_nearer(pillar, from, heading, length))
}

// Returns whether one disc's first lip and another's second point at each other, uninterrupted.
fn has_edge(from: Disc, to: Disc, discs: [Disc], pillars: [Spot]) -> Bool {
  to.second_lip() == from.first_lip.turned(4)
    and is_in_sight(from.at, from.first_lip, to.at, discs, pillars)
}

fn next_corner(from: Disc, discs: [Disc], pillars: [Spot]) -> Disc? {
  discs.first_where(to => has_edge(from, to, discs, pillars))
}

// Follows the edges from a disc, and returns the floor that they enclose if they come back to it.
pub fn floor_from(first: Disc, discs: [Disc], pillars: [Spot]) -> Floor? {
  second = try next_corner(first, discs, pillars)
  third = try next_corner(second, discs, pillars)
  if has_edge(third, first, discs, pillars) { return :triangle(first, second, third) }

  fourth = try next_corner(third, discs, pillars)
  if has_edge(fourth, first, discs, pillars) { return :rectangle(first, second, third, fourth) }

  none
}

pub fn is_floored(spot: Spot, discs: [Disc], pillars: [Spot]) -> Bool {
  discs.any(disc => floor_from(disc, discs, pillars) is some(floor) and floor.covers(spot))
}
