// Notched discs, and the floors that they suggest.
import ./floor_rule
import ./grid { Eighths, Heading, Spot }

// How far a notch opens, in eighths of a circle. Four wide ones make a rectangle, and one wide and
// two narrow make a triangle.
pub table Notch | eighths: Eighths {
  narrow        | 1
  wide          | 2
}

// The notch opens clockwise from its first lip to its second.
pub data Disc { at: Spot, notch: Notch, first_lip: Heading }

pub fn Disc.second_lip(self) -> Heading {
  claim floor_rule.opens_by(@notch, @first_lip, result)

  @first_lip.turned(@notch.eighths)
}

// A distance within a gallery, in any unit. The picture's are the finest, at up to 32 to a tile.
pub type Offset = Int where -32 * grid.columns <= it <= 32 * grid.columns

// Returns whether a point at this offset from the center lies between the lips, or on one of them.
pub fn Disc.opens_toward(self, dx: Offset, dy: Offset) -> Bool {
  second_lip = @second_lip()
  @first_lip.dx * dy >= @first_lip.dy * dx and second_lip.dx * dy <= second_lip.dy * dx
}

// The corners are in clockwise order.
pub type Floor = triangle(Disc, Disc, Disc) | rectangle(Disc, Disc, Disc, Disc)

pub fn Floor.all_corners(self, test: fn(Disc) -> Bool) -> Bool {
  match self {
    :triangle(a, b, c) => test(a) and test(b) and test(c)
    :rectangle(a, b, c, d) => test(a) and test(b) and test(c) and test(d)
  }
}

pub spec fn Floor.first_corner(self) -> Disc {
  match self {
    :triangle(a, _, _) | :rectangle(a, _, _, _) => a
  }
}

// A floor is whatever lies in all of its notches, which includes its edges and corners.
pub fn Floor.covers(self, spot: Spot) -> Bool {
  @all_corners(corner => corner.opens_toward(spot.x - corner.at.x, spot.y - corner.at.y))
}

fn is_nearer(spot: Spot, from: Spot, heading: Heading, length: Int) -> Bool {
  from.steps_to(spot, heading) is some(steps) and steps < length
}

// Returns whether `to` lies along the heading, with no disc or pillar before it.
pub fn is_in_sight(from: Spot, heading: Heading, to: Spot, discs: [Disc], pillars: [Spot]) -> Bool {
  claim result == floor_rule.sees(from, heading, to, discs, pillars)

  length = from.steps_to(to, heading) else return false
  not discs.any(disc => is_nearer(disc.at, from, heading, length))
    and not pillars.any(pillar => is_nearer(pillar, from, heading, length))
}

// Returns whether one disc's first lip and another's second point at each other, uninterrupted.
fn has_edge(from: Disc, to: Disc, discs: [Disc], pillars: [Spot]) -> Bool {
  claim result == floor_rule.is_edge(from, to, discs, pillars)

  to.second_lip() == from.first_lip.turned(4)
    and is_in_sight(from.at, from.first_lip, to.at, discs, pillars)
}

fn next_corner(from: Disc, discs: [Disc], pillars: [Spot]) -> Disc? {
  claim if result is some(to) {
    discs.has(to) and floor_rule.is_edge(from, to, discs, pillars)
  }

  claim if floor_rule.are_apart(discs) {
    every to in discs {
      if floor_rule.is_edge(from, to, discs, pillars) { result == to }
    }
  }

  discs.first_where(to => has_edge(from, to, discs, pillars))
}

// Follows the edges from a disc, and returns the floor that they enclose if they come back to it.
pub fn floor_from(first: Disc, discs: [Disc], pillars: [Spot]) -> Floor? {
  claim if discs.has(first) and result is some(floor) { floor_rule.is_floor(floor, discs, pillars) }
  claim every floor: Floor {
    if floor_rule.are_apart(discs)
        and floor_rule.is_floor(floor, discs, pillars)
        and floor.first_corner() == first {
      result == floor
    }
  }

  second = try next_corner(first, discs, pillars)
  third = try next_corner(second, discs, pillars)
  if has_edge(third, first, discs, pillars) {
    // Only one edge leaves a disc, so these corners aren't part of a rectangle too.
    prove if floor_rule.are_apart(discs) and discs.has(first) {
      every to in discs {
        if floor_rule.is_edge(third, to, discs, pillars) { to == first }
      }
    } by {
      prove next_corner(third, discs, pillars) == first
    }

    prove not floor_rule.is_edge(first, first, discs, pillars)
    return :triangle(first, second, third)
  }

  fourth = try next_corner(third, discs, pillars)
  if has_edge(fourth, first, discs, pillars) { return :rectangle(first, second, third, fourth) }

  none
}

pub fn is_floored(spot: Spot, discs: [Disc], pillars: [Spot]) -> Bool {
  claim if floor_rule.are_apart(discs) { result == floor_rule.is_on_a_floor(spot, discs, pillars) }

  prove every floor: Floor {
    if floor_rule.is_floor(floor, discs, pillars) {
      floor.covers(spot) == floor_rule.is_inside(spot, floor)
    }
  } by {
    covers_its_inside(floor, spot, discs, pillars)
  }

  discs.any(disc => floor_from(disc, discs, pillars) is some(floor) and floor.covers(spot))
}

pub proof fn covers_its_inside(floor: Floor, spot: Spot, discs: [Disc], pillars: [Spot]) {
  claim if floor_rule.is_floor(floor, discs, pillars) {
    floor.covers(spot) == floor_rule.is_inside(spot, floor)
  }

  match floor {
    :triangle(a, b, c) => {
      lips_follow_edge(a, b, spot)
      lips_follow_edge(b, c, spot)
      lips_follow_edge(c, a, spot)
    }
    :rectangle(a, b, c, d) => {
      lips_follow_edge(a, b, spot)
      lips_follow_edge(b, c, spot)
      lips_follow_edge(c, d, spot)
      lips_follow_edge(d, a, spot)
    }
  }
}

// A spot is on the inner side of an edge just when it's on the open side of the lips at its ends.
proof fn lips_follow_edge(a: Disc, b: Disc, spot: Spot) {
  spec is_inner = floor_rule.side_of(a.at, b.at, spot) >= 0
  claim if floor_rule.points_at(a.at, a.first_lip, b.at) {
    is_inner == (a.first_lip.dx * (spot.y - a.at.y) >= a.first_lip.dy * (spot.x - a.at.x))
  }

  claim if floor_rule.points_at(b.at, b.second_lip(), a.at) {
    is_inner == (b.second_lip().dx * (spot.y - b.at.y) <= b.second_lip().dy * (spot.x - b.at.x))
  }
}
