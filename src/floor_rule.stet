// The spec's rule for floors, in plain geometry. floors.stet is proved to follow it, so keep the
// two apart: this looks at every choice of corners, where the code follows the notches.
import ./floors { Disc, Floor, Notch }
import ./grid { Heading, Spot }

// The second lip is 45° clockwise from the first in a narrow notch, and 90° in a wide one. The two
// products are the angle's sine and cosine, both times the same length.
pub spec fn opens_by(notch: Notch, first: Heading, second: Heading) -> Bool {
  sine = first.dx * second.dy - first.dy * second.dx
  cosine = first.dx * second.dx + first.dy * second.dy
  sine > 0 and match notch {
    :narrow => cosine == sine
    :wide => cosine == 0
  }
}

pub spec fn points_at(from: Spot, lip: Heading, to: Spot) -> Bool {
  (to.x - from.x) * lip.dy == (to.y - from.y) * lip.dx
    and (to.x - from.x) * lip.dx + (to.y - from.y) * lip.dy > 0
}

// This is positive to the right of the line from a to b, negative to its left and 0 on it.
pub spec fn side_of(a: Spot, b: Spot, spot: Spot) -> Int {
  (b.x - a.x) * (spot.y - a.y) - (b.y - a.y) * (spot.x - a.x)
}

pub spec fn interrupts(spot: Spot, a: Spot, b: Spot) -> Bool {
  side_of(a, b, spot) == 0
    and spot != a
    and spot != b
    and min(a.x, b.x) <= spot.x <= max(a.x, b.x)
    and min(a.y, b.y) <= spot.y <= max(a.y, b.y)
}

// Both notches point along the line between the discs. Going clockwise around a shape, an edge
// leaves by a first lip and arrives by a second.
pub spec fn face(a: Disc, b: Disc) -> Bool {
  points_at(a.at, a.first_lip, b.at) and points_at(b.at, b.second_lip(), a.at)
}

pub spec fn is_edge(a: Disc, b: Disc, discs: [Disc], pillars: [Spot]) -> Bool {
  face(a, b)
    and (every disc in discs { not interrupts(disc.at, a.at, b.at) })
    and (every pillar in pillars { not interrupts(pillar, a.at, b.at) })
}

pub spec fn sees(from: Spot, lip: Heading, to: Spot, discs: [Disc], pillars: [Spot]) -> Bool {
  points_at(from, lip, to)
    and (every disc in discs { not interrupts(disc.at, from, to) })
    and (every pillar in pillars { not interrupts(pillar, from, to) })
}

pub spec fn is_floor(floor: Floor, discs: [Disc], pillars: [Spot]) -> Bool {
  match floor {
    :triangle(a, b, c) => discs.has(a)
      and discs.has(b)
      and discs.has(c)
      and is_edge(a, b, discs, pillars)
      and is_edge(b, c, discs, pillars)
      and is_edge(c, a, discs, pillars)
    :rectangle(a, b, c, d) => discs.has(a)
      and discs.has(b)
      and discs.has(c)
      and discs.has(d)
      and is_edge(a, b, discs, pillars)
      and is_edge(b, c, discs, pillars)
      and is_edge(c, d, discs, pillars)
      and is_edge(d, a, discs, pillars)
  }
}

// The spot is on the inner side of every edge, or on the edge itself.
pub spec fn is_inside(spot: Spot, floor: Floor) -> Bool {
  match floor {
    :triangle(a, b, c) => side_of(a.at, b.at, spot) >= 0
      and side_of(b.at, c.at, spot) >= 0
      and side_of(c.at, a.at, spot) >= 0
    :rectangle(a, b, c, d) => side_of(a.at, b.at, spot) >= 0
      and side_of(b.at, c.at, spot) >= 0
      and side_of(c.at, d.at, spot) >= 0
      and side_of(d.at, a.at, spot) >= 0
  }
}

pub spec fn is_on_a_floor(spot: Spot, discs: [Disc], pillars: [Spot]) -> Bool {
  any floor: Floor { is_floor(floor, discs, pillars) and is_inside(spot, floor) }
}

pub spec fn are_apart(discs: [Disc]) -> Bool {
  every i in 0..discs.size {
    every j in 0..i { discs[i].at != discs[j].at }
  }
}

// No floor is flat or twisted: three edges make a true triangle, and four make a rectangle.
pub proof fn three_edges_make_a_triangle(a: Disc, b: Disc, c: Disc) {
  require face(a, b), face(b, c), face(c, a)
  claim side_of(a.at, b.at, c.at) > 0

  turns_right(a, b, c)
}

pub proof fn four_edges_make_a_rectangle(a: Disc, b: Disc, c: Disc, d: Disc) {
  require face(a, b), face(b, c), face(c, d), face(d, a)
  claim is_square_corner(a.at, b.at, c.at) and is_square_corner(b.at, c.at, d.at)
  claim is_square_corner(c.at, d.at, a.at) and is_square_corner(d.at, a.at, b.at)

  turns_right(a, b, c)
  turns_right(b, c, d)
  turns_right(c, d, a)
  turns_right(d, a, b)
}

spec fn is_square_corner(a: Spot, b: Spot, c: Spot) -> Bool {
  side_of(a, b, c) > 0 and (a.x - b.x) * (c.x - b.x) + (a.y - b.y) * (c.y - b.y) == 0
}

proof fn turns_right(a: Disc, b: Disc, c: Disc) {
  require face(a, b), face(b, c)
  claim b.first_lip == a.first_lip.turned(4 - b.notch.eighths)
  claim side_of(a.at, b.at, c.at) > 0
  claim if b.notch is :wide { is_square_corner(a.at, b.at, c.at) }

  spec (before, after) = (a.first_lip, b.first_lip)
  spec first = max((b.at.x - a.at.x).abs(), (b.at.y - a.at.y).abs())
  spec second = max((c.at.x - b.at.x).abs(), (c.at.y - b.at.y).abs())
  prove first > 0 and b.at.x - a.at.x == first * before.dx and b.at.y - a.at.y == first * before.dy
  prove second > 0 and c.at.x - b.at.x == second * after.dx and c.at.y - b.at.y == second * after.dy
  prove before.dx * after.dy - before.dy * after.dx > 0

  // The turn is the product of the two lengths and the turn between their headings.
  prove side_of(a.at, b.at, c.at) == first * second * (before.dx * after.dy - before.dy * after.dx)
}
