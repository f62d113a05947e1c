import math { pi }
import ./floors { Notch }
import ./grid { Heading, Spot }
import ./inked { Point }

fn drawing(figure: Figure, scale: Scale) -> List<Text> {
  List.filled_by(scale, row => {
    var line = ""
    for column in 0..2 * scale { line.push_char(figure.glyph(column, row, scale)) }
    line
  })
}

fn disc(notch: Notch, first_lip: Heading) -> Figure {
  :disc(Disc { at: Spot { x: 0, y: 0 }, notch, first_lip })
}

expect drawing(disc(:wide, :north), 3) == [" ▄▆   ", "▐██▄▄▖", "▝▜██▛▘"]
expect drawing(disc(:narrow, :east), 3) == [" ▄▆▆▄ ", "▐██▛▀▘", "▝▜██▌ "]

test "at every scale, no two notches or other figures look alike" {
  scale = each(2..=8)
  var figures: List<Figure> = [:pillar, :player, :door]
  for notch in Notch.all {
    for first_lip in Heading.all { figures.push(disc(notch, first_lip)) }
  }

  expect Set.of(figures.map(figure => drawing(figure, scale))).size == figures.size
}

fn ink_of(figure: Figure, scale: Scale) -> Set<Point> {
  inked.points(drawing(figure, scale).join("\n"), (0, 0), Spot { x: 0, y: 0 }, scale)
}

// Returns the points that any of the sixteen discs inks.
fn ink_of_any_disc(scale: Scale) -> Set<Point> {
  var points = Set<Point>()
  for notch in Notch.all {
    for first_lip in Heading.all { points.add_all(ink_of(disc(notch, first_lip), scale)) }
  }

  points
}

// Returns the way from the middle of a tile to where a disc's ink is missing.
fn way_to_gap(figure: Figure, scale: Scale) -> (Int, Int) {
  var east = 0, south = 0
  for (x, y) in ink_of_any_disc(scale).difference(ink_of(figure, scale)) {
    east += 2 * x + 1 - 8 * scale
    south += 2 * y + 1 - 8 * scale
  }

  (east, south)
}

test "at every scale, a disc's gap is drawn between its lips" {
  drawn = Disc { at: Spot { x: 0, y: 0 }, notch: each(Notch.all), first_lip: each(Heading.all) }
  (east, south) = way_to_gap(:disc(drawn), each(2..=8))
  (first, second) = (drawn.first_lip, drawn.second_lip())
  expect first.dx * south > first.dy * east and second.dx * south < second.dy * east
}

// A window of 80 by 24 has a scale of 3.
test "from a scale of 3 up, no disc touches any other on any side or corner" {
  scale = each(3..=8)
  points = ink_of_any_disc(scale)
  for way in Heading.all {
    neighbor = points.map(((x, y)) => (x + 8 * scale * way.dx, y + 8 * scale * way.dy))
    expect not inked.touches(points, Set.of(neighbor))
  }
}

test "from a scale of 3 up, a disc is round and nearly fills its tile" {
  scale = each(3..=8)
  points = ink_of_any_disc(scale)
  area = F64(points.size)
  radius = (area / pi).sqrt()
  expect radius > 0.85 * F64(4 * scale)

  // Blocks are coarse, so the rim may stray by up to a quarter of a row.
  middle_x = F64(points.keys().sum(point => point.0)) / area
  middle_y = F64(points.keys().sum(point => point.1)) / area
  for y in 0..8 * scale {
    for x in 0..8 * scale {
      beyond = ((F64(x) - middle_x).powi(2) + (F64(y) - middle_y).powi(2)).sqrt() - radius
      expect if points.has((x, y)) { beyond < 2.0 } else { beyond > -2.0 }
    }
  }
}

test "from a scale of 3 up, a wide notch is larger than any narrow one, and far larger if they overlap" {
  scale = each(3..=8)
  whole = ink_of_any_disc(scale).size
  narrow = Heading.all.map(lip => whole - ink_of(disc(:narrow, lip), scale).size)
  wide = Heading.all.map(lip => whole - ink_of(disc(:wide, lip), scale).size)
  expect narrow.all(small => small > 0 and wide.all(large => large > small))
  for lip, large in wide {
    expect 2 * large >= 3 * max(narrow[lip], narrow[(lip + 1) % 8])
  }
}
