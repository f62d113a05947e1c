import ./grid { Column, Row }

fn narrow(x: Column, y: Row, first_lip: Heading) -> Disc {
  Disc { at: Spot { x, y }, notch: :narrow, first_lip }
}

fn wide(x: Column, y: Row, first_lip: Heading) -> Disc {
  Disc { at: Spot { x, y }, notch: :wide, first_lip }
}

// Draws the five by five tiles in the north-west, with a space after each row.
fn floored(discs: [Disc], pillars: [Spot] = []) -> Text {
  var drawing = ""
  for y in 0..5 {
    for x in 0..5 {
      drawing.add(if is_floored(Spot { x, y }, discs, pillars) { "#" } else { "." })
    }

    drawing.add(" ")
  }

  drawing
}

const nothing = "..... ..... ..... ..... ..... "
const triangle: List<Disc> = [wide(0, 0, :east), narrow(4, 0, :south_west), narrow(0, 4, :north)]

const rectangle: List<Disc> = [
  wide(0, 1, :east),
  wide(3, 1, :south),
  wide(3, 3, :west),
  wide(0, 3, :north),
]

test "a floor covers its inside, its edges and its corners" {
  expect floored(triangle) == "##### ####. ###.. ##... #.... "
  expect floored(rectangle) == "..... ####. ####. ####. ..... "
}

test "shapes can be tilted" {
  roof = [wide(2, 0, :south_east), narrow(4, 2, :west), narrow(0, 2, :north_east)]
  expect floored(roof) == "..#.. .###. ##### ..... ..... "

  tilted = [
    wide(1, 0, :south_east),
    wide(4, 3, :south_west),
    wide(3, 4, :north_west),
    wide(0, 1, :north_east),
  ]
  expect floored(tilted) == ".#... ###.. .###. ..### ...#. "
}

test "turning any corner by any amount removes the floor" {
  var discs = copy each(triangle, rectangle)
  edit corner = discs[each(0..4) % discs.size]
  corner.first_lip = corner.first_lip.turned(each(1..8))
  expect floored(discs) == nothing
}

test "a notch that's too wide doesn't point along both edges" {
  expect floored([triangle[0], triangle[1], wide(0, 4, each(Heading.all))]) == nothing
}

test "a pillar or a disc on an edge interrupts it" {
  at = each(Spot { x: 1, y: 0 }, Spot { x: 2, y: 2 }, Spot { x: 0, y: 3 })
  expect floored(triangle, [at]) == nothing
  expect floored(triangle + [wide(at.x, at.y, :south)]) == nothing
}

test "a pillar or a disc inside, outside or beyond a corner does no harm" {
  at = each(Spot { x: 1, y: 1 }, Spot { x: 3, y: 2 }, Spot { x: 5, y: 0 })
  expect floored(triangle, [at]) == floored(triangle)
  expect floored(triangle + [wide(at.x, at.y, :south)]) == floored(triangle)
}

test "two floors may cross" {
  upright = [wide(1, 0, :east), wide(2, 0, :south), wide(2, 4, :west), wide(1, 4, :north)]
  expect floored(rectangle + upright) == ".##.. ####. ####. ####. .##.. "
}

test "edges that go round twice enclose no floor" {
  knot = [
    wide(0, 0, :east),
    wide(3, 0, :south),
    wide(3, 3, :west),
    wide(1, 3, :north),
    wide(1, 1, :east),
    wide(4, 1, :south),
    wide(4, 4, :west),
    wide(0, 4, :north),
  ]
  expect knot.all(disc => next_corner(disc, knot, []) is not none)
  expect floored(knot) == nothing
}
