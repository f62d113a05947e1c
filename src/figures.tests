import ./floors { Notch }
import ./grid { Heading, Spot }

fn drawing(figure: Figure, scale: Scale) -> List<Text> {
  List.filled_by(scale, row => {
    var line = ""
    for column in 0..2 * scale { line.push_char(figure.glyph(column, row, scale)) }
    line
  })
}

fn disc(notch: Notch, first_lip: Heading) -> Figure {
  :disc(Disc { at: Spot { x: 0, y: 0 }, notch, first_lip })
}

expect drawing(disc(:wide, :north), 3) == ["▗▟█   ", "███▄▄▄", "▝▜██▛▘"]
expect drawing(disc(:narrow, :east), 3) == ["▗▟██▙▖", "███▛▀▀", "▝▜██▌ "]

test "at every scale, no two notches or other figures look alike" {
  scale = each(2..=8)
  var figures: List<Figure> = [:pillar, :player, :door]
  for notch in Notch.all {
    for first_lip in Heading.all { figures.push(disc(notch, first_lip)) }
  }

  expect Set.of(figures.map(figure => drawing(figure, scale))).size == figures.size
}

// Returns the way from the middle of a tile to where ink is missing, which is away from its bulk.
fn way_to_gap(figure: Figure, scale: Scale) -> (Int, Int) {
  var east = 0, south = 0
  for row, line in drawing(figure, scale) {
    for column, glyph in line.char_list() {
      block = blocks.first_where(block => block.glyph == glyph) else panic("it's drawn in blocks")
      for sample in 0..32 {
        if ((block.ink >> (31 - sample)) & 1) == 1 {
          east -= 2 * (4 * column + sample % 4) + 1 - 8 * scale
          south -= 2 * (8 * row + sample / 4) + 1 - 8 * scale
        }
      }
    }
  }

  (east, south)
}

test "at every scale, a disc's gap is drawn between its lips" {
  drawn = Disc { at: Spot { x: 0, y: 0 }, notch: each(Notch.all), first_lip: each(Heading.all) }
  (east, south) = way_to_gap(:disc(drawn), each(2..=8))
  (first, second) = (drawn.first_lip, drawn.second_lip())
  expect first.dx * south > first.dy * east and second.dx * south < second.dy * east
}
