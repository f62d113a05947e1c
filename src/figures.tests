import ./floors { Notch }
import ./grid { Heading, Spot }

fn drawing(figure: Figure, scale: Scale) -> List<Text> {
  List.filled_by(scale, row => {
    var line = ""
    for column in 0..2 * scale { line.push_char(figure.glyph(column, row, scale)) }
    line
  })
}

fn disc(notch: Notch, first_lip: Heading) -> Figure {
  :disc(Disc { at: Spot { x: 0, y: 0 }, notch, first_lip })
}

expect drawing(disc(:wide, :north), 3) == ["▗▟█   ", "███▄▄▄", "▝▜██▛▘"]
expect drawing(disc(:narrow, :east), 3) == ["▗▟██▙▖", "███▛▀▀", "▝▜██▌ "]

test "at every scale, no two notches or other figures look alike" {
  scale = each(2..=8)
  var figures: List<Figure> = [:pillar, :player, :door]
  for notch in Notch.all {
    for first_lip in Heading.all { figures.push(disc(notch, first_lip)) }
  }

  expect Set.of(figures.map(figure => drawing(figure, scale))).size == figures.size
}
