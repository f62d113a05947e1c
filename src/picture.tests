import colors { ColorSupport }
import ./board { Board }
import ./galleries
import ./notation

// A painted frame, read back as a player would see it.
data Seen { cells: List<List<(Char, Style)>>, scale: Scale, margin: (Int, Int) }

fn Seen.new(shown: Visit, scale: Scale, margin: (Int, Int) = (0, 0)) -> Seen {
  var frame = Frame.new((26 * scale + 2 * margin.0, 7 * scale + 2 * margin.1))
  paint(edit frame, shown, scale)
  cells =
    frame.runs().map(runs => runs.flat_map(run => run.text.char_list().map(c => (c, run.style))))
  Seen { cells, scale, margin }
}

// Shows the first gallery after these moves, at the usual scale.
fn Seen.after(moves: Str) -> Seen {
  var shown = Visit.new(galleries.all[0].start)
  for move in notation.parse_moves(moves) { shown.play(move) }
  Seen.new(shown, 3)
}

fn Seen.count(self, glyph: Char) -> Int { @cells.sum(row => row.count(cell => cell.0 == glyph)) }

fn Seen.cell(self, spot: Spot, across: Int, down: Int) -> (Char, Style) {
  @cells[@margin.1 + @scale * spot.y + down][@margin.0 + 2 * @scale * spot.x + across]
}

// Returns the mark in the middle of a tile.
fn Seen.mark(self, spot: Spot) -> Char { @cell(spot, @scale, @scale / 2).0 }

fn Seen.has_figure(self, spot: Spot, figure: Figure, color: Color) -> Bool {
  for down in 0..@scale {
    for across in 0..2 * @scale {
      (glyph, style) = @cell(spot, across, down)
      if glyph != figure.glyph(across, down, @scale) or style.color != color { return false }
    }
  }

  true
}

// Draws one character for each tile, in the north-west of the gallery.
fn Seen.marks(self, columns: Int, rows: Int) -> Text {
  lines = List.filled_by(rows, y => {
    var line = ""
    for x in 0..columns {
      glyph = @mark(Spot { x, y })
      line.push_char(if glyph is '·' | '•' | '×' { glyph } else { '_' })
    }

    line
  })

  lines.join(" ")
}

test "a floor hides the waves, and its tiles get the same dot as land" {
  (start, floored) = (Seen.after(""), Seen.after("s e e+ e+"))
  expect start.mark(Spot { x: 4, y: 4 }) is '~' | ' ' and start.mark(Spot { x: 2, y: 4 }) == '·'
  expect floored.mark(Spot { x: 4, y: 4 }) == '·'
  expect floored.count('~') < start.count('~')
}

test "the disc at hand shows where it points, until it's a corner" {
  aiming = Seen.after("s e e+")
  expect aiming.mark(Spot { x: 4, y: 4 }) == '\u{2571}' and aiming.mark(Spot { x: 2, y: 4 }) == '•'
  expect Seen.after("s e e+ e+").count(each('•', '│', '─', '\u{2571}', '\u{2572}')) == 0
}

test "a refusal marks the tile where something would sink" {
  expect Seen.after("w").mark(Spot { x: 0, y: 4 }) == '×'
}

test "a refusal's cross takes the place of a stroke" {
  var shown = Visit.new(notation.parse_map("V2 ~~\n@@ ~~\n[]"))
  expect Seen.new(shown, 3).mark(Spot { x: 1, y: 1 }) == '\u{2572}'
  shown.step(:east)
  expect Seen.new(shown, 3).mark(Spot { x: 1, y: 1 }) == '×'
}

fn can_stand_on(spot: Spot, position: Board) -> Bool {
  _ = Board.new(position.ground, position.discs, spot) catch _ { return false }
  true
}

// Checks every tile of the picture against the board.
fn expect_true_picture(shown: Visit, scale: Scale, margin: (Int, Int) = (0, 0)) {
  seen = Seen.new(shown, scale, margin)
  position = shown.board
  for y in 0..grid.rows {
    for x in 0..grid.columns {
      spot = Spot { x, y }
      if spot == position.player {
        expect seen.has_figure(spot, :player, if spot == position.ground.door { mint } else { sky })
      } else if position.discs.first_where(disc => disc.at == spot) is some(disc) {
        is_at_hand = shown.hand is some(side) and position.player.beside(side) == spot
        color = if not is_at_hand { chalk } else if shown.is_holding { amber } else { gold }
        expect seen.has_figure(spot, :disc(disc), color)
      } else if position.ground.pillars.has(spot) {
        expect seen.has_figure(spot, :pillar, stone)
      } else if spot == position.ground.door {
        expect seen.has_figure(spot, :door, mint)
      } else {
        expect (seen.mark(spot) is '·' | '•') == can_stand_on(spot, position)
      }
    }
  }
}

test "all through each solution, everything is in its place and the dots are where one can stand" {
  set_time_limit(120s)
  chosen = galleries.all[each(0..galleries.all.size)]
  var shown = Visit.new(chosen.start)
  expect_true_picture(shown, 2)
  for move in chosen.solution {
    shown.play(move)
    expect_true_picture(shown, 2)
  }
}

// The floor in the middle has a pillar on its edge.
const three_shapes = """
  l2 ~~ v5 .. L2 ## L4 .. l2 ~~ ~~ l4
  ~~ ~~ ~~ .. ~~ ~~ ~~ .. ~~ ## ~~ ~~
  v0 ~~ ~~ .. L0 ~~ L6 .. l0 ~~ ~~ l6
  ~~ ~~ ~~ @@ .. .. .. [] ~~ ~~ ~~ ~~
  """

test "every floor is dotted and a broken one isn't, at any scale and in the middle of any window" {
  shown = Visit.new(notation.parse_map(three_shapes))
  (scale, margin) = (each(2..=8), each((0, 0), (5, 2)))
  expect Seen.new(shown, scale, margin).marks(13, 4)
    == "_·_·___·_··__ ··_·___··_··_ ___·___·_··__ ____···______"
  expect_true_picture(shown, scale, margin)
}

test "a floor is lighter than what's around it and has no waves, and open water always has some" {
  scale = each(2..=8)
  seen = Seen.new(Visit.new(notation.parse_map(three_shapes)), scale)
  (floored, broken) = (Spot { x: 10, y: 1 }, Spot { x: 5, y: 1 })
  for down in 0..scale {
    expect every across in 0..2 * scale { seen.cell(floored, across, down).0 != '~' }
    expect any across in 0..2 * scale { seen.cell(broken, across, down).0 == '~' }
  }

  expect seen.cell(broken, 0, 0).1.background == water
  expect seen.cell(floored, 0, 0).1.background == background(false, true)
}

test "a refusal turns red whatever would sink" {
  var shown = Visit.new(notation.parse_map("[] L2 ~~ v5\n.. @@\n.. V0"))
  shown.turn(:clockwise)
  expect Seen.new(shown, 3).has_figure(Spot { x: 1, y: 1 }, :player, sky)
  expect Seen.new(shown, 3).has_figure(Spot { x: 3, y: 0 }, :disc(shown.board.discs[1]), coral)

  shown = Visit.new(notation.parse_map("[] L2 ~~ ~~ V5\n.. ..\n.. @@\n.. V0"))
  for move in notation.parse_moves("n e n w+") { shown.play(move) }
  expect Seen.new(shown, 3).has_figure(Spot { x: 2, y: 0 }, :player, coral)
}

expect scale_for(80, 21) == 3 and scale_for(52, 14) == 2 and scale_for(999, 999) == 8
expect scale_for(51, 14) is none and scale_for(52, 13) is none

const inks: List<Color> = [gold, amber, chalk, mist, coral, mint, stone, sky]

// Returns the codes that select this color on a terminal with this palette.
fn codes(color: Color, palette: ColorSupport) -> Text {
  tui.format_runs([tui.Run { text: "x", style: Style { color } }], palette)
}

fn are_distinct(shown: [Color], palette: ColorSupport) -> Bool {
  Set.of(shown.map(color => codes(color, palette))).size == shown.size
}

test "in every palette, the marks and figures differ from each other and from what's behind them" {
  palette = each(ColorSupport.ansi16, :ansi256, :true_color)
  expect are_distinct(inks + [wave, background(each(true, false), each(true, false))], palette)
}

// With 16 colors a floor can't be just a little lighter, so there it only hides the waves.
test "land differs from water in every palette, and a floor from both with 256 colors or more" {
  grounds = [water, background(false, true), background(true, false), background(true, true)]
  expect background(false, false) == water
  expect are_distinct(grounds, each(ColorSupport.ansi256, :true_color))
  expect are_distinct(
    [background(false, each(true, false)), background(true, each(true, false))],
    :ansi16,
  )
}

test "with 16 colors, a held disc doesn't look as if it would sink" {
  var shown = Visit.new(notation.parse_map("@@ V0 []"))
  shown.hold_or_let_go()
  (_, style) = Seen.new(shown, 3).cell(Spot { x: 1, y: 0 }, 1, 1)
  expect are_distinct([style.color, coral], :ansi16)
}
