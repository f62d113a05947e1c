import ./galleries
import ./notation

fn painted(gallery: Size, moves: Str, scale: Scale = 3) -> Frame {
  var frame = Frame.new((26 * scale, 7 * scale)), shown = Visit.new(galleries.all[gallery].start)
  for move in notation.parse_moves(moves) { shown.play(move) }
  paint(edit frame, shown, scale)
  frame
}

// Returns the mark in the middle of a tile, at the usual scale.
fn mark(frame: Frame, x: Int, y: Int) -> Char {
  frame.text().lines()[3 * y + 1].char_list()[6 * x + 3]
}

test "a floor hides the waves, and its tiles get the same dot as land" {
  expect mark(painted(0, ""), 4, 4) is '~' | ' ' and mark(painted(0, ""), 2, 4) == '·'
  expect mark(painted(0, "s e e+ e+"), 4, 4) == '·'
  expect painted(0, "s e e+ e+").text().count("~") < painted(0, "").text().count("~")
}

test "the disc at hand shows where it points, until it's a corner" {
  expect mark(painted(0, "s e e+"), 4, 4) == '•' and mark(painted(0, "s e e+"), 2, 4) == '•'
  expect not painted(0, "s e e+ e+").text().contains("•")
}

test "a refusal marks the tile where something would sink" {
  expect mark(painted(0, "w"), 0, 4) == '×'
}

expect scale_for(80, 21) == 3 and scale_for(52, 14) == 2 and scale_for(999, 999) == 8
expect scale_for(51, 14) is none and scale_for(52, 13) is none

// Returns the codes that select this color on a terminal that has only 16.
fn basic_codes(color: Color) -> Text {
  tui.format_runs([tui.Run { text: "x", style: Style { color } }], :ansi16)
}

test "even with 16 colors, the waves, marks and figures stand out from what's behind them" {
  expect basic_codes(wave) != basic_codes(water)

  ink = each(gold, chalk, mist, coral, mint, amber, stone, sky)
  expect basic_codes(ink) != basic_codes(background(each(true, false), each(true, false)))
}
