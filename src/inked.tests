// Reads block characters back as the ink that a terminal would show, for tests of the figures.
import ./grid { Spot }

// A cell is 4 points wide and 8 tall, so that a point is square.
pub type Point = (Int, Int)

fn covers(glyph: Char, x: Int, y: Int) -> Bool {
  if glyph is '▁'..='█' { return 8 - y <= Int(glyph) - Int('▀') }  // These are the lower eighths.
  quarter = match (y < 4, x < 2) {
    (true, true) => "▀▌▘▛▜▙"
    (true, false) => "▀▐▝▛▜▟"
    (false, true) => "▌▖▛▙▟"
    (false, false) => "▐▗▜▙▟"
  }

  if not " ▀▌▐▘▝▖▗▛▜▙▟".char_list().has(glyph) { panic("{glyph} isn't a known block") }
  quarter.char_list().has(glyph)
}

// Returns the inked points of one tile, in a picture whose first tile begins at the cell `corner`.
pub fn points(picture: Str, corner: (Int, Int), tile: Spot, scale: Int) -> Set<Point> {
  var found = Set<Point>()
  for row in scale * tile.y..scale * (tile.y + 1) {
    glyphs = picture.lines()[corner.1 + row].char_list()
    for column in 2 * scale * tile.x..2 * scale * (tile.x + 1) {
      for point in 0..32 {
        (x, y) = (point % 4, point / 4)
        if covers(glyphs[corner.0 + column], x, y) { found.add((4 * column + x, 8 * row + y)) }
      }
    }
  }

  found
}

// Even meeting at a corner counts.
pub fn touches(a: Set<Point>, b: Set<Point>) -> Bool {
  a.any(((x, y)) => [-1, 0, 1].any(dx => [-1, 0, 1].any(dy => b.has((x + dx, y + dy)))))
}
