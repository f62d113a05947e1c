// Draws the things that stand on tiles, out of block characters, at any scale.
import ./floors { Disc }

// A tile is this many rows tall and twice as many columns wide, which looks square.
pub type Scale = Int where 2 <= it <= max_scale
pub const max_scale = 8

pub type Figure = disc(Disc) | pillar | player | door

type Stencil = [Str; 6]

const pillar_stencil: Stencil = [
  ".##########.",
  "...######...",
  "...######...",
  "...######...",
  "...######...",
  ".##########.",
]

const player_stencil: Stencil = [
  "....####....",
  "....####....",
  "..########..",
  "..#.####.#..",
  "....#..#....",
  "...##..##...",
]

const door_stencil: Stencil = [
  "....####....",
  "..###..###..",
  "..##....##..",
  "..##....##..",
  "..##....##..",
  ".###....###.",
]

// At the smallest scale a disc needs its whole tile to show its notch.
fn has_room_between_discs(scale: Scale) -> Bool { scale >= 3 }

// Where there's room, a disc leaves half a column clear on each side and a quarter of a row above.
// The gap is above because no block character leaves so thin a strip below.
fn is_in_disc(x: Int, y: Int, scale: Scale) -> Bool {
  require -8 * scale < x < 8 * scale, -8 * scale < y < 8 * scale

  radius = 8 * scale
  if not has_room_between_discs(scale) { return x * x + y * y <= radius * radius }
  (across, down) = (radius - 3, radius - 2)
  (x * down).pow(2) + ((y - 2) * across).pow(2) <= (across * down).pow(2)
}

// x and y are measured from the middle of the tile, in eighths of a column.
fn Figure.has_ink(self, x: Int, y: Int, scale: Scale) -> Bool {
  require -8 * scale < x < 8 * scale, -8 * scale < y < 8 * scale

  radius = 8 * scale
  stencil = match self {
    :disc(disc) => return is_in_disc(x, y, scale) and not disc.opens_toward(x, y)
    :pillar => pillar_stencil
    :player => player_stencil
    :door => door_stencil
  }

  line = stencil[(y + radius) * stencil.size / (2 * radius)]
  line[(x + radius) * line.size / (2 * radius)] == '#'
}

// A character's cell is sampled 4 times across and 8 times down. Each hex digit of `ink` is a row
// of samples, from the top.
data Block { glyph: Char, ink: u32 }

const blocks: List<Block> = [
  Block { glyph: ' ', ink: 0x0000_0000 },
  Block { glyph: '█', ink: 0xFFFF_FFFF },
  Block { glyph: '▀', ink: 0xFFFF_0000 },
  Block { glyph: '▄', ink: 0x0000_FFFF },
  Block { glyph: '▌', ink: 0xCCCC_CCCC },
  Block { glyph: '▐', ink: 0x3333_3333 },
  Block { glyph: '▘', ink: 0xCCCC_0000 },
  Block { glyph: '▝', ink: 0x3333_0000 },
  Block { glyph: '▖', ink: 0x0000_CCCC },
  Block { glyph: '▗', ink: 0x0000_3333 },
  Block { glyph: '▛', ink: 0xFFFF_CCCC },
  Block { glyph: '▜', ink: 0xFFFF_3333 },
  Block { glyph: '▙', ink: 0xCCCC_FFFF },
  Block { glyph: '▟', ink: 0x3333_FFFF },
]

// These leave the top of their cell clear, so they can't touch a disc in the row above.
const low_blocks: List<Block> =
  blocks.filter(block => (block.ink >> 24) == 0) + [Block { glyph: '▆', ink: 0x00FF_FFFF }]

// Returns the character that looks most like this cell of the figure's tile.
pub fn Figure.glyph(self, column: Int, row: Int, scale: Scale) -> Char {
  require 0 <= column < 2 * scale, 0 <= row < scale
  claim result is ' ' | '▀'..='▟'  // These are Unicode's block elements.

  samples = 8 * scale
  var ink: u32 = 0
  for down in row * 8..(row + 1) * 8 {
    for across in column * 4..(column + 1) * 4 {
      has_ink = @has_ink(2 * across + 1 - samples, 2 * down + 1 - samples, scale)
      ink = (ink << 1) | if has_ink { 1 } else { 0 }
    }
  }

  is_top_of_disc = self is :disc(_) and row == 0 and has_room_between_discs(scale)
  choices = if is_top_of_disc { low_blocks } else { blocks }
  closest = choices.min_by(block => (block.ink ^ ink).count_ones()) else never
  closest.glyph
}
