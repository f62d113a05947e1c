// Paints a visit: water, islands and figures. A floor gets no outline. It only hides the waves and
// looks a little lighter, as an illusory shape does.
must not panic

import extra/tui { Color, Frame, Style }
import ./figures { Figure, Scale }
import ./floor_rule
import ./floors { Floor, Offset }
import ./grid { Heading, Spot }
import ./picture_rule
import ./visit { Visit }

pub const water: Color = :rgb(10, 22, 48)
pub const gold: Color = :rgb(255, 205, 80)
pub const chalk: Color = :rgb(245, 242, 230)
pub const mist: Color = :rgb(180, 182, 186)
pub const coral: Color = :rgb(255, 120, 110)
pub const mint: Color = :rgb(120, 240, 170)
const wave: Color = :rgb(30, 115, 135)
pub const amber: Color = :rgb(200, 140, 20)  // With 16 colors, a brighter one is gold or coral.
const stone: Color = :rgb(165, 130, 150)
const sky: Color = :rgb(110, 215, 255)

// Text of this color, on the water that fills the screen.
pub fn ink(color: Color) -> Style { Style { color, background: water } }

pub table background(is_land: Bool, is_floor: Bool) -> Color {
  false | false => water
  false | true  => :rgb(28, 42, 72)
  true  | false => :rgb(62, 74, 66)
  true  | true  => :rgb(80, 92, 86)
}

// A column or a row that counts from the gallery's north-west corner, and may be outside it.
type Place = Int where -Size.largest() <= it <= 2 * Size.largest()

// What's worked out once for a whole picture.
type Scene { visit: read Visit, floors: List<Floor>, scale: Scale }
  // The floors that are drawn are the floors that bear weight.
  claim every floor: Floor {
    @floors.has(floor) == picture_rule.stands(floor, @visit.board)
  }

fn Scene.new(visit: Visit, scale: Scale) -> Scene {
  claim result.visit == visit and result.scale == scale

  discs = visit.board.discs
  standing = discs.filter_map(disc => floors.floor_from(disc, discs, visit.board.ground.pillars))
  Scene { visit, floors: standing, scale }
}

// Returns the largest scale at which a gallery fits, or none if there's too little room.
pub fn scale_for(columns: Size, rows: Size) -> Scale? {
  Scale.of(min(min(columns / (2 * grid.columns), rows / grid.rows), figures.max_scale))
}

// Fills the frame, with the gallery in the middle and open water around it.
pub fn paint(edit frame: Frame, visit: Visit, scale: Scale) {
  claim terminates

  scene = Scene.new(visit, scale)
  left = (frame.columns - 2 * scale * grid.columns) / 2
  top = (frame.rows - scale * grid.rows) / 2
  for row in 0..frame.rows {
    for column in 0..frame.columns {
      (glyph, style) = scene.cell(column - left, row - top)
      frame.put(column, row, "{glyph}", style)
    }
  }
}

fn Scene.cell(self, column: Place, row: Place) -> (Char, Style) {
  // No dot, gray or gold, lures the player into open water.
  claim if result.0 is '·' | '•' {
    any spot: Spot {
      picture_rule.is_middle(column, row, spot, @scale) and picture_rule.bears(spot, @visit.board)
    }
  }

  claim every spot: Spot {
    if picture_rule.is_middle(column, row, spot, @scale)
        and picture_rule.is_bare(spot, @visit.board) {
      picture_rule.is_marked_by(result, spot, @visit)
    }
  }

  // A floor is lighter and hides the waves, right up to its edges and no further.
  claim every spot: Spot {
    if picture_rule.is_in_tile(column, row, spot, @scale) {
      picture_rule.is_shaded_rightly(result, spot, column, row, @scale, @visit.board)
    }
  }

  // Each disc is drawn on its own tile, and only the one at hand is gold.
  claim every disc in @visit.board.discs {
    if picture_rule.is_in_tile(column, row, disc.at, @scale) {
      result.0 == Figure.disc(disc).glyph(column % (2 * @scale), row % @scale, @scale)
        and result.1.color == picture_rule.color_of(disc, @visit)
    }
  }

  open_water = (wave_glyph(column, row), Style { color: wave, background: water })
  x = grid.Column.of(column.floor_div(2 * @scale)) else return open_water
  y = grid.Row.of(row.floor_div(@scale)) else return open_water
  spot = Spot { x, y }
  (across, down) = (column % (2 * @scale), row % @scale)

  // Tiles don't overlap, so the claims above are all about this one.
  prove every other: Spot {
    picture_rule.is_in_tile(column, row, other, @scale) == (other == spot)
  }

  is_land = @visit.board.ground.land.has(spot)
  is_floor = @floors.any(floor => @is_over(floor, column, row))
  prove is_floor == picture_rule.is_on_a_floor(column, row, @scale, @visit.board)
  ground = background(is_land, is_floor)

  if @figure_at(spot) is some((figure, color)) {
    color_now = if @is_at_risk(spot) { coral } else { color }
    return (figure.glyph(across, down, @scale), Style { color: color_now, background: ground })
  }

  if across == @scale and down == @scale / 2 {
    if @is_at_risk(spot) {
      return ('×', Style { color: coral, background: ground, bold: true })
    }

    bears_weight = is_land or @is_floored(spot)
    if @lip_aimed_at(spot) is some(lip) {
      glyph = if bears_weight { '•' } else { stroke(lip) }
      return (glyph, Style { color: gold, background: ground })
    }

    if bears_weight { return ('·', Style { color: mist, background: ground }) }
  }

  if is_land or is_floor { (' ', Style { background: ground }) } else { open_water }
}

fn Scene.is_floored(self, spot: Spot) -> Bool {
  spec discs = @visit.board.discs
  spec pillars = @visit.board.ground.pillars
  claim result == floor_rule.is_on_a_floor(spot, discs, pillars)

  prove every floor: Floor {
    if floor_rule.is_floor(floor, discs, pillars) {
      floor.covers(spot) == floor_rule.is_inside(spot, floor)
    }
  } by {
    floors.covers_its_inside(floor, spot, discs, pillars)
  }

  @floors.any(floor => floor.covers(spot))
}

table stroke(heading: Heading) -> Char {
  :north or :south           => '│'
  :east or :west             => '─'
  :north_east or :south_west => '\u{2571}'  // like /
  :north_west or :south_east => '\u{2572}'  // like \
}

fn wave_glyph(column: Place, row: Place) -> Char {
  if (column + 2 * row).floor_mod(4) < 2 { '~' } else { ' ' }
}

// A slanting edge cuts through tiles, so this asks about one cell.
fn Scene.is_over(self, floor: Floor, column: Place, row: Place) -> Bool {
  require 0 <= column < 2 * @scale * grid.columns, 0 <= row < @scale * grid.rows
  claim if picture_rule.stands(floor, @visit.board) {
    result == picture_rule.is_inside(column, row, @scale, floor)
  } by {
    match floor {
      :triangle(a, b, c) => {
        picture_rule.lips_follow_edge(a, b, column, row, @scale)
        picture_rule.lips_follow_edge(b, c, column, row, @scale)
        picture_rule.lips_follow_edge(c, a, column, row, @scale)
      }
      :rectangle(a, b, c, d) => {
        picture_rule.lips_follow_edge(a, b, column, row, @scale)
        picture_rule.lips_follow_edge(b, c, column, row, @scale)
        picture_rule.lips_follow_edge(c, d, column, row, @scale)
        picture_rule.lips_follow_edge(d, a, column, row, @scale)
      }
    }
  }

  floor.all_corners(corner => {
    (dx, dy) = @offset(column, row, corner.at)
    corner.opens_toward(dx, dy)
  })
}

// Returns how far the middle of a cell is from the middle of a tile, in half columns.
fn Scene.offset(self, column: Place, row: Place, spot: Spot) -> (Offset, Offset) {
  require 0 <= column < 2 * @scale * grid.columns, 0 <= row < @scale * grid.rows

  (2 * column + 1 - (4 * spot.x + 2) * @scale, 4 * row + 2 - (4 * spot.y + 2) * @scale)
}

fn Scene.figure_at(self, spot: Spot) -> (Figure, Color)? {
  position = @visit.board
  if position.player == spot {
    return (:player, if position.is_solved() { mint } else { sky })
  }

  if position.discs.find_where(disc => disc.at == spot) is some(index) {
    return (:disc(position.discs[index]), @disc_color(index))
  }

  if position.ground.pillars.has(spot) { return (:pillar, stone) }
  if position.ground.door == spot { (:door, mint) } else { none }
}

fn Scene.disc_color(self, index: Size) -> Color {
  if @visit.disc_at_hand() != index { return chalk }
  if @visit.is_holding { amber } else { gold }
}

// Returns whether the last move was refused because something would have sunk here.
fn Scene.is_at_risk(self, spot: Spot) -> Bool {
  @visit.refusal is some(:player_would_fall(at) | :disc_would_fall(at)) and at == spot
}

// Returns the lip of the disc at hand that points at this tile. Once the disc is a corner it needs
// no aiming, and marks along its lips would outline the floor.
fn Scene.lip_aimed_at(self, spot: Spot) -> Heading? {
  claim (result is not none) == picture_rule.is_aimed_at(spot, @visit)
  claim if result is some(lip) { picture_rule.is_stroke_toward(stroke(lip), spot, @visit) }

  discs = @visit.board.discs
  pillars = @visit.board.ground.pillars
  disc = discs[@visit.disc_at_hand() else return none]
  if floors.floor_from(disc, discs, pillars) is not none { return none }
  lips = [disc.first_lip, disc.second_lip()]
  lips.first_where(lip => floors.is_in_sight(disc.at, lip, spot, discs, pillars))
}
