// What the picture has to tell the player, in terms of the rules for floors and moves. picture.stet
// is proved to follow it, so keep the two apart.
import extra/tui { Color, Style }
import ./board { Board }
import ./floor_rule
import ./floors { Disc, Floor }
import ./grid { Spot }
import ./move_rule
import ./picture
import ./visit { Visit }

pub spec fn stands(floor: Floor, position: Board) -> Bool {
  floor_rule.is_floor(floor, position.discs, position.ground.pillars)
}

pub spec fn bears(spot: Spot, position: Board) -> Bool {
  move_rule.has_footing(spot, position.ground, position.discs)
}

pub spec fn is_in_tile(column: Int, row: Int, spot: Spot, scale: Int) -> Bool {
  0 <= column - 2 * scale * spot.x < 2 * scale and 0 <= row - scale * spot.y < scale
}

// Says whether this is the cell in which a tile's mark goes.
pub spec fn is_middle(column: Int, row: Int, spot: Spot, scale: Int) -> Bool {
  column == 2 * scale * spot.x + scale and row == scale * spot.y + scale / 2
}

pub spec fn is_bare(spot: Spot, position: Board) -> Bool {
  spot != position.player
    and spot != position.ground.door
    and not position.ground.pillars.has(spot)
    and every disc in position.discs { disc.at != spot }
}

// A bare tile has a dot just when it bears weight, unless a cross is there. Where the disc at hand
// points, the dot is gold, and open water gets a gold stroke.
pub spec fn is_marked_by(cell: (Char, Style), spot: Spot, shown: Visit) -> Bool {
  (glyph, style) = cell
  if is_at_risk(spot, shown) { return glyph == '×' }
  if not is_aimed_at(spot, shown) {
    return if bears(spot, shown.board) { glyph == '·' } else { glyph is ' ' | '~' }
  }

  style.color == picture.gold
    and if bears(spot, shown.board) { glyph == '•' } else { is_stroke_toward(glyph, spot, shown) }
}

// The stroke lies along the line from the disc at hand to the tile.
pub spec fn is_stroke_toward(glyph: Char, spot: Spot, shown: Visit) -> Bool {
  every disc in shown.board.discs {
    if is_at_hand(disc, shown) { glyph == stroke_between(disc.at, spot) }
  }
}

// The last two are the diagonals that look like \ and /.
spec fn stroke_between(from: Spot, to: Spot) -> Char {
  if from.x == to.x { return '│' }
  if from.y == to.y { return '─' }
  if (from.x < to.x) == (from.y < to.y) { '\u{2572}' } else { '\u{2571}' }
}

spec fn is_at_risk(spot: Spot, shown: Visit) -> Bool {
  shown.refusal == :player_would_fall(spot) or shown.refusal == :disc_would_fall(spot)
}

spec fn is_at_hand(disc: Disc, shown: Visit) -> Bool {
  shown.hand is some(side) and move_rule.is_step(shown.board.player, side, disc.at)
}

pub spec fn is_aimed_at(spot: Spot, shown: Visit) -> Bool {
  any disc in shown.board.discs { is_at_hand(disc, shown) and aims_at(disc, spot, shown.board) }
}

// The disc isn't a corner yet, and one of its lips has a clear line to the tile.
spec fn aims_at(disc: Disc, spot: Spot, position: Board) -> Bool {
  (discs, pillars) = (position.discs, position.ground.pillars)
  not (any floor: Floor { stands(floor, position) and floor.first_corner() == disc })
    and (floor_rule.sees(disc.at, disc.first_lip, spot, discs, pillars)
      or floor_rule.sees(disc.at, disc.second_lip(), spot, discs, pillars))
}

pub spec fn color_of(disc: Disc, shown: Visit) -> Color {
  if is_at_risk(disc.at, shown) { return picture.coral }
  if not is_at_hand(disc, shown) { return picture.chalk }
  if shown.is_holding { picture.amber } else { picture.gold }
}

pub spec fn is_shaded_rightly(
  cell: (Char, Style),
  spot: Spot,
  column: Int,
  row: Int,
  scale: Int,
  position: Board,
) -> Bool {
  is_land = position.ground.land.has(spot)
  is_floor = is_on_a_floor(column, row, scale, position)
  cell.1.background == picture.background(is_land, is_floor)
    and if is_land or is_floor { cell.0 != '~' }
}

pub spec fn is_on_a_floor(column: Int, row: Int, scale: Int, position: Board) -> Bool {
  any floor: Floor {
    stands(floor, position) and is_inside(column, row, scale, floor)
  }
}

// The middle of the cell is on the inner side of every edge, or on the edge itself.
pub spec fn is_inside(column: Int, row: Int, scale: Int, floor: Floor) -> Bool {
  match floor {
    :triangle(a, b, c) => is_inner(a.at, b.at, column, row, scale)
      and is_inner(b.at, c.at, column, row, scale)
      and is_inner(c.at, a.at, column, row, scale)
    :rectangle(a, b, c, d) => is_inner(a.at, b.at, column, row, scale)
      and is_inner(b.at, c.at, column, row, scale)
      and is_inner(c.at, d.at, column, row, scale)
      and is_inner(d.at, a.at, column, row, scale)
  }
}

spec fn is_inner(a: Spot, b: Spot, column: Int, row: Int, scale: Int) -> Bool {
  (b.x - a.x) * south_of(a, row, scale) >= (b.y - a.y) * east_of(a, column, scale)
}

// These measure from the middle of a tile to the middle of a cell, which is 2 wide and 4 tall.
spec fn east_of(spot: Spot, column: Int, scale: Int) -> Int {
  2 * column + 1 - 4 * scale * spot.x - 2 * scale
}

spec fn south_of(spot: Spot, row: Int, scale: Int) -> Int {
  4 * row + 2 - 4 * scale * spot.y - 2 * scale
}

// A cell is on the inner side of an edge just when it's on the open side of the lips at its ends.
pub proof fn lips_follow_edge(a: Disc, b: Disc, column: Int, row: Int, scale: Int) {
  spec inner = is_inner(a.at, b.at, column, row, scale)
  claim if floor_rule.points_at(a.at, a.first_lip, b.at) {
    inner
      == (a.first_lip.dx * south_of(a.at, row, scale)
        >= a.first_lip.dy * east_of(a.at, column, scale))
  }

  claim if floor_rule.points_at(b.at, b.second_lip(), a.at) {
    inner
      == (b.second_lip().dx * south_of(b.at, row, scale)
        <= b.second_lip().dy * east_of(b.at, column, scale))
  }
}
