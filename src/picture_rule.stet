// What the picture has to tell the player, in terms of the rules for floors and moves. picture.stet
// is proved to follow it, so keep the two apart.
import ./board { Board }
import ./floor_rule
import ./floors { Disc, Floor }
import ./grid { Spot }
import ./move_rule
import ./visit { Visit }

pub spec fn stands(floor: Floor, position: Board) -> Bool {
  floor_rule.is_floor(floor, position.discs, position.ground.pillars)
}

pub spec fn bears(spot: Spot, position: Board) -> Bool {
  move_rule.has_footing(spot, position.ground, position.discs)
}

// Says whether this is the cell in which a tile's mark goes.
pub spec fn is_middle(column: Int, row: Int, spot: Spot, scale: Int) -> Bool {
  column == 2 * scale * spot.x + scale and row == scale * spot.y + scale / 2
}

pub spec fn is_bare(spot: Spot, position: Board) -> Bool {
  spot != position.player
    and spot != position.ground.door
    and not position.ground.pillars.has(spot)
    and every disc in position.discs { disc.at != spot }
}

// A bare tile has a dot just when it bears weight, unless a cross or an aiming mark is there.
pub spec fn is_marked_by(glyph: Char, spot: Spot, shown: Visit) -> Bool {
  if is_at_risk(spot, shown) { return glyph == '×' }
  if is_aimed_at(spot, shown) { return glyph == '•' }
  if bears(spot, shown.board) { glyph == '·' } else { glyph is ' ' | '~' }
}

spec fn is_at_risk(spot: Spot, shown: Visit) -> Bool {
  shown.refusal == :player_would_fall(spot) or shown.refusal == :disc_would_fall(spot)
}

spec fn is_at_hand(disc: Disc, shown: Visit) -> Bool {
  shown.hand is some(side) and move_rule.is_step(shown.board.player, side, disc.at)
}

pub spec fn is_aimed_at(spot: Spot, shown: Visit) -> Bool {
  any disc in shown.board.discs { is_at_hand(disc, shown) and aims_at(disc, spot, shown.board) }
}

// The disc isn't a corner yet, and one of its lips has a clear line to the tile.
spec fn aims_at(disc: Disc, spot: Spot, position: Board) -> Bool {
  (discs, pillars) = (position.discs, position.ground.pillars)
  not (any floor: Floor { stands(floor, position) and floor.first_corner() == disc })
    and (floor_rule.sees(disc.at, disc.first_lip, spot, discs, pillars)
      or floor_rule.sees(disc.at, disc.second_lip(), spot, discs, pillars))
}
