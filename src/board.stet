// One position in a gallery, and the moves that lead from it.
import ./floors { Disc }
import ./grid { Eighths, Side, Spot }
import ./move_rule

// The part of a gallery that never moves. A tile that isn't land or a pillar is water.
pub data Ground { land: List<Spot>, pillars: List<Spot>, door: Spot }

pub table Spin     | eighths: Eighths {
  clockwise        | 1
  counterclockwise | -1
}

pub type Move =
  | walk(Side)        // pushes a disc that's in the way
  | haul(Side)        // steps that way, and pulls the disc on the opposite side along
  | turn(Side, Spin)  // turns the disc on that side

// Returns the side of the player on which a move acts on a disc, if there's one there.
pub fn Move.disc_side(self) -> Side {
  match self {
    :walk(side) | :turn(side, _) => side
    :haul(side) => side.opposite
  }
}

pub type Refusal = blocked | at_edge | no_disc | player_would_fall(Spot) | disc_would_fall(Spot)

pub type Board {
  pub readonly ground: Ground,
  pub readonly discs: List<Disc>,
  pub readonly player: Spot,
}
  // Nothing is stacked, and nothing is over open water.
  claim move_rule.is_safe(@ground, @discs, @player)

pub fn Board.new(take ground: Ground, take discs: List<Disc>, player: Spot) -> Board {
  claim succeeds == move_rule.is_safe(old ground, old discs, player)
  claim if succeeds {
    result.ground == old ground and result.discs == old discs and result.player == player
  }

  claim if fails reason { move_rule.is_flaw(reason, old ground, old discs, player) }

  if is_crowded(ground, discs, player) { fail Refusal.blocked }
  if not bears(ground, discs, player) { fail Refusal.player_would_fall(player) }
  if discs.first_where(disc => not bears(ground, discs, disc.at)) is some(disc) {
    fail Refusal.disc_would_fall(disc.at)
  }

  Board { ground, discs, player }
}

fn is_crowded(ground: Ground, discs: [Disc], player: Spot) -> Bool {
  claim result == not move_rule.nothing_overlaps(ground, discs, player)

  ground.pillars.has(player) or discs.any(disc => {
    disc.at == player
      or ground.pillars.has(disc.at)
      or discs.count(other => other.at == disc.at) > 1
  })
}

fn bears(ground: Ground, discs: [Disc], spot: Spot) -> Bool {
  ground.land.has(spot) or floors.is_floored(spot, discs, ground.pillars)
}

pub fn Board.is_solved(self) -> Bool { @player == @ground.door }

// Returns the index of the disc that's next to the player on this side.
pub fn Board.disc_beside(self, side: Side) -> Size? {
  spot = try @player.beside(side)
  @discs.find_where(disc => disc.at == spot)
}

// Returns the position after a move, or fails with the reason that it's refused. Only the result
// counts, so a move may swap one floor for another under something.
pub fn Board.after(self, move: Move) -> Board {
  claim if succeeds {
    result.ground == @ground and move_rule.leads_to(self, move, result.discs, result.player)
  }

  // No safe move is refused.
  claim every safe: Board {
    if safe.ground == @ground and move_rule.leads_to(self, move, safe.discs, safe.player) {
      succeeds and result == safe
    }
  }

  claim if fails reason { move_rule.explains(reason, self, move) }

  var discs = @discs, player = @player
  match move {
    :walk(side) => {
      player = @player.beside(side) else fail Refusal.at_edge
      if @disc_beside(side) is some(pushed) {
        discs[pushed].at = player.beside(side) else fail Refusal.at_edge
      }
    }
    :haul(side) => {
      hauled = @disc_beside(side.opposite) else fail Refusal.no_disc
      player = @player.beside(side) else fail Refusal.at_edge
      discs[hauled].at = @player
    }
    :turn(side, spin) => {
      turned = @disc_beside(side) else fail Refusal.no_disc
      discs[turned].first_lip = discs[turned].first_lip.turned(spin.eighths)
    }
  }

  Board.new(@ground, discs, player)
}
