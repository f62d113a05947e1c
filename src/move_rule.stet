// The spec's rule for moves. board.stet is proved to follow it, so keep the two apart.
import ./board { Board, Ground, Move, Refusal }
import ./floor_rule
import ./floors { Disc }
import ./grid { Side, Spot }

pub spec fn has_footing(spot: Spot, ground: Ground, discs: [Disc]) -> Bool {
  ground.land.has(spot) or floor_rule.is_on_a_floor(spot, discs, ground.pillars)
}

pub spec fn nothing_overlaps(ground: Ground, discs: [Disc], player: Spot) -> Bool {
  floor_rule.are_apart(discs)
    and not ground.pillars.has(player)
    and every disc in discs { disc.at != player and not ground.pillars.has(disc.at) }
}

pub spec fn is_safe(ground: Ground, discs: [Disc], player: Spot) -> Bool {
  nothing_overlaps(ground, discs, player)
    and has_footing(player, ground, discs)
    and every disc in discs { has_footing(disc.at, ground, discs) }
}

pub spec fn is_step(from: Spot, side: Side, to: Spot) -> Bool {
  match side {
    :north => to.x == from.x and to.y == from.y - 1
    :east => to.x == from.x + 1 and to.y == from.y
    :south => to.x == from.x and to.y == from.y + 1
    :west => to.x == from.x - 1 and to.y == from.y
  }
}

spec fn is_at_edge(from: Spot, side: Side) -> Bool {
  every to: Spot { not is_step(from, side, to) }
}

// Says whether the move acts on this disc.
pub spec fn touches(move: Move, player: Spot, disc: Disc) -> Bool {
  match move {
    :walk(side) | :turn(side, _) => is_step(player, side, disc.at)
    :haul(side) => is_step(disc.at, side, player)
  }
}

// Says what the move does to the disc that it acts on.
pub spec fn changes(move: Move, before: Disc, after: Disc) -> Bool {
  after.notch == before.notch and match move {
    :walk(side) | :haul(side) =>
      is_step(before.at, side, after.at) and after.first_lip == before.first_lip
    :turn(_, :clockwise) =>
      after.at == before.at and Int(after.first_lip) == (Int(before.first_lip) + 1) % 8
    :turn(_, :counterclockwise) =>
      after.at == before.at and Int(before.first_lip) == (Int(after.first_lip) + 1) % 8
  }
}

// Says where a move would leave everything, whether or not that's safe.
pub spec fn leads_to(before: Board, move: Move, discs: [Disc], player: Spot) -> Bool {
  (move is :walk(_) or any disc in before.discs { touches(move, before.player, disc) })
    and match move {
      :walk(side) | :haul(side) => is_step(before.player, side, player)
      :turn(_, _) => player == before.player
    }
    and discs.size == before.discs.size
    and every i, disc in before.discs {
      if touches(move, before.player, disc) {
        changes(move, disc, discs[i])
      } else {
        discs[i] == disc
      }
    }
}

// Says whether this is really wrong with an arrangement.
pub spec fn is_flaw(reason: Refusal, ground: Ground, discs: [Disc], player: Spot) -> Bool {
  match reason {
    :blocked => not nothing_overlaps(ground, discs, player)
    :player_would_fall(spot) => spot == player and not has_footing(spot, ground, discs)
    :disc_would_fall(spot) =>
      (any disc in discs { disc.at == spot }) and not has_footing(spot, ground, discs)
    :at_edge | :no_disc => false
  }
}

// Says whether the reason that's given for refusing a move is true.
pub spec fn explains(reason: Refusal, before: Board, move: Move) -> Bool {
  match reason {
    :no_disc => move is not :walk(_)
      and every disc in before.discs { not touches(move, before.player, disc) }
    :at_edge => match move {
      :walk(side) => is_at_edge(before.player, side) or any disc in before.discs {
        touches(move, before.player, disc) and is_at_edge(disc.at, side)
      }
      :haul(side) => is_at_edge(before.player, side)
      :turn(_, _) => false
    }
    :blocked | :player_would_fall(_) | :disc_would_fall(_) => any discs: List<Disc> {
      any player: Spot {
        leads_to(before, move, discs, player) and is_flaw(reason, before.ground, discs, player)
      }
    }
  }
}

spec fn reverse_of(move: Move, before: Board) -> Move {
  match move {
    :walk(side) if before.discs.any(disc => touches(move, before.player, disc)) =>
      :haul(side.opposite)
    :walk(side) | :haul(side) => :walk(side.opposite)
    :turn(side, :clockwise) => :turn(side, :counterclockwise)
    :turn(side, :counterclockwise) => :turn(side, :clockwise)
  }
}

// Nobody gets stuck. The earlier board was safe, so `Board.after` accepts the way back to it.
pub proof fn every_move_can_be_taken_back(before: Board, move: Move, after: Board) {
  require leads_to(before, move, after.discs, after.player)
  claim leads_to(after, reverse_of(move, before), before.discs, before.player)
}
