// What the controls have to do. visit.stet is proved to follow this, so keep the two apart.
import ./board { Board, Move }
import ./grid { Side }
import ./move_rule
import ./visit { Action, Change, Visit }

// Says what each action has to do to a visit.
pub spec fn carries_out(action: Action, before: Visit, after: Visit) -> Bool {
  match (action, before.hand) {
    (:step(side), _) => tries(before, step_toward(side, before), after)
    (:turn(spin), some(side)) => tries(before, :turn(side, spin), after)
    (:hold_or_let_go, some(_)) => changes_hold(before, after)
    (:choose_next_disc, some(side)) => switches_from(side, before, after)
    (:turn(_) | :hold_or_let_go | :choose_next_disc, none) => finds_no_disc(before, after)
    (:undo, _) => undoes(before, after)
    (:restart, _) => restarts(before, after)
  }
}

// The gallery ends at the door, so no history goes on from there.
pub spec fn is_ignored(action: Action, before: Visit) -> Bool {
  before.board.player == before.board.ground.door and action is :step(_) | :turn(_)
}

// Backing away from a disc that's held hauls it.
spec fn step_toward(side: Side, before: Visit) -> Move {
  if before.is_holding and before.hand == side.opposite { :haul(side) } else { :walk(side) }
}

// Every Board is safe, so this says that nothing is in the way and nothing would fall.
spec fn is_allowed(move: Move, from: Board) -> Bool {
  any safe: Board {
    safe.ground == from.ground and move_rule.leads_to(from, move, safe.discs, safe.player)
  }
}

// The move is made if it's allowed, however the visit has gone so far, and is otherwise refused
// for a reason that's true.
pub spec fn tries(before: Visit, move: Move, after: Visit) -> Bool {
  if is_allowed(move, before.board) { return makes(before, move, after) }
  after.refusal is some(reason)
    and move_rule.explains(reason, before.board, move)
    and changes_nothing(before, after)
}

spec fn makes(before: Visit, move: Move, after: Visit) -> Bool {
  after.refusal is none
    and after.board.ground == before.board.ground
    and move_rule.leads_to(before.board, move, after.board.discs, after.board.player)
    and after.move_count == before.move_count + 1
    and remembers(before, :move(move), after)
    and reaches_from(side_acted_on(move), after)
    and after.is_holding == keeps_hold(before, move)
}

spec fn side_acted_on(move: Move) -> Side {
  match move {
    :walk(side) | :turn(side, _) => side
    :haul(side) => quarters_from(side, 2)
  }
}

// Pushing or turning a held disc keeps hold of it, and stepping aside lets go.
spec fn keeps_hold(before: Visit, move: Move) -> Bool {
  match move {
    :haul(_) => true
    :walk(side) | :turn(side, _) => before.is_holding and before.hand == side
  }
}

// There's no disc at hand to act on, and the player is told so.
spec fn finds_no_disc(before: Visit, after: Visit) -> Bool {
  after.refusal == :no_disc and changes_nothing(before, after)
}

spec fn changes_nothing(before: Visit, after: Visit) -> Bool {
  keeps_position(before, after)
    and after.hand == before.hand
    and after.is_holding == before.is_holding
}

spec fn keeps_position(before: Visit, after: Visit) -> Bool {
  after.board == before.board
    and after.move_count == before.move_count
    and after.past == before.past
    and after.history == before.history
}

spec fn changes_hold(before: Visit, after: Visit) -> Bool {
  keeps_position(before, after)
    and after.hand == before.hand
    and after.is_holding != before.is_holding
    and after.refusal is none
}

// The next disc clockwise comes to hand, and isn't held.
spec fn switches_from(side: Side, before: Visit, after: Visit) -> Bool {
  keeps_position(before, after) and settles(quarters_from(side, 1), after)
}

// The position before the last move or restart comes back, if there's been one.
pub spec fn undoes(before: Visit, after: Visit) -> Bool {
  settles(before.hand else :north, after)
    and if before.past.is_empty() {
      keeps_position(before, after)
    } else {
      before.past == after.past + [(Frozen.of(after.board), after.move_count)]
        and after.history == before.history[..before.history.size - 1]
    }
}

// The position is remembered as it is for a move, unless nothing has been played.
pub spec fn restarts(before: Visit, after: Visit) -> Bool {
  settles(before.hand else :north, after)
    and after.board == start_of(before)
    and after.move_count == 0
    and if before.move_count == 0 {
      keeps_position(before, after)
    } else {
      remembers(before, :restart, after)
    }
}

pub spec fn start_of(visit: Visit) -> Board {
  if visit.past.first() is some((first, _)) { first.value } else { visit.board }
}

spec fn remembers(before: Visit, change: Change, after: Visit) -> Bool {
  after.past == before.past + [(Frozen.of(before.board), before.move_count)]
    and after.history == before.history + [change]
}

// Whatever was remembered, one undo brings back the board, the count and the history.
pub proof fn undo_takes_back_a_move_or_a_restart(
  before: Visit,
  change: Change,
  changed: Visit,
  undone: Visit,
) {
  require remembers(before, change, changed), undoes(changed, undone)
  claim keeps_position(before, undone)
}

spec fn settles(first: Side, after: Visit) -> Bool {
  reaches_from(first, after) and not after.is_holding and after.refusal is none
}

// Going clockwise from `first`, no disc comes before the one at hand.
pub spec fn reaches_from(first: Side, after: Visit) -> Bool {
  every side: Side {
    if has_disc(after.board, side) {
      after.hand is some(hand) and quarters_between(first, hand) <= quarters_between(first, side)
    }
  }
}

pub spec fn has_disc(position: Board, side: Side) -> Bool {
  any disc in position.discs { move_rule.is_step(position.player, side, disc.at) }
}

spec fn quarters_between(from: Side, to: Side) -> Int { (Int(to) - Int(from)).floor_mod(4) }

spec fn quarters_from(side: Side, quarters: Int) -> Side {
  Side.all[(Int(side) + quarters).floor_mod(4)]
}
