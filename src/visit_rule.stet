// What the controls have to do. visit.stet is proved to follow this, so keep the two apart.
import ./board { Board, Move }
import ./move_rule
import ./visit { Visit }

// Every Board is safe, so this says that nothing is in the way and nothing would fall.
spec fn is_allowed(move: Move, from: Board) -> Bool {
  any safe: Board {
    safe.ground == from.ground and move_rule.leads_to(from, move, safe.discs, safe.player)
  }
}

// The move is made if it's allowed, however the visit has gone so far, and is otherwise refused.
pub spec fn tries(before: Visit, move: Move, after: Visit) -> Bool {
  if is_allowed(move, before.board) { makes(before, move, after) } else { refuses(before, after) }
}

spec fn makes(before: Visit, move: Move, after: Visit) -> Bool {
  after.refusal is none
    and after.board.ground == before.board.ground
    and move_rule.leads_to(before.board, move, after.board.discs, after.board.player)
    and after.move_count == before.move_count + 1
    and after.past == before.past + [(before.board, before.move_count)]
}

// A reason is given, and nothing else changes.
pub spec fn refuses(before: Visit, after: Visit) -> Bool {
  after.refusal is not none
    and keeps_position(before, after)
    and after.hand == before.hand
    and after.is_holding == before.is_holding
}

pub spec fn keeps_position(before: Visit, after: Visit) -> Bool {
  after.board == before.board
    and after.move_count == before.move_count
    and after.past == before.past
}
