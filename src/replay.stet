// A gallery's solution, played back by the same rules as the player's own moves.
import ./board { Move }
import ./galleries { Gallery }
import ./visit { Visit }
import ./visit_rule

pub type Replay { pub readonly visit: Visit, moves: List<Move>, pub is_paused: Bool = false }
  // A replay is never restarted, so its count is its place in the solution.
  claim @visit.move_count == @visit.past.size <= @moves.size
  claim every index, (_, count) in @visit.past { count == index }

pub fn Replay.new(gallery: Gallery) -> Replay {
  claim result.visit == Visit.new(gallery.start) and result.moves == gallery.solution

  Replay { visit: Visit.new(gallery.start), moves: gallery.solution }
}

pub fn Replay.is_over(self) -> Bool { @visit.move_count == @moves.size }

pub fn Replay.forward(edit self) {
  claim @moves == old @moves
  claim match @moves.get(old @visit.move_count) {
    some(move) => visit_rule.tries(old @visit, move, @visit)
    none => @visit == old @visit
  }

  if not @is_over() { @visit.play(@moves[@visit.move_count]) }
}

pub fn Replay.back(edit self) {
  claim @moves == old @moves and visit_rule.undoes(old @visit, @visit)

  @visit.undo()
}
