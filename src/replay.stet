// A gallery's solution, played back by the same rules as the player's own moves.
import ./board { Move }
import ./galleries { Gallery }
import ./visit { Visit }

pub type Replay { pub readonly visit: Visit, moves: List<Move>, pub is_paused: Bool = false }

pub fn Replay.new(gallery: Gallery) -> Replay {
  Replay { visit: Visit.new(gallery.start), moves: gallery.solution }
}

pub fn Replay.is_over(self) -> Bool { @visit.move_count == @moves.size }

pub fn Replay.forward(edit self) {
  if not @is_over() { @visit.play(@moves[@visit.move_count]) }
}

pub fn Replay.back(edit self) { @visit.undo() }
