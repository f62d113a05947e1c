// How far the player has got in one gallery, and the record from which that can be restored.
import ./board { Board }
import ./floors { Disc }
import ./grid { Spot }
import ./save_rule
import ./visit { Action, Change, Visit }
import ./visit_rule

pub type Progress {
  pub readonly visit: Visit,
  // The fewest moves in which the player has reached the door.
  pub readonly best: Size? = none,
  // Those moves. Undo may take them out of the visit, and a saved best has to be shown to be real.
  pub readonly best_route: List<Change> = [],
}
  // Legal moves from the start give every position and the best, whether played or restored.
  claim save_rule.was_played(visit_rule.start_of(@visit), @visit)
  claim if @best is some(best) {
    save_rule.crosses(visit_rule.start_of(@visit), @best_route, best)
  }

  // A crossing has always been counted.
  claim not beats(@visit, @best) or (@best is none and @visit.history.is_empty())

// A record holds moves and not positions, so that it can't describe one that's out of reach.
// `player` and `discs` are where the moves began, since from elsewhere they'd lead somewhere else.
pub data Record {
  player: Spot,
  discs: List<Disc>,
  history: List<Change>,
  best: Size?,
  best_route: List<Change>,
}

// Returns whether undo goes back through all of the other's history, and the best is as good.
pub fn Record.includes(self, other: Record) -> Bool {
  @history.starts_with(other.history) and is_as_good(@best, other.best)
}

// Returns this record, with the other's best if that's better.
pub fn Record.with_best_of(self, other: Record) -> Record {
  if is_as_good(@best, other.best) { return self }
  Record { ..self, best: other.best, best_route: other.best_route }
}

pub fn is_as_good(best: Size?, other: Size?) -> Bool {
  moves = other else return true
  best is some(fewest) and fewest <= moves
}

pub fn Progress.new(take start: Board) -> Progress { Progress { visit: Visit.new(start) } }

// Changes the visit, and records it if the player is then at the door.
pub fn Progress.act(edit self, action: Action) {
  claim terminates
  claim if visit_rule.is_ignored(action, old @visit) {
    @visit == old @visit
  } else {
    visit_rule.carries_out(action, old @visit, @visit)
  }

  match action {
    :step(_) | :turn(_) if @visit.board.is_solved() => {}
    :step(side) => @visit.step(side)
    :turn(spin) => @visit.turn(spin)
    :hold_or_let_go => @visit.hold_or_let_go()
    :choose_next_disc => @visit.choose_next_disc()
    :undo => @visit.undo()
    :restart => @visit.restart()
  }

  if beats(@visit, @best) {
    proof save_rule.earlier_tries_are_not_needed(visit_rule.start_of(@visit), @visit.history)
    @best = @visit.move_count
    @best_route = copy @visit.history.last_items(@visit.move_count)
  }
}

fn beats(played: Visit, best: Size?) -> Bool {
  played.board.is_solved() and not (best is some(moves) and moves <= played.move_count)
}

// Returns none if there's nothing to keep.
pub fn Progress.record(self) -> Record? {
  if @best is none and @visit.history.is_empty() { return none }
  start = @visit.start()
  Record {
    player: start.player,
    discs: start.discs,
    history: @visit.history,
    best: @best,
    best_route: @best_route,
  }
}

// Returns none unless legal moves from this start give all that the record holds.
pub fn Progress.restore(start: Board, record: Record) -> Progress? {
  claim if result is some(restored) {
    visit_rule.start_of(restored.visit) == start and save_rule.is_at_rest(restored.visit)
  }

  claim every earlier: Progress {
    if visit_rule.start_of(earlier.visit) == start and earlier.record() == record {
      result is some(restored)
        and save_rule.is_unchanged(earlier, restored)
        and restored.record() == record
    }
  }

  if record.player != start.player or record.discs != start.discs { return none }
  if record.best is some(best) {
    crossing = try Visit.resume(start, record.best_route)
    if not crossing.board.is_solved() or crossing.move_count != best { return none }
  }

  resumed = try Visit.resume(start, record.history)
  if beats(resumed, record.best) { return none }  // The door has been moved under the player.
  Progress { visit: resumed, best: record.best, best_route: record.best_route }
}
