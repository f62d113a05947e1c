// A player's time in one gallery: what has been played, and which disc is at hand.
import ./board { Board, Move, Refusal, Spin }
import ./grid { Side }
import ./move_rule
import ./save_rule
import ./visit_rule

// What a key can ask for during play.
pub type Action = step(Side) | turn(Spin) | hold_or_let_go | choose_next_disc | undo | restart

// What one undo takes back.
pub type Change = move(Move) | restart

pub type Visit {
  pub readonly board: Board,
  pub readonly move_count: Size = 0,
  // The earlier boards, each with its move count. They're shared, since term_ui copies the whole
  // game at every key.
  pub readonly past: List<(Frozen<Board>, Size)> = [],
  // What was done to each of those boards.
  pub readonly history: List<Change> = [],
  // The side of the disc that would be turned or held.
  pub readonly hand: Side? = none,
  pub readonly is_holding: Bool = false,
  // Why the last action did nothing.
  pub readonly refusal: Refusal? = none,
}
  // The hand is on a disc whenever one is in reach, and nothing else can be held.
  claim match @hand {
    some(side) => visit_rule.has_disc(@board, side)
    none => not @is_holding and every side: Side { not visit_rule.has_disc(@board, side) }
  }

  claim @history.size == @past.size

  // The count is 0 only at the start, and can't exceed the steps that undo can take back.
  claim @move_count <= @past.size and if @move_count == 0 { @board == visit_rule.start_of(self) }
  claim every index, (earlier, count) in @past {
    count <= index and if count == 0 { earlier.value == visit_rule.start_of(self) }
  }

  claim every method { visit_rule.start_of(self) == visit_rule.start_of(old self) }

pub fn Visit.new(take start: Board) -> Visit {
  claim result.board == old start and result.move_count == 0 and result.past.is_empty()
  claim visit_rule.reaches_from(:north, result) and not result.is_holding and result.refusal is none

  Visit { hand: first_in_reach(start, :north), board: start }
}

// Plays a history again, and leaves the player's hands free. Returns none unless a player could
// have made each of its changes.
pub fn Visit.resume(start: Board, history: [Change]) -> Visit? {
  claim terminates
  claim (result is not none) == save_rule.is_legal(start, history)
  claim if result is some(played) {
    played.history == history
      and save_rule.was_played(start, played)
      and save_rule.is_at_rest(played)
  }

  var resumed = Visit.new(start)
  for index, change in history {
    invariant resumed.history == history[..index] and save_rule.was_played(start, resumed)

    proof save_rule.legal_play_begins_legally(start, history, index + 1)
    match change {
      :move(move) => {
        if resumed.board.is_solved() { return none }
        resumed.play(move)
        if resumed.refusal is not none { return none }
      }
      :restart => {
        if resumed.move_count == 0 { return none }
        resumed.restart()
      }
    }
  }

  resumed.hand = first_in_reach(resumed.board, :north)
  resumed.is_holding = false
  resumed
}

pub fn Visit.start(self) -> read Board {
  claim result == visit_rule.start_of(self)

  if @past.is_empty() { @board } else { @past[0].0.value }
}

// Returns the index of the disc at hand.
pub fn Visit.disc_at_hand(self) -> Size? {
  claim (result is none) == (@hand is none)
  claim if result is some(index) and @hand is some(side) {
    index < @board.discs.size and move_rule.is_step(@board.player, side, @board.discs[index].at)
  }

  @board.disc_beside(try @hand)
}

// Returns the side of the first disc that's in reach, going clockwise from this side.
fn first_in_reach(position: Board, first: Side) -> Side? {
  sides = [first, first.clockwise, first.opposite, first.opposite.clockwise]
  sides.first_where(side => position.disc_beside(side) is not none)
}

pub fn Visit.play(edit self, move: Move) {
  claim visit_rule.tries(old self, move, self)
  claim if @refusal is none { @board == (old @board).after(move) }

  next = @board.after(move) catch refusal {
    @refusal = refusal
    return
  }

  @past.push((Frozen.of(replace(edit @board, next)), @move_count))
  @history.push(:move(move))
  @move_count += 1
  @refusal = none
  @is_holding = move is :haul(_) or (@is_holding and @hand == move.disc_side())
  @hand = first_in_reach(@board, move.disc_side())
}

// Stepping away from a disc that's held hauls it, and stepping aside lets it go.
pub fn Visit.step(edit self, side: Side) {
  claim visit_rule.carries_out(:step(side), old self, self)

  @play(if @is_holding and @hand == side.opposite { :haul(side) } else { :walk(side) })
}

pub fn Visit.turn(edit self, spin: Spin) {
  claim visit_rule.carries_out(:turn(spin), old self, self)

  if @hand is some(side) { @play(:turn(side, spin)) } else { @refusal = :no_disc }
}

pub fn Visit.hold_or_let_go(edit self) {
  claim visit_rule.carries_out(:hold_or_let_go, old self, self)

  @refusal = if @hand is none { :no_disc } else { none }
  @is_holding = @hand is not none and not @is_holding
}

pub fn Visit.choose_next_disc(edit self) {
  claim visit_rule.carries_out(:choose_next_disc, old self, self)

  @refusal = if @hand is none { :no_disc } else { none }
  @is_holding = false
  if @hand is some(side) { @hand = first_in_reach(@board, side.clockwise) }
}

pub fn Visit.undo(edit self) {
  claim visit_rule.undoes(old self, self)

  if @past.pop() is some((earlier, count)) { (@board, @move_count) = (earlier.value, count) }
  _ = @history.pop()
  @hand = first_in_reach(@board, @hand else :north)
  (@is_holding, @refusal) = (false, none)
}

// This can be undone too, so a slip of the finger loses nothing.
pub fn Visit.restart(edit self) {
  claim visit_rule.restarts(old self, self)

  if @move_count > 0 {
    (start, _) = @past[0]
    @past.push((Frozen.of(replace(edit @board, start.value)), @move_count))
    @history.push(:restart)
    @move_count = 0
  }

  @hand = first_in_reach(@board, @hand else :north)
  (@is_holding, @refusal) = (false, none)
}
