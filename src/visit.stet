// A player's time in one gallery: what has been played, and which disc is at hand.
import ./board { Board, Move, Refusal, Spin }
import ./grid { Side }

pub type Visit {
  pub readonly board: Board,
  past: List<Board> = [],
  // The side of the disc that would be turned or held. It's none only if no disc is in reach.
  pub readonly hand: Side? = none,
  pub readonly is_holding: Bool = false,
  // Why the last action did nothing.
  pub readonly refusal: Refusal? = none,
}

pub fn Visit.new(take start: Board) -> Visit {
  var visit = Visit { board: start }
  visit.reach(:north)
  visit
}

pub fn Visit.move_count(self) -> Size { @past.size }

// Returns the index of the disc at hand.
pub fn Visit.disc_at_hand(self) -> Size? { @board.disc_beside(try @hand) }

// Puts the hand on the first disc that's in reach, going clockwise from this side.
fn Visit.reach(edit self, first: Side) {
  sides = [first, first.clockwise, first.opposite, first.opposite.clockwise]
  @hand = sides.first_where(side => @board.disc_beside(side) is not none)
}

pub fn Visit.play(edit self, move: Move) {
  next = @board.after(move) catch refusal {
    @refusal = refusal
    return
  }

  @past.push(replace(edit @board, next))
  @refusal = none
  @is_holding = move is :haul(_) or (@is_holding and @hand == move.disc_side())
  @reach(move.disc_side())
}

// Stepping away from a disc that's held hauls it, and stepping aside lets it go.
pub fn Visit.step(edit self, side: Side) {
  @play(if @is_holding and @hand == side.opposite { :haul(side) } else { :walk(side) })
}

pub fn Visit.turn(edit self, spin: Spin) {
  if @hand is some(side) { @play(:turn(side, spin)) } else { @refusal = :no_disc }
}

pub fn Visit.hold_or_let_go(edit self) {
  @refusal = if @hand is none { :no_disc } else { none }
  @is_holding = @hand is not none and not @is_holding
}

pub fn Visit.choose_next_disc(edit self) {
  @refusal = if @hand is none { :no_disc } else { none }
  @is_holding = false
  if @hand is some(side) { @reach(side.clockwise) }
}

pub fn Visit.undo(edit self) {
  if @past.pop() is some(previous) { @board = previous }
  @refusal = none
  @is_holding = false
  @reach(@hand else :north)
}
