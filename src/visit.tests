import ./galleries
import ./notation { parse_map }

test "a held disc is hauled, pushed and turned until the player steps aside" {
  var visit = Visit.new(parse_map(".. V0 @@ .. ..\n.. .. .. .. []"))
  visit.hold_or_let_go()
  visit.step(:east)
  visit.step(:east)
  visit.turn(:clockwise)
  visit.step(:west)
  expect visit.is_holding and visit.board == parse_map(".. .. V1 @@ ..\n.. .. .. .. []")

  visit.step(:south)
  expect not visit.is_holding and visit.hand is none and visit.move_count == 5
}

test "a disc that isn't held stays behind" {
  var visit = Visit.new(parse_map("V0 @@ .. []"))
  visit.hold_or_let_go()
  visit.hold_or_let_go()
  visit.step(:east)
  expect visit.board == parse_map("V0 .. @@ []")
}

test "the disc that's ahead comes to hand, and the others can be chosen in turn" {
  var visit = Visit.new(parse_map(".. L0 ..\n@@ .. V0\n[] L0 .."))
  visit.step(:east)
  for side in [Side.east, :south, :north, :east] {
    expect visit.hand == side
    visit.choose_next_disc()
  }

  visit.turn(:counterclockwise)
  expect visit.board == parse_map(".. L0 ..\n.. @@ V0\n[] L7 ..")
}

test "a refused move is explained, and isn't counted" {
  var visit = Visit.new(parse_map("@@ ## []"))
  visit.step(:east)
  expect visit.refusal == :blocked
  visit.turn(:clockwise)
  expect visit.refusal == :no_disc and visit.move_count == 0
}

test "each solution can be played with the player's own controls, and undone to the start" {
  chosen = galleries.all[each(0..galleries.all.size)]
  var visit = Visit.new(chosen.start)
  for move in chosen.solution {
    if move is not :walk(_) {
      for _ in 0..4 {
        if visit.hand != move.disc_side() { visit.choose_next_disc() }
      }
    }

    if visit.is_holding != (move is :haul(_)) { visit.hold_or_let_go() }
    match move {
      :walk(side) | :haul(side) => visit.step(side)
      :turn(_, spin) => visit.turn(spin)
    }
  }

  expect visit.board.is_solved() and visit.move_count == chosen.solution.size

  for _ in 0..=chosen.solution.size { visit.undo() }
  expect visit.board == chosen.start and visit.move_count == 0
}

test "a restart can be undone" {
  var visit = Visit.new(parse_map("@@ .. .. []"))
  visit.step(:east)
  visit.step(:east)
  visit.restart()
  visit.restart()
  expect visit.board.player.x == 0 and visit.move_count == 0
  visit.undo()
  expect visit.board.player.x == 2 and visit.move_count == 2
}

test "undo and restart let go of a held disc, and clear a refusal" {
  var visit = Visit.new(parse_map("V0 @@ .. ## []"))
  visit.hold_or_let_go()
  visit.step(:east)
  visit.step(:east)
  expect visit.is_holding and visit.refusal == :blocked

  if each(true, false) { visit.undo() } else { visit.restart() }
  expect not visit.is_holding and visit.refusal is none and visit.hand == :west
  visit.step(:east)
  expect visit.board == parse_map("V0 .. @@ ## []")
}

const among_discs = ".. .. V0 ..\n.. L0 @@ ..\n.. .. V0 ..\n[] .. .. .."

fn Visit.act(edit self, action: Action) {
  match action {
    :step(side) => @step(side)
    :turn(spin) => @turn(spin)
    :hold_or_let_go => @hold_or_let_go()
    :choose_next_disc => @choose_next_disc()
    :undo => @undo()
    :restart => @restart()
  }
}

test "the hand is on a disc whenever one is in reach" (actions: List<Action>) {
  var visit = Visit.new(parse_map(among_discs))
  for action in actions {
    visit.act(action)
    is_in_reach = Side.all.any(side => visit.board.disc_beside(side) is not none)
    expect (visit.disc_at_hand() is not none) == is_in_reach
    expect is_in_reach or not visit.is_holding
  }
}

test "a visit is resumed from its history with all that undo can take back" (
  actions: List<Action>,
) {
  start = parse_map(among_discs)
  var visit = Visit.new(start)
  for action in actions {
    if not visit.board.is_solved() { visit.act(action) }
  }

  resumed = Visit.resume(start, visit.history) else panic("it was refused")
  expect resumed.board == visit.board and resumed.move_count == visit.move_count
  expect resumed.past == visit.past and resumed.history == visit.history
}

test "a resumed visit holds nothing, and has the first disc clockwise from north at hand" {
  start = parse_map(".. .. .. L0\n[] V0 @@ ..")
  resumed = Visit.resume(start, [:move(:haul(:east))]) else panic("it was refused")
  expect resumed.board == parse_map(".. .. .. L0\n[] .. V0 @@")
  expect resumed.hand == :north and not resumed.is_holding and resumed.refusal is none
}

test "a history that no player could have made isn't resumed" {
  east = Change.move(:walk(:east))
  start = parse_map("@@ [] ..")
  expect Visit.resume(start, [east, :restart, east]) is not none
  expect Visit.resume(start, [:move(:walk(:south))]) is none
  expect Visit.resume(start, [east, east]) is none  // The gallery ends at the door.
  expect Visit.resume(start, [east, :restart, :restart]) is none
}
