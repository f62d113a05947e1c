import ./galleries
import ./notation { parse_map }

test "a held disc is hauled, pushed and turned until the player steps aside" {
  var visit = Visit.new(parse_map(".. V0 @@ .. ..\n.. .. .. .. []"))
  visit.hold_or_let_go()
  visit.step(:east)
  visit.step(:east)
  visit.turn(:clockwise)
  visit.step(:west)
  expect visit.is_holding and visit.board == parse_map(".. .. V1 @@ ..\n.. .. .. .. []")

  visit.step(:south)
  expect not visit.is_holding and visit.hand is none and visit.move_count == 5
}

test "a disc that isn't held stays behind" {
  var visit = Visit.new(parse_map("V0 @@ .. []"))
  visit.hold_or_let_go()
  visit.hold_or_let_go()
  visit.step(:east)
  expect visit.board == parse_map("V0 .. @@ []")
}

test "the disc that's ahead comes to hand, and the others can be chosen in turn" {
  var visit = Visit.new(parse_map(".. L0 ..\n@@ .. V0\n[] L0 .."))
  visit.step(:east)
  for side in [Side.east, :south, :north, :east] {
    expect visit.hand == side
    visit.choose_next_disc()
  }

  visit.turn(:counterclockwise)
  expect visit.board == parse_map(".. L0 ..\n.. @@ V0\n[] L7 ..")
}

test "a refused move is explained, and isn't counted" {
  var visit = Visit.new(parse_map("@@ ## []"))
  visit.step(:east)
  expect visit.refusal == :blocked
  visit.turn(:clockwise)
  expect visit.refusal == :no_disc and visit.move_count == 0
}

test "each solution can be played with the player's own controls, and undone to the start" {
  chosen = galleries.all[each(0..galleries.all.size)]
  var visit = Visit.new(chosen.start)
  for move in chosen.solution {
    if move is not :walk(_) {
      for _ in 0..4 {
        if visit.hand != move.disc_side() { visit.choose_next_disc() }
      }
    }

    if visit.is_holding != (move is :haul(_)) { visit.hold_or_let_go() }
    match move {
      :walk(side) | :haul(side) => visit.step(side)
      :turn(_, spin) => visit.turn(spin)
    }
  }

  expect visit.board.is_solved() and visit.move_count == chosen.solution.size

  for _ in 0..=chosen.solution.size { visit.undo() }
  expect visit.board == chosen.start and visit.move_count == 0
}

test "a restart can be undone" {
  var visit = Visit.new(parse_map("@@ .. .. []"))
  visit.step(:east)
  visit.step(:east)
  visit.restart()
  visit.restart()
  expect visit.board.player.x == 0 and visit.move_count == 0
  visit.undo()
  expect visit.board.player.x == 2 and visit.move_count == 2
}

test "undo and restart let go of a held disc, and clear a refusal" {
  var visit = Visit.new(parse_map("V0 @@ .. ## []"))
  visit.hold_or_let_go()
  visit.step(:east)
  visit.step(:east)
  expect visit.is_holding and visit.refusal == :blocked

  if each(true, false) { visit.undo() } else { visit.restart() }
  expect not visit.is_holding and visit.refusal is none and visit.hand == :west
  visit.step(:east)
  expect visit.board == parse_map("V0 .. @@ ## []")
}

test "the hand is on a disc whenever one is in reach" (actions: List<Action>) {
  var visit = Visit.new(parse_map(".. .. V0 ..\n.. L0 @@ ..\n.. .. V0 ..\n[] .. .. .."))
  for action in actions {
    match action {
      :step(side) => visit.step(side)
      :turn(spin) => visit.turn(spin)
      :hold_or_let_go => visit.hold_or_let_go()
      :choose_next_disc => visit.choose_next_disc()
      :undo => visit.undo()
      :restart => visit.restart()
    }

    is_in_reach = Side.all.any(side => visit.board.disc_beside(side) is not none)
    expect (visit.disc_at_hand() is not none) == is_in_reach
    expect is_in_reach or not visit.is_holding
  }
}
