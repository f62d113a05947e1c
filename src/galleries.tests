import ./grid { Side, Spot }

test "each solution is accepted move by move, and reaches the door with its last" {
  chosen = all[each(0..all.size)]
  var position = chosen.start
  for move in chosen.solution {
    expect not position.is_solved()
    position = position.after(move)
  }

  expect position.is_solved()
}

test "no door can be reached without moving or turning a disc" {
  start = all[each(0..all.size)].start
  var seen = Set<Spot>(), waiting: List<Board> = [start]
  while waiting.pop() is some(position) {
    expect not position.is_solved()
    for side in Side.all {
      next = position.after(:walk(side)) catch _ { continue }
      if next.discs == start.discs and not seen.has(next.player) {
        seen.add(next.player)
        waiting.push(next)
      }
    }
  }
}

test "no two galleries share a title, since the save tells them apart by it" {
  expect Set.of(all.map(chosen => chosen.title)).size == all.size
}
