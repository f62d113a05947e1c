import ./notation { parse_map }

const map = "@@ .. []\n.. .. V0"

fn played(actions: [Action]) -> Progress {
  var progress = Progress.new(parse_map(map))
  for action in actions { progress.act(action) }
  progress
}

fn record_after(actions: [Action]) -> Record {
  played(actions).record() else panic("there's nothing to keep")
}

const east = Action.step(:east)
const west = Action.step(:west)

test "a gallery that's as it began has no record" {
  expect played([]).record() is none and played([east, :undo, west]).record() is none
  expect played([east, :restart]).record() is not none
}

test "a record brings back the position, the count, the best and the undo history" (
  actions: List<Action>,
) {
  before = played(actions)
  record = before.record() else return
  after = Progress.restore(parse_map(map), record) else panic("it was refused")
  expect after.visit.board == before.visit.board and after.visit.past == before.visit.past
  expect after.visit.move_count == before.visit.move_count and after.best == before.best
  expect after.record() == record
}

test "a best is restored even if its crossing came after a restart, and has been undone" {
  record =
    record_after([east, west, east, east, :restart, east, east] + List.filled(7, Action.undo))
  expect record.history.is_empty()
  expect Progress.restore(parse_map(map), record)?.best == 2
}

test "a record doesn't fit a map on which its moves are illegal, or lead somewhere else" {
  changed = each(
    "@@ ~~ []\n.. .. V0",
    "@@ ## []\n.. .. V0",
    "@@ .. []\n.. .. V1",
    "@@ .. []\n.. .. L0",
    ".. .. []\n@@ .. V0",
  )

  actions: List<Action> = each([east], [east, :restart], [east, east, :undo, :undo])
  expect Progress.restore(parse_map(changed), record_after(actions)) is none
}

test "a record doesn't fit a map whose door has moved onto the player's path" {
  actions: List<Action> = each([east], [east, west], [east, east, :undo, :undo])
  expect Progress.restore(parse_map("@@ [] ..\n.. .. V0"), record_after(actions)) is none
}

test "a record still fits a map that has changed only where the player hasn't been" {
  record = record_after([east, east])
  expect Progress.restore(parse_map("@@ .. []\n~~ ## V0"), record)?.record() == record
}

test "a best that no crossing gives isn't restored" {
  record = record_after([east, east, :undo])
  forged = each(
    Record { ..record, best: 1 },
    Record { ..record, best: 3 },
    Record { ..record, best: 0, best_route: [] },
    Record { ..record, best: 1, best_route: [:move(:walk(:east))] },
  )

  expect Progress.restore(parse_map(map), forged) is none
}
