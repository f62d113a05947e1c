test "the disk is behind from the oldest change that no successful write began on" {
  (first, second, third) = (Clock.monotonic(), Clock.monotonic() + 1s, Clock.monotonic() + 2s)
  var backlog = Backlog.new()
  backlog.add_change(first)
  backlog.begin_attempt()
  expect not backlog.wants_write() and backlog.unsaved_since == first

  backlog.add_change(second)
  backlog.add_rewrite()
  backlog.add_change(third)
  expect backlog.unsaved_since == first
  backlog.confirm_attempt()
  expect backlog.wants_write() and backlog.unsaved_since == second

  backlog.begin_attempt()
  backlog.confirm_attempt()
  expect backlog == Backlog.new()
}

test "a rewrite is wanted, but is never late" {
  var backlog = Backlog.new()
  backlog.add_rewrite()
  expect backlog.wants_write() and backlog.unsaved_since is none
}
