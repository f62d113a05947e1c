// The keys of play, for tests that type them.
import ./visit { Action }

pub table Control | key: Str | action: Action {
  north           | "k"      | :step(:north)
  east            | "l"      | :step(:east)
  south           | "j"      | :step(:south)
  west            | "h"      | :step(:west)
  turn_left       | "z"      | :turn(:counterclockwise)
  turn_right      | "x"      | :turn(:clockwise)
  hold            | " "      | :hold_or_let_go
  switch          | "\t"     | :choose_next_disc
  undo            | "u"      | :undo
  restart         | "r"      | :restart
}

pub fn key_for(action: Action) -> Str {
  Control.all.first_where(control => control.action == action)?.key else panic("it has no key")
}

pub fn action_for(key: Str) -> Action {
  Control.all.first_where(control => control.key == key)?.action else panic("{key} isn't a control")
}
