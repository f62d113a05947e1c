// What the keys have to do. view.stet is proved to follow this, so keep the two apart.
import extra/tui { Key }
import ./app { App }
import ./galleries
import ./save { Records }
import ./visit { Action, Visit }

// At the door, only undo and restart do anything.
pub spec fn action_for(key: Key, played: Visit) -> Action? {
  match key {
    :char('u') => :undo
    :char('r') => :restart
    _ if played.board.player == played.board.ground.door => none
    :up | :char('k') => :step(:north)
    :right | :char('l') => :step(:east)
    :down | :char('j') => :step(:south)
    :left | :char('h') => :step(:west)
    :char('z') => :turn(:counterclockwise)
    :char('x') => :turn(:clockwise)
    :char(' ') => :hold_or_let_go
    :tab => :choose_next_disc
    else => none
  }
}

// Some gallery's position, undo history or best isn't as it is in the save.
pub spec fn has_something_to_lose(app: App, saved: Records) -> Bool {
  any index, progress in app.progress { saved.get(galleries.all[index].title) != progress.record() }
}
