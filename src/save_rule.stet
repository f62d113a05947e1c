// What a save has to bring back, and all that it may. visit.stet, progress.stet and app.stet are
// proved to follow this, so keep them apart.
import ./app { App }
import ./board { Board }
import ./progress { Progress, Record }
import ./save { Save }
import ./visit { Change, Visit }
import ./visit_rule

spec data Place { board: Board, count: Int }

// Returns where a history leads, or none if a player couldn't have made one of its changes.
spec fn place_after(start: Board, history: [Change]) -> Place? {
  claim if result is some(place) { 0 <= place.count <= history.size }

  last = history.last() else return Place { board: start, count: 0 }
  before = try place_after(start, history[..history.size - 1])
  match last {
    :restart => if before.count > 0 { Place { board: start, count: 0 } } else { none }
    :move(_) if before.board.player == before.board.ground.door => none
    :move(move) => Place {
      board: before.board.after(move) catch _ { return none },
      count: before.count + 1,
    }
  }
}

pub spec fn is_legal(start: Board, history: [Change]) -> Bool {
  place_after(start, history) is not none
}

pub spec fn leads_to(start: Board, history: [Change], end: Board, count: Int) -> Bool {
  place_after(start, history) is some(place) and place.board == end and place.count == count
}

// Legal play from the start gives the visit's position, and each one that undo would bring back.
pub spec fn was_played(start: Board, played: Visit) -> Bool {
  visit_rule.start_of(played) == start
    and leads_to(start, played.history, played.board, played.move_count)
    and every index, (earlier, count) in played.past {
      leads_to(start, played.history[..index], earlier.value, count)
    }
}

pub spec fn crosses(start: Board, route: [Change], count: Int) -> Bool {
  place_after(start, route) is some(place)
    and place.board.player == place.board.ground.door
    and place.count == count
}

// Nothing is held, no refusal shows, and the first disc clockwise from north is at hand.
pub spec fn is_at_rest(played: Visit) -> Bool {
  visit_rule.reaches_from(:north, played) and not played.is_holding and played.refusal is none
}

pub spec fn is_unchanged(before: Progress, after: Progress) -> Bool {
  after.best == before.best
    and after.visit.board == before.visit.board
    and after.visit.move_count == before.visit.move_count
    and after.visit.past == before.visit.past
}

// Undo goes back through every saved move, and no saved crossing was shorter.
pub spec fn has_all_of(kept: Record?, saved: Record) -> Bool {
  kept is some(record)
    and saved.history.size <= record.history.size
    and record.history[..saved.history.size] == saved.history
    and if saved.best is some(best) { record.best is some(fewest) and fewest <= best }
}

// Another game has saved something in this gallery that ours has never had.
pub spec fn is_behind(ours: Save, found: Save, loaded: Save, title: Text) -> Bool {
  found.records.get(title) is some(theirs)
    and loaded.records.get(title) != theirs
    and not has_all_of(ours.records.get(title), theirs)
}

spec fn history_in(saved: Save, title: Text) -> [Change] {
  if saved.records.get(title) is some(record) { record.history } else { [] }
}

// The gallery isn't open, and undo alone leads from what was loaded to where it is now.
pub spec fn is_undone_and_left(ours: Save, loaded: Save, title: Text) -> Bool {
  now = history_in(ours, title)
  before = history_in(loaded, title)
  title != ours.open and now.size <= before.size and before[..now.size] == now
}

// The gallery gets the other game's position and undo history, and the better of the two bests.
pub spec fn gives_way(ours: Record?, theirs: Record, merged: Record) -> Bool {
  if ours is some(played)
      and played.best is some(best)
      and not (theirs.best is some(fewest) and fewest <= best) {
    merged == Record { ..theirs, best, best_route: played.best_route }
  } else {
    merged == theirs
  }
}

pub proof fn taking_over_loses_nothing(ours: Save, found: Save, loaded: Save, title: Text) {
  // What another game has saved since this one loaded is still there.
  claim if not ours.compare(found, loaded).clashes.has(title)
      and found.records.get(title) is some(theirs) {
    loaded.records.get(title) == theirs
      or has_all_of(ours.taking_in(ours.compare(found, loaded).news).records.get(title), theirs)
  }

  // So is a gallery that this game has open, or has moves of its own in.
  claim if not is_undone_and_left(ours, loaded, title) {
    ours.taking_in(ours.compare(found, loaded).news).records.get(title) == ours.records.get(title)
  }

  // And none of this game's bests gets worse.
  claim if ours.records.get(title) is some(played) and played.best is some(best) {
    ours.taking_in(ours.compare(found, loaded).news).records.get(title) is some(record)
      and record.best is some(fewest)
      and fewest <= best
  }
}

pub proof fn legal_play_begins_legally(start: Board, history: [Change], size: Int) {
  require 0 <= size <= history.size
  claim if is_legal(start, history) { is_legal(start, history[..size]) }

  if size < history.size {
    legal_play_begins_legally(start, history[..history.size - 1], size)
  }
}

// The moves since the last restart lead to the same place by themselves.
pub proof fn earlier_tries_are_not_needed(start: Board, history: [Change]) {
  claim if place_after(start, history) is some(place) {
    leads_to(start, history[history.size - place.count..], place.board, place.count)
  }

  if history.size > 0 {
    earlier_tries_are_not_needed(start, history[..history.size - 1])
  }
}

pub proof fn reopening_changes_nothing(game: App) {
  claim Save.decode(game.to_save().encode()) == game.to_save()
  claim App.restore(game.to_save()).current == game.current
  claim every index, before in game.progress {
    is_unchanged(before, App.restore(game.to_save()).progress[index])
  }
}
