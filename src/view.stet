// What the screen shows, and what each key does.
import extra/term_ui as ui
import extra/tui { Color, Key, Run, Style }
import ./app { App, GalleryIndex, Loss }
import ./autosave
import ./board { Refusal }
import ./galleries
import ./grid { Side }
import ./key_rule
import ./ledger { Autosave }
import ./picture { ink }
import ./progress { Progress }
import ./replay { Replay }
import ./visit { Visit }
import ./warning

const replay_beat = 350ms

const step_keys: List<(Key, Side)> = [
  (:up, :north),
  (:right, :east),
  (:down, :south),
  (:left, :west),
  (:char('k'), :north),
  (:char('l'), :east),
  (:char('j'), :south),
  (:char('h'), :west),
]

// A key, and what it does.
type Hint = (Str, Str)

const walking_hints: List<Hint> = [
  ("←↑↓→", "move"),
  ("u", "undo"),
  ("r", "restart"),
  ("s", "solution"),
  ("g", "galleries"),
  ("?", "help"),
  ("q", "quit"),
]

const disc_hints: List<Hint> = [
  ("←↑↓→", "move"),
  ("z x", "turn"),
  ("space", "hold"),
  ("tab", "switch"),
  ("u", "undo"),
  ("?", "help"),
  ("q", "quit"),
]

const crossed_hints: List<Hint> = [
  ("enter", "go on"),
  ("r", "play again"),
  ("g", "galleries"),
  ("q", "quit"),
]

const all_keys: List<Hint> = [
  ("←↑↓→ hjkl", "walk, and push a disc that's in the way"),
  ("z x", "turn the gold disc counterclockwise or clockwise"),
  ("space", "hold the gold disc, so that backing away hauls it"),
  ("tab", "switch to another disc beside you"),
  ("u r", "undo a move, or restart the gallery"),
  ("s", "watch a solution"),
  ("g", "choose a gallery"),
]

const rules = "Reach the green door. A triangle or rectangle bears weight when each corner's notch "
  + "points along both of its edges, and no pillar or disc stands on an edge. Any move that would "
  + "leave you or a disc over open water is refused. A dot will bear you, and a stroke won't. Gold "
  + "ones show where the gold disc points."

table explanation(refusal: Refusal) -> Str {
  :blocked              => "Something is in the way."
  :at_edge              => "That's the edge of the gallery."
  :no_disc              => "Stand beside a disc first."
  :player_would_fall(_) => "That would leave you with no floor."
  :disc_would_fall(_)   => "That would leave a disc with no floor."
}

table apology(loss: Loss) -> Str {
  :old_save_kept     => "Some progress couldn't be restored. The old save has been kept."
  :old_save_not_kept => "Some progress couldn't be restored."
}

// This runs again after every key or timer, so the state changes only inside a handler.
pub fn show(edit app: App) {
  // No screen or key handler panics. The exceptions are term_ui's own bookkeeping.
  claim never panics except [
    ui.ViewProvider.close_node,
    ui.ViewProvider.close_scope,
    ui.ViewProvider.current_identity,
    ui.ViewProvider.depth_in_component,
    ui.ViewProvider.end_scope,
    ui.ViewProvider.open_node,
    ui.ViewProvider.open_scope,
    ui.ViewProvider.request,
  ]

  // During play, each action's key is listened for, and when it's pressed the action is taken.
  claim every key: Key {
    if old app.screen is :playing and key_rule.action_for(key, (old app).visit()) is not none {
      ui.is_pressed(key, :plain) called
    }
  }

  claim after ui.is_pressed(key) returned true {
    if old app.screen is :playing and key_rule.action_for(key, (old app).visit()) is some(action) {
      App.act(_, action) called
    }
  }

  // No screen quits and loses progress unless the player has been asked, and says yes.
  claim before ui.quit() {
    if old app.is_asking_to_quit {
      ui.is_pressed(:char('y'), :plain) returned true
        or ui.is_pressed(:char('Y'), :plain) returned true
    } else {
      last Autosave.on_disk() returned saved and not key_rule.has_something_to_lose(old app, saved)
    }
  }

  // Only the play screen reports dropped progress, so no other may take that report away.
  claim if old app.screen is not :playing { app.loss == old app.loss }

  ui.intercept_keys(event => {
    if event is :key(_, _) and app.screen is :playing { app.loss = none }

    // term_ui goes on to suspend the game, and that stops the saving task too.
    if event is :key(:char('z'), :ctrl) {
      _ = autosave.save_now(app, warning.write_while_key_waits)
    }

    false
  })

  if app.is_asking_to_quit {
    handle_answer(edit app)
  } else if ui.is_pressed(:char('q')) {
    is_saved = autosave.save_now(app, warning.write_while_key_waits)
    if is_saved { ui.quit() } else { app.is_asking_to_quit = true }
  }

  warning.keep_time()
  ui.column(height: :fill, style: ink(picture.mist), () => match app.screen {
    :playing => play_screen(edit app)
    :help => help_screen(edit app)
    :choosing(selected) => gallery_list(edit app, selected)
    :watching(_) => replay_screen(edit app)
  })

  // This comes last, so that nothing floats over it.
  if app.is_asking_to_quit { quit_question() }
}

// It floats over the line of keys, so it shows even in a window that has no room for that line.
fn quit_question() {
  ui.overlay(:bottom_left, width: :fill, () => ui.column(style: ink(picture.gold), () => {
    ui.text("Quit and lose your progress? y/n", align: :center)
  }))
}

fn handle_answer(edit app: App) {
  // Any other key is a no, and never reaches the screen below. Ctrl-C is left to term_ui.
  ui.intercept_keys(event => match event {
    :key(:char('y' | 'Y'), :plain) | :key(:char('c'), :ctrl) => false
    :key(_, _) => {
      app.is_asking_to_quit = false
      true
    }
    else => false
  })

  if ui.is_pressed(:char('y')) or ui.is_pressed(:char('Y')) { ui.quit() }
}

fn play_screen(edit app: App) {
  is_crossed = app.visit().board.is_solved()
  title_line(app, app.visit().move_count.with_noun("move", "moves"))
  islands(app.visit())
  status_line(app)
  has_disc = app.visit().hand is not none
  hint_line(if is_crossed { crossed_hints } else if has_disc { disc_hints } else { walking_hints })

  if is_crossed {
    if ui.is_pressed(:enter) { app.go_on() }
  } else {
    handle_moves(edit app)
  }

  if ui.is_pressed(:char('u')) { app.act(:undo) }
  if ui.is_pressed(:char('r')) { app.act(:restart) }
  if ui.is_pressed(:char('s')) { app.screen = :watching(Replay.new(app.gallery())) }
  if ui.is_pressed(:char('?')) { app.screen = :help }
  if ui.is_pressed(:char('g')) or ui.is_pressed(:escape) { app.screen = :choosing(app.current) }
}

fn handle_moves(edit app: App) {
  for (key, side) in step_keys {
    if ui.is_pressed(key) { app.act(:step(side)) }
  }

  if ui.is_pressed(:char('z')) { app.act(:turn(:counterclockwise)) }
  if ui.is_pressed(:char('x')) { app.act(:turn(:clockwise)) }
  if ui.is_pressed(:char(' ')) { app.act(:hold_or_let_go) }
  if ui.is_pressed(:tab) { app.act(:choose_next_disc) }
}

// The player's own visit is left alone, and watching doesn't count as crossing.
fn replay_screen(edit app: App) {
  if app.screen is :watching(shown) {
    title_line(app, "solution: move {shown.visit.move_count} of {app.gallery().solution.size}")
    islands(shown.visit)
    message = if shown.is_over() {
      "That's one way across. Your own game is as you left it."
    } else {
      app.gallery().lesson[..]
    }

    ui.label(message, style: ink(picture.chalk), align: :center)
    hint_line([
      ("space", if shown.is_paused { "play" } else { "pause" }),
      ("← →", "step"),
      ("esc", "back to your game"),
      ("q", "quit"),
    ])
  }

  if app.is_asking_to_quit { return }  // The replay stands still.
  if edit app.screen is :watching(running) { handle_replay(edit running) }
  if ui.is_pressed(:escape) or ui.is_pressed(:char('s')) { app.screen = :playing }
}

fn handle_replay(edit running: Replay) {
  if not running.is_paused and not running.is_over() and ui.every("replay", replay_beat) {
    running.forward()
  }

  if ui.is_pressed(:char(' ')) { running.is_paused = not running.is_paused }
  if ui.is_pressed(:right) or ui.is_pressed(:char('l')) {
    running.is_paused = true
    running.forward()
  }

  if ui.is_pressed(:left) or ui.is_pressed(:char('h')) {
    running.is_paused = true
    running.back()
  }
}

fn help_screen(edit app: App) {
  page(() => {
    ui.text(rules, style: ink(picture.chalk))
    ui.column(
      () => for (key, action) in all_keys {
        ui.row(gap: 2, () => {
          ui.label(key, style: ink(picture.gold), width: :fixed(9))
          ui.label(action, style: ink(picture.mist))
        })
      }
    )
  })

  hint_line([("esc", "back"), ("q", "quit")])

  if ui.is_pressed(:escape) or ui.is_pressed(:enter) or ui.is_pressed(:char('?')) {
    app.screen = :playing
  }
}

fn gallery_list(edit app: App, selected: GalleryIndex) {
  count = galleries.all.size
  page(() => {
    moved = ui.list("galleries", count, selected, height: :at_most(count), index => {
      number = "{index + 1}".pad_start(3)
      ui.label("{number}  {galleries.all[index].title.pad_end(30)}{standing(app.progress[index])}")
    })

    app.screen = :choosing(moved)
  })

  hint_line([("↑↓", "choose"), ("enter", "open"), ("esc", "back"), ("q", "quit")])

  if ui.is_pressed(:char('k')) { app.screen = :choosing(max(selected - 1, 0)) }
  if ui.is_pressed(:char('j')) { app.screen = :choosing(min(selected + 1, count - 1)) }
  if ui.is_pressed(:enter) { app.open(selected) }
  if ui.is_pressed(:escape) or ui.is_pressed(:char('g')) { app.screen = :playing }
}

fn standing(progress: Progress) -> Text {
  if progress.best is some(best) { return "crossed in {best} moves" }
  moves = progress.visit.move_count
  if moves > 0 { "{moves.with_noun("move", "moves")} so far" } else { "" }
}

// Centers the content below the game's name.
fn page(content: fn()) {
  // The warning floats, since the help fills the smallest window.
  if warning.is_due() {
    ui.overlay(:top_right, () => ui.row(padding: (1, 0), style: ink(picture.mist), warning.label))
  }

  ui.spacer()
  ui.row(() => {
    ui.spacer()
    ui.column(width: :fixed(62), gap: 1, () => {
      ui.label("Floors That Aren't There", style: Style { ..ink(picture.gold), bold: true })
      content()
    })

    ui.spacer()
  })

  ui.spacer()
}

fn title_line(app: App, detail: Str) {
  ui.row(gap: 2, padding: (1, 0), () => {
    ui.label("{app.current + 1}/{galleries.all.size}", style: ink(picture.mist))
    ui.label(app.gallery().title, style: Style { ..ink(picture.chalk), bold: true })
    ui.spacer()
    if warning.is_due() { warning.label() }
    ui.label(detail, style: ink(picture.mist))
  })
}

fn islands(shown: Visit) {
  ui.canvas((edit frame) => {
    if picture.scale_for(frame.columns, frame.rows) is some(scale) {
      picture.paint(edit frame, shown, scale)
    } else {
      frame.put(1, 0, "Please enlarge the window.", ink(picture.coral))
    }
  })
}

fn status_line(app: App) {
  (message, color) = status(app)
  ui.label(message, style: ink(color), align: :center)
}

fn status(app: App) -> (Text, Color) {
  if app.loss is some(loss) { return (apology(loss), picture.coral) }

  played = app.visit()
  if played.board.is_solved() {
    ending = if app.next_uncrossed() is none {
      " That's every gallery, on floors that weren't there."
    } else {
      ""
    }

    return ("Crossed in {played.move_count} moves.{ending}", picture.mint)
  }

  if played.refusal is some(refusal) { return (explanation(refusal), picture.coral) }

  // The lesson comes first, even in a gallery that starts beside a disc.
  has_begun = played.move_count > 0 or played.is_holding
  if has_begun and played.hand is some(side) and played.disc_at_hand() is some(index) {
    disc = played.board.discs[index]
    subject = if played.is_holding { "You hold a" } else { "A" }
    opening = "{disc.first_lip.title} and {disc.second_lip().title}"
    return (
      "{subject} {disc.notch.name} disc to your {side.name}, pointing {opening}.",
      picture.gold,
    )
  }

  (app.gallery().lesson, picture.chalk)
}

fn hint_line(hints: [Hint]) {
  var runs = List<Run>()
  for (key, action) in hints {
    runs.push(Run { text: " {key}", style: Style { ..ink(picture.chalk), bold: true } })
    runs.push(Run { text: " {action} ", style: ink(picture.mist) })
  }

  ui.styled_text(runs, wraps: false, align: :center)
}
