// What the screen shows, and what each key does.
import extra/term_ui as ui
import extra/tui { Color, Key, Run, Style }
import ./app { App }
import ./board { Refusal }
import ./galleries
import ./grid { Side }
import ./picture
import ./visit { Visit }

const step_keys: List<(Key, Side)> = [
  (:up, :north),
  (:right, :east),
  (:down, :south),
  (:left, :west),
  (:char('k'), :north),
  (:char('l'), :east),
  (:char('j'), :south),
  (:char('h'), :west),
]

// A key, and what it does.
type Hint = (Str, Str)

const playing_hints: List<Hint> = [
  ("←↑↓→", "move"),
  ("z x", "turn"),
  ("space", "hold"),
  ("tab", "switch"),
  ("u", "undo"),
  ("q", "quit"),
]

const crossed_hints: List<Hint> = [("enter", "go on"), ("r", "play again"), ("q", "quit")]

table explanation(refusal: Refusal) -> Str {
  :blocked              => "Something is in the way."
  :no_disc              => "Stand beside a disc first."
  :player_would_fall(_) => "That would leave you with no floor."
  :disc_would_fall(_)   => "That would leave a disc with no floor."
}

// This runs again after every key or timer, so the state changes only inside a handler.
pub fn show(edit app: App) {
  ui.column(height: :fill, style: ink(picture.mist), () => play_screen(edit app))
  if ui.is_pressed(:char('q')) { ui.quit() }
}

fn play_screen(edit app: App) {
  is_crossed = app.visit().board.is_solved()
  title_line(app, app.visit().move_count.with_noun("move", "moves"))
  islands(app.visit())
  status_line(app)
  hint_line(if is_crossed { crossed_hints } else { playing_hints })

  if is_crossed {
    if ui.is_pressed(:enter) and app.next_uncrossed() is some(next) { app.current = next }
  } else {
    handle_moves(edit app)
  }

  if ui.is_pressed(:char('u')) { app.act((edit played) => played.undo()) }
  if ui.is_pressed(:char('r')) { app.act((edit played) => played.restart()) }
}

fn handle_moves(edit app: App) {
  for (key, side) in step_keys {
    if ui.is_pressed(key) { app.act((edit played) => played.step(side)) }
  }

  if ui.is_pressed(:char('z')) { app.act((edit played) => played.turn(:counterclockwise)) }
  if ui.is_pressed(:char('x')) { app.act((edit played) => played.turn(:clockwise)) }
  if ui.is_pressed(:char(' ')) { app.act((edit played) => played.hold_or_let_go()) }
  if ui.is_pressed(:tab) { app.act((edit played) => played.choose_next_disc()) }
}

fn ink(color: Color) -> Style { Style { color, background: picture.water } }

fn title_line(app: App, detail: Str) {
  ui.row(gap: 2, padding: (1, 0), () => {
    ui.label("{app.current + 1}/{galleries.all.size}", style: ink(picture.mist))
    ui.label(app.gallery().title, style: Style { ..ink(picture.chalk), bold: true })
    ui.spacer()
    ui.label(detail, style: ink(picture.mist))
  })
}

fn islands(shown: Visit) {
  ui.canvas((edit frame) => {
    if picture.scale_for(frame.columns, frame.rows) is some(scale) {
      picture.paint(edit frame, shown, scale)
    } else {
      frame.put(1, 0, "Please enlarge the window.", ink(picture.coral))
    }
  })
}

fn status_line(app: App) {
  (message, color) = status(app)
  ui.label(message, style: ink(color), align: :center)
}

fn status(app: App) -> (Text, Color) {
  played = app.visit()
  if played.board.is_solved() {
    ending = if app.next_uncrossed() is none {
      " That's every gallery, on floors that weren't there."
    } else {
      ""
    }

    return ("Crossed in {played.move_count} moves.{ending}", picture.mint)
  }

  if played.refusal is some(refusal) { return (explanation(refusal), picture.coral) }

  // The lesson comes first, even in a gallery that starts beside a disc.
  has_begun = played.move_count > 0 or played.is_holding
  if has_begun and played.hand is some(side) and played.disc_at_hand() is some(index) {
    disc = played.board.discs[index]
    subject = if played.is_holding { "You hold a" } else { "A" }
    opening = "{disc.first_lip.title} and {disc.second_lip().title}"
    return (
      "{subject} {disc.notch.name} disc to your {side.name}, pointing {opening}.",
      picture.gold,
    )
  }

  (app.gallery().lesson, picture.chalk)
}

fn hint_line(hints: [Hint]) {
  var runs = List<Run>()
  for (key, action) in hints {
    runs.push(Run { text: " {key}", style: Style { ..ink(picture.chalk), bold: true } })
    runs.push(Run { text: " {action} ", style: ink(picture.mist) })
  }

  ui.styled_text(runs, wraps: false, align: :center)
}
