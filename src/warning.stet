// "not saved": when it's due, and the three ways in which it gets to the top line.
import screen_io { ScreenIo }
import extra/term_ui as ui
import extra/tui { Run }
import ./ledger { Autosave, Status }
import ./picture { ink }

const words = "not saved"
const color = picture.coral

// In a narrower window, the reason would crowd out the title and the count.
const columns_for_reason = 80

// How long a change may go unsaved with no warning. The rest of its second is for drawing that.
const patience = 900ms

// A wait this short isn't worth a word.
const moment = 40ms

pub fn is_due() -> Bool {
  status = Autosave.status()
  status.is_failing or (time_left(status) is some(left) and left <= 0s)
}

// Returns none if every change is on disk.
fn time_left(status: Status) -> Duration? {
  (try status.unsaved_since) + patience - Clock.monotonic()
}

// Returns how long the screen may now stand still for the disk before it has to say so.
pub fn silent_wait() -> Duration {
  status = Autosave.status()
  if status.is_failing { return patience }  // The screen says "not saved" already.
  max(time_left(status) else 0s, moment)
}

// Makes sure that the warning comes on time, whether no key is pressed or a great many are.
pub fn keep_time() {
  if time_left(Autosave.status()) is some(left) and left > 0s { _ = ui.after("warning", left) }
  should_warn = is_due()
  if ui.has_changed("should warn", "{should_warn}") and should_warn { write_between_keys() }
}

// The warning as a part of a screen.
pub fn label() {
  text = if Autosave.status().first_clash is some(index)
      and ScreenIo.size().0 >= columns_for_reason {
    "{words}: gallery {index + 1} clashes"
  } else {
    words
  }

  ui.label(text, style: ink(color), width: :fixed(text.size))
}

// Writes in the top line's gap until the next frame. term_ui draws none before it has handled all
// the keys that came at once, which in a long game can take seconds.
fn write_between_keys() {
  (columns, _) = ScreenIo.size()
  write_on_top_line(columns / 2, [padded()])  // So the words begin the line's right half.
  ui.repaint()
}

// Writes over the top line, since term_ui draws nothing while a handler waits or once it has ended.
pub fn write_while_waiting() {
  (columns, _) = ScreenIo.size()
  var line = tui.Frame.new((columns, 1))
  line.put(0, 0, " Waiting for the disk".pad_end(columns), ink(picture.mist))
  warning = padded()
  line.put(columns - warning.text.size, 0, warning.text, warning.style)
  write_on_top_line(1, line.runs()[0])
}

// The same, in a key's handler. The game may go on, and then the top line has to be put back.
pub fn write_while_key_waits() {
  write_while_waiting()
  ui.repaint()
}

fn padded() -> Run { Run { text: " {words} ", style: ink(color) } }

// Goes behind term_ui's back. `column` counts from 1, as the terminal does.
fn write_on_top_line(column: Int, runs: [Run]) {
  _ = ScreenIo.draw("\x1b[1;{column}H" + tui.format_runs(runs, ScreenIo.palette()))
}
