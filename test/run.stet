// Plays the first gallery and a long game in the built program, PROGRAM, on a terminal of its own.
// Then it reopens that game, after q and after a kill. MOVES is its length, in whole hundreds.
import exec
import settings
import tasks
import extra/tui

// `screen` is a terminal emulator, which plays the program's output.
type Game { child: exec.Child, screen: tui.Pane }

fn Game.start() -> Game {
  program = settings.program("PROGRAM") else panic("PROGRAM isn't set")
  options = exec.Start {
    input: :terminal,
    output: :terminal,
    rows: 24,
    columns: 80,
    input_permit: exec.any_input(),
    // A script starts in an empty folder, so the player's own save is left alone.
    settings: [exec.EnvVar { name: "XDG_STATE_HOME", value: "state" }],
  }

  :started(child) = exec.start(program, options) else panic("it didn't start")
  Game { child, screen: tui.Pane.new(80, 24, 0) }
}

// Types the keys, and waits for the screen to show the text.
fn Game.press(edit self, keys: Str, text: Str) {
  terminal = Exec.stream(@child, :input) else panic("it has no terminal")
  terminal.add(keys.bytes)
  while not @screen.frame(0).text().contains(text) {
    output = tasks.limit_waits(10s, () => terminal.next()) catch _ { none }
    _ = @screen.push(output else panic("it didn't show {text}, but {@screen.frame(0).text()}"))
  }

  if @screen.frame(0).text().contains("not saved") { panic("it can't save") }
}

fn Game.quit(edit self) {
  terminal = Exec.stream(@child, :input) else panic("it has no terminal")
  terminal.add("q".bytes)

  // Read to the end, since it can't end while the terminal's buffer is full.
  while tasks.limit_waits(10s, () => terminal.next()) is not none {}
  if not exec.wait_for_end(@child) is :exited(0) { panic("it didn't end cleanly") }
}

fn count(moves: Int) -> Text { " {moves.with_commas()} moves" }

fn main() {
  var first = Game.start()
  first.press("", "Three Notches")
  first.press("jlxxklllllllllk", "Crossed in 15 moves")
  first.press("\r", "Four Corners")
  first.press("gk\r" + "u".repeat(15), "Two notches agree")
  first.press("", " 0 moves")

  // The keys of a long game are sent in rounds, to fit the terminal's buffer.
  moves = settings.int("MOVES", 100) else 5000
  for round in 1..=moves / 100 { first.press("lh".repeat(50), count(100 * round)) }
  first.press("l", count(moves + 1))
  first.press("u", count(moves))
  first.quit()

  started = Clock.monotonic()
  var second = Game.start()
  second.press("", count(moves))
  if Clock.monotonic() - started > 2s { panic("it took over two seconds to open") }
  second.press("u", count(moves - 1))

  // From (2, 4), one step south is beside the disc.
  second.press("j", "A wide disc to your east")
  second.press("x", count(moves + 1))
  _ = tasks.sleep(2s)
  _ = take second  // This kills it.

  var third = Game.start()
  third.press("", count(moves + 1))
  third.press("g", "crossed in 15 moves")
  third.quit()
}
