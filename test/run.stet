// Plays the first gallery and a long game in the built program, PROGRAM, on a terminal of its own.
// Then it reopens that game, after q and after a kill, and has a second game take it over. MOVES is
// its length, in whole hundreds. Last, it floods a game of 20,000 moves with keys, and kills one
// whose disk has stalled in renaming.
import exec
import io
import settings
import tasks
import extra/tui
import /src/app { App }
import /src/grid { Spot }
import /src/save { Save }
import ./fixtures { first_solution, question, save_path }

// `screen` is a terminal emulator, which plays the program's output.
type Game { child: exec.Child, screen: tui.Pane, is_waiting: Bool }

fn Game.start(is_waiting: Bool = false) -> Game {
  Game.start_by(settings.program("PROGRAM") else panic("PROGRAM isn't set"), is_waiting)
}

fn Game.start_by(program: exec.Command, is_waiting: Bool) -> Game {
  options = exec.Start {
    input: :terminal,
    output: :terminal,
    rows: 24,
    columns: 80,
    input_permit: exec.any_input(),
    // A script starts in an empty folder, so the player's own save is left alone.
    settings: [exec.EnvVar { name: "XDG_STATE_HOME", value: "state" }],
  }

  :started(child) = exec.start(program, options) else panic("it didn't start")
  Game { child, screen: tui.Pane.new(80, 24, 0), is_waiting }
}

fn Game.shows(self, text: Str) -> Bool { @screen.frame(0).text().contains(text) }

fn Game.read_more(edit self, awaited: Str, patience: Duration = 10s) {
  terminal = Exec.stream(@child, :input) else panic("it has no terminal")
  output = tasks.limit_waits(patience, () => terminal.next()) catch _ { none }
  _ = @screen.push(output else panic("it didn't show {awaited}, but {@screen.frame(0).text()}"))
  if @shows("not saved") and not @is_waiting { panic("it warned: {@screen.frame(0).text()}") }
}

// Types the keys, and waits for the screen to show the text.
fn Game.press(edit self, keys: Str, text: Str) {
  terminal = Exec.stream(@child, :input) else panic("it has no terminal")
  terminal.add(keys.bytes)
  while not @shows(text) { @read_more(text) }
  if @shows("not saved") != @is_waiting { panic("its warning is wrong: {@screen.frame(0).text()}") }
}

fn Game.await_take_over(edit self) {
  started = Clock.monotonic()
  while @shows("not saved") { @read_more("that it's saved") }
  if Clock.monotonic() - started > 2s { panic("it took over two seconds to take over") }
  @is_waiting = false
}

fn Game.quit(edit self) {
  terminal = Exec.stream(@child, :input) else panic("it has no terminal")
  terminal.add("q".bytes)

  // Read to the end, since it can't end while the terminal's buffer is full.
  while tasks.limit_waits(10s, () => terminal.next()) is not none {}
  if not exec.wait_for_end(@child) is :exited(0) { panic("it didn't end cleanly") }
}

fn count(moves: Int) -> Text { " {moves.with_commas()} moves" }

fn main() {
  var first = Game.start()
  first.press("", "Three Notches")
  first.press(first_solution, "Crossed in 15 moves")
  first.press("\r", "Four Corners")
  first.press("gk\r" + "u".repeat(15), "Two notches agree")
  first.press("", " 0 moves")

  // The keys of a long game are sent in rounds, to fit the terminal's buffer.
  moves = settings.int("MOVES", 100) else 5000
  for round in 1..=moves / 100 { first.press("lh".repeat(50), count(100 * round)) }
  first.press("l", count(moves + 1))
  first.press("u", count(moves))
  first.quit()

  started = Clock.monotonic()
  var second = Game.start()
  second.press("", count(moves))
  if Clock.monotonic() - started > 2s { panic("it took over two seconds to open") }
  second.press("u", count(moves - 1))

  // From (2, 4), one step south is beside the disc.
  second.press("j", "A wide disc to your east")
  second.press("x", count(moves + 1))
  _ = tasks.sleep(2s)
  _ = take second  // This kills it.

  var third = Game.start()
  third.press("", count(moves + 1))
  third.press("g", "crossed in 15 moves")
  third.quit()

  take_over(moves + 1)
  flood()
  stall_renaming()
}

// The saved game has this many moves, and a disc is at hand.
fn take_over(moves: Int) {
  var first = Game.start()
  first.press("", count(moves))
  var second = Game.start(is_waiting: true)
  second.press("", count(moves))

  // A game that's suspended still has the folder.
  if not Exec.signal(first.child, :stop, false) is :done { panic("it can't be suspended") }
  second.press("x", count(moves + 1))
  _ = tasks.sleep(3s)
  second.press("q", question)
  var onlooker = Game.start(is_waiting: true)
  onlooker.press("", count(moves))
  onlooker.quit()

  _ = take first
  second.await_take_over()
  _ = take second

  var third = Game.start()
  third.press("", count(moves + 1))
  third.quit()
}

// Replaces the save with one that has `lh` over and over.
fn save_steps(moves: Int) {
  var game = App.new()
  for step in 0..moves {
    game.act(:step(if step % 2 == 0 { :east } else { :west }))
  }

  io.save(save_path, game.to_save().encode())
}

fn saved_player() -> Spot {
  saved = Save.decode(io.read(save_path)) else panic("there's no good save")
  App.restore(saved).visit().board.player
}

// Panics if the save stands still for half a second, until this is canceled.
fn expect_steady_saves() {
  var size = 0, since = Clock.monotonic()
  while tasks.sleep(5ms) is :woke {
    details = (io.stat(save_path) catch _ { none }) else continue
    if details.size != size { (size, since) = (details.size, Clock.monotonic()) }
    if Clock.monotonic() - since > 500ms { panic("it didn't save for half a second") }
  }
}

fn flood() {
  save_steps(20_000)
  var first = Game.start()
  first.press("", count(20_000))
  first.press("lh".repeat(1000), "")
  tasks.cancel_when(
    () => while not first.shows(count(22_000)) { first.read_more("22,000 moves", 60s) },
    expect_steady_saves,
  )

  _ = tasks.sleep(1s)
  _ = take first
  if saved_player() != (Spot { x: 1, y: 4 }) { panic("it saved the wrong position") }

  var second = Game.start()
  second.press("", count(22_000))
  second.press("u", count(21_999))
  second.quit()
  if saved_player() != (Spot { x: 2, y: 4 }) { panic("it undid to the wrong position") }
}

fn can_trace() -> Bool {
  probe = exec.run("strace -D -o /dev/null true") catch _ { return false }
  probe.status is :exited(0)
}

// No warning is promised here, but the earlier save has to stay whole.
fn stall_renaming() {
  if not can_trace() {
    return Console.print("strace doesn't work here, so no rename was delayed")
  }

  save_steps(2)
  program = exec.any_argument(Env.get("PROGRAM") else panic("PROGRAM isn't set"))
  var first = Game.start_by(
    "strace -D -f -o /dev/null -e inject=/^rename:delay_enter=5s -- {program}",
    is_waiting: false,
  )

  first.press("", count(2))
  terminal = Exec.stream(first.child, :input) else panic("it has no terminal")
  for key in first_solution.bytes {
    terminal.add([key])
    _ = tasks.sleep(100ms)
  }

  _ = tasks.sleep(1500ms)
  _ = take first

  var second = Game.start()
  second.press("", count(2))
  if second.shows("couldn't be restored") { panic("the save wasn't whole") }
  second.quit()
}
