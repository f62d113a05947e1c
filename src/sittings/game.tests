// The tests in this folder play whole sittings through the real main, on a simulated machine. These
// are the helpers that they share.
import io
import extra/tui
import server/scenarios {
  HostProcess, becomes_true, main_host, read_file_bytes, start_command, wait,
}
import /src/app { App }
import /src/main
import /src/save { Save }
import /test/fixtures { first_solution, folder_path, save_path }

pub const clash = "not saved: gallery 1 clashes"

// Plays a scene on a machine that has the game, and no save.
pub fn on_new_machine(scene: fn()) { on_machine_with(main.main, scene) }

// The same, where each key that changes the count takes this long.
pub fn on_sluggish_machine(move_time: Duration, scene: fn()) {
  on_machine_with(() => main.sluggish_main(move_time), scene)
}

fn on_machine_with(program: concurrent fn() -> u8, scene: fn()) {
  scenarios.run(program, autostart: false, settings: ["XDG_STATE_HOME=state"], scene)
}

pub data Game { process: HostProcess }

pub fn Game.start() -> Game {
  game = Game { process: start_command("", has_terminal: true) }
  expect becomes_true(2s, () => game.shows("/12"))
  game
}

pub fn Game.frame(self) -> tui.Frame {
  var pane = tui.Pane.new(80, 24, 0)
  _ = pane.push(@process.terminal_output().bytes)
  pane.frame(0)
}

pub fn Game.screen(self) -> Text { @frame().text() }

pub fn Game.shows(self, text: Str) -> Bool { @screen().contains(text) }

pub fn Game.comes_to_show(self, text: Str) -> Bool { becomes_true(2s, () => @shows(text)) }

pub fn Game.takes_over(self) -> Bool { becomes_true(2s, () => not @shows("not saved")) }

// Types the keys, and waits for the screen to show the text.
pub fn Game.press(self, keys: Str, text: Str) {
  @process.type_text(keys)
  for _ in 0..100 {
    wait(10ms)
    if @shows(text) { return }
  }

  panic("it didn't show {text}, but {@screen()}")
}

// Types the keys, and returns the exit status if the game ends at once.
pub fn Game.end_by(self, keys: Str) -> Int? {
  @process.type_text(keys)
  @process.wait_for_exit(500ms)
}

// How the player stops. The game waits for the disk after each of these but the first.
pub type Parting = walks_away | quits | interrupts | suspends | terminates

pub const endings: List<Parting> = [:quits, :interrupts, :terminates]

// The game has to end at once. The test is run for each signal that terminates it.
pub fn Game.expect_end(self, parting: Parting) {
  match parting {
    :quits => expect @end_by("q") == 0
    :interrupts => expect @end_by("\x03") == 130
    :terminates => {
      @process.signal(each(:hup, :int, :term))
      expect @process.wait_for_exit(500ms) is not none
    }
    :walks_away | :suspends => panic("a game goes on if its player {parting}")
  }
}

// Returns a game that has crossed the first gallery, and saved that.
pub fn after_crossing() -> Game {
  game = Game.start()
  game.press(first_solution, "Crossed in 15 moves.")
  wait(2s)
  game
}

// Returns a game that has saved two moves, and a second one that's waiting for its folder.
pub fn two_games() -> (Game, Game) {
  first = Game.start()
  first.press("jl", " 2 moves")
  wait(2s)
  second = Game.start()
  expect second.shows(" 2 moves") and second.shows("not saved")
  (first, second)
}

pub fn saved_game() -> App {
  App.restore(Save.decode(read_file_bytes(save_path) else []) else panic("there's no good save"))
}

pub fn remove_folder() {
  main_host().run_function(() => io.remove_tree(folder_path) catch e { panic("{e}") })
}
