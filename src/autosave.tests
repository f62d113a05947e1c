// These tests play whole sittings through the real main, on a simulated machine.
import extra/tui
import server/scenarios {
  HostProcess, becomes_true, main_host, read_file_bytes, set_disk_fault, start_command, wait,
  write_file,
}
import ./grid { Spot }
import ./main

const save_path = "state/floors/progress"
const first_solution = "jlxxklllllllllk"
const apology = "Some progress couldn't be restored. The old save has been kept."

type Game { process: HostProcess }

fn Game.start() -> Game {
  game = Game { process: start_command("", has_terminal: true) }
  expect becomes_true(2s, () => game.shows("/12"))
  game
}

fn Game.screen(self) -> Text {
  var pane = tui.Pane.new(80, 24, 0)
  _ = pane.push(@process.terminal_output().bytes)
  pane.frame(0).text()
}

fn Game.shows(self, text: Str) -> Bool { @screen().contains(text) }

// Types the keys, and waits for the screen to show the text.
fn Game.press(self, keys: Str, text: Str) {
  @process.type_text(keys)
  for _ in 0..100 {
    wait(10ms)
    if @shows(text) { return }
  }

  panic("it didn't show {text}, but {@screen()}")
}

// Types the keys, and returns the exit status if the game ends at once.
fn Game.end_by(self, keys: Str) -> Int? {
  @process.type_text(keys)
  @process.wait_for_exit(500ms)
}

fn saved_game() -> App {
  App.restore(Save.decode(read_file_bytes(save_path) else []) else panic("there's no good save"))
}

test "Ctrl-C saves every gallery, but not a replay or what's held" with scenarios {
  scenarios.run(main.main, autostart: false, settings: ["XDG_STATE_HOME=state"], () => {
    first = Game.start()
    first.press(first_solution + "rgj\rkkl s", "move 0 of 19")
    wait(1500ms)
    expect first.shows("move 4 of 19") and first.end_by("\x03") == 130

    game = Game.start()
    expect game.shows("Four Corners") and game.shows(" 3 moves")
    expect game.shows("A wide disc to your east") and not game.shows("You hold")
    expect saved_game().visit().board.player == Spot { x: 2, y: 1 }
    game.press("g", "Floors That Aren't There")
    listed = game.screen().lines().filter(line => line.contains(" move"))
    expect listed.map(line => line.words().list().join(" "))
      == ["1 Three Notches crossed in 15 moves", "2 Four Corners 3 moves so far"]
    game.press("k\r", " 0 moves")
    game.press("u", "Crossed in 15 moves.")
    expect game.end_by("\x03") == 130 and Game.start().shows("Crossed in 15 moves.")
  })
}

test "a signal saves at once, and a kill loses at most the last second" with scenarios {
  scenarios.run(main.main, autostart: false, settings: ["XDG_STATE_HOME=state"], () => {
    first = Game.start()
    first.press("j", " 1 move")
    first.press("l", " 2 moves")
    first.process.signal(each(:hup, :int, :term))
    expect first.process.wait_for_exit(1s) is not none

    second = Game.start()
    expect second.shows(" 2 moves")
    second.press("x", " 3 moves")
    second.press("x", " 4 moves")
    wait(900ms)
    second.process.signal(:kill)

    third = Game.start()
    expect third.shows(" 4 moves") and not third.shows("not saved")
    third.press("kll", " 7 moves")  // The triangle stands.
  })
}

test "keys that never pause don't hold up the saving" with scenarios {
  scenarios.run(main.main, autostart: false, settings: ["XDG_STATE_HOME=state"], () => {
    game = Game.start()
    for round in 1..=30 {
      game.process.type_text("lh")
      wait(100ms)
      expect round < 10 or saved_game().visit().move_count >= 2 * (round - 9)
    }
  })
}

test "--help and a start without a terminal leave the save alone" with scenarios {
  scenarios.run(main.main, autostart: false, settings: ["XDG_STATE_HOME=state"], () => {
    if each(false, true) { write_file(save_path, "junk") }
    before = main_host().edit_disk(disk => (copy disk.files, disk.is_folder("state")))
    expect scenarios.run_command("--help", has_terminal: true).exit_code == 0
    expect scenarios.run_command("").exit_code == 1
    expect main_host().edit_disk(disk => (copy disk.files, disk.is_folder("state"))) == before
  })
}

test "a failed write is shown, and tried again at the next change and on ending" with scenarios {
  scenarios.run(main.main, autostart: false, settings: ["XDG_STATE_HOME=state"], () => {
    game = Game.start()
    game.press("jl", " 2 moves")
    wait(1s)
    expect not game.shows("not saved")

    set_disk_fault(:full)
    game.press("x", "not saved")
    expect saved_game().visit().move_count == 2
    set_disk_fault(:ok)
    game.press("x", " 4 moves")
    wait(1s)
    expect not game.shows("not saved") and saved_game().visit().move_count == 4

    set_disk_fault(:full)
    game.press("k", "not saved")
    set_disk_fault(:ok)
    expect game.end_by("\x03") == 130 and saved_game().visit().move_count == 5
  })
}

test "a bad save is reported at one start, even if nothing is played" with scenarios {
  scenarios.run(main.main, autostart: false, settings: ["XDG_STATE_HOME=state"], () => {
    write_file(save_path, "junk")
    game = Game.start()
    expect game.shows(apology) and not game.shows("not saved") and game.end_by("\x03") == 130
    expect not Game.start().shows("Some progress")
  })
}
