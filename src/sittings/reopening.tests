// When the game saves on a healthy disk, and what the next sitting finds.
import server/scenarios { main_host, wait, write_file }
import ./game { Game, on_new_machine, saved_game }
import /src/floors
import /src/grid { Spot }
import /test/fixtures { first_solution, save_path }

with scenarios

test "q saves and quits at once, and undo carries on at the next sitting" {
  on_new_machine(() => {
    first = Game.start()
    expect first.shows("r restart")
    first.press("jl", "z x turn")
    expect not first.shows("r restart") and first.end_by("xxklllq") == 0
    expect saved_game().visit().board.player == Spot { x: 5, y: 4 }

    game = Game.start()
    expect game.shows(" 8 moves")
    game.press("uuuuu", " 3 moves")
    expect game.shows("pointing north-west and north-east") and game.end_by("q") == 0
    position = saved_game().visit().board
    expect position.player == Spot { x: 2, y: 5 }
    expect not floors.is_floored(Spot { x: 5, y: 4 }, position.discs, position.ground.pillars)
  })
}

test "Ctrl-C saves every gallery, but not a replay or what's held" {
  on_new_machine(() => {
    first = Game.start()
    first.press(first_solution + "rgj\rkkl s", "move 0 of 19")
    wait(1500ms)
    expect first.shows("move 4 of 19") and first.end_by("\x03") == 130

    game = Game.start()
    expect game.shows("Four Corners") and game.shows(" 3 moves")
    expect game.shows("A wide disc to your east") and not game.shows("You hold")
    expect saved_game().visit().board.player == Spot { x: 2, y: 1 }
    game.press("g", "Floors That Aren't There")
    listed = game.screen().lines().filter(line => line.contains(" move"))
    expect listed.map(line => line.words().list().join(" "))
      == ["1 Three Notches crossed in 15 moves", "2 Four Corners 3 moves so far"]
    game.press("k\r", " 0 moves")
    game.press("u", "Crossed in 15 moves.")
    expect game.end_by("\x03") == 130 and Game.start().shows("Crossed in 15 moves.")
  })
}

test "a signal saves at once, and a kill loses at most the last second" {
  on_new_machine(() => {
    first = Game.start()
    first.press("j", " 1 move")
    first.press("l", " 2 moves")
    first.process.signal(each(:hup, :int, :term))
    expect first.process.wait_for_exit(1s) is not none

    second = Game.start()
    expect second.shows(" 2 moves")
    second.press("x", " 3 moves")
    second.press("x", " 4 moves")
    wait(900ms)
    second.process.signal(:kill)

    third = Game.start()
    expect third.shows(" 4 moves") and not third.shows("not saved")
    third.press("kll", " 7 moves")  // The triangle stands.
  })
}

test "Ctrl-Z saves first, since nothing is saved while the game is suspended" {
  on_new_machine(() => {
    game = Game.start()
    game.press("j", " 1 move")
    wait(50ms)
    game.process.type_text("l\x1a")
    wait(50ms)
    game.process.signal(:kill)
    expect saved_game().visit().move_count == 2
  })
}

test "keys that never pause don't hold up the saving" {
  on_new_machine(() => {
    game = Game.start()
    for round in 1..=30 {
      game.process.type_text("lh")
      wait(100ms)
      expect round < 10 or saved_game().visit().move_count >= 2 * (round - 9)
    }
  })
}

test "--help and a start without a terminal leave the save alone" {
  on_new_machine(() => {
    if each(false, true) { write_file(save_path, "junk") }
    before = main_host().edit_disk(disk => (copy disk.files, disk.is_folder("state")))
    expect scenarios.run_command("--help", has_terminal: true).exit_code == 0
    expect scenarios.run_command("").exit_code == 1
    expect main_host().edit_disk(disk => (copy disk.files, disk.is_folder("state"))) == before
  })
}
