// Many keys at once, in a game so long that each of them takes time.
import extra/tui
import server/scenarios { set_disk_fault, wait }
import ./game { Game, on_sluggish_machine, saved_game }
import /test/fixtures { folder_path }

with scenarios

// The simulated terminal has 16 colors.
const bright_red = tui.Color.numbered(9)

// The warning can't come in the middle of a key, and it has a tenth of a second to spare.
type MoveMillis = Int where 25 <= it <= 75
type Trouble = slow(hundredths: u8) | hung | full

test "however long the screen spends on keys, a healthy disk keeps up and brings no warning" (
  hundredths: u8,
) {
  set_time_limit(120s)
  move_time = 10ms + 10ms * Int(hundredths)
  on_sluggish_machine(move_time, () => {
    game = Game.start()
    expect game.end_by("lh") is none
    wait(2 * move_time + 1s)

    // These keys last at least three seconds. The disk has every move that's half a second old.
    (started, pairs) = (Clock.monotonic(), 1500 / move_time.ms() + 1)
    game.process.type_text("lh".repeat(pairs))
    while saved_game().visit().move_count < 2 + 2 * pairs {
      wait(100ms)
      made = (Clock.monotonic() - started - 500ms).ms().floor_div(move_time.ms())
      expect saved_game().visit().move_count >= 2 + min(made, 2 * pairs)
    }

    wait(move_time + 1s)
    expect not game.process.terminal_output().contains("not saved")
  })
}

test "a flood of keys doesn't hide a slow disk" {
  on_sluggish_machine(10ms, () => {
    game = Game.start()
    set_disk_fault(:slow(3s))
    game.press("l", " 1 move")
    game.process.type_text("hl".repeat(150))
    wait(950ms)
    expect game.screen().lines()[0].contains("not saved")
  })
}

test "in a flood the warning is written in red from column 40, between the title and the count" {
  // A key takes this long with 20,000 moves to undo.
  on_sluggish_machine(3ms, () => {
    game = Game.start()
    game.press("lh", " 2 moves")
    wait(1s)
    set_disk_fault(:slow(3s))
    game.process.type_text("lh".repeat(1000))
    wait(1s)

    // The count is still the one from before the flood, so its keys are still being played.
    expect game.screen().lines()[0].trim_end()
      == " 1/12  Three Notches".pad_end(40) + "not saved" + "2 moves".pad_start(30)
    expect game.frame().runs()[0].any(run => {
      run.text.trim() == "not saved" and run.style.color == bright_red
    })
  })
}

test "however many keys come at once, a move is saved in a second or the game says not" (
  millis: MoveMillis,
  trouble: Trouble,
) {
  set_time_limit(120s)
  on_sluggish_machine(1ms * millis, () => {
    game = Game.start()
    expect game.end_by("lh") is none
    set_disk_fault(match trouble {
      :slow(hundredths) => :slow(10ms * Int(hundredths))
      :hung => :stalled(folder_path)
      :full => :full
    })

    pairs = 1000 / millis
    game.process.type_text("lh".repeat(pairs))
    wait(1s)
    for tenths in 0..20 {
      due = 2 + min(100 * tenths / millis, 2 * pairs)
      expect saved_game().visit().move_count >= due
        or game.screen().lines()[0].contains("not saved")
      wait(100ms)
    }

    // The whole top line is put right afterward.
    set_disk_fault(:ok)
    game.process.type_text("l")
    wait(10s)
    expect game.screen().lines()[0].words().list().join(" ")
      == "1/12 Three Notches {2 * pairs + 3} moves"
  })
}
