// A disk that's slow or has hung: when the warning shows, and how long the game waits on ending.
import unix { SignalKind }
import server/scenarios { becomes_true, set_disk_fault, wait }
import ./game { Game, Parting, after_crossing, on_new_machine, remove_folder, saved_game }
import /test/fixtures { first_solution, folder_path }

with scenarios

// Crosses the first gallery at ten keys a second. Each move has to show at once.
fn Game.cross_steadily(self, each_time: fn(), earlier_moves: Int = 0) {
  for index, key in first_solution.char_list() {
    @process.type_text("{key}")
    wait(100ms)
    expect @shows(" {earlier_moves + index + 1} move")
    each_time()
  }
}

// Crosses the first gallery, where the warning has to show within a second of the first key.
fn Game.cross_unsaved(self, earlier_moves: Int) {
  started = Clock.monotonic()
  @cross_steadily(() => {
    expect Clock.monotonic() - started < 1s or @shows("not saved")
  }, earlier_moves)
}

type Pauses = List<u8> where 1 <= it.size <= 4

// Makes a move after each pause, which is in hundredths of a second, and then stops. All the while,
// the game has to say "not saved" unless the disk has every move that's over a second old.
fn check_warning(fault: scenarios.DiskFault, pauses: [u8], parting: Parting) {
  game = Game.start()
  expect game.end_by("jl") is none
  set_disk_fault(fault, optional: true)
  var times = List<Int>(), parting_time = 0
  for pause in pauses {
    parting_time += Int(pause) / 10
    times.push(parting_time)
  }

  for tenths in 0..=parting_time + 30 {
    game.process.type_text("x".repeat(times.count(time => time == tenths)))
    if tenths == parting_time {
      match parting {
        :walks_away => {}
        :quits => game.process.type_text("q")
        :interrupts => game.process.type_text("\x03")
        :suspends => game.process.type_text("\x1a")
        :terminates => {
          wait(10ms)
          game.process.signal(:term)
        }
      }
    }

    wait(100ms)
    if game.process.exit_code() is not none { break }
    due = 2 + times.count(time => time + 10 <= tenths + 1)
    expect saved_game().visit().move_count >= due or game.screen().lines()[0].contains("not saved")
  }

  set_disk_fault(:ok)
  wait(10s)
  expect saved_game().visit().move_count == 2 + times.size
  expect game.process.exit_code() is not none or not game.shows("not saved")
}

test "a healthy disk never brings the warning" {
  on_new_machine(() => {
    game = Game.start()
    game.cross_steadily(() => { expect not game.shows("not saved") })
    expect scenarios.consistently(3s, () => not game.shows("not saved"))
    expect game.end_by("uq") == 0 and not game.process.terminal_output().contains("not saved")
  })
}

test "on a slow disk the game says that it isn't saved, until it is" {
  on_new_machine(() => {
    game = Game.start()
    set_disk_fault(:slow(3s))
    game.cross_unsaved(earlier_moves: 0)
    wait(2s)
    expect game.shows("not saved") and becomes_true(13s, () => not game.shows("not saved"))
    game.process.signal(:kill)
    scenarios.power_loss()
    expect saved_game().progress[0].best == 15
  })
}

test "on a disk that has hung, moves show at once, and the warning goes when it answers" {
  on_new_machine(() => {
    game = Game.start()
    game.press("lh", " 2 moves")
    wait(2s)
    set_disk_fault(:stalled(folder_path))
    game.cross_unsaved(earlier_moves: 2)
    set_disk_fault(:ok)
    expect becomes_true(4s, () => not game.shows("not saved")) and game.end_by("q") == 0
    Game.start().press("g", "crossed in 17 moves")
  })
}

test "however slow the disk and however I stop, a move is saved in a second or the game says not" {
  set_time_limit(120s)
  on_new_machine(() => {
    fault: scenarios.DiskFault = each(:slow(450ms), :slow(3s), :stalled(folder_path))
    check_warning(fault, [0, 30], each(Parting.all))
  })
}

test "at any pace of keys and flushes, a move is saved in a second or the game says not" (
  flush: u8,
  pauses: Pauses,
  parting: Parting,
) {
  set_time_limit(120s)
  on_new_machine(() => { check_warning(:slow(10ms * Int(flush)), pauses, parting) })
}

test "q saves the latest move, even while a slow disk is writing an earlier one" {
  on_new_machine(() => {
    game = Game.start()
    set_disk_fault(:slow(300ms))
    game.process.type_text("j")
    wait(each(10ms, 400ms, 700ms))
    game.process.type_text("lxq")
    expect game.process.wait_for_exit(3s) == 0 and saved_game().visit().move_count == 3
  })
}

test "if a slow save fails, the top line comes back, and keys that were typed after q count" {
  on_new_machine(() => {
    game = Game.start()
    set_disk_fault(:slow(3s))
    game.press("j", " 1 move")
    game.process.type_text("q")
    wait(1s)
    expect game.screen().lines()[0].words().list().join(" ") == "Waiting for the disk not saved"
    game.process.type_text("nl")
    remove_folder()
    wait(6s)
    expect game.shows("Three Notches") and game.shows("not saved  2 moves")
  })
}

test "on a slow disk a signal waits for the last save" {
  on_new_machine(() => {
    game = Game.start()
    set_disk_fault(:slow(3s))
    game.cross_steadily(() => {})
    wait(2s)
    (signal, status) = each((SignalKind.term, 143), (:int, 130), (:hup, 129))
    game.process.signal(signal)
    expect game.process.wait_for_exit(20s) == status and saved_game().progress[0].best == 15
  })
}

test "a signal gives up on the last save after 20 seconds, and the one before is whole" {
  on_new_machine(() => {
    game = after_crossing()
    set_disk_fault(:slow(60s))
    game.press("u", " 14 moves")
    game.process.signal(:term)
    expect game.process.wait_for_exit(19900ms) is none and game.process.wait_for_exit(200ms) == 143
    expect saved_game().visit().move_count == 15
  })
}
