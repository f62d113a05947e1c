// These tests play whole sittings through the real main, on a simulated machine.
import sim
import unix { SignalKind }
import server/scenarios {
  HostProcess, becomes_true, main_host, read_file_bytes, remove_file, set_disk_fault, start_command,
  wait, write_file,
}
import ./sittings/game {
  Game, Parting, after_crossing, clash, endings, on_new_machine, remove_folder, saved_game,
  two_games, on_machine_with,
}
import ./main { sluggish_main }
import /test/fixtures { apology, first_solution, folder_path, question, save_path }

with scenarios

test "q saves the latest move, even while a slow disk is writing an earlier one" {
  on_new_machine(() => {
    game = Game.start()
    set_disk_fault(:slow(300ms))
    game.process.type_text("j")
    wait(each(10ms, 400ms, 700ms))
    game.process.type_text("lxq")
    expect game.process.wait_for_exit(3s) == 0 and saved_game().visit().move_count == 3
  })
}

test "a waiting game doesn't undo my starting over" {
  on_new_machine(() => {
    first = after_crossing()
    second = Game.start()
    remove_folder()
    expect first.end_by("\x03") == 130 and Game.start().end_by("jq") == 0
    wait(3s)
    expect second.shows("not saved")
    second.process.signal(:term)
    expect second.process.wait_for_exit(1s) is not none
    expect saved_game().visit().move_count == 1 and saved_game().progress[0].best is none
  })
}

test "a save that has gone is written again on ending, and a changed one is kept" {
  on_new_machine(() => {
    first = after_crossing()
    is_junk = each(false, true)
    if is_junk { write_file(save_path, "junk") } else { remove_file(save_path) }
    first.expect_end(each(endings))

    game = Game.start()
    expect game.shows("Crossed in 15 moves.")
    game.press("u", " 14 moves")
    expect scenarios.read_file("{save_path}.old-1") == if is_junk { "junk" } else { none }
  })
}

test "q asks if the folder has gone, unless there's nothing to lose" {
  on_new_machine(() => {
    (keys, should_ask) = each((first_solution, true), ("", false), ("gj\r", false))
    game = Game.start()
    game.process.type_text(keys)
    wait(2s)
    remove_folder()
    if should_ask { game.press("q", question) }
    expect game.end_by(if should_ask { "y" } else { "q" }) == 0
    expect not main_host().edit_disk(disk => disk.is_folder(folder_path))
  })
}

type Mishap =
  | nothing
  | deleted
  | junk
  | emptied
  | another_save
  | folder_in_its_place
  | folder_deleted
  | folder_replaced

// Returns what it has written over the save.
fn Mishap.happen(self) -> List<u8>? {
  written: List<u8>? = match self {
    :junk => copy "junk".bytes
    :emptied => []
    :another_save => Save { open: "Cargo", records: Map() }.encode()
    else => none
  }

  if written is some(contents) { write_file(save_path, contents) }
  if self is :deleted | :folder_in_its_place { remove_file(save_path) }
  if self is :folder_in_its_place { write_file("{save_path}/inside", "") }
  if self is :folder_deleted | :folder_replaced { remove_folder() }
  if self is :folder_replaced { write_file("{folder_path}/notes", "") }
  written
}

test "whatever has become of the save, q leaves all of my progress on the disk or asks" {
  on_new_machine(() => {
    expect Game.start().end_by("jlq") == 0
    game = Game.start()
    (mishap, is_full) = (each(Mishap.all), each(false, true))
    (keys, count) = each(("", 2), ("x", 3), ("xu", 2))
    written = mishap.happen()
    if is_full { set_disk_fault(:full, optional: true) }
    game.process.type_text(keys)
    wait(1s)

    can_write =
      not is_full and mishap is not :folder_in_its_place | :folder_deleted | :folder_replaced
    if can_write or (mishap is :nothing and count == 2) {
      expect game.end_by("q") == 0 and saved_game().visit().move_count == count
    } else {
      game.press("q", question)
      expect game.end_by("y") == 0
    }

    // What was written over the save is still there, and nothing else has been copied.
    can_copy = can_write or mishap is :emptied  // An empty file fits on a full disk.
    expect read_file_bytes("{save_path}.old-1") == if can_copy { written } else { none }
    expect read_file_bytes("{save_path}.old-2") is none
    expect can_write or written is none or read_file_bytes(save_path) == written
  })
}

test "a game that may not write asks too, if the save that it loaded has gone" {
  on_new_machine(() => {
    first = after_crossing()
    if each(false, true) {
      // A save that doesn't all fit can't be kept on a full disk.
      expect first.end_by("q") == 0
      write_file(save_path, Save { ..saved_game().to_save(), open: "Gone" }.encode())
      set_disk_fault(:full)
    }

    game = Game.start()
    expect game.shows("not saved") and game.shows(" 15 moves")
    set_disk_fault(:ok)

    // Another save may be the first game's own doing.
    mishap = each(Mishap.all)
    _ = mishap.happen()
    if mishap is :nothing | :another_save {
      expect game.end_by("q") == 0
    } else {
      game.press("q", question)
    }
  })
}

// Crosses the first gallery at ten keys a second. Each move has to show at once.
fn Game.cross_steadily(self, each_time: fn(), earlier_moves: Int = 0) {
  for index, key in first_solution.char_list() {
    @process.type_text("{key}")
    wait(100ms)
    expect @shows(" {earlier_moves + index + 1} move")
    each_time()
  }
}

// Crosses the first gallery, where the warning has to show within a second of the first key.
fn Game.cross_unsaved(self, earlier_moves: Int) {
  started = Clock.monotonic()
  @cross_steadily(() => {
    expect Clock.monotonic() - started < 1s or @shows("not saved")
  }, earlier_moves)
}

test "on a slow disk the game says that it isn't saved, until it is" {
  on_new_machine(() => {
    game = Game.start()
    set_disk_fault(:slow(3s))
    game.cross_unsaved(earlier_moves: 0)
    wait(2s)
    expect game.shows("not saved") and becomes_true(13s, () => not game.shows("not saved"))
    game.process.signal(:kill)
    scenarios.power_loss()
    expect saved_game().progress[0].best == 15
  })
}

test "on a disk that has hung, moves show at once, and the warning goes when it answers" {
  on_new_machine(() => {
    game = Game.start()
    game.press("lh", " 2 moves")
    wait(2s)
    set_disk_fault(:stalled(folder_path))
    game.cross_unsaved(earlier_moves: 2)
    set_disk_fault(:ok)
    expect becomes_true(4s, () => not game.shows("not saved")) and game.end_by("q") == 0
    Game.start().press("g", "crossed in 17 moves")
  })
}

test "a healthy disk never brings the warning" {
  on_new_machine(() => {
    game = Game.start()
    game.cross_steadily(() => { expect not game.shows("not saved") })
    expect scenarios.consistently(3s, () => not game.shows("not saved"))
    expect game.end_by("uq") == 0 and not game.process.terminal_output().contains("not saved")
  })
}

test "on a slow disk a signal waits for the last save" {
  on_new_machine(() => {
    game = Game.start()
    set_disk_fault(:slow(3s))
    game.cross_steadily(() => {})
    wait(2s)
    (signal, status) = each((SignalKind.term, 143), (:int, 130), (:hup, 129))
    game.process.signal(signal)
    expect game.process.wait_for_exit(20s) == status and saved_game().progress[0].best == 15
  })
}

test "a signal gives up on the last save after 20 seconds, and the one before is whole" {
  on_new_machine(() => {
    game = after_crossing()
    set_disk_fault(:slow(60s))
    game.press("u", " 14 moves")
    game.process.signal(:term)
    expect game.process.wait_for_exit(19900ms) is none and game.process.wait_for_exit(200ms) == 143
    expect saved_game().visit().move_count == 15
  })
}

test "if a slow save fails, the top line comes back, and keys that were typed after q count" {
  on_new_machine(() => {
    game = Game.start()
    set_disk_fault(:slow(3s))
    game.press("j", " 1 move")
    game.process.type_text("q")
    wait(1s)
    expect game.screen().lines()[0].words().list().join(" ") == "Waiting for the disk not saved"
    game.process.type_text("nl")
    remove_folder()
    wait(6s)
    expect game.shows("Three Notches") and game.shows("not saved  2 moves")
  })
}

type Pauses = List<u8> where 1 <= it.size <= 4

// Makes a move after each pause, which is in hundredths of a second, and then stops. All the while,
// the game has to say "not saved" unless the disk has every move that's over a second old.
fn check_warning(fault: scenarios.DiskFault, pauses: [u8], parting: Parting) {
  game = Game.start()
  expect game.end_by("jl") is none
  set_disk_fault(fault, optional: true)
  var times = List<Int>(), parting_time = 0
  for pause in pauses {
    parting_time += Int(pause) / 10
    times.push(parting_time)
  }

  for tenths in 0..=parting_time + 30 {
    game.process.type_text("x".repeat(times.count(time => time == tenths)))
    if tenths == parting_time {
      match parting {
        :walks_away => {}
        :quits => game.process.type_text("q")
        :interrupts => game.process.type_text("\x03")
        :suspends => game.process.type_text("\x1a")
        :terminates => {
          wait(10ms)
          game.process.signal(:term)
        }
      }
    }

    wait(100ms)
    if game.process.exit_code() is not none { break }
    due = 2 + times.count(time => time + 10 <= tenths + 1)
    expect saved_game().visit().move_count >= due or game.screen().lines()[0].contains("not saved")
  }

  set_disk_fault(:ok)
  wait(10s)
  expect saved_game().visit().move_count == 2 + times.size
  expect game.process.exit_code() is not none or not game.shows("not saved")
}

test "however slow the disk and however I stop, a move is saved in a second or the game says not" {
  set_time_limit(120s)
  on_new_machine(() => {
    fault: scenarios.DiskFault = each(:slow(450ms), :slow(3s), :stalled(folder_path))
    check_warning(fault, [0, 30], each(Parting.all))
  })
}

test "at any pace of keys and flushes, a move is saved in a second or the game says not" (
  flush: u8,
  pauses: Pauses,
  parting: Parting,
) {
  set_time_limit(120s)
  on_new_machine(() => { check_warning(:slow(10ms * Int(flush)), pauses, parting) })
}

test "however long the screen spends on keys, a healthy disk keeps up and brings no warning" (
  hundredths: u8,
) {
  set_time_limit(120s)
  move_time = 10ms + 10ms * Int(hundredths)
  on_machine_with(
    () => sluggish_main(move_time),
    () => {
      game = Game.start()
      expect game.end_by("lh") is none
      wait(2 * move_time + 1s)

      // These keys last at least three seconds. The disk has every move that's half a second old.
      (started, pairs) = (Clock.monotonic(), 1500 / move_time.ms() + 1)
      game.process.type_text("lh".repeat(pairs))
      while saved_game().visit().move_count < 2 + 2 * pairs {
        wait(100ms)
        made = (Clock.monotonic() - started - 500ms).ms().floor_div(move_time.ms())
        expect saved_game().visit().move_count >= 2 + min(made, 2 * pairs)
      }

      wait(move_time + 1s)
      expect not game.process.terminal_output().contains("not saved")
    },
  )
}

test "a flood of keys doesn't hide a slow disk" {
  on_machine_with(
    () => sluggish_main(10ms),
    () => {
      game = Game.start()
      set_disk_fault(:slow(3s))
      game.press("l", " 1 move")
      game.process.type_text("hl".repeat(150))
      wait(950ms)
      expect game.screen().lines()[0].contains("not saved")
    },
  )
}

// The warning can't come in the middle of a key, and it has a tenth of a second to spare.
type MoveMillis = Int where 25 <= it <= 75
type Trouble = slow(hundredths: u8) | hung | full

test "however many keys come at once, a move is saved in a second or the game says not" (
  millis: MoveMillis,
  trouble: Trouble,
) {
  set_time_limit(120s)
  on_machine_with(
    () => sluggish_main(1ms * millis),
    () => {
      game = Game.start()
      expect game.end_by("lh") is none
      set_disk_fault(match trouble {
        :slow(hundredths) => :slow(10ms * Int(hundredths))
        :hung => :stalled(folder_path)
        :full => :full
      })

      pairs = 1000 / millis
      game.process.type_text("lh".repeat(pairs))
      wait(1s)
      for tenths in 0..20 {
        due = 2 + min(100 * tenths / millis, 2 * pairs)
        expect saved_game().visit().move_count >= due
          or game.screen().lines()[0].contains("not saved")
        wait(100ms)
      }

      // The whole top line is put right afterward.
      set_disk_fault(:ok)
      game.process.type_text("l")
      wait(10s)
      expect game.screen().lines()[0].words().list().join(" ")
        == "1/12 Three Notches {2 * pairs + 3} moves"
    },
  )
}
