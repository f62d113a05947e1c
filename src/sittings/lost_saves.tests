// A save or a folder that something else deletes, changes or replaces during play.
import io
import server/scenarios {
  becomes_true, main_host, read_file_bytes, remove_file, set_disk_fault, wait, write_file,
}
import ./game { Game, after_crossing, endings, on_new_machine, remove_folder, saved_game }
import /src/save { Save }
import /test/fixtures { first_solution, folder_path, question, save_path }

with scenarios

type Mishap =
  | nothing
  | deleted
  | junk
  | emptied
  | another_save
  | folder_in_its_place
  | folder_deleted
  | folder_replaced

// Returns what it has written over the save.
fn Mishap.happen(self) -> List<u8>? {
  written: List<u8>? = match self {
    :junk => copy "junk".bytes
    :emptied => []
    :another_save => Save { open: "Cargo", records: Map() }.encode()
    else => none
  }

  if written is some(contents) { write_file(save_path, contents) }
  if self is :deleted | :folder_in_its_place { remove_file(save_path) }
  if self is :folder_in_its_place { write_file("{save_path}/inside", "") }
  if self is :folder_deleted | :folder_replaced { remove_folder() }
  if self is :folder_replaced { write_file("{folder_path}/notes", "") }
  written
}

fn files_in_folder() -> List<Text> {
  main_host().edit_disk(disk => disk.files.keys()).filter(path => path.starts_with(folder_path))
}

test "a save that has gone is written again on ending, and a changed one is kept" {
  on_new_machine(() => {
    first = after_crossing()
    is_junk = each(false, true)
    if is_junk { write_file(save_path, "junk") } else { remove_file(save_path) }
    first.expect_end(each(endings))

    game = Game.start()
    expect game.shows("Crossed in 15 moves.")
    game.press("u", " 14 moves")
    expect scenarios.read_file("{save_path}.old-1") == if is_junk { "junk" } else { none }
  })
}

test "Ctrl-Z keeps a changed save and writes it again, so a kill then loses nothing" {
  on_new_machine(() => {
    first = after_crossing()
    write_file(save_path, "junk")
    first.process.type_text("\x1a")
    wait(1s)
    first.process.signal(:kill)
    expect Game.start().shows("Crossed in 15 moves.")
    expect read_file_bytes("{save_path}.old-1") == "junk".bytes
  })
}

test "q asks if the folder has gone, unless there's nothing to lose" {
  on_new_machine(() => {
    (keys, should_ask) = each((first_solution, true), ("", false), ("gj\r", false))
    game = Game.start()
    game.process.type_text(keys)
    wait(2s)
    remove_folder()
    if should_ask { game.press("q", question) }
    expect game.end_by(if should_ask { "y" } else { "q" }) == 0
    expect not main_host().edit_disk(disk => disk.is_folder(folder_path))
  })
}

test "whatever has become of the save, q leaves all of my progress on the disk or asks" {
  on_new_machine(() => {
    expect Game.start().end_by("jlq") == 0
    game = Game.start()
    (mishap, is_full) = (each(Mishap.all), each(false, true))
    (keys, count) = each(("", 2), ("x", 3), ("xu", 2))
    written = mishap.happen()
    if is_full { set_disk_fault(:full, optional: true) }
    game.process.type_text(keys)
    wait(1s)

    can_write =
      not is_full and mishap is not :folder_in_its_place | :folder_deleted | :folder_replaced
    if can_write or (mishap is :nothing and count == 2) {
      expect game.end_by("q") == 0 and saved_game().visit().move_count == count
    } else {
      game.press("q", question)
      expect game.end_by("y") == 0
    }

    // What was written over the save is still there, and nothing else has been copied.
    can_copy = can_write or mishap is :emptied  // An empty file fits on a full disk.
    expect read_file_bytes("{save_path}.old-1") == if can_copy { written } else { none }
    expect read_file_bytes("{save_path}.old-2") is none
    expect can_write or written is none or read_file_bytes(save_path) == written
  })
}

test "a game that may not write asks too, if the save that it loaded has gone" {
  on_new_machine(() => {
    first = after_crossing()
    if each(false, true) {
      // A save that doesn't all fit can't be kept on a full disk.
      expect first.end_by("q") == 0
      write_file(save_path, Save { ..saved_game().to_save(), open: "Gone" }.encode())
      set_disk_fault(:full)
    }

    game = Game.start()
    expect game.shows("not saved") and game.shows(" 15 moves")
    set_disk_fault(:ok)

    // Another save may be the first game's own doing.
    mishap = each(Mishap.all)
    _ = mishap.happen()
    if mishap is :nothing | :another_save {
      expect game.end_by("q") == 0
    } else {
      game.press("q", question)
    }
  })
}

test "a folder that's replaced while a changed save is being kept is left alone" {
  on_new_machine(() => {
    game = after_crossing()
    write_file(save_path, "junk")
    set_disk_fault(:slow(3s))
    game.press("u", " 14 moves")
    expect becomes_true(10s, () => read_file_bytes("{save_path}.old-1") is not none)
    main_host().run_function(() => {
      io.rename(folder_path, "state/moved", durable: false) catch e { panic("{e}") }
    })

    write_file(save_path, "other")
    wait(15s)
    expect files_in_folder() == [save_path] and read_file_bytes(save_path) == "other".bytes
    expect game.shows("not saved")
    game.press("q", question)
    expect game.end_by("y") == 0
    expect files_in_folder() == [save_path] and read_file_bytes(save_path) == "other".bytes
  })
}

test "a waiting game doesn't undo my starting over" {
  on_new_machine(() => {
    first = after_crossing()
    second = Game.start()
    remove_folder()
    expect first.end_by("\x03") == 130 and Game.start().end_by("jq") == 0
    wait(3s)
    expect second.shows("not saved")
    second.process.signal(:term)
    expect second.process.wait_for_exit(1s) is not none
    expect saved_game().visit().move_count == 1 and saved_game().progress[0].best is none
  })
}
