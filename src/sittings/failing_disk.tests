// A disk that's full or failing, and a save that's out of reach from the start.
import server/scenarios { main_host, set_disk_fault, wait, write_file }
import ./game { Game, after_crossing, on_new_machine, saved_game }
import /test/fixtures { question }

with scenarios

test "a failed write is shown, and tried again at the next change and on ending" {
  on_new_machine(() => {
    game = Game.start()
    game.press("jl", " 2 moves")
    wait(1s)
    expect not game.shows("not saved")

    set_disk_fault(:full)
    game.press("x", "not saved")
    expect saved_game().visit().move_count == 2
    set_disk_fault(:ok)
    game.press("x", " 4 moves")
    wait(1s)
    expect not game.shows("not saved") and saved_game().visit().move_count == 4

    set_disk_fault(:full)
    game.press("k", "not saved")
    set_disk_fault(:ok)
    expect game.end_by("\x03") == 130 and saved_game().visit().move_count == 5
  })
}

test "on a full disk q asks, unless the game is as it was saved, and tries again" {
  on_new_machine(() => {
    game = Game.start()
    game.press("jl", " 2 moves")
    wait(2s)
    set_disk_fault(:full)
    game.press("x", "not saved")
    expect saved_game().visit().move_count == 2
    game.press("q", question)
    game.press("n", "q quit")

    has_room = each(true, false)
    if has_room { set_disk_fault(:ok) }
    expect game.end_by(if has_room { "q" } else { "uq" }) == 0
    set_disk_fault(:ok)
    expect Game.start().shows(if has_room { " 3 moves" } else { " 2 moves" })
  })
}

test "a write that fails while the game is ending is tried again" {
  on_new_machine(() => {
    game = after_crossing()
    set_disk_fault(:slow(1s))
    game.press("u", " 14 moves")
    wait(100ms)
    game.process.signal(:term)
    main_host().edit_disk(disk => { disk.failing_syncs = 1 })
    expect game.process.wait_for_exit(10s) == 143
    scenarios.power_loss()
    expect saved_game().visit().move_count == 14
  })
}

test "whatever fails, the save is whole, and q loses nothing without asking" {
  on_new_machine(() => {
    expect Game.start().end_by("jlq") == 0
    game = Game.start()
    status = simulate(() => {
      game.process.type_text("x")
      wait(50ms)
      game.process.type_text("xq")
      game.process.wait_for_exit(5s)
    })

    scenarios.power_loss()
    count = saved_game().visit().move_count
    expect 2 <= count <= 4 and (status != 0 or count == 4)
  })
}

test "a game that can't reach its save asks only if something has changed" {
  on_new_machine(() => {
    write_file("state", "a plain file")
    game = Game.start()
    expect game.shows("not saved")
    game.press("kq", question)
    expect game.end_by(each("nuq", "nugj\rq")) == 0
  })
}

test "a game that couldn't reach its save never writes, even once it could" {
  on_new_machine(() => {
    write_file("state", "a plain file")
    game = Game.start()
    main_host().edit_disk(disk => { _ = disk.files.swap_remove("state") })
    game.press("k", " 1 move")
    wait(3s)
    game.press("q", question)
    expect game.shows("not saved") and game.end_by("y") == 0
    expect main_host().edit_disk(disk => disk.files.is_empty() and not disk.is_folder("state"))
  })
}
