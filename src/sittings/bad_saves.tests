// A save that can't all be restored, whether it's found at the start or on taking over.
import server/scenarios { read_file_bytes, set_disk_fault, wait, write_file }
import ./game { Game, on_new_machine, saved_game, two_games }
import /src/app { App }
import /test/fixtures { apology, first_solution, save_path }

with scenarios

test "a bad save is reported at one start, even if nothing is played" {
  on_new_machine(() => {
    write_file(save_path, "junk")
    game = Game.start()
    expect game.shows(apology) and not game.shows("not saved") and game.end_by("\x03") == 130
    expect not Game.start().shows("Some progress")
  })
}

test "a save that's junk or cut short is kept, and every gallery starts afresh" {
  on_new_machine(() => {
    expect Game.start().end_by("jlq") == 0
    write_file(save_path, "junk")
    second = Game.start()
    expect second.shows("1/12") and second.shows(" 0 moves") and second.shows(apology)
    expect second.end_by("kq") == 0

    whole = read_file_bytes(save_path) else panic("there's no save")
    write_file(save_path, whole[..whole.size - 1])
    third = Game.start()
    expect third.shows("1/12") and third.shows(" 0 moves") and third.shows(apology)
    expect third.end_by("jq") == 0

    expect read_file_bytes("{save_path}.old-1") == "junk".bytes
    expect read_file_bytes("{save_path}.old-2") == whole[..whole.size - 1]
    fourth = Game.start()
    expect fourth.shows(" 1 move") and not fourth.shows("Some progress")
  })
}

test "a gallery that doesn't fit starts afresh, and the others are as they were" {
  on_new_machine(() => {
    expect Game.start().end_by(first_solution + "\rkklq") == 0

    // It's as if there had been land to the west of the start.
    var saved = saved_game().to_save()
    saved.records["Three Notches"].history.insert(0, :move(:walk(:east)))
    saved.records["Three Notches"].history.insert(0, :move(:walk(:west)))
    write_file(save_path, saved.encode())

    game = Game.start()
    expect game.shows("Four Corners") and game.shows(" 3 moves") and game.shows(apology)
    expect game.end_by("q") == 0 and saved_game().progress[0] == App.new().progress[0]
    expect read_file_bytes("{save_path}.old-1") == saved.encode()
  })
}

test "a save that has gone bad is kept and reported when a second game takes over" {
  on_new_machine(() => {
    (first, second) = two_games()
    write_file(save_path, "junk")
    first.process.signal(:kill)
    expect second.takes_over() and second.shows(apology)
    expect read_file_bytes("{save_path}.old-1") == "junk".bytes
    expect saved_game().visit().move_count == 2
    second.press("x", "A wide disc to your east")
  })
}

test "a bad save that's found on another screen is reported on the return to play" {
  on_new_machine(() => {
    (first, second) = two_games()
    (keys, heading, keys_there) =
      each(("xg", "3 moves so far", "j"), ("x?", "esc back", ""), ("xs", "move 0 of 15", ""))

    second.press(keys, heading)
    write_file(save_path, "junk")
    first.process.signal(:kill)
    wait(2s)
    second.press(keys_there + "\x1b", "z x turn")
    expect second.shows(apology) and read_file_bytes("{save_path}.old-1") == "junk".bytes
    second.press("x", "A wide disc to your east")
  })
}

test "a bad save is reported before the next key, even if the write after it is slow" {
  on_new_machine(() => {
    (first, second) = two_games()
    write_file(save_path, "junk")
    set_disk_fault(:slow(1s))
    first.process.signal(:kill)
    wait(3s)
    expect read_file_bytes("{save_path}.old-1") == "junk".bytes
    expect second.shows(apology) and second.shows("not saved")
  })
}
