// A gallery in which a second game's taking over would lose what another game has saved.
import server/scenarios { read_file_bytes, remove_file, set_disk_fault, wait }
import ./game { Game, clash, on_new_machine, remove_folder, saved_game, two_games }
import /src/app { GalleryIndex }
import /src/controls
import /src/galleries
import /src/grid { Side, Spot }
import /test/fixtures { question, save_path }

with scenarios

// Returns the keys that open a gallery, and take a step there.
fn step_in(index: GalleryIndex) -> Text {
  start = galleries.all[index].start
  open_sides = Side.all.filter(side => {
    _ = start.after(:walk(side)) catch _ { return false }
    true
  })

  "g" + "k".repeat(11) + "j".repeat(index) + "\r" + controls.key_for(:step(open_sides[0]))
}

test "a game that would lose the first's crossing waits on, and holds up no other" {
  on_new_machine(() => {
    (first, second) = two_games()
    expect first.end_by("xxklllllllllkq") == 0
    wait(3s)
    expect second.shows("not saved") and second.shows(" 2 moves")

    third = Game.start()
    expect third.takes_over() and third.end_by("q") == 0
    expect if each(true, false) { second.end_by("q") == 0 } else { second.end_by("x\x03") == 130 }
    expect Game.start().shows("Crossed in 15 moves.")
  })
}

test "a game that's behind in a gallery takes over once it has undone and left it" {
  on_new_machine(() => {
    (first, second) = two_games()
    second.press("h", " 3 moves")
    expect first.end_by("xxq") == 0 and not second.takes_over()
    second.press("u", " 2 moves")
    expect not second.takes_over() and second.shows(" 2 moves")
    second.press("gj\r", "Four Corners")
    expect second.takes_over()
    second.press("gk\r", " 4 moves")
  })
}

test "a clash is explained, and undoing ends it even after a crossing" {
  on_new_machine(() => {
    (first, second) = two_games()
    second.press("xxklllllllllk\rkkl", " 3 moves")
    wait(1s)
    expect second.shows("not saved  3 moves")
    expect first.end_by("kq") == 0 and second.comes_to_show(clash)
    second.press("gk\r" + "u".repeat(20) + "gj\r", "Four Corners")
    expect second.takes_over()
    second.process.signal(:kill)

    game = Game.start()
    expect game.shows("Four Corners") and game.shows(" 3 moves")
    game.press("g", "crossed in 15 moves")
    game.press("k\r", "Three Notches")
    wait(1s)
    expect game.shows(" 3 moves") and saved_game().visit().board.player == Spot { x: 2, y: 4 }
    game.press("u", " 2 moves")
    expect game.end_by("q") == 0 and saved_game().visit().board.player == Spot { x: 2, y: 5 }
  })
}

test "undoing more than my own moves ends a clash" {
  on_new_machine(() => {
    (first, second) = two_games()
    expect first.end_by("kq") == 0
    second.press("xuuugj\r", "Four Corners")
    expect second.takes_over()
    second.press("g", "3 moves so far")
  })
}

test "a restart doesn't end a clash" {
  on_new_machine(() => {
    (first, second) = two_games()
    expect first.end_by("kq") == 0
    written = read_file_bytes(save_path)
    second.press("xrgj\r", "Four Corners")
    wait(2s)
    expect second.shows(clash) and second.end_by("\x03") == 130
    expect read_file_bytes(save_path) == written
  })
}

test "a best that was combined with the other game's moves isn't taken for saved" {
  on_new_machine(() => {
    (first, second) = two_games()
    expect first.end_by("kq") == 0
    set_disk_fault(:full)
    second.press("xxklllllllllk" + "u".repeat(15) + "gj\r", "Four Corners")
    expect not second.takes_over()
    second.press("q", question)
    set_disk_fault(:ok)
    expect second.end_by("nq") == 0
    expect saved_game().progress[0].best == 15 and saved_game().progress[0].visit.move_count == 3
  })
}

test "the warning names the lowest gallery that clashes, on every screen" {
  set_time_limit(120s)
  on_new_machine(() => {
    (first, second) = (Game.start(), Game.start())
    index = each(0, 5, 10)
    second.process.type_text(step_in(11) + step_in(index))
    expect first.end_by(step_in(11) + "r" + step_in(index) + "rq") == 0
    wait(1s)
    for keys in ["", "?", "?g", "gs", "sq"] {
      second.process.resize(80, 24)
      second.process.type_text(keys)
      wait(100ms)
      expect second.screen().lines()[0].contains("not saved: gallery {index + 1} clashes")
      second.process.resize(52, 17)
      wait(100ms)
      expect second.screen().lines()[0].contains("not saved") and not second.shows("clashes")
    }
  })
}

test "the reason for a clash needs 80 columns, and comes back with them" {
  on_new_machine(() => {
    (first, second) = two_games()
    second.press("x", " 3 moves")
    expect first.end_by("kq") == 0 and second.comes_to_show(clash)
    second.process.resize(79, 24)
    expect second.comes_to_show("not saved  3 moves") and not second.shows("clashes")
    second.process.resize(80, 24)
    expect second.comes_to_show(clash)
  })
}

test "one clash ends at once while another remains, and is named only while it's the reason" {
  on_new_machine(() => {
    (first, second) = two_games()
    second.press("xgj\rk", " 1 move")
    expect first.end_by("hlhgj\rjq") == 0 and second.comes_to_show(clash)
    second.press("gk\rugj\rgk\r", "not saved: gallery 2 clashes  5 moves")

    third = Game.start()
    expect third.takes_over() and second.comes_to_show("not saved  5 moves")
    expect third.end_by("q") == 0 and second.comes_to_show("not saved: gallery 2 clashes")
    if each(false, true) {
      remove_folder()
      expect second.comes_to_show("not saved  5 moves")
    } else {
      remove_file(save_path)
      expect second.takes_over() and saved_game().visit().move_count == 5
    }
  })
}
