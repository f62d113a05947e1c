// A second game, which waits for the folder and then takes it over.
import server/scenarios { set_disk_fault, start_command, wait }
import ./game {
  Game, Parting, clash, endings, on_new_machine, on_sluggish_machine, saved_game, two_games,
}
import /src/floors
import /src/grid { Spot }
import /test/fixtures { question }

with scenarios

// Pastes the text, and gives the game time to answer.
fn Game.paste(self, text: Str) {
  @process.type_text("\x1b[200~{text}\x1b[201~")
  wait(1s)
}

test "of games that start together, just one saves" {
  on_new_machine(() => {
    games = [1, 2, 3].map(_ => Game { process: start_command("", has_terminal: true) })
    wait(1s)
    for index, game in games { game.process.type_text("lh".repeat(index + 1)) }
    wait(1s)
    expect games.count(game => game.shows("not saved")) == 2
    writer = games.find_where(game => not game.shows("not saved")) else panic("none saves")
    for game in games.filter(other => other != games[writer]) { expect game.end_by("kqy") == 0 }
    expect games[writer].end_by("q") == 0
    expect saved_game().visit().move_count == 2 * (writer + 1)
  })
}

test "a second game never writes over moves that the first has saved since" {
  on_new_machine(() => {
    first = Game.start()
    first.press("jl", " 2 moves")
    wait(2s)
    second = Game.start()
    expect second.shows(" 2 moves") and second.shows("not saved")
    expect first.end_by("hq") == 0
    second.press("xq", question)
    expect second.shows("not saved") and second.end_by("y") == 0

    third = Game.start()
    expect third.shows(" 3 moves") and saved_game().visit().board.player == Spot { x: 1, y: 5 }
    third.press("l", "pointing west and north.")
  })
}

test "a paste neither plays in a waiting game nor answers its question" {
  on_new_machine(() => {
    (_, second) = two_games()
    before = second.screen()
    second.paste("xq")
    expect second.screen() == before

    second.press("xq", question)
    for answer in ["y", "n"] {
      second.paste(answer)
      expect second.shows(question) and second.process.exit_code() is none
    }

    second.press("n", "q quit")
    expect not second.shows(question) and second.shows(" 3 moves")
  })
}

test "a second game takes over unasked, and saves what was played in it" {
  on_new_machine(() => {
    (first, second) = two_games()
    second.press("xx", " 4 moves")
    expect first.end_by("q") == 0 and second.takes_over()
    second.process.signal(:kill)
    position = saved_game().visit().board
    expect floors.is_floored(Spot { x: 5, y: 4 }, position.discs, position.ground.pillars)

    game = Game.start()
    expect game.shows(" 4 moves")
    game.press("uu", " 2 moves")
    expect game.shows("to your east, pointing west and north.")
  })
}

test "a second game takes over in the list, whichever signal ends the first" {
  on_new_machine(() => {
    (first, second) = two_games()
    second.press("xxklllllllllk\rkklg", "3 moves so far")
    first.process.signal(each(:kill, :term))
    expect second.takes_over() and second.shows("3 moves so far") and second.end_by("q") == 0

    game = Game.start()
    expect game.shows("Four Corners") and game.shows(" 3 moves")
    game.press("g", "crossed in 15 moves")
  })
}

test "a second game that's ending takes over at once" {
  on_new_machine(() => {
    (first, second) = two_games()
    second.press("x", " 3 moves")
    expect first.end_by("q") == 0 and second.shows("not saved")
    second.expect_end(each(endings))
    expect Game.start().shows(" 3 moves")
  })
}

test "the question stays when a second game takes over" {
  on_new_machine(() => {
    (first, second) = two_games()
    second.press("xq", question)
    expect first.end_by("q") == 0
    wait(2s)
    expect second.shows(question) and not second.shows("not saved") and second.end_by("y") == 0
    expect Game.start().shows(" 3 moves")
  })
}

test "a held disc stays held, and the game that took over keeps the folder" {
  on_new_machine(() => {
    (first, second) = two_games()
    second.press("x ", "You hold")
    expect first.end_by("\x03") == 130
    wait(2s)
    expect second.shows("You hold a wide disc to your east, pointing north-west and north-east.")
    second.press("h", " 4 moves")
    wait(2s)
    position = saved_game().visit().board
    expect position.player == Spot { x: 1, y: 5 }
    expect position.discs.any(disc => disc.at == Spot { x: 2, y: 5 })

    third = Game.start()
    expect third.shows(" 4 moves") and third.shows("not saved")
  })
}

test "a replay carries on when a second game takes over" {
  on_new_machine(() => {
    (first, second) = two_games()
    second.press("xs", "move 0 of 15")
    first.process.signal(:kill)
    wait(2200ms)
    expect second.shows("move 6 of 15") and not second.shows("not saved")
    expect saved_game().visit().move_count == 3
  })
}

test "of several waiting games just one takes over, and the other has the next turn" {
  on_new_machine(() => {
    (first, second) = two_games()
    third = Game.start()
    expect first.end_by("q") == 0
    wait(2s)
    (owner, waiter) = if third.shows("not saved") { (second, third) } else { (third, second) }
    expect waiter.shows("not saved") and not owner.shows("not saved")
    wait(3s)
    expect waiter.shows("not saved") and not owner.shows("not saved")
    expect owner.end_by("q") == 0 and waiter.takes_over()
  })
}

test "what the first game has saved in another gallery is taken in" {
  on_new_machine(() => {
    (first, second) = two_games()
    second.press("gj\rkklg", "3 moves so far")
    expect first.end_by("xxklllllllllkq") == 0
    parting = each(Parting.quits, :interrupts, :walks_away)
    if parting is :walks_away {
      expect second.takes_over() and second.shows("crossed in 15 moves")
      second.press("k\ru", " 14 moves")
      expect second.end_by("kgj\rq") == 0
    } else {
      second.expect_end(parting)
    }

    game = Game.start()
    expect game.shows("Four Corners") and game.shows(" 3 moves")
    game.press("gk\r", "Crossed in 15 moves.")
  })
}

test "a game that has taken over says that it isn't saved until it is" {
  on_new_machine(() => {
    (first, second) = two_games()
    second.press("x", " 3 moves")
    set_disk_fault(:full)
    first.process.signal(:kill)
    expect not second.takes_over()
    set_disk_fault(:ok)
    second.press("x", " 4 moves")
    expect second.takes_over() and saved_game().visit().move_count == 4
  })
}

test "q in a waiting game leaves the top line alone while it tries the lock" {
  on_new_machine(() => {
    (_, second) = two_games()
    second.press("x", " 3 moves")
    wait(each(850ms, 2s))
    second.press("q", question)
    expect not second.process.terminal_output().contains("Waiting for the disk")
  })
}

test "on a slow disk, the warning goes with the write that takes over" {
  on_new_machine(() => {
    (first, second) = two_games()
    second.press("gj\rk", " 1 move")
    first.press("k", " 3 moves")
    wait(1s)
    set_disk_fault(:slow(3s))
    first.process.signal(:kill)
    wait(7s)
    expect not second.shows("not saved")
    scenarios.power_loss()
    expect saved_game().progress[..2].map(progress => progress.visit.move_count) == [3, 1]
  })
}

test "a game that takes over in the middle of a key loses neither game's moves" {
  on_sluggish_machine(1s, () => {
    (first, second) = (Game.start(), Game.start())
    first.process.type_text("jl")
    second.process.type_text("gj\rkg")
    wait(3s)

    // Opening the first gallery takes a second, and so does the step there.
    second.process.type_text("k\rk")
    is_opening = each(true, false)
    wait(if is_opening { 200ms } else { 1200ms })
    first.process.signal(:kill)
    wait(4s)
    counts = saved_game().progress[..2].map(progress => progress.visit.move_count)
    if is_opening {
      expect counts == [3, 1] and second.shows(" 3 moves") and not second.shows("not saved")
      expect saved_game().visit().board.player == Spot { x: 2, y: 4 }
    } else {
      expect counts == [2, 0] and second.shows(clash)
    }
  })
}

test "whatever fails while two games take over, nothing that was saved is lost" {
  on_new_machine(() => {
    (first, second) = two_games()
    third = Game.start()
    second.press("gj\rkkl", " 3 moves")
    third.press("gjj\rk", " 1 move")
    first.press("xx", " 4 moves")
    wait(1s)
    statuses = simulate(() => {
      first.process.signal(:kill)
      for game in [second, third] { game.process.type_text("q") }
      [second, third].map(game => game.process.wait_for_exit(5s))
    })

    scenarios.power_loss()
    counts = saved_game().progress.map(progress => progress.visit.move_count)
    expect counts[0] == 4
    expect (statuses[0] != 0 or counts[1] == 3) and (statuses[1] != 0 or counts[2] == 1)
  })
}
