import ./board { Move }
import ./controls { Control, key_for }
import ./grid { Spot }
import ./inked
import ./ledger { Ledger }
import /test/fixtures { first_solution, question }

// These games can't save. The tests in sittings/ play those that can.
with Autosave = Ledger.new(App.new(), access: none)

type Player { app: App, session: ui.Session }

fn Player.new(size: (Int, Int) = (80, 24)) -> Player {
  Player { app: App.new(), session: ui.Session.new(size) }
}

fn Player.look(edit self) -> tui.Frame {
  @session.render((edit provider) => with ui.View = edit provider { show(edit @app) })
}

// Types the keys, and returns the text on the screen.
fn Player.press(edit self, keys: Str) -> Text {
  @session.send_keys(keys, uses_alt: false)
  @look().text()
}

// Returns whether this visit's picture is below the title line of an 80 by 24 screen.
fn Player.sees(edit self, shown: Visit) -> Bool {
  var session = ui.Session.new((80, 21))
  expected = session.render((edit provider) => with ui.View = edit provider {
    // Blank cells have no color of their own, so they inherit the screen's.
    ui.column(height: :fill, style: ink(picture.mist), () => {
      ui.canvas((edit frame) => picture.paint(edit frame, shown, 3))
    })
  })

  @look().runs()[1..22] == expected.runs()
}

fn screen_after(keys: Str) -> Text {
  var player = Player.new()
  player.press(keys)
}

test "each gallery opens with its title and its whole lesson" {
  var player = Player.new()
  player.app.open(each(0..galleries.all.size))
  screen = player.press("")
  expect screen.contains(player.app.gallery().title)
    and screen.contains(player.app.gallery().lesson)
  expect screen.contains("q quit") and not screen.contains("…")
}

test "the neighboring discs in the last two galleries don't touch" {
  (size, scale, corner) = each(((80, 24), 3, (1, 1)), ((160, 48), 6, (2, 2)))
  (index, a, b) = each(
    (10, Spot { x: 2, y: 1 }, Spot { x: 1, y: 1 }),
    (10, Spot { x: 2, y: 1 }, Spot { x: 2, y: 2 }),
    (11, Spot { x: 6, y: 5 }, Spot { x: 6, y: 6 }),
  )

  var player = Player.new(size)
  player.app.open(index)
  screen = player.press("")
  first = inked.points(screen, corner, a, scale)
  second = inked.points(screen, corner, b, scale)
  expect first.size > 0 and second.size > 0 and not inked.touches(first, second)
}

test "the arrows do what h, j, k and l do" {
  expect screen_after("\x1b[A\x1b[C\x1b[A\x1b[B\x1b[D") == screen_after("klkjh")
  expect screen_after("klkjh").contains("5 moves")
}

test "the disc at hand is described, and can be turned both ways and hauled" {
  expect screen_after("jl").contains("A wide disc to your east, pointing west and north.")
  expect screen_after("jlx").contains("pointing north-west and north-east.")
  expect screen_after("jlz").contains("pointing south-west and north-west.")
  expect screen_after("jl h").contains("You hold a wide disc to your east")
}

test "the line of keys offers restart, solution and galleries while no disc is beside the player" {
  (keys, hints) = each(
    ("", "←↑↓→ move  u undo  r restart  s solution  g galleries  ? help  q quit"),
    ("jl", "←↑↓→ move  z x turn  space hold  tab switch  u undo  ? help  q quit"),
    ("jlh", "←↑↓→ move  u undo  r restart  s solution  g galleries  ? help  q quit"),
    (first_solution, "enter go on  r play again  g galleries  q quit"),
  )

  expect screen_after(keys).lines().last()?.trim() == hints
}

// These are the box-drawing diagonals that look like / and \.
const rising = '\u{2571}'
const falling = '\u{2572}'

// Lists the gold marks on an 80 by 24 screen in reading order, each with its tile.
fn Player.gold_marks(edit self) -> Text {
  var marks = List<Text>()
  rows = @look().runs()
  for y in 0..7 {
    cells = rows[3 * y + 2].flat_map(run => run.text.char_list().map(c => (c, run.style.color)))
    for x in 0..13 {
      (glyph, color) = cells[6 * x + 4]
      if color == picture.gold and glyph is not ' ' | '▀'..='▟' { marks.push("{glyph}{x},{y}") }
    }
  }

  marks.join(" ")
}

test "a disc aims with dots over land, and with strokes over open water" {
  var player = Player.new()
  _ = player.press("jl")
  expect player.gold_marks() == "•3,2 │3,3 │3,4 ─0,5 •1,5"
  _ = player.press("x")
  expect player.gold_marks()
    == "{rising}8,0 {rising}7,1 {falling}0,2 {rising}6,2 •1,3 {rising}5,3 •2,4 {rising}4,4"
  _ = player.press("x")
  expect player.gold_marks() == ""
}

test "a disc aims with a dot over a floor too" {
  var player = Player.new()
  player.app.open(8)
  expect player.press("lkxxxjhjlkllj l").contains("14 moves")
  marks = player.gold_marks()
  expect ["•2,5", "•4,5", "•5,6", "{rising}1,6"].all(mark => marks.contains(mark))
}

test "a refusal is explained" {
  expect screen_after("h").contains("That would leave you with no floor.")
  expect screen_after("jll").contains("That would leave a disc with no floor.")
  expect screen_after("gjjj\rlll").contains("Something is in the way.")
  expect screen_after("x").contains("Stand beside a disc first.")
}

test "the gallery's edge is given as the reason, for the player and for a pushed disc" {
  screen = screen_after(each("gjjj\rh", "gjjjjjj\rlkh"))
  expect screen.contains("That's the edge of the gallery.")
}

test "u undoes and r restarts" {
  expect screen_after("klu") == screen_after("k") and screen_after("klr") == screen_after("")
}

test "the door ends a gallery, and Enter goes on to the next" {
  expect screen_after(first_solution + "hh").contains("Crossed in 15 moves.")
  expect screen_after(first_solution + "\r").contains("Four Corners")
  expect screen_after("\r").contains("Three Notches")
}

// Makes a move with the keys, as a person would.
fn Player.make(edit self, move: Move) {
  if move is not :walk(_) {
    for _ in 0..4 {
      if @app.visit().hand != move.disc_side() { _ = @press("\t") }
    }
  }

  if @app.visit().is_holding != (move is :haul(_)) { _ = @press(" ") }
  _ = @press(match move {
    :walk(side) | :haul(side) => key_for(:step(side))
    :turn(_, spin) => key_for(:turn(spin))
  })
}

// A model of what each key does. Keep it apart from `Progress.act`, which it checks.
fn Control.apply(self, edit played: Visit) {
  if played.board.is_solved() and self is not :undo | :restart { return }
  match self {
    :north => played.step(:north)
    :east => played.step(:east)
    :south => played.step(:south)
    :west => played.step(:west)
    :turn_left => played.turn(:counterclockwise)
    :turn_right => played.turn(:clockwise)
    :hold => played.hold_or_let_go()
    :switch => played.choose_next_disc()
    :undo => played.undo()
    :restart => played.restart()
  }
}

// Opens a gallery, and plays some or all of its solution.
fn Player.part_way(index: GalleryIndex, progress: u8) -> Player {
  var player = Player.new()
  player.app.open(index)
  solution = galleries.all[index].solution
  for move in solution.first_items(Int(progress) % (solution.size + 1)) { player.make(move) }
  player
}

type Controls = List<Control> where it.size <= 12

test "each key does its one thing, and the screen shows the result" (
  index: GalleryIndex,
  progress: u8,
  controls: Controls,
) {
  set_time_limit(120s)
  var player = Player.part_way(index, progress)
  var model = copy player.app.visit()
  for control in controls {
    control.apply(edit model)
    _ = player.press(control.key)
    expect player.app.visit() == model
  }

  expect player.sees(model)
}

type Moves = List<Move> where it.size <= 8

test "the keys can make any move that the board allows" (
  index: GalleryIndex,
  progress: u8,
  moves: Moves,
) {
  set_time_limit(120s)
  var player = Player.part_way(index, progress)
  for move in moves {
    if player.app.visit().board.is_solved() { return }
    next = player.app.visit().board.after(move) catch _ { continue }
    player.make(move)
    expect player.app.visit().board == next
  }
}

test "a long game is played, counted and undone like a short one" {
  set_time_limit(120s)
  var player = Player.new((52, 17))
  start = player.press("")
  expect player.press("kj".repeat(150) + first_solution).contains("Crossed in 315 moves.")
  expect player.press("ru").contains("Crossed in 315 moves.")
  expect player.press("u".repeat(315)) == start
}

test "steps and undo still work after 5,000 moves" {
  set_time_limit(120s)
  var player = Player.new()
  expect player.press("lh".repeat(2500) + "l").contains("5,001 moves")
  expect player.app.visit().board.player == Spot { x: 2, y: 4 }
  expect player.press("u").contains("5,000 moves")
  expect player.app.visit().board.player == Spot { x: 1, y: 4 }
}

test "the whole game can be finished from the keyboard, and then Enter shows the results" {
  set_time_limit(120s)
  var player = Player.new()
  for index, gallery in galleries.all {
    for move in gallery.solution { player.make(move) }
    screen = player.press("")
    expect screen.contains("Crossed in {gallery.solution.size} moves.")
    expect screen.contains("That's every gallery") == (index == galleries.all.size - 1)
    _ = player.press("\r")
  }

  expect player.press("").count("crossed in") == galleries.all.size
}

// Chooses a gallery from the list, and makes the moves of its solution.
fn Player.cross(edit self, index: GalleryIndex) {
  _ = @press("g" + "k".repeat(galleries.all.size) + "j".repeat(index) + "\r")
  for move in galleries.all[index].solution { @make(move) }
}

test "Enter goes round to an earlier gallery, and passes over those that are crossed" {
  var player = Player.new()
  player.cross(11)
  expect not player.press("").contains("That's every gallery")
  expect player.press("\r").contains("Three Notches")

  player.cross(1)
  expect player.press("\r").contains("The Long Haul")

  player.cross(0)
  expect player.press("\r").contains("The Long Haul")
  expect player.press("g" + "j".repeat(11) + "\r\r").contains("The Long Haul")
}

test "the best crossing is kept" {
  var player = Player.new()
  _ = player.press("kj{first_solution}r{first_solution}rkjkj{first_solution}")
  expect player.app.progress[0].best == 15
  expect player.press("").contains("Crossed in 19 moves.")
  expect player.press("g").contains("crossed in 15 moves")
}

test "any gallery can be chosen, and each is found as it was left" {
  expect screen_after("gjj\x1b[B\x1b[Ak\r") == screen_after(first_solution + "\r")
  expect screen_after("klgj\rlgk\r") == screen_after("kl")
  expect screen_after("klgjjg") == screen_after("kl")
  expect screen_after(first_solution + "g").contains("crossed in 15 moves")
}

test "the list says how far an uncrossed gallery has got" {
  (keys, expected) = each(
    ("", ""),
    ("k", "1 move so far"),
    ("klk", "3 moves so far"),
    ("klkr", ""),
    (first_solution + "rk", "crossed in 15 moves"),
  )

  line = screen_after(keys + "g").lines().first_where(row => row.contains("Three Notches"))
  expect line?.cut_text("Three Notches").1?.trim() == expected
}

test "the help gives the rules and every key, and takes no moves" {
  expect all_keys.all(((_, action)) => screen_after("?").contains(action))
  expect screen_after("?").contains("refused.") and screen_after("?kl?") == screen_after("")
}

test "Enter leaves the help, and the game is as it was, with its disc still held" {
  var player = Player.new()
  before = player.press("jl ")
  expect player.press("?") != before and player.press("\r") == before
  expect before.contains(" 2 moves")
  expect before.contains("You hold a wide disc to your east, pointing west and north.")
}

test "the help says what dots and strokes mean, and all of it fits in the smallest window" {
  var player = Player.new(each((80, 24), (52, 17)))
  help = player.press("?").words().list().join(" ")
  expect help.contains("A dot will bear you, and a stroke won't.") and help.contains(rules)
  expect help.contains("g choose a gallery") and help.contains("q quit")
}

// Lets the replay's timer fire this many times.
fn Player.wait(edit self, beats: Int) -> Text {
  for _ in 1..beats {
    @session.advance(replay_beat)
    _ = @press("")
  }

  @session.advance(replay_beat)
  @press("")
}

test "every replay reaches the door, and leaves the player's own game alone" {
  var player = Player.new()
  player.app.open(each(0..galleries.all.size))
  before = player.press("kl")
  _ = player.press("s" + "l".repeat(player.app.gallery().solution.size + 1))
  expect player.app.screen is :watching(shown) and shown.visit.board.is_solved()
  expect player.app.screen is :watching(ended) and player.sees(copy ended.visit)
  expect player.press("s") == before and player.app.progress.all(progress => progress.best is none)
}

test "a replay runs by itself, and can be paused and stepped" {
  var player = Player.new()
  expect player.press("s").contains("move 0 of 15") and player.wait(3).contains("move 3 of 15")
  _ = player.press(" ")
  expect player.wait(2).contains("move 3 of 15")
  expect player.press("hhhhll ").contains("move 2 of 15")
  expect player.wait(20).contains("That's one way across.")
}

test "the arrows step through a replay, and a step either way pauses it" {
  var player = Player.new()
  _ = player.press("s")
  _ = player.wait(3)
  (keys, count) = each(("l", 4), ("\x1b[C", 4), ("h", 2), ("\x1b[D", 2))
  _ = player.press(keys)
  expect player.wait(2).contains("move {count} of 15")
}

test "Esc opens the list from the game, and goes back to the game from every other screen" {
  var player = Player.new()
  game = player.press("kl")
  expect player.press_escape() == screen_after("klg")

  _ = player.press(each("j", "g?", "gsl"))
  expect player.press_escape() == game
}

test "no keys break the screen" (choices: List<u8>) {
  var player = Player.new((52, 17))
  _ = player.press("")
  for choice in choices.first_items(20) {
    events = player.session.active_events()
    player.session.send_event(events[choice % events.size])
    expect not player.press("").is_blank() or player.session.has_quit()
  }
}

test "with nothing to lose, q quits at once from every screen" {
  var player = Player.new()
  _ = player.press(each("", "?", "g", "s", "h", "gj\r") + "q")
  expect player.session.has_quit()
}

fn is_asked_on(screen: Str) -> Bool { screen.lines().last()?.trim() == question }

fn Player.press_escape(edit self) -> Text {
  @session.send_event(:key(:escape, :plain))
  @press("")
}

test "q asks first, and only y quits" {
  var player = Player.new()
  before = player.press("jl ")
  expect before.contains("2 moves") and before.contains("You hold")
  expect is_asked_on(player.press("q")) and not player.session.has_quit()
  expect player.press("q") == before and player.press("qx") == before
  expect not player.session.has_quit()
  _ = player.press(each("qy", "qY"))
  expect player.session.has_quit()
}

test "a crossing is worth asking about, even when it's been undone and another gallery is open" {
  var player = Player.new()
  help = player.press(first_solution + "u".repeat(15) + "gj\r?")
  expect is_asked_on(player.press("q")) and player.press_escape() == help
  _ = player.press_escape()
  expect player.press("g").lines().any(line => {
    line.contains("Three Notches") and line.contains("crossed in 15 moves")
  })
}

test "a replay stands still while the question is up, and then plays or is paused as before" {
  var player = Player.new()
  is_paused = each(false, true)
  asking = player.press(if is_paused { "jrs q" } else { "jrsq" })
  expect is_asked_on(asking) and asking.contains("move 0 of 15") and player.wait(6) == asking
  _ = player.press("n")
  expect player.wait(2).contains(if is_paused { "move 0 of 15" } else { "move 2 of 15" })
}

// These lead to each screen with something to lose, in the open gallery or in another.
const games_at_stake: List<Text> = [
  "jl ",
  "kkkk",
  "k?",
  "kgj",
  "ks",
  "ksl",
  "kgj\r",
  first_solution,
]

test "on every screen, any key but y takes the question away and changes nothing" (
  key: Key,
  mods: tui.Mods,
) {
  set_time_limit(120s)
  var player = Player.new((52, 17))
  before = player.press(each(games_at_stake))
  game = copy player.app

  // The keys that this screen would act on matter most.
  for answer in player.session.active_events() + [:key(key, mods), :key(:char('y'), :ctrl)] {
    if answer is :key(:char('y' | 'Y'), :plain) | :key(:char('c'), :ctrl) { continue }
    if answer is not :key(_, _) { continue }
    player.session.send_keys("q")
    player.session.send_event(answer)
    expect player.press("") == before and player.app == game and not player.session.has_quit()
  }
}

test "on every screen and in any window, the question takes the last line, and y quits" {
  set_time_limit(120s)
  var player = Player.new(each((80, 24), (52, 17), (40, 10), (32, 2), (32, 1)))
  before = player.press(each(games_at_stake)).lines()
  asking = player.press("q")
  expect is_asked_on(asking) and not player.session.has_quit()
  expect asking.lines().first_items(before.size - 1) == before.first_items(before.size - 1)
  _ = player.press("y")
  expect player.session.has_quit()
}

test "q quits at once after a replay and a move that was undone" {
  var player = Player.new()
  _ = player.press("s")
  expect player.wait(15).contains("That's one way across.")
  _ = player.press_escape()
  expect player.press("k").contains("1 move")
  _ = player.press("uq")
  expect player.session.has_quit()
}

test "the top line of every screen says in red that the game isn't saved" {
  var player = Player.new(each((80, 24), (52, 17)))
  player.app.open(each(0..galleries.all.size))
  _ = player.press(each("", "kq", "?", "g", "s"))
  expect player.look().runs()[0].any(run => {
    run.text.trim() == "not saved" and run.style.color == picture.coral
  })
}

test "dropped progress is reported until the first key, which still does what it does" {
  (loss, message) = each(
    (Loss.old_save_kept, fixtures.apology),
    (Loss.old_save_not_kept, "Some progress couldn't be restored."),
  )

  var player = Player.new()
  opening = each("", first_solution)
  _ = player.press(opening)
  player.app.loss = loss
  expect player.wait(9).lines()[22].trim() == message
  expect player.press("\x1b[200~pasted\x1b[201~").contains(message)
  key = each("k", "h", "w", "u", "??")
  expect player.press(key) == screen_after(opening + key)
}

test "a window that's too small says so" {
  size = each((51, 17), (52, 16), (52, 17))
  var player = Player.new(size)
  expect player.press("").contains("Please enlarge the window.") == (size != (52, 17))
}

test "a screen of any size can be drawn" (columns: u8, rows: u8) {
  var player = Player.new((Int(columns), Int(rows) / 3))
  for keys in ["", "?", "?g", "gs"] { _ = player.press(keys) }
}
