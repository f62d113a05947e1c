import ./app { App, GalleryIndex }
import ./board { Board, Ground }
import ./controls
import ./grid { Spot }
import ./visit { Action, Visit }
import /test/fixtures { first_solution }

fn App.play(edit self, keys: Str) {
  for key in keys.chars { @act(controls.action_for("{key}")) }
}

// The first gallery is crossed, and the second has three moves.
fn sample() -> App {
  var game = App.new()
  game.play(first_solution)
  game.go_on()
  game.play("kkl")
  game
}

// A gallery to open, and what to play there.
type Turn = (GalleryIndex, List<Action>)

fn sample_after(turns: [Turn]) -> App {
  var game = sample()
  for (index, actions) in turns {
    game.open(index)
    for action in actions { game.act(action) }
  }

  game
}

test "a game comes back from its bytes as it was" (turns: List<Turn>) {
  game = sample_after(turns)
  saved = Save.decode(game.to_save().encode()) else panic("it didn't read back")
  reopened = App.restore(saved)
  expect reopened.current == game.current and reopened.to_save() == saved
  for index, before in game.progress {
    after = reopened.progress[index]
    expect after.visit.board == before.visit.board and after.visit.past == before.visit.past
    expect after.visit.move_count == before.visit.move_count and after.best == before.best
  }
}

test "a save that's cut short, added to or damaged anywhere is refused" {
  whole = sample().to_save().encode()
  expect Save.decode("junk") is none and Save.decode(whole + [0]) is none
  for at in 0..whole.size {
    var damaged = copy whole
    damaged[at] ^= 1
    expect Save.decode(whole[..at]) is none and Save.decode(damaged) is none
  }
}

test "no bytes crash the game, even with the right checksum" (at: u16, byte: u8) {
  var body = bytes.encode(sample().to_save())
  body[at % body.size] = byte
  if Save.decode(concat([crc.crc32(0, body).be_bytes(), body])) is some(saved) {
    expect App.restore(saved).progress.size == galleries.all.size
  }
}

test "galleries are matched by title, whatever their order" {
  saved = sample().to_save()
  [second, first] = [1, 0].map(index => saved.progress_in(galleries.all[index])) else return
  expect second.visit.move_count == 3 and second.best is none and first.best == 15

  swapped = Save {
    ..saved,
    records: Map.of(saved.records.entry_list().reversed(), entry => (entry.key, entry.value)),
  }

  expect App.restore(swapped) == App.restore(saved) and App.restore(swapped).to_save() == swapped
  expect App.restore(swapped).gallery().title == "Four Corners"
}

test "a gallery whose map has changed starts afresh, with no best" {
  first = galleries.all[0]
  land = first.start.ground.land.filter(spot => spot != Spot { x: 2, y: 5 })
  flooded = Board.new(Ground { ..first.start.ground, land }, first.start.discs, first.start.player)
  expect sample().to_save().progress_in(Gallery { ..first, start: flooded })
    == Progress.new(flooded)
}

test "what doesn't fit is dropped alone, and it can be told that something was" {
  var saved = sample().to_save()
  match each(0..3) {
    0 => saved.records["Three Notches"].history.insert(0, :move(:walk(:west)))
    1 => saved.records["A Gallery That's Gone"] = copy saved.records["Four Corners"]
    else => saved.open = "A Gallery That's Gone"
  }

  reopened = App.restore(saved)
  expect reopened.to_save() != saved and reopened.progress[1].visit.move_count == 3
}

test "a game of 20,000 moves comes back, and can be undone" {
  set_time_limit(120s)
  var game = App.new()
  game.play("lh".repeat(10_000))
  var reopened = App.restore(Save.decode(game.to_save().encode()) else panic("it didn't read back"))
  expect reopened.visit().move_count == 20_000
  reopened.act(:undo)
  expect reopened.visit().move_count == 19_999
  expect reopened.visit().board.player == Spot { x: 2, y: 4 }
}

fn save_after(keys: Str) -> Save {
  var game = App.new()
  game.play(keys)
  game.to_save()
}

test "in the open gallery, a game may replace a save only if it has every move and best that's new there" {
  crossed_and_undone = "xxklllllllllk" + "u".repeat(13)
  (ours, theirs, is_covered) = each(
    ("uuk", "", true),
    ("x", "xu", true),
    ("x", "x", true),
    ("xxr", "x", true),
    ("", "u", true),
    ("", "uu", true),
    ("", "x", false),
    ("", "r", false),
    ("x", "h", false),
    ("uu", "x", false),
    ("x", crossed_and_undone[..], false),
    ("hlxxklllllllllk", crossed_and_undone[..], false),
    ("xxklllllllllk", "hl" + crossed_and_undone + "uu", true),
  )

  compared = save_after("jl" + ours).compare(save_after("jl" + theirs), loaded: save_after("jl"))
  expect compared.news.is_empty() and compared.clashes.is_empty() == is_covered
}

test "another gallery is taken in with the better best, unless this game has moves there" {
  cross = "uu" + first_solution
  (our_keys, their_keys, best, should_clash) = each<(Text, Text, Size?, Bool)>(
    ("", "k", none, false),
    ("xu", "k", none, false),
    ("uuu", "k", none, false),
    ("uu", "u", none, false),
    (cross + "u".repeat(13), "k", 15, false),
    (cross + "u".repeat(20), "hlxxklllllllllk", 15, false),
    ("hlxxklllllllllk" + "u".repeat(15), cross + "r", 15, false),
    ("x", "k", none, true),
    ("r", "k", none, true),
    ("uuk", "k", none, true),
    (cross + "u".repeat(12), "k", 15, true),
  )

  var ours = App.restore(save_after("jl" + our_keys))
  ours.open(1)
  theirs = save_after("jl" + their_keys)
  compared = ours.to_save().compare(theirs, loaded: save_after("jl"))
  expect compared.clashes.keys() == if should_clash { ["Three Notches"] } else { [] }

  expected = if should_clash { copy ours } else { App.restore(theirs) }
  ours.take_in(compared.news)
  expect ours.progress[0].visit == expected.progress[0].visit and ours.progress[0].best == best
}

// With few galleries, two games often meet in one.
type FirstThree = Int where 0 <= it < 3
type NearTurns = List<(FirstThree, List<Action>)>

fn widen(turns: NearTurns) -> List<Turn> { turns.map(((index, actions)) => (index, actions)) }

test "taking over loses nothing that either game has played" (
  our_turns: NearTurns,
  their_turns: NearTurns,
) {
  loaded = sample()
  (ours, theirs) = (sample_after(widen(our_turns)), sample_after(widen(their_turns)))
  compared = ours.to_save().compare(theirs.to_save(), loaded.to_save())
  var after = copy ours
  after.take_in(compared.news)
  expect after.to_save() == ours.to_save().taking_in(compared.news)
  for index, now in after.progress {
    (before, played, saved) = (loaded.progress[index], ours.progress[index], theirs.progress[index])
    is_ours = index == ours.current or not undoes_to(before.visit, played.visit)
    if is_ours { expect now == played }
    if played.best is some(best) { expect now.best is some(fewest) and fewest <= best }

    if compared.clashes.has(galleries.all[index].title) {
      expect is_ours and saved.record() != before.record()
    } else {
      if saved.best is some(best) { expect now.best is some(fewest) and fewest <= best }
      if saved.record() != before.record() { expect undoes_to(now.visit, saved.visit) }
    }
  }
}

fn undoes_to(from: Visit, to: Visit) -> Bool {
  var undone = copy from
  while undone.past.size > to.past.size { undone.undo() }
  undone.board == to.board and undone.past == to.past and undone.history == to.history
}
