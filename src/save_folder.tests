import file_details
import sim
import system { FakeDisk, FakeEnv, FakeLog }
import /test/fixtures { folder_path, save_path }

with Env = FakeEnv { vars: Map.of_pairs([("XDG_STATE_HOME", "state"), ("HOME", "home")]) },
  Log = FakeLog.new(),
  Fs, Disk, FileInfo, FileControl = FakeDisk.new()

fn after_steps(count: Int) -> Save {
  var game = App.new()
  for step in 0..count {
    game.act(:step(if step % 2 == 0 { :east } else { :west }))
  }

  game.to_save()
}

fn open_own() -> SaveFolder {
  (_, some(:own(folder))) = open() else panic("it can't write")
  folder
}

fn open_and_write(latest: Save) {
  var folder = open_own()
  folder.write(latest)
}

// The first gallery fits, and another doesn't.
fn partly_bad_save() -> List<u8> {
  var saved = after_steps(2)
  saved.records["Four Corners"] = copy saved.records["Three Notches"]
  saved.encode()
}

test "what's written is found at the next start" {
  open_and_write(after_steps(3))
  (game, folder) = open()
  expect game.to_save() == after_steps(3) and game.loss is none and folder is some(:own(_))
  expect Fs.files.keys() == [save_path]
}

test "the save is under HOME if XDG_STATE_HOME is unset or empty" {
  if each(true, false) {
    Env.vars["XDG_STATE_HOME"] = ""
  } else {
    _ = Env.vars.swap_remove("XDG_STATE_HOME")
  }

  open_and_write(after_steps(1))
  expect Fs.files.keys() == ["home/.local/state/floors/progress"]
}

test "a game that can't reach its save starts afresh, and may not write" {
  match each(0..5) {
    0 => Env.vars = Map()
    1 => Env.vars = Map.of_pairs([("XDG_STATE_HOME", ""), ("HOME", "")])
    2 => Fs.files["state"] = []
    3 => Fs.files["{save_path}/inside"] = []
    else => {
      open_and_write(after_steps(1))
      Fs.denied = [save_path]
    }
  }

  before = copy Fs.files
  (game, folder) = open()
  expect game == App.new() and folder is none and Fs.files == before
}

test "a save that isn't a plain file isn't read, or written over" {
  io.make_folders(folder_path)
  Fs.files["/dev/endless"] = after_steps(1).encode()
  file_details.make_symlink("/dev/endless", save_path)
  (game, folder) = open()
  expect game == App.new() and folder is none
}

test "a second game opens with the saved progress, and waits" {
  var first = open_own()
  first.write(after_steps(2))
  (game, second) = open()
  expect game.to_save() == after_steps(2) and second is some(:waiting(_))
}

test "a game doesn't write in a folder that has replaced its own" {
  var first = open_own()
  io.remove_tree(folder_path)
  open_and_write(after_steps(2))
  expect first.write(after_steps(1)) fails io.Error { reason: :changed, .. }
  expect Fs.files[save_path] == after_steps(2).encode()
}

test "each bad save is kept unchanged, under a name of its own" {
  bad_saves = [copy "junk".bytes, [], partly_bad_save()]
  for bad in bad_saves {
    Fs.files[save_path] = bad
    (game, folder) = open()
    expect game.loss == :old_save_kept and folder is some(:own(_))
    expect game.to_save() == after_steps(if bad == partly_bad_save() { 2 } else { 0 })
  }

  for index, bad in bad_saves { expect Fs.files["{save_path}.old-{index + 1}"] == bad }
}

test "if a bad save can't be kept, what fits is restored and the game may not write" {
  (_, first) = if each(true, false) { open() } else { (App.new(), none) }
  Fs.files[save_path] = partly_bad_save()
  if first is none { Fs.free_bytes = 0 }
  (game, folder) = open()
  expect game.loss == :old_save_not_kept and game.to_save() == after_steps(2)
  expect if first is none { folder is none } else { folder is some(:waiting(_)) }
  expect Fs.files.keys() == [save_path] and Fs.files[save_path] == partly_bad_save()
}

test "no crash, power cut or failing disk destroys what was saved" {
  is_bad = each(false, true)
  before = if is_bad { partly_bad_save() } else { after_steps(2).encode() }
  io.make_folders(folder_path)
  io.save(save_path, before)

  simulate(() => sim.with_crashes(() => {
    var (_, access) = open()
    if edit access is some(:own(folder)) {
      folder.write(after_steps(3)) catch _ {}
    }
  }))

  Disk.restart(Sim.below(9))
  expect Fs.files[save_path] == before or Fs.files[save_path] == after_steps(3).encode()
  expect not is_bad or Fs.files.values().has(before)
}

test "no power cut or failing disk destroys a save that was changed during play" {
  var folder = open_own()
  folder.write(after_steps(1))
  changed = after_steps(2).encode()
  io.save(save_path, changed)

  simulate(
    () => for count in [3, 4] {
      folder.write(after_steps(count)) catch _ {}
    }
  )

  // The game's own saves are never copied, even one whose write failed after the rename.
  expect Fs.files.all((name, file) => not name.contains(".old-") or file == changed)
  Disk.restart(Sim.below(9))
  expect Fs.files.values().has(changed)
}

// Returns a second game's folder, once the first game has saved two steps and ended.
fn left_free() -> BusyFolder {
  var first = open_own()
  first.write(after_steps(1))
  (_, some(:waiting(busy))) = open() else panic("it isn't waiting")
  expect busy.take_over(_ => true) fails io.Error { reason: :busy, .. }
  first.write(after_steps(2))
  busy
}

test "a waiting game is shown the latest save, and has the folder only if it agrees" {
  busy = left_free()
  expect busy.take_over(_ => false) is none
  var (folder, loss) = busy.take_over(found => found == after_steps(2)) else panic("it can't")
  expect loss is none and open().1 is some(:waiting(_))
  folder.write(after_steps(3))
  expect Fs.files.keys() == [save_path] and Fs.files[save_path] == after_steps(3).encode()
}

test "a waiting game takes over a folder that has no save" {
  busy = left_free()
  io.remove(save_path)
  expect busy.take_over(_ => false) is some((_, none))
}

test "a waiting game keeps a bad save before it takes over, and only then" {
  busy = left_free()
  (bad, steps) = each((copy "junk".bytes, 0), (partly_bad_save(), 2))
  Fs.files[save_path] = bad
  expect busy.take_over(_ => false) is none and Fs.files.keys() == [save_path]

  has_room = each(true, false)
  if not has_room { Fs.free_bytes = 0 }
  taken = busy.take_over(found => found == after_steps(steps))
  expect if has_room { taken is some((_, some(:old_save_kept))) } else { taken is none }
  expect Fs.files[save_path] == bad
    and Fs.files.values().count(file => file == bad) == Fs.files.size
  expect Fs.files.has("{save_path}.old-1") == has_room
}

test "a waiting game doesn't take over a save that it can't read, or another folder" {
  busy = left_free()
  match each(0..3) {
    0 => Fs.denied = [save_path]
    1 => io.remove_tree(folder_path)
    else => {
      io.rename(folder_path, "state/moved")
      open_and_write(after_steps(2))
    }
  }

  expect busy.take_over(_ => true) fails io.Error { .. }
}

type Which = Int where 0 <= it < 2
type Happening = start | end(Which) | save(Which) | delete_folder | move_folder | make_folder

test "however folders and games come and go, a game can write just in the folder that it found" (
  happenings: List<Happening>,
) {
  check_writers(happenings)
}

test "after any three happenings, each of two games can write just in the folder that it found" {
  choices = [Happening.start, :end(0), :save(1), :delete_folder, :move_folder, :make_folder]
  check_writers([each(choices), each(choices), each(choices)])
}

// Starts two games, and has each try to save at the end.
fn check_writers(happenings: [Happening]) {
  // Each game has the number of the folder that it found.
  var games = List<(Access, Int)>(), current = 0
  for happening in [Happening.start, :start] + happenings + [:save(0), :save(1)] {
    match happening {
      :start => games.push((open().1 else panic("it has no access"), current))
      :end(which) => if which < games.size { _ = games.remove(which) }
      :save(which) => if which < games.size {
        is_free = not games.any(((access, found)) => access is :own(_) and found == current)
        may_write = games[which].1 == current and (games[which].0 is :own(_) or is_free)
        before = copy Fs.files
        expect saves(edit games[which].0) == may_write
        expect may_write or Fs.files == before
      }
      :delete_folder | :move_folder => if io.exists(folder_path) {
        current += 1
        if happening is :move_folder { io.rename(folder_path, "state/moved-{current}") }
        io.remove_tree(folder_path)
      }
      :make_folder => io.make_folders(folder_path)
    }
  }
}

// Takes over if need be, and returns whether it could write.
fn saves(edit access: Access) -> Bool {
  if access is :waiting(busy) {
    (folder, _) = (busy.take_over(_ => true) catch _ { none }) else return false
    access = :own(folder)
  }

  :own(folder) = edit access else return false
  folder.write(after_steps(1)) catch _ { return false }
  true
}
