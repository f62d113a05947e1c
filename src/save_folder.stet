// The folder that holds the save. No other module touches a file.
import io
import settings
import ./app { App }
import ./save { Save }

// A game that has just been killed takes a moment to let go of its lock.
const lock_patience = 100ms

// No game that fits in memory has a save this large, and reading one could use all of it up.
const max_save_bytes = 1 << 30

// The right to write the save, which only one game has at a time.
pub type SaveFolder { path: Path, lock: io.Lock, locked: io.Stat }

// Returns the saved game, and the folder too unless writing there could destroy something.
pub fn open() -> (App, SaveFolder?) {
  claim never uses files except [files.read, io.make_folders, io.lock, io.save_new]

  // Only the game that has the lock may write, and only over what it has restored or kept.
  claim before io.save_new(_, _, _) { io.lock returned _ }
  claim if result.1 is not none { io.lock returned _ and io.read never failed }
  claim after io.read(_, _) returned contents {
    if result.1 is not none and Save.decode(contents) != result.0.to_save() {
      io.save_new(_, contents, _) returned _
    }
  }

  path = (location() catch _ { none }) else return (App.new(), none)

  // The lock comes first, or another game could save after this one has read.
  folder = take_over(path) catch _ { none }
  found = read_save(path) catch _ { return (App.new(), none) }
  contents = found else return (App.new(), folder)

  saved = Save.decode(contents)
  var game = if saved is some(readable) { App.restore(readable) } else { App.new() }
  if saved == game.to_save() { return (game, folder) }

  is_kept = folder is some(own) and own.keep(contents)
  game.loss = if is_kept { :old_save_kept } else { :old_save_not_kept }
  (game, if is_kept { folder } else { none })
}

fn location() -> Path? {
  settings.path("XDG_STATE_HOME/floors") else settings.path("HOME/.local/state/floors")
}

fn take_over(path: Path) -> SaveFolder? {
  io.make_folders(path)
  lock = io.lock("{path}/", lock_patience)
  SaveFolder { path, lock, locked: try io.stat(path) }
}

// Returns none if there's no save yet.
fn read_save(folder: Path) -> List<u8>? {
  path: Path = "{folder}/progress"
  details = try io.stat(path)
  if details.kind is not :file { fail io.error(path, :not_file) }  // A pipe would never answer.
  io.read(path, max_save_bytes)
}

// The old save is copied and not moved, so that a kill can't take away the galleries that did fit.
fn SaveFolder.keep(self, contents: [u8]) -> Bool {
  for number in 1..Int.max_value() {
    io.save_new("{@path}/progress.old-{number}", contents) catch e {
      if e.reason is :exists { continue }
      return false
    }

    return true
  }

  false
}

// If this fails, the last save is still whole.
pub fn SaveFolder.write(self, latest: Save) {
  // A folder that has taken this one's place may be another game's.
  if not (io.stat(@path) is some(now) and now.is_same_file(@locked)) {
    fail io.error(@path, :changed)
  }

  io.save("{@path}/progress", latest.encode())
}
