// The folder that holds the save. No other module touches a file.
//
// Once play has begun, only the saving task comes here. Helper threads make its calls on files,
// since a core that's stuck in one would keep the game past a signal's 20 seconds.
import cores
import io
import settings
import ./app { App, Loss }
import ./save { Save }

// A game that has just been killed takes a moment to let go of its lock.
const lock_patience = 100ms

// No game that fits in memory has a save this large, and reading one could use all of it up.
const max_save_bytes = 1 << 30

// Which folder a game found when it started. One that has taken its place may be another game's.
// Whoever has this keeps the folder open, or a new one could get its inode number and pass for it.
type Site { path: Path, identity: io.Stat }

// The right to write the save, which only one game has at a time. The lock keeps the folder open.
pub type SaveFolder {
  site: Site,
  lock: io.Lock,
  // What the save may hold that needs no copy, since this game has restored, kept or written it.
  replaceable: List<List<u8>> = [],
}

// A folder that another game had when this one started.
pub type BusyFolder { site: Site, opened: io.Folder }

pub type Access = own(SaveFolder) | waiting(BusyFolder)

// Returns the saved game, and its access to the folder unless it must never write there.
pub fn open() -> (App, Access?) {
  claim never uses files except [
    files.read,
    io.make_folders,
    io.Folder.open_to_edit,
    io.Folder.lock,
    io.save_new,
  ]

  // Only the game that has the lock may write, and only over what it has restored or kept.
  claim before io.save_new(_, _, _) { io.Folder.lock returned _ }
  claim if result.1 is some(:own(_)) { io.Folder.lock returned _ }
  claim if result.1 is not none { io.read never failed }
  claim after io.read(_, _) returned contents {
    if result.1 is some(:own(_)) and Save.decode(contents) != result.0.to_save() {
      io.save_new(_, contents, _) returned _
    }
  }

  path = (location() catch _ { none }) else return (App.new(), none)

  // The lock comes first, or another game could save after this one has read.
  var access: Access? = reach(path) catch _ { none }
  found = read_save(path) catch _ { return (App.new(), none) }
  contents = found else return (App.new(), access)
  var game = restore(contents)
  if edit access is some(:own(folder)) and not folder.adopt(contents, edit game.loss) {
    return (game, none)
  }

  (game, access)
}

// Returns the right to write, if the folder is free and `may_replace` agrees to what can be
// restored of the save that's there now. The loss says whether that save had to be kept.
pub fn BusyFolder.take_over(self, may_replace: fn(Save) -> Bool) -> (SaveFolder, Loss?)? {
  claim never uses files except [files.read, io.Folder.lock, io.save_new, may_replace]

  // As at the start, it reads and writes only with the lock, and over what it has restored or kept.
  claim before io.read(_, _) { io.Folder.lock returned _ }
  claim before io.save_new(_, _, _) { io.Folder.lock returned _ }
  claim if succeeds and result is not none { io.Folder.lock returned _ and io.read never failed }
  claim after io.read(_, _) returned contents {
    if succeeds and result is not none {
      (Save.decode(contents) is some(saved) and App.restore(saved).to_save() == saved)
        or io.save_new(_, contents, _) returned _
    }
  }

  var folder = cores.without_blocking(() => @site.lock(@opened))
  contents = cores.without_blocking(() => @site.read()) else return (folder, none)
  var game = restore(contents)
  if may_replace(game.to_save()) and folder.adopt(contents, edit game.loss) {
    (folder, game.loss)
  } else {
    none
  }
}

// Returns what can be restored. If that isn't all, it has a loss, and no copy has been kept yet.
fn restore(contents: [u8]) -> App {
  saved = Save.decode(contents)
  var game = if saved is some(sound) { App.restore(sound) } else { App.new() }
  game.loss = if saved == game.to_save() { none } else { :old_save_not_kept }
  game
}

// Makes a save that has just been restored this game's to replace. If there was a loss, that takes
// a copy, and this returns false if none can be kept.
fn SaveFolder.adopt(edit self, contents: [u8], edit loss: Loss?) -> Bool {
  if loss is not none {
    if not @keep(contents) { return false }
    loss = :old_save_kept
  }

  @replaceable = [contents]
  true
}

// Returns whether the save that this game last loaded or wrote is still there. If another game may
// have written since, any sound save will do.
pub fn is_still_saved(access: Access?, saved: Save) -> Bool {
  claim never uses files except [files.read]

  found = cores.without_blocking(() => read_again(access)) catch _ { return false }
  contents = found else return saved == App.new().to_save()
  Save.decode(contents) is some(now) and (now == saved or access is not some(:own(_)))
}

fn read_again(access: Access?) -> List<u8>? {
  match access {
    some(:own(folder)) => folder.site.read()
    some(:waiting(busy)) => busy.site.read()
    none => read_save(try location())
  }
}

fn location() -> Path? {
  settings.path("XDG_STATE_HOME/floors") else settings.path("HOME/.local/state/floors")
}

fn reach(path: Path) -> Access {
  io.make_folders(path)
  opened = io.Folder.open_to_edit(path)
  site = Site { path, identity: opened.stat() else fail io.error(path, :missing) }
  folder = site.lock(opened) catch io.Error { reason: :busy, .. } {
    return :waiting(BusyFolder { site, opened })
  }

  :own(folder)
}

fn Site.lock(self, opened: io.Folder) -> SaveFolder {
  SaveFolder { site: self, lock: opened.lock(lock_patience) }
}

fn Site.check_in_place(self) {
  is_in_place = io.stat(@path) is some(now) and now.is_same_file(@identity)
  if not is_in_place { fail io.error(@path, :changed) }
}

fn Site.read(self) -> List<u8>? {
  @check_in_place()
  read_save(@path)
}

// Returns none if there's no save yet.
fn read_save(folder: Path) -> List<u8>? {
  path: Path = "{folder}/progress"
  details = try io.stat(path)
  if details.kind is not :file { fail io.error(path, :not_file) }  // A pipe would never answer.
  io.read(path, max_save_bytes)
}

// The old save is copied and not moved, so that a kill can't take away the galleries that did fit.
fn SaveFolder.keep(self, contents: [u8]) -> Bool {
  for number in 1..Int.max_value() {
    cores.without_blocking(() => {
      @site.check_in_place()
      io.save_new("{@site.path}/progress.old-{number}", contents)
    }) catch e {
      if e is io.Error { reason: :exists, .. } { continue }
      return false
    }

    return true
  }

  false
}

// A save that something else has changed is kept first. If this fails, the save is still whole.
pub fn SaveFolder.write(edit self, latest: Save) {
  claim before io.save(_, _, _) {
    last read_save(_) returned found
      and if found is some(contents) {
        (old @replaceable).has(contents) or io.save_new(_, contents, _) returned _
      }
  }

  found = cores.without_blocking(() => @site.read())
  if found is some(contents) and not @replaceable.has(contents) and not @keep(contents) {
    fail io.error(@site.path, :changed)
  }

  // A write that fails may have replaced the save all the same.
  encoded = latest.encode()
  @replaceable = if found is some(contents) { [encoded, contents] } else { [encoded] }
  cores.without_blocking(() => {
    @site.check_in_place()  // Keeping a copy may have taken seconds.
    io.save("{@site.path}/progress", encoded)
  })

  @replaceable = [encoded]
}
