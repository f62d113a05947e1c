// Saves the game in a task of its own, so that no key waits for the disk.
import io
import tasks
import ./app { App }
import ./save { Save }
import ./save_folder { SaveFolder }

// The pause after a write. It spares the disk, and leaves most of a second for the next one.
const rest = 200ms

const write_wanted = tasks.Notify.new()
pub const write_ended = tasks.Notify.new()

// What the screen and the saving task know about each other.
pub shared port Autosave = Ledger {
  offer,
  hurry,
  is_failing,
  last_saved,
  is_pending,
  is_hurried,
  is_busy,
  begin_write,
  end_write,
}

pub type Ledger {
  may_write: Bool,
  latest: Save,
  // What this game last loaded or wrote.
  saved: Save,
  // `latest` is waiting for its turn to be written.
  has_pending: Bool,
  has_hurry: Bool = false,
  is_writing: Bool = false,
  has_failed: Bool = false,
}

pub fn Ledger.new(opened: App, may_write: Bool) -> Ledger {
  loaded = opened.to_save()

  // A save that didn't fit is replaced at once, or the next start would report it again.
  Ledger { may_write, latest: loaded, saved: loaded, has_pending: opened.loss is :old_save_kept }
}

fn Ledger.offer(edit self, take latest: Save) {
  if latest == @latest { return }
  (@latest, @has_pending) = (latest, true)
  write_wanted.wake_all()
}

// Cuts the rest short, and has a write that failed tried again.
fn Ledger.hurry(edit self) {
  @has_pending = @has_pending or @has_failed
  @has_hurry = @has_pending
  write_wanted.wake_all()
}

fn Ledger.is_failing(self) -> Bool { not @may_write or @has_failed }

fn Ledger.last_saved(self) -> Save { @saved }

fn Ledger.is_pending(self) -> Bool { @has_pending }

fn Ledger.is_hurried(self) -> Bool { @has_hurry }

fn Ledger.is_busy(self) -> Bool { @may_write and (@has_pending or @is_writing) }

fn Ledger.begin_write(edit self) -> Save {
  (@has_pending, @has_hurry, @is_writing) = (false, false, true)
  @latest
}

// `written` is none if the write failed.
fn Ledger.end_write(edit self, take written: Save?) {
  (@is_writing, @has_failed) = (false, written is none)
  if take written is some(now) { @saved = now }
  write_ended.wake_all()
}

// Saves at once if it can. Returns whether every position, undo history and best is then as this
// game last loaded or saved it.
pub fn save_now(game: App) -> Bool {
  latest = game.to_save()
  Autosave.offer(latest)
  Autosave.hurry()
  _ = write_ended.wait_until(() => not Autosave.is_busy())
  Autosave.last_saved().records == latest.records
}

// Saves what's offered while `play` runs, and once more after it, even if a signal ended it.
pub fn during<R>(folder: SaveFolder?, play: fn() -> R) -> R {
  some(own) = folder else return play()
  outcome = tasks.cancel_when(play, () => write_changes(own))
  Autosave.hurry()
  if Autosave.is_pending() { as_cleanup(() => write_latest(own)) }
  outcome
}

fn write_changes(folder: SaveFolder) {
  while not tasks.is_canceled() and write_wanted.wait_until(() => Autosave.is_pending()) {
    write_latest(folder)
    _ = write_wanted.wait_until(rest, () => Autosave.is_hurried())
  }
}

fn write_latest(folder: SaveFolder) {
  // Nothing counts as saved until it's on the disk.
  claim before Autosave.end_write(written) {
    if written is some(now) { io.save(_, now.encode(), _) returned _ }
  }

  latest = Autosave.begin_write()
  folder.write(latest) catch _ { return Autosave.end_write(none) }
  Autosave.end_write(latest)
}
