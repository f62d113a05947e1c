// Saves the game in a task of its own, so that no key waits for the disk.
import tasks
import ./app { App }
import ./save { Save }
import ./save_folder { SaveFolder }

// The pause after a write. It spares the disk, and leaves most of a second for the next one.
const rest = 200ms

const write_wanted = tasks.Notify.new()
pub const write_ended = tasks.Notify.new()

// What the screen and the saving task know about each other.
pub shared port Autosave = Ledger { offer, is_failing, is_due, begin_write, end_write }

pub type Ledger {
  may_write: Bool,
  latest: Save,
  // A change hasn't been tried yet.
  is_pending: Bool,
  has_failed: Bool = false,
}

// A save that didn't fit is replaced at once, or the next start would report it again.
pub fn Ledger.new(opened: App, may_write: Bool) -> Ledger {
  Ledger { may_write, latest: opened.to_save(), is_pending: opened.loss is :old_save_kept }
}

fn Ledger.offer(edit self, take latest: Save) {
  if latest == @latest { return }
  (@latest, @is_pending) = (latest, true)
  write_wanted.wake_all()
}

fn Ledger.is_failing(self) -> Bool { not @may_write or @has_failed }

// A write that failed is tried again at the next change, or on ending.
fn Ledger.is_due(self, is_ending: Bool) -> Bool { @is_pending or (is_ending and @has_failed) }

fn Ledger.begin_write(edit self) -> Save {
  @is_pending = false
  @latest
}

fn Ledger.end_write(edit self, is_written: Bool) {
  @has_failed = not is_written
  write_ended.wake_all()
}

// Saves what's offered while `play` runs, and once more after it, even if a signal ended it.
pub fn during<R>(folder: SaveFolder?, play: fn() -> R) -> R {
  some(own) = folder else return play()
  outcome = tasks.cancel_when(play, () => write_changes(own))
  if Autosave.is_due(is_ending: true) { as_cleanup(() => write_latest(own)) }
  outcome
}

fn write_changes(folder: SaveFolder) {
  while not tasks.is_canceled()
      and write_wanted.wait_until(() => Autosave.is_due(is_ending: false)) {
    write_latest(folder)
    _ = tasks.sleep(rest)
  }
}

fn write_latest(folder: SaveFolder) {
  folder.write(Autosave.begin_write()) catch _ { return Autosave.end_write(is_written: false) }
  Autosave.end_write(is_written: true)
}
