// Saves the game on a thread of its own, so that no key waits for the disk, and no write for a key.
import cores
import io
import tasks
import ./app { App, GalleryIndex, Loss }
import ./galleries
import ./save { Comparison, Records, Save }
import ./save_folder { Access }

// Writes begin this far apart. That spares the disk, and leaves most of a second for each one.
const rest = 200ms

// The pause between a second game's tries at the folder, which it has to take within two seconds.
const rest_while_waiting = 500ms

// How long a change may go unsaved with no warning. The rest of its second is for drawing that.
const patience = 900ms

// A wait this short isn't worth a word.
const moment = 40ms

const write_wanted = tasks.Notify.new()

// The saving task has something new for the screen.
pub const changed = tasks.Notify.new()

// What the screen and the saving task know about each other. Either may act between two of the
// other's calls, so whatever has to change together does so in one method.
pub locked port Autosave = Ledger {
  take_access,
  offer,
  hurry,
  is_failing,
  should_warn,
  time_to_warning,
  first_clash,
  last_saved,
  on_disk,
  is_pending,
  is_hurried,
  is_busy,
  close,
  is_closed,
  end_check,
  begin_write,
  end_write,
  accept,
  forget_clashes,
  note_loss,
  take_findings,
}

pub type Ledger {
  // This is here only until the saving task starts.
  access: Access?,
  may_write: Bool,
  latest: Save,
  // What this game last loaded or wrote.
  saved: Save,
  // That was missing or changed when the game last looked.
  is_gone: Bool = false,
  // `latest` is waiting for its turn to be written.
  has_pending: Bool,
  has_hurry: Bool = false,
  is_writing: Bool = false,
  is_over: Bool = false,
  // When the oldest change was made that isn't on disk, and the oldest that no write has begun on.
  unsaved_since: MonotonicTime? = none,
  pending_since: MonotonicTime? = none,
  // A game that's waiting for the folder counts as one whose last write failed.
  has_failed: Bool,
  // The save that a waiting game last found, and how this game compares with it. Every write has to
  // include the news, until the screen takes it.
  found: Save,
  comparison: Comparison = Comparison {},
  // Whether taking over has kept a save that didn't fit, until the screen takes this.
  loss: Loss? = none,
}

pub fn Ledger.new(opened: App, take access: Access?) -> Ledger {
  loaded = opened.to_save()
  Ledger {
    may_write: access is not none,
    latest: loaded,
    saved: loaded,
    found: loaded,
    // A save that didn't fit is replaced at once, or the next start would report it again.
    has_pending: opened.loss is :old_save_kept,
    has_failed: access is some(:waiting(_)),
    access,
  }
}

fn Ledger.take_access(edit self) -> Access? { @access.take() }

fn Ledger.offer(edit self, take latest: Save) {
  if latest == @latest { return }
  @latest = latest
  @want_write()
}

fn Ledger.want_write(edit self) {
  @has_pending = true
  @pending_since = @pending_since else Clock.monotonic()
  @unsaved_since = @unsaved_since else @pending_since
  write_wanted.wake_all()
}

// Cuts the rest short, and has the save checked.
fn Ledger.hurry(edit self) {
  @has_hurry = @may_write or not @saved.records.is_empty()
  write_wanted.wake_all()
}

fn Ledger.is_failing(self) -> Bool { not @may_write or @has_failed }

fn Ledger.should_warn(self) -> Bool {
  @is_failing() or (@time_to_warning() is some(left) and left <= 0s)
}

// Returns none if every change is on disk.
fn Ledger.time_to_warning(self) -> Duration? { (try @unsaved_since) + patience - Clock.monotonic() }

fn Ledger.first_clash(self) -> GalleryIndex? {
  galleries.all.find_where(gallery => @comparison.clashes.has(gallery.title))
}

fn Ledger.last_saved(self) -> Save { @saved }

fn Ledger.on_disk(self) -> Records {
  if @is_gone { Map() } else { @saved.records }
}

fn Ledger.is_pending(self) -> Bool { @may_write and @has_pending }

fn Ledger.is_hurried(self) -> Bool { @has_hurry }

fn Ledger.is_busy(self) -> Bool { @has_hurry or @is_pending() or @is_writing }

fn Ledger.close(edit self) {
  @is_over = true
  write_wanted.wake_all()
}

fn Ledger.is_closed(self) -> Bool { @is_over }

// A save that has gone is written again, and so is one whose last write failed.
fn Ledger.end_check(edit self, is_still_saved: Bool) {
  (@has_hurry, @is_gone) = (false, not is_still_saved)
  @has_pending = @has_pending or @has_failed
  if @is_gone { @want_write() }
  changed.wake_all()
}

fn Ledger.begin_write(edit self) -> (Save, Records) {
  (@has_pending, @pending_since, @is_writing) = (false, none, true)
  (@latest, @comparison.news)
}

// `written` is none if the write failed.
fn Ledger.end_write(edit self, take written: Save?) {
  (@is_writing, @has_failed) = (false, written is none)
  if take written is some(now) {
    (@saved, @is_gone, @unsaved_since) = (now, false, @pending_since)
  }

  changed.wake_all()
}

// Returns whether this game may write over the save that it has found.
fn Ledger.accept(edit self, found: Save) -> Bool {
  claim @comparison == @latest.compare(found, @saved) and result == @comparison.clashes.is_empty()

  (@found, @comparison) = (found, @latest.compare(found, loaded: @saved))
  @comparison.clashes.is_empty()
}

// The game is now waiting for some other reason, or not at all.
fn Ledger.forget_clashes(edit self) { @comparison.clashes = Set() }

// The screen has to show this before the next key, which would take it away.
fn Ledger.note_loss(edit self, loss: Loss?) {
  @loss = loss
  changed.wake_all()
}

fn Ledger.take_findings(edit self) -> (Records, Loss?) {
  // The last key may have ended a clash, and the next may open that gallery again.
  if not @comparison.clashes.is_empty() { @comparison = @latest.compare(@found, loaded: @saved) }

  news = replace(edit @comparison.news, Map())
  if not news.is_empty() {
    // A better best of this game's own is in the news, but not on the disk.
    for title, theirs in @found.records {
      if news.has(title) { @saved.records[title] = theirs }
    }

    // Every write has included the news, so it isn't a change that could be late.
    (@latest, @has_pending) = (@latest.taking_in(news), true)
    write_wanted.wake_all()
  }

  (news, @loss.take())
}

// Brings the game up to date with what taking over has found. This has to come before each key, or
// that could be played in a gallery that's out of date.
pub fn catch_up(edit game: App) {
  (news, loss) = Autosave.take_findings()
  game.take_in(news)
  if loss is not none { game.loss = loss }
}

// Saves at once if it can. Returns whether every position, undo history and best is then on disk.
pub fn save_now(game: App, warn: fn()) -> Bool {
  latest = game.to_save()
  Autosave.offer(latest)
  await_save(warn)
  Autosave.on_disk() == latest.records
}

// The screen is frozen meanwhile, so this calls `warn` if a change becomes late.
fn await_save(warn: fn()) {
  Autosave.hurry()
  _ = changed.wait_until(() => not Autosave.is_busy() or Autosave.time_to_warning() is not none)

  // A game that's failing says so already.
  left = if Autosave.is_failing() { patience } else { Autosave.time_to_warning() else 0s }
  if changed.wait_until(max(left, moment), () => not Autosave.is_busy()) { return }
  warn()
  _ = changed.wait_until(() => not Autosave.is_busy())
}

// Saves what's offered while `play` runs, and once more after it. A signal ends only `play`.
pub fn during<R>(warn: concurrent fn(), play: concurrent fn() -> R) -> R {
  (_, outcome) = tasks.all(
    // Core 0 is the screen's. A write makes some fifty calls on files, and there each of them would
    // have to wait its turn behind the keys.
    () => cores.each(2, core => if core == 1 { tasks.uncanceled(forever, write_changes) }),
    () => {
      ending = play()
      tasks.uncanceled(forever, () => await_save(warn))
      Autosave.close()
      ending
    },
  )

  outcome
}

fn write_changes() {
  var access = Autosave.take_access()
  while not Autosave.is_closed() {
    is_waiting = access is some(:waiting(_))
    _ = write_wanted.wait_until(() => is_waiting or Autosave.is_busy() or Autosave.is_closed())
    next = Clock.monotonic() + rest
    check_and_write(edit access)
    pause = if access is some(:waiting(_)) { rest_while_waiting } else { next - Clock.monotonic() }
    _ = write_wanted.wait_until(pause, () => Autosave.is_hurried() or Autosave.is_closed())
  }
}

fn check_and_write(edit access: Access?) {
  if Autosave.is_hurried() {
    Autosave.end_check(save_folder.is_still_saved(access, Autosave.last_saved()))
  }

  if edit access is some(reached) and (reached is :waiting(_) or Autosave.is_pending()) {
    write_latest(edit reached)
  }
}

// A game that's waiting takes over first, if it can.
fn write_latest(edit access: Access) {
  // Nothing counts as saved until it's on the disk.
  claim before Autosave.end_write(written) {
    if written is some(now) {
      last Autosave.begin_write() returned (_, news)
        and io.save(_, now.taking_in(news).encode(), _) returned _
    }
  }

  // A waiting game writes only with the lock.
  claim before io.save(_, _, _) { old access is :own(_) or io.Folder.lock returned _ }

  take_over(edit access)
  :own(folder) = edit access else return Autosave.end_write(none)
  (latest, news) = Autosave.begin_write()
  folder.write(latest.taking_in(news)) catch _ { return Autosave.end_write(none) }
  Autosave.end_write(latest)
}

fn take_over(edit access: Access) {
  // A waiting game gets the folder only if the ledger has accepted the save that's there.
  claim after io.read(_, _) returned contents {
    if access is :own(_) and Save.decode(contents) is some(found) {
      Autosave.accept(App.restore(found).to_save()) returned true
    }
  }

  :waiting(busy) = access else return
  _ = Autosave.begin_write()  // The player may move meanwhile, so what to write is asked again.
  taken = busy.take_over(found => Autosave.accept(found)) catch _ {
    return Autosave.forget_clashes()
  }

  (folder, loss) = take taken else return
  access = :own(folder)
  Autosave.forget_clashes()
  Autosave.note_loss(loss)
}
