// What the screen and the saving task know about each other.
import tasks
import ./app { App, GalleryIndex, Loss }
import ./backlog { Backlog }
import ./findings { Findings }
import ./save { Records, Save }
import ./save_folder { Access }

// The screen has something new for the saving task.
pub const write_wanted = tasks.Notify.new()

// The saving task has something new for the screen.
pub const changed = tasks.Notify.new()

// Either side may act between two of the other's calls, so whatever has to change together does so
// in one method.
pub locked port Autosave = Ledger {
  offer,
  hurry,
  status,
  last_saved,
  on_disk,
  is_pending,
  is_hurried,
  is_busy,
  close,
  is_closed,
  end_check,
  begin_write,
  end_write,
  accept,
  forget_clashes,
  note_loss,
  take_findings,
}

pub type Ledger {
  may_write: Bool,
  latest: Save,
  // What this game last loaded or wrote.
  saved: Save,
  // That was missing or changed when the game last looked.
  is_gone: Bool = false,
  backlog: Backlog,
  has_hurry: Bool = false,
  is_writing: Bool = false,
  is_over: Bool = false,
  // A game that's waiting for the folder counts as one whose last write failed.
  has_failed: Bool,
  findings: Findings,
}

// All that the warning goes by.
pub data Status {
  is_failing: Bool,
  // When the oldest change was made that isn't on disk.
  unsaved_since: MonotonicTime?,
  first_clash: GalleryIndex?,
}

pub fn Ledger.new(opened: App, access: Access?) -> Ledger {
  // A save that didn't fit is replaced at once, or the next start would report it again.
  var backlog = Backlog.new()
  if opened.loss is :old_save_kept { backlog.add_rewrite() }

  loaded = opened.to_save()
  Ledger {
    may_write: access is not none,
    latest: loaded,
    saved: loaded,
    backlog,
    findings: Findings.new(loaded),
    has_failed: access is some(:waiting(_)),
  }
}

fn Ledger.offer(edit self, take latest: Save) {
  if latest == @latest { return }
  @latest = latest
  @want_write()
}

fn Ledger.want_write(edit self) {
  @backlog.add_change(Clock.monotonic())
  write_wanted.wake_all()
}

// Cuts the rest short, and has the save checked.
fn Ledger.hurry(edit self) {
  @has_hurry = @may_write or not @saved.records.is_empty()
  write_wanted.wake_all()
}

fn Ledger.status(self) -> Status {
  Status {
    is_failing: not @may_write or @has_failed,
    unsaved_since: @backlog.unsaved_since,
    first_clash: @findings.first_clash(),
  }
}

fn Ledger.last_saved(self) -> Save { @saved }

fn Ledger.on_disk(self) -> Records {
  if @is_gone { Map() } else { @saved.records }
}

fn Ledger.is_pending(self) -> Bool { @may_write and @backlog.wants_write() }

fn Ledger.is_hurried(self) -> Bool { @has_hurry }

fn Ledger.is_busy(self) -> Bool { @has_hurry or @is_pending() or @is_writing }

fn Ledger.close(edit self) {
  @is_over = true
  write_wanted.wake_all()
}

fn Ledger.is_closed(self) -> Bool { @is_over }

// A save that has gone is written again, and so is one whose last write failed.
fn Ledger.end_check(edit self, is_still_saved: Bool) {
  (@has_hurry, @is_gone) = (false, not is_still_saved)
  if @has_failed { @backlog.add_rewrite() }
  if @is_gone { @want_write() }
  changed.wake_all()
}

fn Ledger.begin_write(edit self) -> (Save, Records) {
  @backlog.begin_attempt()
  @is_writing = true
  (@latest, @findings.comparison.news)
}

// `written` is none if the write failed.
fn Ledger.end_write(edit self, take written: Save?) {
  (@is_writing, @has_failed) = (false, written is none)
  if take written is some(now) {
    (@saved, @is_gone) = (now, false)
    @backlog.confirm_attempt()
  }

  changed.wake_all()
}

// Returns whether this game may write over the save that it has found.
fn Ledger.accept(edit self, found: Save) -> Bool {
  claim @findings.comparison == @latest.compare(found, @saved)
    and result == @findings.comparison.clashes.is_empty()

  @findings.compare(@latest, found, loaded: @saved)
  @findings.comparison.clashes.is_empty()
}

// The game is now waiting for some other reason, or not at all.
fn Ledger.forget_clashes(edit self) { @findings.forget_clashes() }

// The screen has to show this before the next key, which would take it away.
fn Ledger.note_loss(edit self, loss: Loss?) {
  @findings.loss = loss
  changed.wake_all()
}

fn Ledger.take_findings(edit self) -> (Records, Loss?) {
  news = @findings.take_news(@latest, loaded: @saved)
  if not news.is_empty() {
    (@latest, @saved) = (@latest.taking_in(news), @saved.taking_in(@findings.as_found(news)))
    @backlog.add_rewrite()  // Every write has included the news, so it isn't a change.
    write_wanted.wake_all()
  }

  (news, @findings.loss.take())
}
