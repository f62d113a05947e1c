// What the screen and the saving task know about each other. Either may act between two of the
// other's calls, so whatever has to change together does so in one method.
import tasks
import ./app { App, GalleryIndex, Loss }
import ./backlog { Backlog }
import ./findings { Findings }
import ./save { Records, Save }
import ./save_folder { Access }

// The screen has something new for the saving task.
pub const work_wanted = tasks.Notify.new()

// The saving task has something new for the screen.
pub const changed = tasks.Notify.new()

// The screen's side of the ledger.
pub port Autosave {
  offer(take latest: Save)
  take_findings() -> (Records, Loss?)
  status() -> Status
  on_disk() -> Records

  // Has the saving task see that the save is still there, and then write without resting.
  request_check()
  request_stop()
}

// The saving task's side. It has at most one check, take-over or write under way.
pub port Saver {
  has_work() -> Bool
  request() -> Request?
  last_saved() -> Save
  end_check(is_still_saved: Bool)

  begin_take_over()

  // Returns whether this game may write over the save that it has found.
  accept(found: Save) -> Bool
  end_take_over(outcome: TakeOver)

  // Returns the latest game and the news that has to be written with it, if a write is wanted.
  begin_write() -> (Save, Records)?
  confirm_write(take written: Save)
  fail_write()
}

// Where the saving task is. A game that has the folder is `keeping_up` between writes, but `behind`
// if the last one failed, or if it has taken over and not yet written.
table Phase   | is_failing: Bool | is_at_work: Bool {
  read_only   | true             | false
  waiting     | true             | false
  taking_over | true             | true
  behind      | true             | false
  catching_up | true             | true
  keeping_up  | false            | false
  writing     | false            | true
}

// What the screen is waiting for. Either one cuts the saving task's rest short.
pub type Request = check | stop

pub locked type Ledger {
  phase: Phase,
  request: Request? = none,
  latest: Save,
  // What this game last loaded or wrote.
  saved: Save,
  // That was missing or changed when the game last looked.
  is_gone: Bool = false,
  backlog: Backlog,
  findings: Findings,
}

// How saving stands, for the warning and for a screen that's waiting.
pub data Status {
  is_failing: Bool,
  // The saving task has done all that it was asked to, whether or not that worked.
  is_settled: Bool,
  // When the oldest change was made that isn't on disk.
  unsaved_since: MonotonicTime?,
  first_clash: GalleryIndex?,
}

// How a try at taking over has ended. `refused` is for a clash, or a bad save that can't be kept.
pub type TakeOver = unavailable | refused | done(Loss?)

pub fn Ledger.new(opened: App, access: Access?) -> Ledger {
  phase: Phase = match access {
    some(:own(_)) => :keeping_up
    some(:waiting(_)) => :waiting
    none => :read_only
  }

  // A save that didn't fit is replaced at once, or the next start would report it again.
  var backlog = Backlog.new()
  if opened.loss is :old_save_kept { backlog.add_rewrite() }

  loaded = opened.to_save()
  Ledger { phase, latest: loaded, saved: loaded, backlog, findings: Findings.new(loaded) }
}

fn Ledger.wants_write(self) -> Bool { @phase is not :read_only and @backlog.wants_write() }

pub Ledger is Autosave {
  fn offer(edit self, take latest: Save) {
    if latest == @latest { return }
    @latest = latest
    @backlog.add_change(Clock.monotonic())
    work_wanted.wake_all()
  }

  fn take_findings(edit self) -> (Records, Loss?) {
    news = @findings.take_news(@latest, loaded: @saved)
    if not news.is_empty() {
      (@latest, @saved) = (@latest.taking_in(news), @saved.taking_in(@findings.as_found(news)))
      @backlog.add_rewrite()  // Every write has included the news, so it isn't a change.
      work_wanted.wake_all()
    }

    (news, @findings.loss.take())
  }

  fn status(self) -> Status {
    Status {
      is_failing: @phase.is_failing,
      is_settled: @request is not :check and not @wants_write() and not @phase.is_at_work,
      unsaved_since: @backlog.unsaved_since,
      first_clash: @findings.first_clash(),
    }
  }

  fn on_disk(self) -> Records {
    if @is_gone { Map() } else { @saved.records }
  }

  fn request_check(edit self) {
    // Such a game can't mend the save, and loses nothing if it has gone. So it doesn't wait for a
    // disk that it may never have reached.
    if @phase is :read_only and @saved.records.is_empty() { return }
    @request = :check
    work_wanted.wake_all()
  }

  fn request_stop(edit self) {
    @request = :stop
    work_wanted.wake_all()
  }
}

pub Ledger is Saver {
  fn has_work(self) -> Bool { @request is not none or @phase is :waiting or @wants_write() }

  fn request(self) -> Request? { @request }

  fn last_saved(self) -> Save { @saved }

  // A save that has gone is written again, and so is one that this game hasn't managed to write.
  fn end_check(edit self, is_still_saved: Bool) {
    (@request, @is_gone) = (none, not is_still_saved)
    if @is_gone { @backlog.add_change(Clock.monotonic()) }
    if @phase is :waiting | :behind { @backlog.add_rewrite() }
    changed.wake_all()
  }

  // For a waiting game, this is the attempt at whatever is waiting to be written.
  fn begin_take_over(edit self) {
    @phase = :taking_over
    @backlog.begin_attempt()
  }

  fn accept(edit self, found: Save) -> Bool {
    claim @findings.comparison == @latest.compare(found, @saved)
      and result == @findings.comparison.clashes.is_empty()

    @findings.compare(@latest, found, loaded: @saved)
    @findings.comparison.clashes.is_empty()
  }

  fn end_take_over(edit self, outcome: TakeOver) {
    if outcome is not :refused { @findings.forget_clashes() }
    if outcome is :done(loss) {
      (@phase, @findings.loss) = (:behind, loss)
      @backlog.add_rewrite()
    } else {
      @phase = :waiting
    }

    changed.wake_all()  // A loss has to be shown before the next key takes it away.
  }

  fn begin_write(edit self) -> (Save, Records)? {
    if not @wants_write() { return none }
    @phase = if @phase is :keeping_up { :writing } else { :catching_up }
    @backlog.begin_attempt()
    (@latest, @findings.comparison.news)
  }

  fn confirm_write(edit self, take written: Save) {
    (@phase, @saved, @is_gone) = (:keeping_up, written, false)
    @backlog.confirm_attempt()
    changed.wake_all()
  }

  fn fail_write(edit self) {
    @phase = :behind
    changed.wake_all()
  }
}
