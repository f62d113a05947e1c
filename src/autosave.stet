// Saves the game on a thread of its own, so that no key waits for the disk, and no write for a key.
import cores
import io
import tasks
import ./app { App }
import ./ledger { Autosave, Saver, changed, work_wanted }
import ./save { Save }
import ./save_folder { Access }
import ./warning

// Writes begin this far apart. That spares the disk, and leaves most of a second for each one.
const rest = 200ms

// The pause between a second game's tries at the folder, which it has to take within two seconds.
const rest_while_waiting = 500ms

// An `Access` can't be copied, so it gets to the saving task's core through this.
locked port Handover = Courier { deliver }

type Courier { access: Access? }

fn Courier.deliver(edit self) -> Access? { @access.take() }

// Brings the game up to date with what taking over has found. This has to come before each key, or
// that could be played in a gallery that's out of date.
pub fn catch_up(edit game: App) {
  (news, loss) = Autosave.take_findings()
  game.take_in(news)
  if loss is not none { game.loss = loss }
}

// Saves at once if it can. Returns whether every position, undo history and best is then on disk.
pub fn save_now(game: App, warn: fn()) -> Bool {
  latest = game.to_save()
  Autosave.offer(latest)
  await_save(warn)
  Autosave.on_disk() == latest.records
}

// The screen is frozen meanwhile, so this calls `warn` if a change becomes late.
fn await_save(warn: fn()) {
  Autosave.request_check()
  _ = changed.wait_until(() => is_settled() or Autosave.status().unsaved_since is not none)
  if changed.wait_until(warning.silent_wait(), is_settled) { return }
  warn()
  _ = changed.wait_until(is_settled)
}

fn is_settled() -> Bool { Autosave.status().is_settled }

// Saves what's offered while `play` runs, and once more after it. A signal ends only `play`.
pub fn during<R>(take access: Access?, play: concurrent fn() -> R) -> R {
  with Handover = Courier { access } {
    (_, outcome) = tasks.all(
      // Core 0 is the screen's. A write makes some fifty calls on files, and there each of them
      // would have to wait its turn behind the keys.
      () => cores.each(2, core => if core == 1 { tasks.uncanceled(forever, write_changes) }),
      () => {
        ending = play()
        tasks.uncanceled(forever, () => await_save(warning.write_while_waiting))
        Autosave.request_stop()
        ending
      },
    )

    outcome
  }
}

fn write_changes() {
  var access = Handover.deliver()
  while Saver.request() is not :stop {
    _ = work_wanted.wait_until(() => Saver.has_work())
    next = Clock.monotonic() + rest
    if Saver.request() is :check {
      Saver.end_check(save_folder.is_still_saved(access, Saver.last_saved()))
    }

    if edit access is some(reached) { write_latest(edit reached) }
    pause = if access is some(:waiting(_)) { rest_while_waiting } else { next - Clock.monotonic() }
    _ = work_wanted.wait_until(pause, () => Saver.request() is not none)
  }
}

// Writes if that's wanted. A game that's waiting takes over first, if it can.
fn write_latest(edit access: Access) {
  // Nothing counts as saved until it's on the disk.
  claim before Saver.confirm_write(written) {
    last Saver.begin_write() returned some((_, news))
      and io.save(_, written.taking_in(news).encode(), _) returned _
  }

  // A waiting game writes only with the lock.
  claim before io.save(_, _, _) { old access is :own(_) or io.Folder.lock returned _ }

  take_over(edit access)
  :own(folder) = edit access else return
  (latest, news) = Saver.begin_write() else return
  folder.write(latest.taking_in(news)) catch _ { return Saver.fail_write() }
  Saver.confirm_write(latest)
}

fn take_over(edit access: Access) {
  // A waiting game gets the folder only if the ledger has accepted the save that's there.
  claim after io.read(_, _) returned contents {
    if access is :own(_) and Save.decode(contents) is some(found) {
      Saver.accept(App.restore(found).to_save()) returned true
    }
  }

  :waiting(busy) = access else return
  Saver.begin_take_over()
  taken = busy.take_over(found => Saver.accept(found)) catch _ {
    return Saver.end_take_over(:unavailable)
  }

  (folder, loss) = take taken else return Saver.end_take_over(:refused)
  access = :own(folder)
  Saver.end_take_over(:done(loss))
}
