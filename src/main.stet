// Floors That Aren't There: a puzzle game for the terminal.
//
// term_ui isn't proved never to panic. app.stet and picture.stet don't use it, so they have the
// stricter `must not panic`, which covers all that they import, and `view.show` has a claim of its
// own.
must only panic explicitly

import cli
import io
import screen_io { ScreenIo }
import terminal
import extra/term_ui as ui
import ./app { App }
import ./autosave
import ./ledger { Autosave, Ledger, Saver }
import ./save_folder
import ./view

// There's no other way to change a file.
claim never uses files except [
  save_folder.open,
  save_folder.is_still_saved,
  save_folder.BusyFolder.take_over,
  save_folder.SaveFolder.write,
]

// Push and turn notched discs until they suggest a shape, then walk across it.
data Options is cli.Cli {}

// How long the last save may take after a signal such as SIGTERM.
const time_to_stop = 20s

// Opens the saved game, and runs the view until it ends.
fn play(after_view: concurrent fn(App)) -> ui.Ending {
  (opened, access) = save_folder.open()
  options = ui.Options { uses_mouse: false, uses_alt: false, redraw_on: ledger.changed }
  with Autosave, Saver = Ledger.new(opened, access) {
    autosave.during(access, () => {
      var app = copy opened
      ui.run(edit app, options, (edit draft, edit provider) => {
        autosave.catch_up(edit draft)
        with ui.View = edit provider { view.show(edit draft) }
        after_view(draft)
        Autosave.offer(draft.to_save())
      })
    })
  }
}

// Takes over the terminal, plays, and then puts the terminal back. Without a terminal, the save
// isn't touched.
fn run_on_screen(after_view: concurrent fn(App)) -> ui.Ending {
  (ending, received) =
    terminal.full_screen(time_to_stop, screen => with ScreenIo = screen.io() { play(after_view) })

  // If a signal stopped the program, it exits by that signal once main has returned.
  if received is some(signal) { Signals.exit_with_signal(signal) }
  ending
}

// The whole program. `after_view` sees the game each time that the view has run, so that a test can
// make keys take time.
fn run(after_view: concurrent fn(App)) -> u8 {
  _ = cli.read<Options>("floors") catch e { return cli.report(e) }
  ending = run_on_screen(after_view) catch e {
    return io.report(1, "floors: can't use the terminal: {e}")
  }

  match ending {
    :quit => 0
    :interrupted => 130  // as a shell reports Ctrl-C
  }
}

fn main() -> u8 {
  run(_ => {})
}
