// These tests run the real main on a fake terminal. Time is simulated, so waiting takes no time.
import sim
import sockets { FakeSignals }
import system { FakeEnv, FakeLog, FakeStdin, FakeStdout }
import unix { FakeTerminal }

with Env = FakeEnv.new(),
  Log = FakeLog.new(),
  Signals = FakeSignals.new(),
  Stdin = FakeStdin { input: [], stays_open: true },
  Stdout, Console = FakeStdout.new(),
  Terminal = FakeTerminal.new()

// Keys take no time on a simulated machine. Here each one that changes the count keeps the screen's
// core busy, as it does in a long game.
pub fn sluggish_main(move_time: Duration) -> u8 {
  with Count = CountWatch {} {
    run(game => if Count.has_changed(game.visit().move_count) { sim.block_core(move_time) })
  }
}

shared port Count = CountWatch { has_changed }

type CountWatch { last: Size? = none }

fn CountWatch.has_changed(edit self, count: Size) -> Bool {
  replace(edit @last, count) is some(before) and before != count
}

test "q quits, and the terminal is put back" {
  // If the q were lost, the program would rightly keep running.
  run_as_written()
  Stdin.after(1s, "x")
  Stdin.after(2s, "q")
  expect main() == 0 and Terminal.mode is :normal
  expect Stdout.out.contains("Three Notches")
}

test "Ctrl-C isn't a success" {
  run_as_written()
  Stdin.after(1s, "\x03")
  expect main() == 130
}

test "with something to lose, y ends the game well and Ctrl-C needs no answer" {
  run_as_written()
  (keys, status) = each(("kqy", 0), ("kqnqY", 0), ("k\x03", 130), ("kq\x03", 130))
  Stdin.after(1s, keys)
  expect main() == status and Terminal.mode is :normal
}

test "the terminal is put back after SIGTERM, with no question or in spite of one" {
  run_as_written()  // If the signal were lost, the program would rightly keep running.
  Stdin.after(500ms, each("x", "k", "kq"))
  Signals.after(1s, :term)
  _ = main()
  expect Terminal.mode is :normal and Signals.exit_signal == :term
}

test "it says so if there's no terminal" {
  Terminal.attached = false
  expect main() == 1 and Log.lines.any(line => line.contains("can't use the terminal"))
}
