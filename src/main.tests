// These tests run the real main on a fake terminal. Time is simulated, so waiting takes no time.
import sockets { FakeSignals }
import system { FakeEnv, FakeLog, FakeStdin, FakeStdout }
import unix { FakeTerminal }
import extra/tui

with Env = FakeEnv.new(),
  Log = FakeLog.new(),
  Signals = FakeSignals.new(),
  Stdin = FakeStdin { input: [], stays_open: true },
  Stdout, Console = FakeStdout.new(),
  Terminal = FakeTerminal.new()

test "q pauses and then quits, and the terminal is put back" {
  // If the q were lost, the program would rightly keep running.
  run_as_written()
  Stdin.after(1s, "\r")
  Stdin.after(2s, "qq")
  expect main() == 0 and Terminal.mode is :normal
  expect Stdout.out.contains("5:00 left")
}

test "--seed chooses the shift" {
  run_as_written()
  Env.arguments = ["--seed", "7"]
  Stdin.after(1s, "\r")
  Stdin.after(2s, "pf")
  Stdin.after(3s, "q")
  expect main() == 0 and Stdout.out.contains("retry shift 7 ")
}

test "Ctrl-C isn't a success" {
  run_as_written()
  Stdin.after(1s, "\x03")
  expect main() == 130
}

test "the terminal is put back after SIGTERM" {
  run_as_written()  // If the signal were lost, the program would rightly keep running.
  Signals.after(1s, :term)
  _ = main()
  expect Terminal.mode is :normal and Signals.exit_signal == :term
}

test "it says so if there's no terminal" {
  Terminal.attached = false
  expect main() == 1 and Log.lines.any(line => line.contains("can't use the terminal"))
}

test "a shift ends by itself after five minutes" {
  run_as_written()
  set_time_limit(120s)
  Stdin.after(1s, "\r")
  Stdin.after(302s, "q")
  expect main() == 0 and Stdout.out.contains("5 min")
}

test "on a terminal with 16 colors or 256, the opening screen has four colors of matatu" {
  run_as_written()
  Env.vars["TERM"] = each("xterm", "screen", "linux", "xterm-256color")
  Stdin.after(1s, "q")
  expect main() == 0

  var screen = tui.Pane.new(80, 24, 0)
  _ = screen.push(Stdout.out.cut_bytes("Press Enter").0)
  sides = screen.frame(0).runs()[3].filter(run => not run.text.is_blank())
  bodies = sides.map(run => run.style.background)
  expect bodies.size == 4 and bodies.all(color => bodies.count(other => other == color) == 1)
}
