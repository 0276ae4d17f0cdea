// These tests run the real main on a fake terminal. Time is simulated, so waiting takes no time.
import sockets { FakeSignals }
import system { FakeEnv, FakeLog, FakeStdin, FakeStdout }
import unix { FakeTerminal }
import ./keys { ctrl_c }

with Env = FakeEnv.new(),
  Log = FakeLog.new(),
  Signals = FakeSignals.new(),
  Stdin = FakeStdin { input: [], stays_open: true },
  Stdout, Console = FakeStdout.new(),
  Terminal = FakeTerminal.new()

test "q quits, and the terminal is put back" {
  // If the q were lost, the program would rightly keep running.
  run_as_written()
  Stdin.after(2s, "q")
  expect main() == 0 and Terminal.mode is :normal
  expect Stdout.out.contains("BEAT THE PRICE CHANGES")
}

test "Ctrl-C isn't a success" {
  run_as_written()
  Stdin.after(1s, ctrl_c)
  expect main() == 130
}

test "Ctrl-C quits at once, during the pause after a time-out or after it" {
  run_as_written()
  Env.arguments = ["--seed", "42"]
  start = Clock.monotonic()
  pressed_at = 49s + each(1s, 2s)
  Stdin.after(1s, "\r")
  Stdin.after(pressed_at, ctrl_c)
  expect main() == 130 and Stdout.out.contains("Time's up!")
  expect Clock.monotonic() - start < pressed_at + 100ms
}

test "the terminal is put back after SIGTERM" {
  run_as_written()  // If the signal were lost, the program would rightly keep running.
  Signals.after(1s, :term)
  _ = main()
  expect Terminal.mode is :normal and Signals.exit_signal == :term
}

test "it says so if there's no terminal" {
  Terminal.attached = false
  expect main() == 1 and Log.lines.any(line => line.contains("can't use the terminal"))
}

test "the options set the shop and the pace" {
  run_as_written()
  Env.arguments = ["--seed", "42", "--seconds", "1"]

  // Each list runs out after six seconds, and its receipt can be dismissed by the next Enter.
  for list in 0..=5 { Stdin.after(1s + 8s * list, "\r") }
  Stdin.after(42s, "q")
  expect main() == 0 and Stdout.out.contains("--seed 42")
}

test "--rush starts with rush hour chosen" {
  run_as_written()
  Env.arguments = ["--rush", "--seed", "42"]
  Stdin.after(1s, "\r")
  Stdin.after(2s, ctrl_c)
  expect main() == 130 and Stdout.out.contains("90s on the clock")
}

test "a pace of no seconds is refused" {
  run_as_written()
  Env.arguments = ["--seconds", "0"]
  expect main() == 2
}

test "an option that's too large is refused, with its range" {
  run_as_written()
  (option, value, message) = each(
    ("--seconds", "3601", "--seconds must be 1 to 3600"),
    ("--seed", "4294967296", "--seed must be from 0 to 4294967295"),
  )

  Env.arguments = [option, value]
  expect main() == 2 and Log.lines.any(line => line.contains(message))
}
