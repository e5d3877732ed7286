// These tests run the real main on a fake terminal. Time is simulated, so waiting takes no time.
import sockets { FakeSignals }
import system { FakeEnv, FakeLog, FakeStdin, FakeStdout }
import unix { FakeTerminal }

with Env = FakeEnv.new(),
  Log = FakeLog.new(),
  Signals = FakeSignals.new(),
  Stdin = FakeStdin { input: [], stays_open: true },
  Stdout, Console = FakeStdout.new(),
  Terminal = FakeTerminal.new()

test "q quits, and the terminal is put back" {
  // If the q were lost, the program would rightly keep running.
  run_as_written()
  Stdin.after(1s, "\r1")
  Stdin.after(2s, "qy")
  expect main() == 0 and Terminal.mode is :normal
  expect Stdout.out.contains("Bought a green banana") and Stdout.out.contains("use --seed ")
}

// All that's drawn and printed when the player looks at the stall and quits.
fn glance(arguments: List<Text>) -> Text {
  Env.arguments = arguments
  Stdout.out.clear()
  Stdin.after(1s, "\r")
  Stdin.after(2s, "qy")
  expect main() == 0
  Stdout.out.utf8_lossy()
}

test "the seed that's printed at the end plays that season again" {
  run_as_written()
  first = glance([])
  seed = first.cut_text("use --seed ").1?.trim().to_int() else panic("no seed was printed")
  expect glance(["--seed", "{seed}"]) == first

  // Only the screens are compared here, since the last line names the seed.
  other = glance(["--seed", "{seed + 1}"])
  expect other.cut_text("use --seed ").0 != first.cut_text("use --seed ").0
}

test "Ctrl-C isn't a success" {
  run_as_written()
  Stdin.after(1s, "\x03")
  expect main() == 130
}

test "the terminal is put back after SIGTERM" {
  run_as_written()  // If the signal were lost, the program would rightly keep running.
  Signals.after(1s, :term)
  _ = main()
  expect Terminal.mode is :normal and Signals.exit_signal == :term
}

test "it says so if there's no terminal" {
  Terminal.attached = false
  expect main() == 1 and Log.lines.any(line => line.contains("can't use the terminal"))
}

test "a wrong option is explained, and exits with 2" {
  (arguments, reason): (List<Text>, Text) =
    each((["--seed", "x"], "--seed has to be an integer"), (["--bogus"], "unknown option --bogus"))
  Env.arguments = arguments
  expect main() == 2 and Log.lines.any(line => line.contains(reason))
}
