// These tests run the real main on a fake terminal. Time is simulated, so waiting takes no time.
import sockets { FakeSignals }
import system { FakeEnv, FakeLog, FakeStdin, FakeStdout }
import tasks
import unix { FakeProcess, FakeTerminal, Process }

with Env = FakeEnv.new(),
  Log = FakeLog.new(),
  Process = FakeProcess.new(),
  Signals = FakeSignals.new(),
  Stdin = FakeStdin { input: [], stays_open: true },
  Stdout, Console = FakeStdout.new(),
  Terminal = FakeTerminal.new()

test "q quits, and the terminal is put back" {
  // If the q were lost, the program would rightly keep running.
  run_as_written()
  Stdin.after(1s, "\rl")
  Stdin.after(2s, "q")
  Stdin.after(3s, "q")
  expect main() == 0 and Terminal.mode is :normal
  expect Stdout.out.contains("Distance")
}

test "q quits from the instructions, or from the results of a run with no hops" {
  run_as_written()
  (keys, has_results) = each(("", false), ("\rp", false), ("\rq", true))
  if not keys.is_empty() { Stdin.after(1s, keys) }
  Stdin.after(2s, "q")
  expect main() == 0 and Stdout.out.contains("You stopped at scale 0.") == has_results
}

test "the launch isn't a freeze, however long the machine has been on" {
  run_as_written()
  Process.time_asleep = 8h
  Stdin.after(1ms, "\rlp\rsq")
  Stdin.after(1s, "q")
  expect main() == 0 and Stdout.out.contains("Total          2")
}

test "Ctrl-C isn't a success" {
  run_as_written()
  Stdin.after(1s, "\x03")
  expect main() == 130
}

test "Ctrl-C quits at once from a new best" {
  run_as_written()
  Stdin.after(1s, "\rlsllslslq")
  Stdin.after(1700ms, "\rlsllslslq")
  Stdin.after(2400ms, "\rlsllslsllq")
  Stdin.after(2410ms, "\x03")
  expect main() == 130 and Stdout.out.contains("A new best!")
}

test "Ctrl-C and Ctrl-Z work on results that have only just appeared" {
  run_as_written()
  Stdin.after(1s, "\rlq")
  Stdin.after(1100ms, "\x1a")
  Stdin.after(1200ms, "\x03")

  // It enters the alternate screen again when it comes back from Ctrl-Z.
  expect main() == 130 and Stdout.out.utf8_lossy().count("\x1b[?1049h") == 2
}

test "Ctrl-C quits in a terminal that's too small, as the message says" {
  run_as_written()
  Terminal.columns = 60
  Stdin.after(1s, "\x03")
  expect main() == 130 and Stdout.out.contains("Ctrl-C")
}

test "the terminal is put back after SIGTERM" {
  run_as_written()  // If the signal were lost, the program would rightly keep running.
  Signals.after(1s, :term)
  _ = main()
  expect Terminal.mode is :normal and Signals.exit_signal == :term
}

test "it says so if there's no terminal" {
  Terminal.attached = false
  expect main() == 1 and Log.lines.any(line => line.contains("can't use the terminal"))
}

test "after Ctrl-Z the run is paused, and carries on where it was" {
  run_as_written()
  Stdin.after(1s, "\rls\x1a")
  Stdin.after(20s, each("p", "\r") + "lq")
  Stdin.after(21s, "q")
  expect main() == 0
  expect Stdout.out.contains("Paused") and Stdout.out.contains("You stopped at scale 0.")
  expect Stdout.out.contains("Total          3")
}

test "the run is paused after the machine has slept for more than a second" {
  run_as_written()
  (time, is_paused) = each((900ms, false), (1100ms, true), (8h, true))
  Stdin.after(1s, "\rlsllslsl")
  Stdin.after(3s, "lq")
  Stdin.after(4s, "q")
  (exit_code, _) = tasks.all(
    () => main(),
    () => {
      _ = tasks.sleep(2s)
      Process.time_asleep += time
    },
  )

  expect exit_code == 0 and Stdout.out.contains("Paused") == is_paused
  expect Stdout.out.contains("Total          {if is_paused { 8 } else { 9 }}")
}
