// These tests run the real main on a fake terminal. Time is simulated, so waiting takes no time.
import sockets { FakeSignals }
import system { FakeEnv, FakeLog, FakeStdin, FakeStdout }
import unix { FakeTerminal }

with Env = FakeEnv.new(),
  Log = FakeLog.new(),
  Signals = FakeSignals.new(),
  Stdin = FakeStdin { input: [], stays_open: true },
  Stdout, Console = FakeStdout.new(),
  Terminal = FakeTerminal.new()

test "q quits, and the terminal is put back" {
  // If the q were lost, the program would rightly keep running.
  run_as_written()
  Stdin.after(1s, " ")
  Stdin.after(2s, "q")
  expect main() == 0 and Terminal.mode is :normal
  expect Stdout.out.contains("Chorus")
}

test "in mid-crossing, q and then y quits, and the terminal is put back" {
  run_as_written()
  Env.arguments = ["--marsh", "3"]
  Stdin.after(1s, "\rdddq")
  Stdin.after(2s, "y")
  expect main() == 0 and Terminal.mode is :normal
  expect Stdout.out.contains("crossing?")
}

test "Ctrl-C always quits, and isn't a success" {
  run_as_written()
  Env.arguments = ["--marsh", "3"]
  Stdin.after(1s, each("", "\rddd", "\rdddq", "\rd?q") + "\x03")
  expect main() == 130 and Terminal.mode is :normal
}

test "the terminal is put back after SIGTERM" {
  run_as_written()  // If the signal were lost, the program would rightly keep running.
  Signals.after(1s, :term)
  _ = main()
  expect Terminal.mode is :normal and Signals.exit_signal == :term
}

test "it says so if there's no terminal" {
  Terminal.attached = false
  expect main() == 1 and Log.lines.any(line => line.contains("can't use the terminal"))
}

test "--marsh chooses the marsh" {
  run_as_written()
  Env.arguments = ["--marsh", "4294967295"]
  Stdin.after(1s, "\r")
  Stdin.after(2s, "q")
  expect main() == 0 and Stdout.out.contains("4294967295")
}

test "-m is short for --marsh, and goes with --night" {
  run_as_written()
  Env.arguments = ["-m", "4294967295", "--night", "5"]
  Stdin.after(1s, "\r")
  Stdin.after(2s, "q")
  expect main() == 0 and Stdout.out.contains("4294967295") and Stdout.out.contains("apprentice")
}

test "a marsh's number has to be in range" {
  run_as_written()
  Env.arguments = ["--marsh", each("-1", "4294967296", "fen")]
  expect main() == 2 and Terminal.mode is :normal
}

test "with no option, the week is a random one below 20,000" {
  run_as_written()
  Random.below.answer_next(12_345)
  Stdin.after(1s, "\r")
  Stdin.after(2s, "q")
  expect main() == 0 and Stdout.out.contains("12345") and Stdout.out.contains("61725")
  expect Random.below(20_000) called
}

test "--week chooses the week" {
  run_as_written()
  Env.arguments = ["--week", "4294967295"]
  Stdin.after(1s, "\r")
  Stdin.after(2s, "q")
  expect main() == 0 and Stdout.out.contains("4294967295") and Stdout.out.contains("4294967291")
}

test "--night chooses the rules" {
  run_as_written()
  (night, is_hunted) = each(("1", false), ("2", true))
  Env.arguments = ["--marsh", "0", "--night", night]
  Stdin.after(1s, "\rdddddd")
  Stdin.after(2s, "\x0c")  // Ctrl-L redraws the whole screen, and not only what changed.
  Stdin.after(3s, "qy")
  expect main() == 0 and Stdout.out.contains("striding") == is_hunted
}

test "options that make no sense are refused, without taking over the screen" {
  run_as_written()
  (arguments, complaint) = each(
    ("--marsh 3 --night 6", "--night"),
    ("--marsh 3 --night 0", "--night"),
    ("--night 2", "--night needs --marsh"),
    ("--week 1 --night 2", "--night needs --marsh"),
    ("--week 1 --marsh 3", "--week can't go with --marsh"),
    ("--week 4294967296", "--week"),
  )
  Env.arguments = arguments.words().map(word => "{word}")
  expect main() == 2 and Terminal.mode is :normal and Stdout.out.is_empty()
  expect Log.lines.any(line => line.contains(complaint))
}
