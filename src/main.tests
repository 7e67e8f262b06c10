// These tests run the real main on a fake terminal. Time is simulated, so waiting takes no time.
import sockets { FakeSignals }
import system { FakeEnv, FakeLog, FakeStdin, FakeStdout }
import unix { FakeTerminal }
import extra/tui
import ./steps { clock }

with Env = FakeEnv.new(),
  Log = FakeLog.new(),
  Signals = FakeSignals.new(),
  Stdin = FakeStdin { input: [], stays_open: true },
  Stdout, Console = FakeStdout.new(),
  Terminal = FakeTerminal.new()

test "q quits, and the terminal is put back" {
  // If the q were lost, the program would rightly keep running.
  run_as_written()
  Stdin.after(1s, "\r")
  Stdin.after(2s, "q")
  expect main() == 0 and Terminal.mode is :normal
  expect Stdout.out.contains("walking")
}

test "Ctrl-C isn't a success" {
  run_as_written()
  Stdin.after(1s, "\x03")
  expect main() == 130
}

test "the terminal is put back after SIGTERM" {
  run_as_written()  // If the signal were lost, the program would rightly keep running.
  Signals.after(1s, :term)
  _ = main()
  expect Terminal.mode is :normal and Signals.exit_signal == :term
}

test "it says so if there's no terminal" {
  Terminal.attached = false
  expect main() == 1 and Log.lines.any(line => line.contains("can't use the terminal"))
}

test "a wood can be chosen by its number" {
  run_as_written()
  Env.arguments = ["18446744073709551615"]
  Stdin.after(1s, "\r")
  Stdin.after(2s, "q")
  expect main() == 0 and Stdout.out.contains("18446744073709551615")
}

test "a wood that isn't a number in range is refused" {
  run_as_written()
  Env.arguments = [each("oak", "-1", "18446744073709551616")]
  expect main() == 2
}

test "--late goes before or after the wood's number, and leaving it out is the same as 0" {
  run_as_written()
  (line, time) = each(
    ("42 --late 60", "8:00"),
    ("--late 30 2", "7:30"),
    ("18 --late 90", "8:30"),
    ("7 --late 0", "7:00"),
    ("7", "7:00"),
  )

  Env.arguments = line.words().map(word => Text(word))
  Stdin.after(1s, "\r")
  Stdin.after(2s, "q")
  expect main() == 0 and last_screen().contains("walking  {time}")
}

// Returns what the terminal showed just before the program gave it back.
fn last_screen() -> Text {
  var screen = tui.Pane.new(80, 24, 0)
  _ = screen.push(Stdout.out.cut_bytes("\x1b[?1049l").0)
  screen.frame(0).text()
}

test "--late works with a wood at random" {
  run_as_written()
  Env.arguments = ["--late", "45"]
  Stdin.after(1s, "\r")
  Stdin.after(2s, "q")
  expect main() == 0
  screen = last_screen()
  seed = screen.words().get(4)?.to_u64() else panic("the title has the wood's number")
  expect screen.contains("walking  {clock(App(seed, 45).walk.now)}")
}

test "a lateness that isn't a whole number from 0 to 90 is refused before the screen opens" {
  run_as_written()
  Env.arguments = each(
    ["42", "--late", "91"],
    ["42", "--late", "-1"],
    ["42", "--late", "1.5"],
    ["42", "--late", "soon"],
    ["42", "--late", ""],
    ["42", "--late"],
  )

  expect main() == 2 and Stdout.out.is_empty()
  expect Log.lines is [line] and line.contains("--late")
}

test "giving --late more than once is refused, whatever the values" {
  run_as_written()
  line = each(
    "42 --late soon --late 5",
    "--late 91 42 --late 5",
    "42 --late 5 --late 5",
    "42 --late 5 --late soon",
    "--late=0 --late=0",
  )

  Env.arguments = line.words().map(word => Text(word))
  Stdin.after(1s, "q")
  expect main() == 2 and Stdout.out.is_empty()
  expect Log.lines is [message] and message.contains("--late")
}
