// Types into the built program, PROGRAM, on a terminal of its own, and checks what it draws.
import exec
import net
import settings
import tasks
import extra/tui

// Plays the program's output on `screen`, which is a terminal emulator, until that shows `text`.
fn wait_for(terminal: net.Conn, edit screen: tui.Pane, text: Str) {
  while not screen.frame(0).text().contains(text) {
    output = tasks.limit_waits(10s, () => terminal.next()) catch _ { none }
    _ = screen.push(output else panic("it didn't show {text}, but {screen.frame(0).text()}"))
  }
}

// Starts the game and closes its guide, lets `play` go on from there, and then quits.
fn run_game<E>(command: exec.Command, play: fn(net.Conn, edit tui.Pane) fails E) {
  options = exec.Start {
    input: :terminal,
    output: :terminal,
    rows: 24,
    columns: 80,
    input_permit: exec.any_input(),
  }

  :started(child) = exec.start(command, options) else panic("it didn't start")
  terminal = Exec.stream(child, :input) else panic("it has no terminal")
  var screen = tui.Pane.new(80, 24, 0)
  wait_for(terminal, edit screen, "Last night a fox")
  terminal.add("\r".bytes)
  play(terminal, edit screen)
  terminal.add("q".bytes)

  // Read to the end, since it can't end while the terminal's buffer is full.
  while tasks.limit_waits(10s, () => terminal.next()) is not none {}
  if not exec.wait_for_end(child) is :exited(0) { panic("it didn't end cleanly") }
}

fn play_early(terminal: net.Conn, edit screen: tui.Pane) {
  wait_for(terminal, edit screen, "wood 1")
  terminal.add(" ".bytes)
  wait_for(terminal, edit screen, "kneeling")
  terminal.add("op".bytes)
  wait_for(terminal, edit screen, "notebook, the hares' page")
  wait_for(terminal, edit screen, "Noted at 7:00")
  terminal.add("sz\r".bytes)
  wait_for(terminal, edit screen, "the night  3:0")
  terminal.add("oz".bytes)
  wait_for(terminal, edit screen, "Not noted.")
  terminal.add("o".bytes)
  wait_for(terminal, edit screen, "n next wood")
  terminal.add("\r".bytes)
  wait_for(terminal, edit screen, "You found 0 of 2")
}

// Wood 17's latest fair start is 8:27, and wood 18 is fair at 8:30.
fn play_late(terminal: net.Conn, edit screen: tui.Pane) {
  wait_for(terminal, edit screen, "You set out at 8:27, since at 8:30")
  terminal.add("sz\r\r".bytes)
  wait_for(terminal, edit screen, "You found 0 of 2 in 0")
  terminal.add("n".bytes)
  wait_for(terminal, edit screen, "walking  8:30")
}

// The help needs no terminal. It's checked here because printing it ends the program at once.
fn check_help(command: exec.Command) {
  ran = exec.run(command, timeout: 10s)
  help = ran.output_if_ok()?.utf8() else panic("--help failed")
  if not ran.error.is_empty() { panic("--help wrote to standard error") }
  if not help.starts_with("usage: snow [options] [WOOD]") { panic("--help printed {help}") }
  for words in ["--late MINUTES", "(0 to 90)", "(0 by default)"] {
    if not help.contains(words) { panic("--help doesn't say {words}") }
  }
}

fn main() {
  program = settings.path("PROGRAM") else panic("PROGRAM isn't set")
  run_game("{program} 1", (terminal, edit screen) => play_early(terminal, edit screen))
  run_game("{program} 17 --late 90", (terminal, edit screen) => play_late(terminal, edit screen))
  check_help("{program} --help")
}
