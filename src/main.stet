// snow [--late MINUTES] [WOOD]
//
// Runs the game on the terminal until the player quits.
import cli
import io
import screen_io { ScreenIo }
import terminal
import extra/term_ui as ui
import ./app { App }
import ./mystery { Lateness }
import ./view

// Reading the Snow: follow the prints, and work out what the fox did last night.
data Options {
  wood: u64?,          // the number of the wood to walk, or else one at random
  late: Lateness = 0,  // set out this long after 7:00, or sooner if that would be unfair
}

Options is cli.Cli { wood as "WOOD", late as "--late MINUTES" }

// A wood that's picked at random has a number that's short enough to tell a friend.
const random_woods = 1_000_000

// How long the program has to finish after a signal such as SIGTERM.
const time_to_stop = 5s

// Takes over the terminal, runs the view until it ends, and then puts the terminal back.
fn run_on_screen(edit app: App) -> ui.Ending {
  (ending, received) = terminal.full_screen(time_to_stop, screen => with ScreenIo = screen.io() {
    ui.run(
      edit app,
      ui.Options { uses_mouse: false },
      (edit draft, edit provider) => with ui.View = edit provider { view.show(edit draft) },
    )
  })

  // If a signal stopped the program, it exits by that signal once main has returned.
  if received is some(signal) { Signals.exit_with_signal(signal) }
  ending
}

fn main() -> u8 {
  options = cli.read<Options>("snow", reject_repeats: true) catch e { return cli.report(e) }
  var app = App(options.wood else u64(Random.below(random_woods)), options.late)
  ending = run_on_screen(edit app) catch e {
    return io.report(1, "snow: can't use the terminal: {e}")
  }

  match ending {
    :quit => 0
    :interrupted => 130  // as a shell reports Ctrl-C
  }
}
