// ripe [--seed N]
//
// Runs the game on the terminal until the player quits.
must only panic explicitly

import cli
import io
import screen_io { ScreenIo }
import terminal
import extra/term_ui as ui
import ./app { App }
import ./game { Game }
import ./view

// Ripe by Saturday: run a fruit stall where neighbors ripen each other.
data Options {
  seed: Int?,  // play the season with this number again
}

Options is cli.Cli { seed as "--seed N" }

// A fresh seed is short enough to pass on to a friend.
const fresh_seeds = 1_000_000

// How long the program has to finish after a signal such as SIGTERM.
const time_to_stop = 5s

// Takes over the terminal, runs the view until it ends, and then puts the terminal back.
fn run_on_screen(edit app: App) -> ui.Ending {
  options = ui.Options { uses_mouse: false, uses_alt: false }
  (ending, received) = terminal.full_screen(time_to_stop, screen => with ScreenIo = screen.io() {
    ui.run(edit app, options, (edit draft, edit provider) => with ui.View = edit provider {
      view.show(edit draft)
    })
  })

  // If a signal stopped the program, it exits by that signal once main has returned.
  if received is some(signal) { Signals.exit_with_signal(signal) }
  ending
}

fn main() -> u8 {
  options = cli.read<Options>("ripe") catch e { return cli.report(e) }
  seed = options.seed else Random.below(fresh_seeds)
  var app = App(Game(seed))
  app.open_guide()
  ending = run_on_screen(edit app) catch e {
    return io.report(1, "ripe: can't use the terminal: {e}")
  }

  Console.print("To play that season again, use --seed {seed}")
  match ending {
    :quit => 0
    :interrupted => 130  // as a shell reports Ctrl-C
  }
}
