// sand [PUZZLE]
//
// Plays Sand in the Spring on the terminal until the player quits.
import cli
import io
import screen_io { ScreenIo }
import terminal
import extra/term_ui as ui
import ./app { App }
import ./levels { Level }
import ./view

// Sand in the Spring: sort grains with pulses of water.
data Options {
  puzzle: Level = 1,  // the number of the puzzle to start at
}

Options is cli.Cli { puzzle as "PUZZLE" }

// How long the program has to finish after a signal such as SIGTERM.
const time_to_stop = 5s

// Without `uses_alt: false`, a key that quickly follows Esc would be lost along with it.
const keys_only = ui.Options { uses_mouse: false, uses_alt: false }

// Takes over the terminal, runs the view until it ends, and then puts the terminal back.
fn run_on_screen(edit app: App) -> ui.Ending {
  (ending, received) = terminal.full_screen(time_to_stop, screen => with ScreenIo = screen.io() {
    ui.run(edit app, keys_only, (edit draft, edit provider) => with ui.View = edit provider {
      view.show(edit draft)
    })
  })

  // If a signal stopped the program, it exits by that signal once main has returned.
  if received is some(signal) { Signals.exit_with_signal(signal) }
  ending
}

fn main() -> u8 {
  options = cli.read<Options>("sand") catch e { return cli.report(e) }
  var app = App(options.puzzle)
  ending = run_on_screen(edit app) catch e {
    return io.report(1, "sand: can't use the terminal: {e}")
  }

  match ending {
    :quit => 0
    :interrupted => 130  // as a shell reports Ctrl-C
  }
}
