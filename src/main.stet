// sand [PUZZLE]
//
// Plays Sand in the Spring on the terminal until the player quits.
import cli
import io
import screen_io { ScreenIo }
import terminal
import extra/term_ui as ui
import ./app { App }
import ./levels { Level }
import ./saves { FolderLock, LockHolder, Saves }
import ./view

// Sand in the Spring: sort grains with pulses of water.
data Options {
  puzzle: Level?,  // the number of the puzzle to start at, if not the one that was open last
}

Options is cli.Cli { puzzle as "PUZZLE" }

// How long the program has to finish after a signal such as SIGTERM.
const time_to_stop = 5s

// Without `uses_alt: false`, a key that quickly follows Esc would be lost along with it.
const keys_only = ui.Options { uses_mouse: false, uses_alt: false }

type State { app: App, saves: Saves }

// Takes over the terminal, runs the view until it ends, and then puts the terminal back.
fn run_on_screen(puzzle: Level?) -> ui.Ending {
  (ending, received) = terminal.full_screen(
    time_to_stop,
    screen => with ScreenIo = screen.io(), FolderLock = LockHolder() {
      (app, disk) = saves.start(puzzle)
      var state = State { app, saves: disk }
      ui.run(edit state, keys_only, (edit draft, edit provider) => with ui.View = edit provider {
        view.show(edit draft.app, (edit shown) => draft.saves.note_screen(edit shown))

        // So a key's change is on disk before it's drawn, and before the next key is read.
        draft.saves.keep(edit draft.app)
      })
    },
  )

  // If a signal stopped the program, it exits by that signal once main has returned.
  if received is some(signal) { Signals.exit_with_signal(signal) }
  ending
}

fn main() -> u8 {
  options = cli.read<Options>("sand") catch e { return cli.report(e) }
  ending = run_on_screen(options.puzzle) catch e {
    return io.report(1, "sand: can't use the terminal: {e}")
  }

  match ending {
    :quit => 0
    :interrupted => 130  // as a shell reports Ctrl-C
  }
}
