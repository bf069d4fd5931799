// Types into the built program, PROGRAM, on a terminal of its own, and checks what it draws.
//
// Keep this to starting, a key or two and quitting. Test whole screens with a ui.Session.
import exec
import io
import net
import settings
import tasks
import extra/tui

// Plays the program's output on `screen`, which is a terminal emulator, until that shows `text`.
fn wait_for(terminal: net.Conn, edit screen: tui.Pane, text: Str) {
  while not screen.frame(0).text().contains(text) {
    output = tasks.limit_waits(10s, () => terminal.next()) catch _ { none }
    _ = screen.push(output else panic("it didn't show {text}, but {screen.frame(0).text()}"))
  }
}

// Opens a puzzle with no saves, types the keys, waits for `ending` to appear, and quits.
fn play(puzzle: Int, keys: Str, ending: Str) {
  io.remove_tree("state")
  program = settings.program("PROGRAM") else panic("PROGRAM isn't set")
  options = exec.Start {
    input: :terminal,
    output: :terminal,
    rows: 24,
    columns: 80,
    // A script starts in an empty folder, so the player's own saves are never touched.
    settings: [exec.EnvVar { name: "XDG_STATE_HOME", value: "state" }, exec.unset("HOME")],
    input_permit: exec.any_input(),
  }

  :started(child) = exec.start("{program} {puzzle}", options) else panic("it didn't start")
  terminal = Exec.stream(child, :input) else panic("it has no terminal")
  var screen = tui.Pane.new(80, 24, 0)
  wait_for(terminal, edit screen, "Puzzle {puzzle}:")
  terminal.add(keys.bytes)
  wait_for(terminal, edit screen, ending)
  terminal.add("q".bytes)

  // Read to the end, since it can't end while the terminal's buffer is full.
  while tasks.limit_waits(10s, () => terminal.next()) is not none {}
  if not exec.wait_for_end(child) is :exited(0) { panic("it didn't end cleanly") }
}

fn main() {
  // The first puzzle takes one pulse, of strength 4 from vent 2.
  play(1, "2\x1b[A\x1b[A\x1b[A ", "Solved in 1 pulse!")

  // The last puzzle of each kind, by its hints.
  play(Int.max_value(), "h ".repeat(8), "Solved in 8 pulses!")
  play(Int.max_value() - 1, "h ".repeat(5), "Solved in 5 pulses!")

  // These beds are the widest, and have no near finish, so each hint tries every run of pulses. The
  // screen doesn't change in between, so the wait runs out if they take a tenth of a second each.
  for puzzle in [Int.max_value(), Int.max_value() - 1] {
    play(puzzle, "h".repeat(100) + "?", "Undo is free.")
  }
}
