// Types into the built program, PROGRAM, on a terminal of its own, and checks what it draws.
//
// Keep this to what only the built program shows. Test whole screens with a ui.Session.
import exec
import io
import settings
import tasks
import extra/tui
import /src/levels { puzzle_at }
import /src/progress { Progress, SavedBest }
import /src/pulse { Pulse }
import /src/save_format

// The running program. Its output is played on `screen`, which is a terminal emulator.
type Window { child: exec.Child, screen: tui.Pane }

fn Window.new(puzzle: Int) -> Window {
  program = settings.program("PROGRAM") else panic("PROGRAM isn't set")
  options = exec.Start {
    input: :terminal,
    output: :terminal,
    rows: 24,
    columns: 80,
    // A script starts in an empty folder, so the player's own saves are never touched.
    settings: [exec.any_env("XDG_STATE_HOME", "{io.real_path(".")}/state"), exec.unset("HOME")],
    input_permit: exec.any_input(),
  }

  :started(child) = exec.start("{program} {puzzle}", options) else panic("it didn't start")
  var window = Window { child, screen: tui.Pane.new(80, 24, 0) }
  window.press("", "Puzzle {puzzle}:")
  window
}

// Types the keys, and waits until the screen shows `text`.
fn Window.press(edit self, keys: Str, text: Str) {
  terminal = Exec.stream(@child, :input) else panic("it has no terminal")
  terminal.add(keys.bytes)
  while not @screen.frame(0).text().contains(text) {
    output = tasks.limit_waits(10s, () => terminal.next()) catch _ { none }
    _ = @screen.push(output else panic("it didn't show {text}, but {@screen.frame(0).text()}"))
  }
}

fn Window.quit(take self) {
  terminal = Exec.stream(@child, :input) else panic("it has no terminal")
  terminal.add("q".bytes)

  // Read to the end, since it can't end while the terminal's buffer is full.
  while tasks.limit_waits(10s, () => terminal.next()) is not none {}
  if not exec.wait_for_end(@child) is :exited(0) { panic("it didn't end cleanly") }
}

// Opens a puzzle with no saves, types the keys, waits for `ending` to appear, and quits.
fn play(puzzle: Int, keys: Str, ending: Str) {
  io.remove_tree("state")
  var window = Window(puzzle)
  window.press(keys, ending)
  window.quit()
}

fn survives_a_kill() {
  io.remove_tree("state")
  var first = Window(1), second = Window(1)
  second.press("", "Not saving")
  first.press("2\x1b[A\x1b[A\x1b[A ", "Pulses 1")
  _ = Exec.signal(first.child, :kill, false)
  _ = exec.wait_for_end(first.child)
  second.quit()

  var again = Window(1)
  again.press("", "Best 1")
  again.quit()
}

// Making each of these puzzles, whether at the start or for the list, would take over five seconds.
fn is_quick_with_a_thousand_played() {
  io.remove_tree("state")
  io.make_folders("state/sand", durable: false)
  for level in 1..=1000 {
    pulses = copy puzzle_at(level).hidden.pulses
    progress = Progress { dropped: pulses, best: SavedBest { pulses, had_help: false } }
    io.save("state/sand/puzzle-{level}", save_format.encode(level, progress), durable: false)
  }

  began = Clock.monotonic()
  var window = Window(1)
  window.press("l", "Solved 1000   Stars 3000")
  window.press("\x1b[C".repeat(66), ">   991")
  took = Clock.monotonic() - began
  if took > 3s { panic("starting and paging through the list took {took}") }
  window.press("\ru", "Solved in 8 pulses!")
  window.quit()
}

// An earlier version counted this circle every time. Refusals and hints both look through its beds.
fn is_quick_with_a_long_attempt() {
  io.remove_tree("state")
  io.make_folders("state/sand", durable: false)
  progress = Progress { played: List.filled(10_000, Pulse { vent: 2, strength: 1 }) }
  io.save("state/sand/puzzle-17", save_format.encode(17, progress), durable: false)

  var window = Window(17)
  began = Clock.monotonic()
  window.press("3 ", "You've had that bed. Undo 1 to get back to it.")
  window.press("h", "That's the next hidden pulse.")
  took = Clock.monotonic() - began
  if took > 3s { panic("a refusal and a hint took {took}") }
  window.press(" ", "Pulses 10001")
  window.quit()
}

fn main() {
  // The first puzzle takes one pulse, of strength 4 from vent 2.
  play(1, "2\x1b[A\x1b[A\x1b[A ", "Solved in 1 pulse!")

  // The last puzzle of each kind, by its hints.
  play(Int.max_value(), "h ".repeat(8), "Solved in 8 pulses!")
  play(Int.max_value() - 1, "h ".repeat(5), "Solved in 5 pulses!")

  // These beds are the widest, and have no near finish, so each hint tries every run of pulses. The
  // screen doesn't change in between, so the wait runs out if they take a tenth of a second each.
  for puzzle in [Int.max_value(), Int.max_value() - 1] {
    play(puzzle, "h".repeat(100) + "?", "Undo is free.")
  }

  survives_a_kill()
  is_quick_with_a_thousand_played()
  is_quick_with_a_long_attempt()
}
