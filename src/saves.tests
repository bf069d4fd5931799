// These tests run the real main on a simulated machine, so they never touch anyone's own saves.
import extra/tui { Frame, Pane }
import server/scenarios { HostProcess, main_host, set_disk_fault, start_command, wait, write_file }
import ./levels { puzzle_at }
import ./main
import ./progress { SavedBest }
import ./pulse { Pulse }
import ./screen_text { message_on, rows_on }
import ./sight { aimed, spring_on }
import ./typing { down, escape, keys_to_send_all, left, right, up }

const damage_message = "A damaged save was set aside."

fn on_machine(variables: [Str] = ["XDG_STATE_HOME=/state"], scene: fn()) {
  scenarios.run(
    main.main,
    autostart: false,
    settings: variables + ["COLORTERM=truecolor"],
    () => scene(),
  )
}

// A copy of the program, and its terminal, which has been sent `shown` bytes.
type Window { process: HostProcess, pane: Pane = Pane.new(80, 24, 0), shown: Size = 0 }

fn Window.new(arguments: Str = "") -> Window {
  Window { process: start_command(arguments, has_terminal: true) }
}

fn Window.too_small(arguments: Str = "", columns: Int = 80, rows: Int = 23) -> Window {
  var window = Window(arguments)
  window.process.resize(columns, rows)
  expect window.press("").contains("Enlarge")
  expect not window.process.terminal_output().contains("Puzzle")
  window
}

fn Window.look(edit self) -> Frame {
  wait(100ms)
  output = @process.terminal_output()
  _ = @pane.push(output.bytes[@shown..])
  @shown = output.size
  @pane.frame(0)
}

fn Window.press(edit self, keys: Str) -> Text {
  _ = @look()
  @process.type_text(keys)
  @look().text()
}

// Esc skips to the end of the last pulse.
fn Window.send(edit self, pulses: Str) -> Text { @press(keys_to_send_all(pulses) + escape) }

// Returns the screen once a pulse has had time to settle.
fn Window.watch(edit self) -> Text {
  wait(5s)
  @look().text()
}

fn Window.quit(edit self) {
  _ = @press("q")
  expect @process.wait_for_exit(1s) == 0
}

// Quits, starts without a number, and returns the screen.
fn Window.reopen(edit self) -> Text {
  @quit()
  self = Window()
  @press("")
}

fn files() -> Map<Text, List<u8>> { main_host().edit_disk(disk => copy disk.files) }

fn copies_of(contents: [u8]) -> Int { files().count((_, kept) => kept == contents) }

fn deny(paths: List<Text>) {
  main_host().edit_disk(disk => { disk.denied = paths })
}

// Shortens a screen to a line such as "Puzzle 3: Pulses 1 Best 2".
fn summary(screen: Str) -> Text {
  words = screen.words().list()
  ["Puzzle", "Pulses", "Best"]
    .filter_map(word => "{word} {words[(try words.find(word)) + 1]}")
    .join(" ")
}

test "a game that's killed comes back as it was" with scenarios {
  on_machine(scene: () => {
    var window = Window("17")
    _ = window.send("3/2 7/3")
    expect window.press("5{up}{up} ").contains("Pulses 3 ")
    window.process.signal(:kill)

    window = Window()
    screen = window.press("")
    expect screen.contains("Puzzle 17:") and screen.contains("Pulses 3 ")
    expect screen.contains("Vent 4   Strength 1") and not screen.contains("Not saving")
    var bed = copy puzzle_at(17).hidden.start()
    for (vent, strength) in [(2, 2), (6, 3), (4, 5)] { bed = bed.after(Pulse { vent, strength }) }
    expect spring_on(window.look()) == aimed(bed.columns, Pulse { vent: 3, strength: 1 })

    expect window.press("r").contains("Your pulse 3 of 3")
    _ = window.press(escape)
    solved = window.send("2/5")
    expect solved.contains("Best 4\n") and not solved.contains("New best!")
    list = window.press("l")
    expect list.contains("Solved 1   Stars 3")
    expect rows_on(list)[0].starts_with("16 ") and rows_on(list)[14].starts_with("30 ")
    expect rows_on(list)[1] == "> 17 Water Lily par 7 ★★★ 4, under par"
    window.quit()
  })
}

test "a best and a dropped attempt outlast quitting" with scenarios {
  on_machine(scene: () => {
    var window = Window("2")
    first_bed = spring_on(window.look())
    _ = window.send("4/3 2/5")
    _ = window.press("x")
    screen = window.reopen()
    expect screen.contains("Pulses 0 ") and screen.contains("Best 2\n")
    expect spring_on(window.look()) == first_bed
    expect window.press("b").contains("Best pulse 1 of 2")
    expect window.press("{escape}u").contains("Solved in 2 pulses!")
    expect window.press("u").contains("Pulses 1 ")
    expect rows_on(window.press("l"))[1] == "> 2 Shoreline par 2 ★★★ 2, in progress"
    window.quit()
  })
}

test "the beds that an attempt has had outlast quitting" with scenarios {
  refusal = "You've had that bed. Undo 2 to get back to it."
  on_machine(scene: () => {
    var window = Window("6")
    expect window.send("1/1 1/1").contains("Pulses 2 ")
    before = files()
    expect window.press("1{up} ").contains(refusal) and files() == before
    expect window.reopen().contains("Pulses 2 ")
    expect window.press("1{up} ").contains(refusal)
    window.quit()
  })
}

test "a warning doesn't outlast quitting, but its circle does" with scenarios {
  on_machine(scene: () => {
    var window = Window("43")
    _ = window.send("4/1 4/1 4/1")
    screen = window.reopen()
    expect screen.contains("Pulses 3 ") and message_on(screen).starts_with("Choose a vent")
    expect message_on(window.press("4 ")) == "You've had that bed. Undo 2 to get back to it."
    _ = window.press("u4 ")
    warned = window.watch()
    expect warned.contains("Pulses 3 ")
    expect message_on(warned)
      == "That counts, but you've had this bed. Undo 3 to have it in fewer pulses."
    window.quit()
  })
}

test "help is remembered" with scenarios {
  help = each("h", "s")
  on_machine(scene: () => {
    var window = Window("3")
    expect window.send("1/1 4/1 4/1").contains("★ ★ ☆")
    _ = window.press("x{help}")
    expect window.reopen().contains("Best 3\n")
    expect window.send("4/1 4/1").contains("Best 2 with help")
    expect window.reopen().contains("Best 2 with help")
    expect rows_on(window.press("l"))[2] == "> 3 Lone Garnet par 2 ★★★ 2 with help"
    window.quit()
  })
}

test "it opens the puzzle that was open last, unless it's given a number" with scenarios {
  on_machine(scene: () => {
    var window = Window()
    expect window.send("2/2").contains("Puzzle 1:")
    expect window.press("l{right}{down}\r").contains("Puzzle 17:")
    _ = window.press("l{down}")
    expect window.reopen().contains("Puzzle 17:")
    window.quit()

    window = Window("1")
    screen = window.press("")
    expect screen.contains("Puzzle 1:") and screen.contains("Pulses 1 ")
    expect window.reopen() == screen
    window.quit()
  })
}

test "saves go under XDG_STATE_HOME, or else under HOME" with scenarios {
  (state, folder) = each(("/state", "/state/sand"), ("", "/home/.local/state/sand"))
  on_machine(["XDG_STATE_HOME={state}", "HOME=/home"], () => {
    var window = Window("2")
    _ = window.send("4/3")
    window.quit()
    expect files().keys().sorted() == ["{folder}/open", "{folder}/puzzle-2"]
  })
}

test "an XDG_STATE_HOME that doesn't begin with / is unset, and saves there are left alone"
    with scenarios {
  state = each("rel", "~/.state")
  stray = save_format.encode(4, Progress { has_had_help: true })
  folder = "/home/.local/state/sand"
  on_machine(["XDG_STATE_HOME={state}", "HOME=/home"], () => {
    write_file("{state}/sand/puzzle-4", stray)
    before = files()
    var window = Window("4")
    _ = window.send("1/1")
    expect summary(window.reopen()) == "Puzzle 4: Pulses 1"
    window.quit()
    made = files().keys().filter(name => not before.has(name))
    expect made.sorted() == ["{folder}/open", "{folder}/puzzle-4"]
    expect before.all((name, contents) => files().get(name) == contents)
  })
}

table PathPiece | text: Str {
  slash         | "/"
  word          | "rel"
  dot           | "./"
  tilde         | "~"
  variable      | "$HOME"
  space         | " "
  nothing       | ""
}

test "whatever the variables hold, no save goes where the starting folder would choose" (
  state_pieces: [PathPiece; 2],
  home_pieces: [PathPiece; 2],
) with scenarios {
  state = state_pieces.map(piece => piece.text).join("")
  home = home_pieces.map(piece => piece.text).join("")
  on_machine(["XDG_STATE_HOME={state}", "HOME={home}"], () => {
    var window = Window()
    is_saving = not window.press("").contains("Not saving")
    window.quit()
    expect files().all((name, _) => name.starts_with("/"))
    expect is_saving == (state.starts_with("/") or home.starts_with("/"))
    expect is_saving == not files().is_empty()
  })
}

test "with no folder for saves, the game says so and can be played" with scenarios {
  on_machine(["XDG_STATE_HOME=", "HOME="], () => {
    var window = Window("2")
    expect window.press("").contains("Not saving")
    screen = window.send("4/3 2/5")
    expect screen.contains("Best 2") and screen.contains("Not saving")
    window.quit()
    expect files().is_empty()
  })
}

test "a replay hides the best and the warning that it isn't saved" with scenarios {
  on_machine(["XDG_STATE_HOME=rel", "HOME=rel"], () => {
    var window = Window("4")
    solved = window.send("1/1 3/5")
    expect solved.contains("Best 2") and solved.contains("Not saving")
    replay = window.press("b")
    expect replay.lines()[0].contains("Best pulse 1 of 2")
    expect not replay.contains("Best 2") and not replay.contains("Not saving")
    expect window.press("\r") == solved
    window.quit()
    expect files().is_empty() and not io.exists("rel")
  })
}

test "a failed write is tried again at the next change, even on another puzzle" with scenarios {
  fault = each(scenarios.DiskFault.full, scenarios.DiskFault.error)
  on_machine(scene: () => {
    var window = Window("2")
    _ = window.send("4/3")
    set_disk_fault(fault)
    expect window.send("2/5").contains("Not saving")
    expect window.press("n").contains("Not saving")
    set_disk_fault(:ok)
    expect not window.send("4/1").contains("Not saving")
    screen = window.reopen()
    expect screen.contains("Puzzle 3:") and screen.contains("Pulses 1 ")
    expect window.press("p").contains("Best 2")
    window.quit()
  })
}

test "damaged saves are set aside, and never over earlier ones" with scenarios {
  on_machine(scene: () => {
    var window = Window("2")
    first_bed = spring_on(window.look())
    _ = window.send("4/3")
    for word in ["sand", "silt", ""] {
      window.quit()
      for name in ["open", "puzzle-2"] { write_file("/state/sand/{name}", word) }
      window = Window("2")
      screen = window.press("")
      expect screen.contains(damage_message) and not screen.contains("Not saving")
      expect spring_on(window.look()) == first_bed

      _ = window.send("2/1")
      again = window.reopen()
      expect again.contains("Puzzle 2:") and again.contains("Pulses 1 ")
      expect not again.contains(damage_message)
    }

    window.quit()
    for word in ["sand", "silt", ""] { expect copies_of(word) == 2 }
  })
}

test "a damaged save of another puzzle is found at the start, and costs only that one"
    with scenarios {
  on_machine(scene: () => {
    var window = Window("1")
    _ = window.send("2/4") + window.press("n") + window.send("4/3 2/5")
    window.quit()
    write_file("/state/sand/puzzle-1", files()["/state/sand/puzzle-2"])
    window = Window()
    expect window.press("").contains(damage_message)
    expect window.press("l").contains("Solved 1   Stars 3")
    window.quit()
  })
}

test "a save that no player could have made is set aside, whatever its checksum" with scenarios {
  forged = save_format.encode(
    2,
    each(
      Progress { played: [Pulse { vent: 0, strength: 1 }] },
      Progress { dropped: [Pulse { vent: 9, strength: 1 }] },
      Progress { best: SavedBest { pulses: [Pulse { vent: 3, strength: 3 }], had_help: false } },
    ),
  )

  (arguments, keys) = each(("2", ""), ("1", "n"))
  on_machine(scene: () => {
    write_file("/state/sand/puzzle-2", forged)
    var window = Window(arguments)
    screen = window.press(keys)
    expect screen.contains(damage_message) and screen.contains("Pulses 0 ")
    expect not screen.contains("Best") and not screen.contains("Not saving")
    _ = window.send("4/3")
    expect window.reopen().contains("Pulses 1 ") and copies_of(forged) == 1
    window.quit()
  })
}

test "a damaged save is announced on the first screen that's large enough" with scenarios {
  enlarges = each(false, true)
  on_machine(scene: () => {
    var window = Window("4")
    _ = window.send("1/1 3/5")
    window.quit()
    write_file("/state/sand/puzzle-4", "sand")
    window = Window.too_small()
    window.quit()

    window = Window.too_small()
    if enlarges { window.process.resize(80, 24) } else { _ = window.reopen() }
    screen = window.press("")
    expect screen.contains(damage_message) and not screen.contains("Not saving")
    expect summary(screen) == "Puzzle 4: Pulses 0"
    expect copies_of("sand") == 1 and files().has("/state/sand/puzzle-4.damaged-1")
    expect not window.reopen().contains(damage_message)
    window.quit()
  })
}

type Damage = bookmark | open_puzzle | other_puzzle | forgery
type Exit = quit | ctrl_c | hangup | kill
type SmallRun { is_narrow: Bool, has_number: Bool, exit: Exit }

test "no runs in a small terminal cost the news of any damage" (damage: Damage, runs: [SmallRun; 2])
    with scenarios {
  on_machine(scene: () => {
    write_file("/state/sand/open", save_format.encode_bookmark(4))
    match damage {
      :bookmark => write_file("/state/sand/open", "sand")
      :open_puzzle => write_file("/state/sand/puzzle-4", "sand")
      :other_puzzle => write_file("/state/sand/puzzle-9", "sand")
      :forgery =>
        write_file("/state/sand/puzzle-4", save_format.encode(4, Progress { is_solved: true }))
    }

    for run in runs {
      arguments = if run.has_number { "4" } else { "" }
      var small = if run.is_narrow {
        Window.too_small(arguments, 79, 24)
      } else {
        Window.too_small(arguments)
      }

      _ = small.press("1 n")
      match run.exit {
        :quit => small.process.type_text("q")
        :ctrl_c => small.process.type_text("\x03")
        :hangup => small.process.signal(:hup)
        :kill => small.process.signal(:kill)
      }

      expect small.process.wait_for_exit(1s) is not none
    }

    var window = Window()
    expect window.press("").contains(damage_message)

    // No earlier frame had the welcome in its place.
    expect not window.process.terminal_output().contains("Choose")
    expect not window.reopen().contains(damage_message)
    window.quit()
  })
}

test "the puzzle that's named is bookmarked, even in a small terminal" with scenarios {
  on_machine(scene: () => {
    write_file("/state/sand/puzzle-7", "sand")
    var window = Window.too_small("7")
    expect window.reopen().contains("Puzzle 7:")
    window.quit()
  })
}

test "damage that any key finds is announced at once, beside that key's own news" with scenarios {
  (key, news) = each(
    (" ", "Pulses 3 "),
    (" \x1b", "That counts, but you've had this bed."),
    (" u", "Pulses 2 "),
    ("u", "Pulses 1 "),
    ("x", "Started over."),
    ("h", "That's the next hidden pulse."),
    ("s", "Hidden pulse 1 "),
    ("n", "Puzzle 44:"),
  )

  on_machine(scene: () => {
    var window = Window("43")
    _ = window.send("4/1 4/1")
    for name in ["open", "puzzle-43"] { write_file("/state/sand/{name}", "sand") }
    screen = window.press(key)
    expect screen.contains(damage_message) and screen.contains(news)
    expect screen.contains("q quit") and not screen.contains("…")
    expect not window.press("{escape}1").contains(damage_message)
    window.quit()
  })
}

test "damage and a new best show together, and go together" with scenarios {
  on_machine(scene: () => {
    var window = Window()
    _ = window.send("2/1 2/4") + window.press("x")
    write_file("/state/sand/puzzle-1", "sand")
    _ = window.press(keys_to_send_all("2/4"))
    both = window.watch()
    expect both.lines()[19..22].map(line => line.trim())
      == ["★ ★ ★  Solved in 1 pulse!", "New best!", damage_message]
    neither = window.press(left)
    expect neither.lines()[19..22].map(line => line.trim())
      == ["★ ★ ★  Solved in 1 pulse!", "Press n for the next puzzle.", ""]
    expect window.reopen() == neither and neither.contains("Best 1\n")
    expect files()["/state/sand/puzzle-1.damaged-1"] == "sand".bytes
    window.quit()
  })
}

test "an earlier version's save opens with the pulses that got nowhere" with scenarios {
  lone_grain = Pulse { vent: 3, strength: 3 }
  pulses: List<Pulse> = [lone_grain, Pulse { vent: 0, strength: 1 }, Pulse { vent: 2, strength: 5 }]
  best = SavedBest { pulses, had_help: false }
  on_machine(scene: () => {
    write_file("/state/sand/puzzle-4", save_format.encode(4, Progress { dropped: pulses, best }))
    var window = Window("4")
    screen = window.press("")
    expect screen.contains("Best 3\n") and not screen.contains(damage_message)
    expect window.press("b").contains("Best pulse 1 of 3")
    _ = window.press("{escape}u")
    expect window.reopen().contains("★ ★ ☆  Solved in 3 pulses!")
    window.quit()
  })
}

test "a second copy loads the saves, but never writes" with scenarios {
  on_machine(scene: () => {
    var first = Window("2")
    _ = first.send("4/3")
    before = files()
    var second = Window()
    screen = second.press("")
    expect screen.contains("Puzzle 2:") and screen.contains("Pulses 1 ")
    expect screen.contains("Not saving") and not first.press("").contains("Not saving")
    expect second.send("2/5").contains("Solved in 2 pulses!")
    first.quit()
    expect second.press("xn").contains("Not saving") and files() == before

    again = second.reopen()
    expect again.contains("Puzzle 2:") and again.contains("Pulses 1 ")
    expect not again.contains("Best") and not again.contains("Not saving")
    second.quit()
  })
}

test "a second copy leaves a damaged save where it is" with scenarios {
  on_machine(scene: () => {
    var first = Window("1")
    _ = first.press("")
    write_file("/state/sand/puzzle-2", "sand")
    before = files()
    var second = Window("2")
    expect not second.press("").contains(damage_message) and files() == before
    first.quit()
    second.quit()
  })
}

test "of copies that start together, exactly one saves" with scenarios {
  on_machine(scene: () => {
    var windows = List<Window>(), saving = List<Size>()
    simulate(only: [], () => {
      windows = List.filled_by(3, _ => Window("2"))
      wait(10s)
      for at, window in windows {
        window.process.type_text(keys_to_send_all("4/1 ".repeat(at + 1)) + escape)
      }

      wait(10s)
    })

    for at in 0..windows.size {
      if not windows[at].press("").contains("Not saving") { saving.push(at) }
    }

    for edit window in windows { window.quit() }
    expect saving.size == 1
    var again = Window()
    expect again.press("").contains("Pulses {saving[0] + 1} ")
    again.quit()
  })
}

test "a save that couldn't be read is never overwritten, even once it can be" with scenarios {
  denied = each("/state/sand/puzzle-2", "/state/sand")
  on_machine(scene: () => {
    var window = Window("2")
    _ = window.send("4/3 2/5")
    window.quit()
    before = files()

    deny([denied])
    window = Window("2")
    screen = window.press("")
    expect screen.contains("Not saving") and screen.contains("Pulses 0 ")
    expect window.send("2/1").contains("Not saving")
    deny([])
    expect window.send("4/1").contains("Not saving")
    expect window.press("uu").contains("Pulses 0 ") and files() == before

    // Other puzzles are still saved, though the game isn't saved whole.
    _ = window.press("n")
    expect window.send("4/1").contains("Not saving")
    expect window.reopen().contains("Pulses 1 ")
    expect window.press("p").contains("Solved in 2 pulses!")
    window.quit()
  })
}

test "a save that can be read again before its puzzle is opened is loaded then" with scenarios {
  on_machine(scene: () => {
    var window = Window("2")
    _ = window.send("4/3 2/5") + window.press("n")
    deny(["/state/sand/puzzle-2"])
    expect window.reopen().contains("Not saving")
    deny([])
    expect not window.send("4/1").contains("Not saving")
    expect window.press("p").contains("Best 2")
    window.quit()
  })
}

test "a bookmark that can't be read is left alone too" with scenarios {
  on_machine(scene: () => {
    var window = Window("2")
    _ = window.press("")
    deny(["/state/sand/open"])
    screen = window.reopen()
    expect screen.contains("Puzzle 1:") and screen.contains("Not saving")
    expect files()["/state/sand/open"] == "2\n".bytes
    window.quit()
  })
}

test "saving begins as soon as its folder can be made" with scenarios {
  on_machine(scene: () => {
    write_file("/state/sand", "in the way")
    var window = Window("2")
    expect window.send("4/3").contains("Not saving")
    scenarios.remove_file("/state/sand")
    expect not window.press("n").contains("Not saving")
    _ = window.reopen()
    expect window.press("p").contains("Pulses 1 ")
    window.quit()
  })
}

test "a folder that's removed during a game is made again, whole and locked" with scenarios {
  on_machine(scene: () => {
    var window = Window("2")
    _ = window.send("4/3 2/5") + window.press("n") + window.reopen()
    io.remove_tree("/state/sand")
    expect not window.send("4/1").contains("Not saving")
    var second = Window()
    expect second.press("").contains("Not saving")
    expect second.press("l").contains("Solved 1   Stars 3")
    second.quit()
    window.quit()
  })
}

// From puzzle 3 with a best of 3, each of these keys and how it leaves the game.
const changes: List<(Text, Text)> = [
  ("4", "Puzzle 3: Pulses 0 Best 3"),
  (" ", "Puzzle 3: Pulses 1 Best 3"),
  (" ", "Puzzle 3: Pulses 2 Best 2"),
  ("u", "Puzzle 3: Pulses 1 Best 2"),
  ("n", "Puzzle 4: Pulses 0"),
]

test "a kill, a power cut or a failing disk costs at most what wasn't shown as saved"
    with scenarios {
  on_machine(scene: () => {
    var window = Window("3")
    _ = window.send("1/1 4/1 4/1") + window.press("x")
    var saved = 0, typed = 0
    simulate(() => {
      for at, (key, outcome) in changes {
        typed = at
        screen = window.press(key)
        if summary(screen) != outcome { break }
        if not screen.contains("Not saving") { saved = at }
      }
    })

    window.process.signal(:kill)
    window = Window()
    screen = window.press("")
    expect not screen.contains(damage_message) and not screen.contains("Not saving")
    expect changes[saved..typed + 1].any(((_, outcome)) => summary(screen) == outcome)
    list = window.press("l")
    expect list.contains("Solved 1   Stars 3")
      or (saved < 2 and list.contains("Solved 1   Stars 2"))
    window.quit()
  })
}

test "keys that are typed ahead of q are all saved" with scenarios {
  on_machine(scene: () => {
    var window = Window("2")
    _ = window.press(keys_to_send_all("4/3 2/5") + "{escape}n4 q")
    expect window.process.wait_for_exit(1s) == 0
    window = Window()
    expect summary(window.press("")) == "Puzzle 3: Pulses 1"
    expect summary(window.press("p")) == "Puzzle 2: Pulses 2 Best 2"
    window.quit()
  })
}
