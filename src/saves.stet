// Keeps the player's progress on disk. Each puzzle has a file of its own, and one more, the
// bookmark, says which is open. So no key changes more than one file, and a file is only ever
// replaced whole.
part proofs/starting_again

import io
import settings
import ./app { App }
import ./game { Game }
import ./levels { Level }
import ./progress { Progress }
import ./save_format
import ./shelf { Shelf }

// Each event copies the program's state, and a lock can't be copied, so it's held apart.
pub shared port FolderLock = LockHolder { hold }
pub type LockHolder { lock: io.Lock? = none }

pub fn LockHolder.new() -> LockHolder { LockHolder {} }

pub fn LockHolder.hold(edit self, take lock: io.Lock) { @lock = lock }

// Whether this copy of the program may write.
type Access = not_yet | locked(folder: io.Stat) | second_copy

pub type Saves {
  folder: Path?,
  access: Access = :not_yet,
  // The open puzzle and its progress, when saving was last tried.
  last_tried: (Level, Progress)? = none,
  // What this copy has loaded from each puzzle's file or written there, and so may replace.
  replaceable: Map<Level, Frozen<List<Progress>>> = Map(),
  // The puzzles whose files may differ from what the app has.
  pending: Set<Level> = Set(),
  // What this copy has written in the bookmark, or none if that's in doubt.
  bookmarked_level: Level? = none,
  // True once the terminal has had room for the game. Until then a damaged file stays where it is,
  // so that a later run finds it if this one never gets to tell the player.
  has_screen: Bool = false,
}

const bookmark_name = "open"
const puzzle_prefix = "puzzle-"

// Opens the chosen puzzle, or else the one that was open last, with all that was saved.
pub fn start(chosen: Level?) -> (App, Saves) {
  var saves = Saves { folder: find_folder() }

  // The lock comes first, so that no other copy changes what's loaded. `keep` reports a failure.
  _ = saves.hold_folder() catch _ { false }
  var app = App(chosen else saves.last_open() else 1, saves.load())
  saves.keep(edit app)
  (app, saves)
}

fn find_folder() -> Path? {
  if_absolute(settings.path("XDG_STATE_HOME/sand") catch _ { none })
    else if_absolute(settings.path("HOME/.local/state/sand") catch _ { none })
}

// Any other path would make the player's progress depend on the folder that they start in.
fn if_absolute(path: Path?) -> Path? {
  if (try path).display().starts_with("/") { path } else { none }
}

// Returns true if this copy has the folder to itself. A lock stays with its folder, so one that
// has been removed or replaced is locked anew, and all its files are in doubt.
fn Saves.hold_folder(edit self) -> Bool {
  folder = @folder else return false
  match @access {
    :second_copy => return false
    :locked(held) if io.stat(folder) is some(now) and now.is_same_file(held) => return true
    :locked(_) | :not_yet => {}
  }

  if not io.exists(folder) { io.make_private_folders(folder) }
  opened = io.Folder.open_to_edit(folder)
  lock = opened.lock(0s) catch io.Error { reason: :busy, .. } {
    @access = :second_copy
    return false
  }

  @pending.extend(saved_levels(folder) + @replaceable.keys())
  @bookmarked_level = none
  @access = :locked(opened.stat() else return false)
  FolderLock.hold(lock)
  true
}

fn Saves.last_open(self) -> Level? {
  contents = read_file(try @folder, bookmark_name) catch _ { none }
  save_format.decode_bookmark(try contents)
}

// Returns the saves that are intact. The others stay pending.
fn Saves.load(edit self) -> Shelf {
  var loaded = Shelf()
  folder = @folder else return loaded
  for level in saved_levels(folder) catch _ { [] } {
    contents = read_file(folder, puzzle_name(level)) catch _ { none }
    if contents is some(saved) and save_format.decode(level, saved) is some(progress) {
      loaded.add_save(level, progress)
      @replaceable[level] = Frozen.of([progress])
      @pending.swap_remove(level)
    }
  }

  loaded
}

// If the app has changed since saving was last tried, tries again.
pub fn Saves.keep(edit self, edit app: App) {
  if @last_tried != (app.level, app.game.progress()) { @try_saving(edit app) }
}

// The first time that the game is about to be drawn, sets aside the damaged files that had to wait.
pub fn Saves.note_screen(edit self, edit app: App) {
  if @has_screen { return }
  @has_screen = true
  @try_saving(edit app)
}

// Saves the open puzzle and whatever couldn't be saved before, and tells the app how that went.
fn Saves.try_saving(edit self, edit app: App) {
  @last_tried = (app.level, app.game.progress())
  @pending.add(app.level)
  app.report_saving(@catch_up(edit app) catch io.Error(_) { false })
}

// What became of a file, if the disk didn't fail. In the last two cases it's left as it is for now.
type Outcome =
  | up_to_date
  // It's damaged, and the player can't be told yet.
  | awaiting_screen
  // It holds progress that the player hasn't been given, and they've played without it.
  | not_loaded

// Returns true if everything is saved. One file that fails doesn't hold up the others.
fn Saves.catch_up(edit self, edit app: App) -> Bool {
  // Only the copy that holds the lock changes a save.
  claim before io.save(_, _, _) { last Saves.hold_folder returned true }
  claim before io.rename_new(_, _, _) { last Saves.hold_folder returned true }
  claim if (old @access) is :second_copy {
    @access is :second_copy
      and io.save never called
      and io.rename_new never called
      and succeeds
      and not result
  }

  // No save is set aside before there's a screen to say so.
  claim if not old @has_screen { io.rename_new never called }

  folder = @folder else return false
  if not @hold_folder() { return false }
  for level in @pending.keys() {
    outcome = @sync_puzzle(edit app, folder, level) catch io.Error(_) { continue }
    if outcome is :up_to_date { @pending.swap_remove(level) }
  }

  @sync_bookmark(edit app, folder) is :up_to_date and @pending.is_empty()
}

// Makes the app and the puzzle's file agree, unless that would lose what the file holds.
fn Saves.sync_puzzle(edit self, edit app: App, folder: Path, level: Level) -> Outcome {
  on_disk = match inspect_save(app, folder, level) {
    :missing => Progress {}
    :damaged if not @has_screen => return :awaiting_screen
    :damaged => {
      set_aside(edit app, folder, puzzle_name(level))
      Progress {}
    }
    :intact(held) => {
      app.take_up(level, held)
      if not (@may_replace(level, held) or held == app.progress_at(level)) { return :not_loaded }
      held
    }
  }

  @write_save(folder, level, on_disk, app.progress_at(level))
  :up_to_date
}

type SaveFile = missing | damaged | intact(Progress)

fn inspect_save(app: App, folder: Path, level: Level) -> SaveFile {
  contents = read_file(folder, puzzle_name(level)) else return :missing
  held = save_format.decode(level, contents) else return :damaged

  // Only an opened puzzle has been made, so only its pulses can be checked.
  if app.opened_game(level) is some(game) and Game.restore(game.puzzle, held) is none {
    return :damaged
  }

  :intact(held)
}

fn Saves.may_replace(self, level: Level, held: Progress) -> Bool {
  @replaceable.get(level) is some(versions) and versions.value.has(held)
}

fn Saves.write_save(edit self, folder: Path, level: Level, on_disk: Progress, now: Progress) {
  if now != on_disk {
    // If the write fails, the file could hold either.
    @replaceable[level] = Frozen.of([on_disk, now])
    io.save("{folder}/{puzzle_name(level)}", save_format.encode(level, now))
  }

  @replaceable[level] = Frozen.of([now])
}

// This always writes at the start, which shows at once whether the folder can be written.
fn Saves.sync_bookmark(edit self, edit app: App, folder: Path) -> Outcome {
  if @bookmarked_level == app.level { return :up_to_date }
  @bookmarked_level = none
  if read_file(folder, bookmark_name) is some(contents)
      and save_format.decode_bookmark(contents) is none {
    if not @has_screen { return :awaiting_screen }
    set_aside(edit app, folder, bookmark_name)
  }

  io.save("{folder}/{bookmark_name}", save_format.encode_bookmark(app.level))
  @bookmarked_level = app.level
  :up_to_date
}

// Gives a damaged file the first free name. There could be a thousand, so it doesn't wait for the
// disk: if the power fails first, the file is just found again.
fn set_aside(edit app: App, folder: Path, name: Str) {
  var number = 1
  loop {
    io.rename_new(
      "{folder}/{name}",
      "{folder}/{name}.damaged-{number}",
      durable: false,
    ) catch io.Error { reason: :exists, .. } {
      number += 1
      continue
    }

    return app.report_damage()
  }
}

fn puzzle_name(level: Level) -> Text { "{puzzle_prefix}{level}" }

fn saved_levels(folder: Path) -> List<Level> {
  io.list_names(folder).filter_map(name => {
    Level.of(try (try name.strip_prefix(puzzle_prefix)).to_int())
  })
}

// Returns none only if there's no such file.
fn read_file(folder: Path, name: Str) -> List<u8>? {
  io.read("{folder}/{name}") catch io.Error { reason: :missing, .. } { none }
}
