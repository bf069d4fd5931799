// Keeps the puzzles that the player isn't playing at the moment.
import ./game { Game }
import ./levels { Level, puzzle_at }
import ./progress { Progress }

// A save becomes a game only when it's opened, since making every puzzle would take seconds.
pub type Entry = opened(Game) | unopened(Progress)

pub type Shelf { pub readonly entries: Map<Level, Frozen<Entry>> }
  // Every game is of the puzzle that its number gives.
  claim every level, entry in @entries {
    if entry.value is :opened(game) { game.puzzle == puzzle_at(level) }
  }

pub spec fn Shelf.game_at(self, level: Level) -> Game? {
  if @entries.get(level)?.value is some(:opened(game)) { game } else { none }
}

pub spec fn Shelf.save_at(self, level: Level) -> Progress? {
  if @entries.get(level)?.value is some(:unopened(progress)) { progress } else { none }
}

// True if every puzzle but this one is as it was before.
pub spec fn Shelf.keeps_all_but(self, level: Level, before: Shelf) -> Bool {
  every other: Level {
    other == level or @entries.get(other) == before.entries.get(other)
  }
}

// True if it's the game that was saved. If no game could have left that save, it has to be new.
pub spec fn is_reopened(game: Game, saved: Progress?) -> Bool {
  if saved is some(progress) and Game.restore(game.puzzle, progress) is some(restored) {
    game == restored
  } else {
    game.played.pulses.is_empty()
      and game.dropped is none
      and game.best is none
      and not game.has_had_help
  }
}

pub fn Shelf.new() -> Shelf { Shelf { entries: Map() } }

// Does nothing if the shelf already has that puzzle.
pub fn Shelf.add_save(edit self, level: Level, progress: Progress) {
  claim @keeps_all_but(level, old self)
  claim if (old @entries).has(level) {
    identical(self, old self)
  } else {
    @save_at(level) == progress
  }

  if not @entries.has(level) { @entries[level] = Frozen.of(:unopened(progress)) }
}

pub fn Shelf.put_back(edit self, level: Level, game: Game) {
  proved require game.puzzle == puzzle_at(level)

  claim @keeps_all_but(level, old self) and @game_at(level) == game

  @entries[level] = Frozen.of(:opened(game))
}

// Returns the puzzle's game as it was left, or as it was saved, or else with no pulses.
pub fn Shelf.take_out(edit self, level: Level) -> Game {
  claim @keeps_all_but(level, old self) and not @entries.has(level)
  claim result.puzzle == puzzle_at(level)
  claim if (old self).game_at(level) is some(left) {
    result == left
  } else {
    is_reopened(result, (old self).save_at(level))
  }

  match @entries.swap_remove(level)?.value {
    some(:opened(left)) => left
    some(:unopened(progress)) => {
      puzzle = puzzle_at(level)
      Game.restore(puzzle, progress) else Game(puzzle)
    }
    none => Game(puzzle_at(level))
  }
}

pub fn Shelf.opened_game(self, level: Level) -> read Game? {
  claim result == @game_at(level)

  if (try @entries.get(level)).value is :opened(game) { game } else { none }
}

pub fn Shelf.unopened_save(self, level: Level) -> Progress? {
  claim result == @save_at(level)

  if (try @entries.get(level)).value is :unopened(progress) { progress } else { none }
}
