// Why a save holds all of a game.
part of saves

// Any game comes back from its progress exactly as it was.
pub proof fn progress_restores(game: Game) {
  claim Game.restore(game.puzzle, game.progress()) == game
}

// A game that's written as a save and read back at a new start is exactly as it was left.
pub fn starting_again_restores(app: App) -> Bool {
  claim result

  proof progress_restores(app.game)
  contents = save_format.encode(app.level, app.progress_at(app.level))
  progress = save_format.decode(app.level, contents) else return false
  var saved = Shelf()
  saved.add_save(app.level, progress)
  App(app.level, saved).game == app.game
}
