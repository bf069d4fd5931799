// Chooses a hint.
part proofs/following_hints

import ./finish { Finish, can_finish, near_finish }
import ./game { Game }
import ./pulse { Pulse }

pub type Hint = finish(Finish) | next_hidden(Pulse) | undo(Size)

// The pulse that it says to send, if there is one.
pub fn Hint.pulse(self) -> Pulse? {
  match self {
    :finish(finish) => finish.first
    :next_hidden(pulse) => pulse
    :undo(_) => none
  }
}

// A near finish comes first, even on the trail of the hidden pulses.
pub fn hint_for(game: Game) -> Hint {
  require not game.is_solved()

  claim never panics except ["deep recursion"]
  claim (result is :finish(_)) == can_finish(game.puzzle, game.played.beds, game.played.pulses, 3)
  claim match result {
    :finish(finish) => near_finish(game.puzzle, game.played) == finish
    :next_hidden(pulse) => way_back(game) == WayBack { undos: 0, pulse }
    :undo(count) if way_back(game).undos > 0 => count == way_back(game).undos
    :undo(count) =>
      count > 0 and game.puzzle.refusal(game.played, way_back(game).pulse) == :earlier_bed(count)
  }

  claim if result.pulse() is some(pulse) { game.counts(pulse) }

  if near_finish(game.puzzle, game.played) is some(finish) { return :finish(finish) }

  way = way_back(game)
  if way.undos > 0 { return :undo(way.undos) }

  // If the player has already had the bed that the hidden pulse makes, undo is the way to it.
  if game.puzzle.refusal(game.played, way.pulse) is some(:earlier_bed(undos)) {
    return :undo(undos)
  }

  :next_hidden(way.pulse)
}

// How to rejoin the hidden pulses: take back `undos` pulses, and then send this one.
data WayBack { undos: Size, pulse: Pulse }

// Leads back to the latest of the player's beds that a hidden pulse was run on.
fn way_back(game: Game) -> WayBack {
  claim never panics
  claim result.undos <= game.played.pulses.size
  claim any step in 0..game.puzzle.hidden.pulses.size {
    game.puzzle.hidden.beds[step] == game.played.beds[game.played.pulses.size - result.undos]
      and game.puzzle.hidden.pulses[step] == result.pulse
  }

  // Where the hidden pulses go round in a circle, it skips the circle.
  claim game.puzzle.hidden.beds[..game.puzzle.hidden.pulses.size].find_last_where(
    known => known == game.played.beds[game.played.pulses.size - result.undos]
  ) is some(step) and game.puzzle.hidden.pulses[step] == result.pulse

  // It never takes back more than it has to.
  claim every later in game.played.beds.size - result.undos..game.played.beds.size {
    every step in 0..game.puzzle.hidden.pulses.size {
      game.puzzle.hidden.beds[step] != game.played.beds[later]
    }
  }

  hidden = game.puzzle.hidden
  for at, bed in reverse game.played.beds {
    if hidden.beds[..hidden.pulses.size].find_last_where(known => known == bed) is some(step) {
      return WayBack { undos: game.played.pulses.size - at, pulse: hidden.pulses[step] }
    }
  }

  panic("both trails start from the same bed")
}
