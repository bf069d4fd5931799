// What the player is looking at.
import ./levels { Level }
import ./replay { Replay }

// Whose pulses a replay shows.
pub type Source = played | hidden | best

pub type Mode =
  | aiming
  // The pulse that was just sent is on show. It's already part of the game.
  | settling(Replay)
  | replaying(Replay, Source)
  | reading_rules
  | in_list(selected: Level)
