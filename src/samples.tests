// Puzzles that tests choose from.

// These cover every pattern and every recipe.
pub type EarlyLevel = Int where 1 <= it <= 15

// The hidden pulses of each of these make some bed twice.
pub const levels_with_circles: List<Int> = [43, 97, 124, 152, 286, 289, 394, 395, 436, 638]
