// Looks for a way to meet a goal in a few pulses, by trying them all.
import ./bed { Bed }
import ./pulse { Pulse, max_strength }
import ./puzzle { Goal }

// Each pulse more would take up to 35 times as long.
const max_pulses = 3

// A solution that takes `count` pulses, and begins with `first`.
pub data Finish { count: Size, first: Pulse }

// Returns a shortest solution, or none if that would take more than three pulses.
pub fn near_finish(goal: Goal, bed: Bed) -> Finish? {
  require not goal.is_met(bed)

  for count in 1..=max_pulses {
    if first_pulse(goal, bed, count) is some(first) { return Finish { count, first } }
  }

  none
}

// Returns the leftmost pulse, and then the weakest, that begins a solution of at most `limit`.
fn first_pulse(goal: Goal, bed: Bed, limit: Size) -> Pulse? {
  decreases limit

  if limit == 0 { return none }
  for vent in 0..bed.width() {
    for strength in 1..=max_strength {
      pulse = Pulse { vent, strength }
      after = bed.after(pulse)
      if goal.is_met(after) or first_pulse(goal, after, limit - 1) is not none { return pulse }
    }
  }

  none
}
