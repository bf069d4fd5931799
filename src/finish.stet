// Looks for a way to meet a goal in a few pulses, by trying them all.
import ./bed { Bed }
import ./pulse { Pulse, max_strength }
import ./puzzle { Goal }

// Each pulse more would take up to 35 times as long.
const max_pulses = 3

// A solution that takes `count` pulses, and begins with `first`.
pub data Finish { count: Size, first: Pulse }

// True if some run of at most `limit` pulses meets the goal.
pub spec fn can_finish(goal: Goal, bed: Bed, limit: Int) -> Bool {
  decreases max(limit, 0)

  goal.is_met(bed)
    or (limit > 0 and any pulse: Pulse {
      pulse.vent < bed.width() and can_finish(goal, bed.after(pulse), limit - 1)
    })
}

// True if such a run can begin with this pulse.
pub spec fn begins_finish(goal: Goal, bed: Bed, pulse: Pulse, limit: Int) -> Bool {
  limit > 0 and pulse.vent < bed.width() and can_finish(goal, bed.after(pulse), limit - 1)
}

// A finish that's within one limit is within any greater one.
pub proof fn more_will_do(goal: Goal, bed: Bed, limit: Int) {
  decreases max(limit, 0)

  claim if can_finish(goal, bed, limit) { can_finish(goal, bed, limit + 1) }

  if limit > 0 {
    prove every pulse: Pulse {
      if begins_finish(goal, bed, pulse, limit) { begins_finish(goal, bed, pulse, limit + 1) }
    } by {
      if pulse.vent < bed.width() { more_will_do(goal, bed.after(pulse), limit - 1) }
    }
  }
}

spec fn comes_before(a: Pulse, b: Pulse) -> Bool {
  a.vent < b.vent or (a.vent == b.vent and a.strength < b.strength)
}

// Returns a shortest solution, or none if that would take more than three pulses.
pub fn near_finish(goal: Goal, bed: Bed) -> Finish? {
  require not goal.is_met(bed)

  claim (result is not none) == can_finish(goal, bed, 3)
  claim if result is some(finish) {
    1 <= finish.count <= 3
      and begins_finish(goal, bed, finish.first, finish.count)
      and not can_finish(goal, bed, finish.count - 1)
  }

  claim if result is some(finish) {
    every other: Pulse {
      if comes_before(other, finish.first) { not begins_finish(goal, bed, other, finish.count) }
    }
  }

  for count in 1..=max_pulses {
    invariant not can_finish(goal, bed, count - 1)

    if first_pulse(goal, bed, count) is some(first) { return Finish { count, first } }
  }

  none
}

// Returns the leftmost pulse, and then the weakest, that begins a solution of at most `limit`.
fn first_pulse(goal: Goal, bed: Bed, limit: Size) -> Pulse? {
  decreases limit

  claim if result is some(first) { begins_finish(goal, bed, first, limit) }
  claim every other: Pulse {
    if begins_finish(goal, bed, other, limit) {
      result is some(first) and not comes_before(other, first)
    }
  }

  if limit == 0 { return none }
  for vent in 0..bed.width() {
    invariant every other: Pulse {
      if other.vent < vent { not begins_finish(goal, bed, other, limit) }
    }

    for strength in 1..=max_strength {
      invariant every other: Pulse {
        if other.vent == vent and other.strength < strength {
          not begins_finish(goal, bed, other, limit)
        }
      }

      pulse = Pulse { vent, strength }
      after = bed.after(pulse)
      if goal.is_met(after) or first_pulse(goal, after, limit - 1) is not none { return pulse }
    }
  }

  none
}
