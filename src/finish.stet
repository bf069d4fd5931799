// Looks for a way to solve a puzzle in a few pulses, by trying all that would be counted.
import ./bed { Bed }
import ./pulse { Pulse, max_strength }
import ./puzzle { Puzzle }
import ./trail { Trail }

// Each pulse more would take up to 35 times as long.
const max_pulses = 3

// A solution that takes `count` pulses, and begins with `first`.
pub data Finish { count: Size, first: Pulse }

// True if some run of at most `limit` counted pulses meets the goal, after those that were `sent`
// have led through these beds.
pub spec fn can_finish(puzzle: Puzzle, beds: [Bed], sent: [Pulse], limit: Int) -> Bool {
  decreases max(limit, 0)

  bed = beds.last() else return false
  puzzle.goal.is_met(bed)
    or (limit > 0 and any pulse: Pulse {
      puzzle.counts(beds, sent, pulse)
        and can_finish(puzzle, beds + [bed.after(pulse)], sent + [pulse], limit - 1)
    })
}

// True if such a run can begin with this pulse.
pub spec fn begins_finish(puzzle: Puzzle, played: Trail, pulse: Pulse, limit: Int) -> Bool {
  bed = played.beds[played.pulses.size]
  limit > 0
    and puzzle.counts(played.beds, played.pulses, pulse)
    and can_finish(puzzle, played.beds + [bed.after(pulse)], played.pulses + [pulse], limit - 1)
}

// A finish that's within one limit is within any greater one.
pub proof fn more_will_do(puzzle: Puzzle, beds: [Bed], sent: [Pulse], limit: Int) {
  decreases max(limit, 0)

  claim if can_finish(puzzle, beds, sent, limit) { can_finish(puzzle, beds, sent, limit + 1) }

  if limit > 0 and beds.last() is some(bed) {
    prove every pulse: Pulse {
      if puzzle.counts(beds, sent, pulse)
          and can_finish(puzzle, beds + [bed.after(pulse)], sent + [pulse], limit - 1) {
        can_finish(puzzle, beds + [bed.after(pulse)], sent + [pulse], limit)
      }
    } by {
      if pulse.vent < bed.width() {
        more_will_do(puzzle, beds + [bed.after(pulse)], sent + [pulse], limit - 1)
      }
    }
  }
}

spec fn comes_before(a: Pulse, b: Pulse) -> Bool {
  a.vent < b.vent or (a.vent == b.vent and a.strength < b.strength)
}

// Returns a shortest solution, or none if that would take more than three pulses.
pub fn near_finish(puzzle: Puzzle, played: Trail) -> Finish? {
  require not puzzle.goal.is_met(played.end())

  claim (result is not none) == can_finish(puzzle, played.beds, played.pulses, 3)
  claim if result is some(finish) {
    1 <= finish.count <= 3
      and begins_finish(puzzle, played, finish.first, finish.count)
      and not can_finish(puzzle, played.beds, played.pulses, finish.count - 1)
  }

  claim if result is some(finish) {
    every other: Pulse {
      if comes_before(other, finish.first) {
        not begins_finish(puzzle, played, other, finish.count)
      }
    }
  }

  var trail = played
  for count in 1..=max_pulses {
    invariant not can_finish(puzzle, played.beds, played.pulses, count - 1)
    invariant trail == played

    if first_pulse(puzzle, edit trail, count) is some(first) { return Finish { count, first } }
  }

  none
}

// Returns the leftmost pulse, and then the weakest, that begins a solution of at most `limit`.
// Each pulse is tried on the trail itself and then undone, since a long trail is slow to copy.
fn first_pulse(puzzle: Puzzle, edit trail: Trail, limit: Size) -> Pulse? {
  proved require not puzzle.goal.is_met(trail.end())
  decreases limit

  claim trail == old trail
  claim if result is some(first) { begins_finish(puzzle, old trail, first, limit) }
  claim every other: Pulse {
    if begins_finish(puzzle, old trail, other, limit) {
      result is some(first) and not comes_before(other, first)
    }
  }

  if limit == 0 { return none }
  for vent in 0..trail.end().width() {
    invariant trail == old trail
    invariant every other: Pulse {
      if other.vent < vent { not begins_finish(puzzle, old trail, other, limit) }
    }

    for strength in 1..=max_strength {
      invariant trail == old trail
      invariant every other: Pulse {
        if other.vent == vent and other.strength < strength {
          not begins_finish(puzzle, old trail, other, limit)
        }
      }

      pulse = Pulse { vent, strength }
      trail.run(pulse)
      wins =
        puzzle.goal.is_met(trail.end()) or first_pulse(puzzle, edit trail, limit - 1) is not none
      trail.undo()

      // A refusal has to look through every bed, so it's asked only of the few pulses that win.
      if wins and puzzle.refusal(trail, pulse) is none { return pulse }
    }
  }

  none
}
