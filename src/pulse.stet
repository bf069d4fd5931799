// A pulse of water, and how much of a column it lifts.
import ./grain { Grain }

pub const max_strength = 5

// Each step of strength is enough for one more heavy grain.
const force_per_strength = 3

pub type Strength = Int where 1 <= it <= max_strength
pub data Pulse { vent: Size, strength: Strength }

pub fn Pulse.force(self) -> Size {
  claim result == 3 * @strength

  @strength * force_per_strength
}

// Returns the least strength that lifts all of these grains, or none if they're too heavy.
pub fn strength_to_lift(grains: [Grain]) -> Strength? {
  Strength.of(grains.sum(grain => grain.weight).ceil_div(force_per_strength))
}

// Returns how many of a column's grains rise, counting from the floor.
pub fn Pulse.lift(self, column: [Grain]) -> Size {
  claim result <= column.size

  // A grain rises if, and only if, the force left after those beneath it is enough for its weight.
  claim every height, grain in column {
    (height < result) == (@force() - column[..height].sum(below => below.weight) >= grain.weight)
  }

  // The water never carries more than its force, and even the weakest pulse can shift any column.
  claim column[..result].sum(grain => grain.weight) <= @force()
  claim column.is_empty() or result > 0

  var force_left = @force()
  for height, grain in column {
    if force_left < grain.weight { return height }
    force_left -= grain.weight
  }

  column.size
}

test "a force that's exactly enough lifts the grain" {
  expect Pulse { vent: 0, strength: 2 }.lift([:slate, :chalk, :amber, :chalk]) == 3
}

test "a light grain doesn't rise past a heavy one that stays" {
  expect Pulse { vent: 0, strength: 1 }.lift([:chalk, :slate, :chalk]) == 1
}
