// Why the sorting and the spilling in a film come to an end.
part of film

// Each grain's weight times its height, which falls whenever a grain sinks past a lighter one.
spec fn potential(grains: [Grain]) -> Int {
  claim result >= 0

  last = grains.last() else return 0
  potential(grains[..grains.size - 1]) + (grains.size - 1) * last.weight
}

proof fn swap_lowers_potential(before: [Grain], after: [Grain], at: Int) {
  require 0 < at < before.size and before[at - 1].weight < before[at].weight
  require after == before.with_item_at(at - 1, before[at]).with_item_at(at, before[at - 1])

  claim potential(after) < potential(before)

  if at < before.size - 1 {
    swap_lowers_potential(before[..before.size - 1], after[..after.size - 1], at)
  }
}

// How far the grain with this turn is from its place in the fan.
spec fn steps_for(mote: Mote, turn: Int) -> Int {
  place = if turn % 3 == 1 { -2 } else if turn % 3 == 2 { 2 } else { 0 }
  max(rim + turn / 3 - mote.height, 0) + max(place - mote.across, mote.across - place)
}

spec fn steps_to_spill(cloud: [Mote]) -> Int {
  claim result >= 0

  last = cloud.last() else return 0
  steps_to_spill(cloud[..cloud.size - 1]) + steps_for(last, cloud.size - 1)
}

proof fn steps_run_down(before: [Mote], after: [Mote]) {
  require before.size == after.size
  require every at in 0..before.size {
    after[at] == before[at] or steps_for(after[at], at) < steps_for(before[at], at)
  }

  claim after == before or steps_to_spill(after) < steps_to_spill(before)

  if before.size > 0 {
    steps_run_down(before[..before.size - 1], after[..after.size - 1])
  }
}
