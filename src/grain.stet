// The kinds of grain. Each has a color of its own, and one of three weights.

pub type Weight = Int where 1 <= it <= 3

pub table Grain | weight: Weight {
  chalk         | 1
  shell         | 1
  amber         | 2
  jade          | 2
  slate         | 3
  garnet        | 3
}

// The order in which grains drop out of the water. Those of one weight keep their order.
pub fn heaviest_first(grains: [Grain]) -> List<Grain> {
  claim is_permutation(result, grains)
  claim is_heaviest_first(result)
  claim result == drop_order(grains)

  var sorted = List<Grain>()
  add_of_weight(edit sorted, grains, 3)
  add_of_weight(edit sorted, grains, 2)
  add_of_weight(edit sorted, grains, 1)
  sorted
}

fn add_of_weight(edit sorted: List<Grain>, grains: [Grain], weight: Weight) {
  proved require sorted.size + of_weight(grains, weight).size <= grains.size

  claim sorted == old sorted + of_weight(grains, weight)

  for at, grain in grains {
    // The list never outgrows `grains`, so other proofs needn't assume that a pulse returns.
    invariant sorted == old sorted + of_weight(grains[..at], weight)

    // What's still to be added fits too.
    invariant sorted.size + of_weight(grains[at..], weight).size <= grains.size

    if grain.weight == weight { sorted.push(grain) }
  }
}

pub spec fn is_heaviest_first(grains: [Grain]) -> Bool {
  every later in 0..grains.size {
    every earlier in 0..later { grains[earlier].weight >= grains[later].weight }
  }
}

// The heavy grains, then the middling ones, and then the light ones, each in the order given.
pub spec fn drop_order(grains: [Grain]) -> [Grain] {
  of_weight(grains, 3) + of_weight(grains, 2) + of_weight(grains, 1)
}

pub spec fn of_weight(grains: [Grain], weight: Int) -> [Grain] {
  grains.filter(grain => grain.weight == weight)
}

// Grains that are already heaviest first drop as they are.
pub proof fn drops_as_sorted(grains: [Grain]) {
  require is_heaviest_first(grains)

  claim drop_order(grains) == grains
}

// Two neighbors of different weights can change places, and the grains still drop in the same
// order.
pub proof fn swap_keeps_drop_order(before: [Grain], after: [Grain], at: Int) {
  require 0 < at < before.size and before[at - 1].weight != before[at].weight
  require after == before.with_item_at(at - 1, before[at]).with_item_at(at, before[at - 1])

  claim drop_order(after) == drop_order(before)

  prove before == before[..at - 1] + [before[at - 1], before[at]] + before[at + 1..]
  prove after == before[..at - 1] + [before[at], before[at - 1]] + before[at + 1..]
  prove every weight in 1..4 { of_weight(after, weight) == of_weight(before, weight) }
}
