// The kinds of grain. Each has a color of its own, and one of three weights.

pub type Weight = Int where 1 <= it <= 3

pub table Grain | weight: Weight {
  chalk         | 1
  shell         | 1
  amber         | 2
  jade          | 2
  slate         | 3
  garnet        | 3
}

// The order in which grains drop out of the water. Those of one weight keep their order.
pub fn heaviest_first(grains: [Grain]) -> List<Grain> {
  claim is_permutation(result, grains)
  claim is_heaviest_first(result)

  grains.sorted_by(grain => -grain.weight)
}

pub spec fn is_heaviest_first(grains: [Grain]) -> Bool {
  every later in 0..grains.size {
    every earlier in 0..later { grains[earlier].weight >= grains[later].weight }
  }
}
