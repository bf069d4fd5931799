// The kinds of grain. Each has a color of its own, and one of three weights.

pub type Weight = Int where 1 <= it <= 3

pub table Grain | weight: Weight {
  chalk         | 1
  shell         | 1
  amber         | 2
  jade          | 2
  slate         | 3
  garnet        | 3
}
