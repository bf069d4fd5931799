// The bed of the spring, seen from the side.
import ./grain { Grain }

// The height of the basin's rim, in grains.
pub const rim = 10

// Each column lists its grains from the floor up, and has a vent beneath it.
pub type Bed { pub readonly columns: List<List<Grain>> }
  // No column is ever piled above the rim.
  claim every column in @columns { column.size <= rim }

pub fn Bed.new(take columns: List<List<Grain>>) -> Bed {
  require columns.all(column => column.size <= rim)

  Bed { columns }
}

pub fn Bed.width(self) -> Size { @columns.size }
