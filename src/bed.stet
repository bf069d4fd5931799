// The bed of the spring, seen from the side.
import ./grain { Grain, heaviest_first, is_heaviest_first }
import ./pulse { Pulse }

// The height of the basin's rim, in grains.
pub const rim = 10

// Each column lists its grains from the floor up, and has a vent beneath it.
pub type Bed { pub readonly columns: List<List<Grain>> }
  // No column is ever piled above the rim.
  claim every column in @columns { column.size <= rim }

pub fn Bed.new(take columns: List<List<Grain>>) -> Bed {
  require columns.all(column => column.size <= rim)

  Bed { columns }
}

pub fn Bed.width(self) -> Size { @columns.size }

// Returns what each column has at this height.
pub fn Bed.layer(self, height: Size) -> List<Grain?> { @columns.map(column => column.get(height)) }

pub spec fn Bed.count(self, kind: Grain) -> Int { count_in(@columns, kind) }

spec fn count_in(columns: [List<Grain>], kind: Grain) -> Int {
  columns.sum(column => column.count_of(kind))
}

// Grains spill in turn: straight down, one column to the left, and one to the right.
pub fn drift(turn: Size) -> Int { [0, -1, 1][turn % 3] }

// Returns the column on which a grain lands. One that meets a bank or a full column slides back.
pub fn landing(columns: [List<Grain>], vent: Size, turn: Size) -> Size {
  aside = vent + drift(turn)
  if 0 <= aside < columns.size and columns[aside].size < rim { aside } else { vent }
}

// Lists the grains that a pulse would lift, as they'd drop, each with the column where it'd land.
pub fn Bed.forecast(self, pulse: Pulse) -> List<(Grain, Size)> {
  above = @columns[pulse.vent]
  var columns = copy @columns, drops = List<(Grain, Size)>()
  for turn, grain in heaviest_first(above[..pulse.lift(above)]) {
    column = landing(columns, pulse.vent, turn)
    columns[column].push(grain)
    drops.push((grain, column))
  }

  drops
}

// Returns the bed once a pulse has settled.
pub fn Bed.after(self, pulse: Pulse) -> Bed uses nothing {
  require pulse.vent < @width()

  claim result.width() == @width()

  // No grain is lost, added or recolored.
  claim every kind: Grain { result.count(kind) == @count(kind) }

  // The grains that don't rise stay in their columns and in their order. The rest lie on top of
  // them, with the heaviest lowest.
  claim every column in 0..@width() {
    is_settled_on(result.columns[column], @unlifted(pulse, column))
  }

  // Nothing changes beyond the vent's neighbors.
  claim every column in 0..@width() {
    pulse.vent - 1 <= column <= pulse.vent + 1 or result.columns[column] == @columns[column]
  }

  lifted = pulse.lift(@columns[pulse.vent])
  cloud = heaviest_first(@columns[pulse.vent][..lifted])
  var columns = @columns
  columns[pulse.vent].remove_range(0, lifted)
  Bed { columns: settle(columns, pulse.vent, cloud) }
}

// Drops the cloud's grains around the vent, one at a time.
fn settle(base: List<List<Grain>>, vent: Size, cloud: [Grain]) -> List<List<Grain>> {
  proved require vent < base.size and base[vent].size + cloud.size <= rim
  proved require every column in base { column.size <= rim }
  proved require is_heaviest_first(cloud)

  claim result.size == base.size
  claim every column in result { column.size <= rim }
  claim every kind: Grain {
    count_in(result, kind) == count_in(base, kind) + cloud.count_of(kind)
  }

  claim every at in 0..base.size { is_settled_on(result[at], base[at]) }
  claim every at in 0..base.size { vent - 1 <= at <= vent + 1 or result[at] == base[at] }

  var columns = base
  for turn, grain in cloud {
    // Every grain that has dropped is in a column.
    invariant every kind: Grain {
      count_in(columns, kind) == count_in(base, kind) + cloud[..turn].count_of(kind)
    }

    // The vent's own column has room for every grain that's still in the water.
    invariant columns[vent].size <= base[vent].size + turn

    // No grain that has landed is lighter than the next one to drop.
    invariant turn == cloud.size or every at in 0..base.size {
      every height in base[at].size..columns[at].size {
        columns[at][height].weight >= cloud[turn].weight
      }
    }

    column = landing(columns, vent, turn)
    columns[column].push(grain)
  }

  columns
}

pub spec fn Bed.unlifted(self, pulse: Pulse, column: Int) -> [Grain] {
  grains = @columns[column]
  if column == pulse.vent { grains[pulse.lift(grains)..] } else { grains }
}

pub spec fn is_settled_on(column: [Grain], base: [Grain]) -> Bool {
  base.size <= column.size
    and column[..base.size] == base
    and is_heaviest_first(column[base.size..])
}

// The same pulse on the same bed always settles the same way.
pub proof fn settles_the_same_way(bed: Bed, twin: Bed, pulse: Pulse) {
  require bed.columns == twin.columns and pulse.vent < bed.width()

  claim bed.after(pulse) == twin.after(pulse)
}
