// The bed of the spring, seen from the side.
import ./grain { Grain, drop_order, heaviest_first, is_heaviest_first }
import ./pulse { Pulse }

// The height of the basin's rim, in grains.
pub const rim = 10

// Each column lists its grains from the floor up, and has a vent beneath it.
pub type Bed { pub readonly columns: List<List<Grain>> }
  // No column is ever piled above the rim.
  claim every column in @columns { column.size <= rim }

pub fn Bed.new(take columns: List<List<Grain>>) -> Bed {
  require columns.all(column => column.size <= rim)

  Bed { columns }
}

pub fn Bed.width(self) -> Size { @columns.size }

// Returns what each column has at this height.
pub fn Bed.layer(self, height: Size) -> List<Grain?> { @columns.map(column => column.get(height)) }

pub spec fn Bed.count(self, kind: Grain) -> Int { count_in(@columns, kind) }

pub spec fn Bed.has_room(self, column: Int) -> Bool {
  0 <= column < @columns.size and @columns[column].size < rim
}

pub spec fn count_in(columns: [List<Grain>], kind: Grain) -> Int {
  columns.sum(column => column.count_of(kind))
}

// Grains spill in turn: straight down, one column to the left, and one to the right.
pub fn drift(turn: Size) -> Int { [0, -1, 1][turn % 3] }

// Returns the column on which a grain lands. One that meets a bank or a full column slides back.
pub fn landing(columns: [List<Grain>], vent: Size, turn: Size) -> Size {
  aside = vent + drift(turn)
  if 0 <= aside < columns.size and columns[aside].size < rim { aside } else { vent }
}

// Lists the grains that a pulse would lift, as they'd drop, each with the column where it'd land.
pub fn Bed.forecast(self, pulse: Pulse) -> List<(Grain, Size)> {
  require pulse.vent < @width()

  // A forecast comes true.
  claim result.size == @cloud(pulse).size
  claim every turn, drop in result {
    drop.0 == @cloud(pulse)[turn] and drop.1 == destination(@columns, pulse.vent, turn)
  }

  above = @columns[pulse.vent]
  var columns = copy @columns, drops = List<(Grain, Size)>()
  for turn, grain in heaviest_first(above[..pulse.lift(above)]) {
    invariant has_spilled(columns, @columns, pulse.vent, turn)

    column = landing(columns, pulse.vent, turn)
    columns[column].push(grain)
    drops.push((grain, column))
  }

  drops
}

// Returns the bed once a pulse has settled.
pub fn Bed.after(self, pulse: Pulse) -> Bed uses nothing {
  require pulse.vent < @width()

  claim result.width() == @width()

  // No grain is lost, added or recolored.
  claim every kind: Grain { result.count(kind) == @count(kind) }

  // The grains that don't rise stay in their columns and in their order. The rest lie on top of
  // them, with the heaviest lowest.
  claim every column in 0..@width() {
    is_settled_on(result.columns[column], @unlifted(pulse, column))
  }

  // Each column gets exactly the lifted grains whose turn it is, in the order that they drop.
  claim every column in 0..@width() {
    result.columns[column]
      == @unlifted(pulse, column) + landed_on(column, @columns, pulse.vent, @cloud(pulse))
  }

  // A pulse does spill: a neighbor with room gains a grain, if enough rise for its turn to come.
  claim if @cloud(pulse).size >= 2 and @has_room(pulse.vent - 1) {
    result.columns[pulse.vent - 1].size > @columns[pulse.vent - 1].size
  }

  claim if @cloud(pulse).size >= 3 and @has_room(pulse.vent + 1) {
    result.columns[pulse.vent + 1].size > @columns[pulse.vent + 1].size
  }

  // Nothing changes beyond the vent's neighbors.
  claim every column in 0..@width() {
    pulse.vent - 1 <= column <= pulse.vent + 1 or result.columns[column] == @columns[column]
  }

  lifted = pulse.lift(@columns[pulse.vent])
  cloud = heaviest_first(@columns[pulse.vent][..lifted])
  var columns = @columns
  columns[pulse.vent].remove_range(0, lifted)
  prove cloud == @cloud(pulse)
  prove every column in 0..@width() { columns[column] == @unlifted(pulse, column) }
  prove every column in 0..@width() {
    landed_on(column, columns, pulse.vent, cloud) == landed_on(column, @columns, pulse.vent, cloud)
  } by {
    ignores_the_vent(column, columns, @columns, pulse.vent, cloud)
  }

  Bed { columns: settle(columns, pulse.vent, cloud) }
}

// Drops the cloud's grains around the vent, one at a time.
fn settle(base: List<List<Grain>>, vent: Size, cloud: [Grain]) -> List<List<Grain>> {
  proved require vent < base.size and base[vent].size + cloud.size <= rim
  proved require every column in base { column.size <= rim }
  proved require is_heaviest_first(cloud)

  claim result.size == base.size
  claim every column in result { column.size <= rim }
  claim every kind: Grain {
    count_in(result, kind) == count_in(base, kind) + cloud.count_of(kind)
  }

  claim every at in 0..base.size { is_settled_on(result[at], base[at]) }
  claim every at in 0..base.size { result[at] == base[at] + landed_on(at, base, vent, cloud) }
  claim has_spilled(result, base, vent, cloud.size)
  claim every at in 0..base.size { vent - 1 <= at <= vent + 1 or result[at] == base[at] }

  var columns = base
  for turn, grain in cloud {
    // Every grain that has dropped is in a column.
    invariant every kind: Grain {
      count_in(columns, kind) == count_in(base, kind) + cloud[..turn].count_of(kind)
    }

    invariant every at in 0..base.size {
      columns[at] == base[at] + landed_on(at, base, vent, cloud[..turn])
    }

    invariant has_spilled(columns, base, vent, turn)

    // The vent's own column has room for every grain that's still in the water.
    invariant columns[vent].size <= base[vent].size + turn

    // No grain that has landed is lighter than the next one to drop.
    invariant turn == cloud.size or every at in 0..base.size {
      every height in base[at].size..columns[at].size {
        columns[at][height].weight >= cloud[turn].weight
      }
    }

    column = landing(columns, vent, turn)
    columns[column].push(grain)
  }

  columns
}

// The column on which the grain with this turn lands, worked out from the bed before the pulse.
// The turns go down, left and right, so a neighbor has been offered `turn / 3` grains already.
pub spec fn destination(before: [List<Grain>], vent: Int, turn: Int) -> Int {
  side = if turn % 3 == 1 { vent - 1 } else if turn % 3 == 2 { vent + 1 } else { vent }
  if 0 <= side < before.size and before[side].size + turn / 3 < rim { side } else { vent }
}

// After this many turns, each neighbor has had every third grain, until it filled up.
pub spec fn has_spilled(now: [List<Grain>], before: [List<Grain>], vent: Size, turns: Int) -> Bool {
  now.size == before.size
    and vent < now.size
    and (vent == 0 or now[vent - 1].size == min(before[vent - 1].size + (turns + 1) / 3, rim))
    and (vent + 1 == now.size or now[vent + 1].size == min(before[vent + 1].size + turns / 3, rim))
}

// The grains of a cloud that land on this column, from the lowest up.
pub spec fn landed_on(column: Int, before: [List<Grain>], vent: Int, cloud: [Grain]) -> [Grain] {
  last = cloud.last() else return []
  earlier = landed_on(column, before, vent, cloud[..cloud.size - 1])
  if destination(before, vent, cloud.size - 1) == column { earlier + [last] } else { earlier }
}

// What's left above the vent doesn't affect where grains land.
proof fn ignores_the_vent(
  column: Int,
  a: [List<Grain>],
  b: [List<Grain>],
  vent: Int,
  cloud: [Grain],
) {
  require a.size == b.size and every at in 0..a.size { at == vent or a[at] == b[at] }

  claim landed_on(column, a, vent, cloud) == landed_on(column, b, vent, cloud)
}

// The grains that a pulse lifts, in the order that they drop.
pub spec fn Bed.cloud(self, pulse: Pulse) -> [Grain] {
  grains = @columns[pulse.vent]
  drop_order(grains[..pulse.lift(grains)])
}

pub spec fn Bed.unlifted(self, pulse: Pulse, column: Int) -> [Grain] {
  grains = @columns[column]
  if column == pulse.vent { grains[pulse.lift(grains)..] } else { grains }
}

pub spec fn is_settled_on(column: [Grain], base: [Grain]) -> Bool {
  base.size <= column.size
    and column[..base.size] == base
    and is_heaviest_first(column[base.size..])
}

// The same pulse on the same bed always settles the same way.
pub proof fn settles_the_same_way(bed: Bed, twin: Bed, pulse: Pulse) {
  require bed.columns == twin.columns and pulse.vent < bed.width()

  claim bed.after(pulse) == twin.after(pulse)
}
