// One pulse as a series of still shots. The game never depends on them: `Bed.after` decides where
// the grains end up, and this shows them getting there.
part proofs/film_ends

import ./bed { Bed, count_in, destination, drift, has_spilled, landed_on, landing, rim }
import ./grain { Grain, drop_order, drops_as_sorted, is_heaviest_first, swap_keeps_drop_order }
import ./pulse { Pulse }

// A grain in the water. `across` is how many half columns it is to the right of the vent.
pub data Mote { grain: Grain, across: Int = 0, height: Int } where -2 <= across <= 2

pub type Phase =
  | waiting
  | lifts(Grain, force_left: Int)
  | leaves(Grain, force_left: Int)
  | rising
  | sorting
  | spilling
  | drops(Grain, drift: Int)
  | slides_back(Grain)
  | settled

// These phases have a single shot, so a viewer needs longer to take it in.
pub fn Phase.is_one_shot(self) -> Bool {
  self is :waiting | :lifts(_, _) | :leaves(_, _) | :settled
}

pub data Shot {
  phase: Phase = :waiting,
  vent: Size,
  resting: List<List<Grain>>,
  // How far the grains that rest above the vent still have to sink.
  gap: Int = 0,
  cloud: List<Mote> = [],
}

pub spec fn Shot.count(self, kind: Grain) -> Int {
  count_in(@resting, kind) + @cloud.count(mote => mote.grain == kind)
}

pub spec fn Shot.lifted(self) -> [Grain] { @cloud.map(mote => mote.grain) }

pub fn shots_of(bed: Bed, pulse: Pulse) -> List<Shot> {
  require pulse.vent < bed.width()

  // The first shot is the bed before the pulse, and the last is the bed after it.
  claim result.first() is some(first) and first.resting == bed.columns and first.cloud.is_empty()
  claim result.last() is some(last)
    and last.resting == bed.after(pulse).columns
    and last.cloud.is_empty()

  // Nothing floats in either of those, and the whole film is of this pulse's vent.
  claim result[0].gap == 0 and result[result.size - 1].gap == 0
  claim every shot in result { shot.vent == pulse.vent }

  // Every grain is in every shot, either at rest or in the water.
  claim every shot in result {
    every kind: Grain { shot.count(kind) == bed.count(kind) }
  }

  claim terminates
  claim never panics

  var camera = Camera { bed, scene: Shot { vent: pulse.vent, resting: bed.columns } }
  camera.snap(:waiting)
  camera.loosen(pulse)
  camera.rise()
  camera.sort()
  camera.spill()
  spec cloud = bed.cloud(pulse)
  for turn in 0..camera.scene.cloud.size {
    invariant camera.scene.lifted() == cloud[turn..]

    // Each grain that's still in the water has drifted to the side where its turn will come.
    invariant every at, mote in camera.scene.cloud { mote.across == 2 * drift(turn + at) }
    invariant has_spilled(camera.scene.resting, bed.columns, pulse.vent, turn)
    invariant every column in 0..bed.width() {
      camera.scene.resting[column]
        == bed.unlifted(pulse, column) + landed_on(column, bed.columns, pulse.vent, cloud[..turn])
    }

    prove landing(camera.scene.resting, pulse.vent, turn)
      == destination(bed.columns, pulse.vent, turn)
    camera.drop_next(turn)
  }

  prove camera.scene.cloud.is_empty()
  prove every column in 0..bed.width() {
    camera.scene.resting[column] == bed.after(pulse).columns[column]
  }

  camera.snap(:settled)
  camera.shots
}

// `bed` is as it was before the pulse.
type Camera { bed: Bed, scene: Shot, shots: List<Shot> = [] }
  claim every kind: Grain { @scene.count(kind) == @bed.count(kind) }
  claim every shot in @shots {
    every kind: Grain { shot.count(kind) == @bed.count(kind) }
  }

  claim every shot in @shots { shot.vent == @scene.vent }
  claim every method { @bed == old @bed and @scene.vent == old @scene.vent }
  claim every method { (old @shots).is_prefix_of(@shots) }

fn Camera.snap(edit self, phase: Phase) {
  claim @scene == old @scene and @shots == old @shots + [Shot { ..@scene, phase }]

  @shots.push(Shot { ..@scene, phase })
}

fn Camera.loosen(edit self, pulse: Pulse) {
  proved require @scene.resting == @bed.columns
    and @scene.gap == 0
    and @scene.cloud.is_empty()
    and pulse.vent < @bed.width()

  claim @scene.resting == @bed.columns.with_item_at(pulse.vent, @bed.unlifted(pulse, pulse.vent))
  claim drop_order(@scene.lifted()) == @bed.cloud(pulse)
  claim every mote in @scene.cloud { 0 <= mote.height < rim }
  claim 0 <= @scene.gap <= @scene.cloud.size

  var force_left: Int = pulse.force()
  for height in 0..pulse.lift(@scene.resting[pulse.vent]) {
    invariant @scene.resting
      == @bed.columns.with_item_at(pulse.vent, @bed.columns[pulse.vent][height..])
    invariant @scene.lifted() == @bed.columns[pulse.vent][..height]

    grain = @scene.resting[pulse.vent].remove(0)
    @scene.cloud.push(Mote { grain, height })
    @scene.gap += 1
    @snap(:lifts(grain, force_left))
    force_left -= grain.weight
  }

  match @scene.resting[pulse.vent].first() {
    some(grain) => @snap(:leaves(grain, force_left))
    none => @scene.gap = 0
  }
}

// The cloud rises until its top clears the rim, while the rest of the column sinks to the floor.
fn Camera.rise(edit self) {
  proved require every mote in @scene.cloud { 0 <= mote.height < rim }
  proved require 0 <= @scene.gap <= @scene.cloud.size

  claim @scene.gap == 0
  claim @scene.resting == old @scene.resting and @scene.lifted() == (old @scene).lifted()

  top = @scene.cloud.last()?.height else return
  for step in 0..max(rim - top, @scene.gap) {
    invariant every mote in @scene.cloud { mote.height < rim + min(step, rim) }
    invariant @scene.gap == max(old @scene.gap - step, 0)

    if step < rim - top {
      for edit mote in @scene.cloud { mote.height += 1 }
    }

    if @scene.gap > 0 { @scene.gap -= 1 }
    @snap(:rising)
  }
}

// In each shot, a grain can sink past one lighter grain.
fn Camera.sort(edit self) {
  claim @scene.resting == old @scene.resting
  claim @scene.lifted() == drop_order((old @scene).lifted())

  loop {
    decreases potential(@scene.lifted())

    spec at_first = potential(@scene.lifted())
    var at = 1, has_moved = false
    while at < @scene.cloud.size {
      invariant drop_order(@scene.lifted()) == drop_order((old @scene).lifted())
      invariant if has_moved {
        potential(@scene.lifted()) < at_first
      } else {
        potential(@scene.lifted()) == at_first
      }

      invariant has_moved or is_heaviest_first(@scene.lifted()[..min(at, @scene.cloud.size)])

      lower = @scene.cloud[at - 1].grain
      upper = @scene.cloud[at].grain
      if upper.weight > lower.weight {
        spec before = @scene.lifted()
        @scene.cloud[at - 1].grain = upper
        @scene.cloud[at].grain = lower
        proof swap_keeps_drop_order(before, @scene.lifted(), at)
        proof swap_lowers_potential(before, @scene.lifted(), at)
        has_moved = true
        at += 1
      }

      at += 1
    }

    if not has_moved {
      proof drops_as_sorted(@scene.lifted())
      return
    }

    @snap(:sorting)
  }
}

// The cloud fans out above the rim in rows of three, where nothing can be in its way.
fn Camera.spill(edit self) {
  claim @scene.resting == old @scene.resting and @scene.lifted() == (old @scene).lifted()
  claim every turn, mote in @scene.cloud { mote.across == 2 * drift(turn) }

  loop {
    decreases steps_to_spill(@scene.cloud)

    before = copy @scene.cloud
    for turn, edit mote in @scene.cloud {
      // Each grain that isn't in its place yet comes one step closer.
      invariant every at in 0..turn {
        steps_for(@scene.cloud[at], at) == max(steps_for(before[at], at) - 1, 0)
      }

      if mote.height < rim + turn / 3 {
        mote.height += 1
      } else {
        mote.across += (2 * drift(turn) - mote.across).sign()
      }
    }

    if @scene.cloud == before { return }
    proof steps_run_down(before, @scene.cloud)
    @snap(:spilling)
  }
}

// A grain falls as many rows in each shot as it weighs.
fn Camera.drop_next(edit self, turn: Size) {
  proved require not @scene.cloud.is_empty() and @scene.vent < @scene.resting.size
  proved require @scene.cloud[0].across == 2 * drift(turn)

  claim @scene.cloud == (old @scene).cloud[1..]
  claim @scene.resting.size == (old @scene).resting.size
  claim every column, grains in (old @scene).resting {
    @scene.resting[column]
      == if column == landing((old @scene).resting, @scene.vent, turn) {
        grains + [(old @scene).cloud[0].grain]
      } else {
        grains
      }
  }

  grain = @scene.cloud[0].grain
  column = landing(@scene.resting, @scene.vent, turn)
  offset = column - @scene.vent
  floor = @scene.resting[column].size
  phase: Phase = if offset == drift(turn) { :drops(grain, offset) } else { :slides_back(grain) }
  while @scene.cloud[0].height > floor {
    decreases (@scene.cloud[0].across.abs(), @scene.cloud[0].height - floor)

    edit mote = @scene.cloud[0]
    if mote.across == 2 * offset {
      mote.height = max(mote.height - grain.weight, floor)
    } else {
      mote.across -= mote.across.sign()
    }

    @snap(phase)
  }

  @scene.resting[column].push(@scene.cloud.remove(0).grain)
}
