// One pulse as a series of still shots. The game never depends on them: `Bed.after` decides where
// the grains end up, and this shows them getting there.
import ./bed { Bed, count_in, drift, landing, rim }
import ./grain { Grain }
import ./pulse { Pulse }

// A grain in the water. `across` is how many half columns it is to the right of the vent.
pub data Mote { grain: Grain, across: Int = 0, height: Int }

pub type Phase =
  | waiting
  | lifts(Grain, force_left: Int)
  | leaves(Grain, force_left: Int)
  | rising
  | sorting
  | spilling
  | drops(Grain, drift: Int)
  | slides_back(Grain)
  | settled

// These phases have a single shot, so a viewer needs longer to take it in.
pub fn Phase.is_one_shot(self) -> Bool {
  self is :waiting | :lifts(_, _) | :leaves(_, _) | :settled
}

pub data Shot {
  phase: Phase = :waiting,
  vent: Size,
  resting: List<List<Grain>>,
  // How far the grains that rest above the vent still have to sink.
  gap: Int = 0,
  cloud: List<Mote> = [],
}

pub spec fn Shot.count(self, kind: Grain) -> Int {
  count_in(@resting, kind) + @cloud.count(mote => mote.grain == kind)
}

// The first shot is the bed before the pulse, and the last is the bed after it.
pub fn shots_of(bed: Bed, pulse: Pulse) -> List<Shot> {
  require pulse.vent < bed.width()

  // Every grain is in every shot, either at rest or in the water.
  claim every shot in result {
    every kind: Grain { shot.count(kind) == bed.count(kind) }
  }

  var camera = Camera { bed, scene: Shot { vent: pulse.vent, resting: bed.columns } }
  camera.snap(:waiting)
  camera.loosen(pulse)
  camera.rise()
  camera.sort()
  camera.spill()
  for turn in 0..camera.scene.cloud.size { camera.drop_next(turn) }
  camera.snap(:settled)
  camera.shots
}

// `bed` is as it was before the pulse.
type Camera { bed: Bed, scene: Shot, shots: List<Shot> = [] }
  claim every kind: Grain { @scene.count(kind) == @bed.count(kind) }
  claim every shot in @shots {
    every kind: Grain { shot.count(kind) == @bed.count(kind) }
  }

  claim every method { @bed == old @bed and @scene.vent == old @scene.vent }

fn Camera.snap(edit self, phase: Phase) { @shots.push(Shot { ..@scene, phase }) }

fn Camera.loosen(edit self, pulse: Pulse) {
  var force_left: Int = pulse.force()
  for height in 0..pulse.lift(@scene.resting[pulse.vent]) {
    grain = @scene.resting[pulse.vent].remove(0)
    @scene.cloud.push(Mote { grain, height })
    @scene.gap += 1
    @snap(:lifts(grain, force_left))
    force_left -= grain.weight
  }

  match @scene.resting[pulse.vent].first() {
    some(grain) => @snap(:leaves(grain, force_left))
    none => @scene.gap = 0
  }
}

// The cloud rises until its top clears the rim, while the rest of the column sinks to the floor.
fn Camera.rise(edit self) {
  top = @scene.cloud.last()?.height else return
  for step in 0..max(rim - top, @scene.gap) {
    if step < rim - top {
      for edit mote in @scene.cloud { mote.height += 1 }
    }

    if @scene.gap > 0 { @scene.gap -= 1 }
    @snap(:rising)
  }
}

// In each shot, a grain can sink past one lighter grain.
fn Camera.sort(edit self) {
  loop {
    var at = 1, has_moved = false
    while at < @scene.cloud.size {
      lower = @scene.cloud[at - 1].grain
      upper = @scene.cloud[at].grain
      if upper.weight > lower.weight {
        @scene.cloud[at - 1].grain = upper
        @scene.cloud[at].grain = lower
        has_moved = true
        at += 1
      }

      at += 1
    }

    if not has_moved { return }
    @snap(:sorting)
  }
}

// The cloud fans out above the rim in rows of three, where nothing can be in its way.
fn Camera.spill(edit self) {
  loop {
    before = copy @scene.cloud
    for turn, edit mote in @scene.cloud {
      if mote.height < rim + turn / 3 {
        mote.height += 1
      } else {
        mote.across += (2 * drift(turn) - mote.across).sign()
      }
    }

    if @scene.cloud == before { return }
    @snap(:spilling)
  }
}

// A grain falls as many rows in each shot as it weighs.
fn Camera.drop_next(edit self, turn: Size) {
  grain = @scene.cloud[0].grain
  column = landing(@scene.resting, @scene.vent, turn)
  offset = column - @scene.vent
  floor = @scene.resting[column].size
  phase: Phase = if offset == drift(turn) { :drops(grain, offset) } else { :slides_back(grain) }
  while @scene.cloud[0].height > floor {
    edit mote = @scene.cloud[0]
    if mote.across == 2 * offset {
      mote.height = max(mote.height - grain.weight, floor)
    } else {
      mote.across -= mote.across.sign()
    }

    @snap(phase)
  }

  @scene.resting[column].push(@scene.cloud.remove(0).grain)
}
