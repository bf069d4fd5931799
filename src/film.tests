import ./pulse { max_strength }
import ./sketch { bed_of }

fn census(columns: [List<Grain>]) -> List<Int> {
  Grain.all.map(kind => columns.sum(column => column.count(grain => grain == kind)))
}

fn expect_faithful(bed: Bed, pulse: Pulse) {
  shots = shots_of(bed, pulse)
  expect shots.first() == Shot { vent: pulse.vent, resting: bed.columns }
  expect shots.last()
    == Shot { phase: :settled, vent: pulse.vent, resting: bed.after(pulse).columns }
  for shot in shots {
    expect census(shot.resting + [shot.cloud.map(mote => mote.grain)]) == census(bed.columns)
    expect Set.of(shot.cloud.map(mote => (mote.across, mote.height))).size == shot.cloud.size

    // Away from the vent, no grain passes through a bank or another grain.
    for mote in shot.cloud.filter(mote => mote.across != 0 and mote.height < rim) {
      expect mote.across.abs() == 2
      expect mote.height >= shot.resting[pulse.vent + mote.across / 2].size
    }
  }

  for at in 1..shots.size { expect_follows(shots[at - 1], shots[at]) }
}

// Where each grain is, in half columns from the vent and in rows from the floor.
fn places(shot: Shot) -> Set<(Grain, Int, Int)> {
  var found = Set.of(shot.cloud.map(mote => (mote.grain, mote.across, mote.height)))
  for column, grains in shot.resting {
    base = if column == shot.vent { shot.gap } else { 0 }
    for at, grain in grains { found.add((grain, 2 * (column - shot.vent), base + at)) }
  }

  found
}

// From one shot to the next, the grains do what the phase says, and none of them jumps.
fn expect_follows(before: Shot, shot: Shot) {
  if shot.phase is :lifts(_, _) | :leaves(_, _) | :settled {
    expect places(shot) == places(before)
  } else if shot.phase is :rising {
    expect_rises(before, shot)
  } else if shot.phase is :drops(grain, _) | :slides_back(grain) {
    expect_falls(before, shot, grain)
  } else {
    expect shot.resting == before.resting and shot.gap == 0 and shot.cloud != before.cloud
    for at, mote in shot.cloud {
      was = before.cloud[at]
      steps = (mote.across - was.across).abs() + (mote.height - was.height).abs()
      if shot.phase is :sorting {
        expect steps == 0
          and before.cloud[max(at - 1, 0)..].first_items(3).any(near => near.grain == mote.grain)
      } else {
        expect shot.phase is :spilling and steps <= 1 and mote.grain == was.grain
      }
    }
  }
}

// The cloud climbs a row until its top is at the rim, and the grains that stay sink a row.
fn expect_rises(before: Shot, shot: Shot) {
  climb = if before.cloud.all(mote => mote.height < rim) { 1 } else { 0 }
  expect shot.cloud == before.cloud.map(mote => Mote { ..mote, height: mote.height + climb })
  expect shot.resting == before.resting
  expect shot.gap == if shot.resting[shot.vent].is_empty() { 0 } else { max(before.gap - 1, 0) }
}

// Only this grain moves: down by no more than its weight, or half a column back toward the vent.
fn expect_falls(before: Shot, shot: Shot, grain: Grain) {
  left = places(before).difference(places(shot)).keys()
  reached = places(shot).difference(places(before)).keys()
  expect left.map(place => place.0) == [grain] and reached.map(place => place.0) == [grain]

  (_, was_across, was_height) = left[0]
  (_, across, height) = reached[0]
  if across == was_across {
    expect 1 <= was_height - height <= grain.weight
    expect across == if shot.phase is :drops(_, side) { 2 * side } else { 0 }
  } else {
    expect shot.phase is :slides_back(_) and height == was_height
    expect across == was_across - was_across.sign()
  }
}

test "a film has every grain in every shot, and ends as the pulse does" (bed: Bed, pulse: Pulse) {
  if bed.width() > 0 {
    expect_faithful(bed, Pulse { ..pulse, vent: pulse.vent % bed.width() })
  }
}

test "full and empty columns are filmed faithfully too" {
  bed = bed_of("cscscscsaS|csajcscsGc|SSSSSSSSS||cccccccccc")
  expect_faithful(bed, Pulse { vent: each(0..5), strength: each(1..=max_strength) })
}

test "a film tells the story of each grain" {
  var phases = shots_of(bed_of("caSj|"), Pulse { vent: 0, strength: 2 }).map(shot => shot.phase)
  phases.dedup()
  expect phases == [
    :waiting,
    :lifts(:chalk, 6),
    :lifts(:amber, 5),
    :lifts(:slate, 3),
    :leaves(:jade, 0),
    :rising,
    :sorting,
    :spilling,
    :drops(:slate, 0),
    :slides_back(:amber),
    :drops(:chalk, 1),
    :settled,
  ]
}

test "heavier grains fall faster" {
  shots = shots_of(bed_of("|caS|"), Pulse { vent: 1, strength: 2 })
  falls: List<Phase> = [:drops(:slate, 0), :drops(:amber, -1), :drops(:chalk, 1)]
  expect falls.map(phase => shots.count(shot => shot.phase == phase)) == [4, 5, 10]
}
