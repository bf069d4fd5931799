import ./pulse { max_strength }
import ./sketch { bed_of }

fn census(columns: [List<Grain>]) -> List<Int> {
  Grain.all.map(kind => columns.sum(column => column.count(grain => grain == kind)))
}

fn expect_faithful(bed: Bed, pulse: Pulse) {
  shots = shots_of(bed, pulse)
  expect shots.first() == Shot { vent: pulse.vent, resting: bed.columns }
  expect shots.last()
    == Shot { phase: :settled, vent: pulse.vent, resting: bed.after(pulse).columns }
  for shot in shots {
    expect census(shot.resting + [shot.cloud.map(mote => mote.grain)]) == census(bed.columns)
    expect Set.of(shot.cloud.map(mote => (mote.across, mote.height))).size == shot.cloud.size

    // Away from the vent, no grain passes through a bank or another grain.
    for mote in shot.cloud.filter(mote => mote.across != 0 and mote.height < rim) {
      expect mote.across.abs() == 2
      expect mote.height >= shot.resting[pulse.vent + mote.across / 2].size
    }
  }
}

test "a film has every grain in every shot, and ends as the pulse does" (bed: Bed, pulse: Pulse) {
  if bed.width() > 0 {
    expect_faithful(bed, Pulse { ..pulse, vent: pulse.vent % bed.width() })
  }
}

test "full and empty columns are filmed faithfully too" {
  bed = bed_of("cscscscsaS|csajcscsGc|SSSSSSSSS||cccccccccc")
  expect_faithful(bed, Pulse { vent: each(0..5), strength: each(1..=max_strength) })
}

test "a film tells the story of each grain" {
  var phases = shots_of(bed_of("caSj|"), Pulse { vent: 0, strength: 2 }).map(shot => shot.phase)
  phases.dedup()
  expect phases == [
    :waiting,
    :lifts(:chalk, 6),
    :lifts(:amber, 5),
    :lifts(:slate, 3),
    :leaves(:jade, 0),
    :rising,
    :sorting,
    :spilling,
    :drops(:slate, 0),
    :slides_back(:amber),
    :drops(:chalk, 1),
    :settled,
  ]
}

test "heavier grains fall faster" {
  shots = shots_of(bed_of("|caS|"), Pulse { vent: 1, strength: 2 })
  falls: List<Phase> = [:drops(:slate, 0), :drops(:amber, -1), :drops(:chalk, 1)]
  expect falls.map(phase => shots.count(shot => shot.phase == phase)) == [4, 5, 10]
}
