import ./sketch { bed_of }

fn two_pulses() -> Trail {
  var trail = Trail(bed_of("j|caS|"))
  trail.run(Pulse { vent: 1, strength: 2 })
  trail.run(Pulse { vent: 0, strength: 1 })
  trail
}

test "a replay passes through each bed of the trail, and stops at the last" {
  trail = two_pulses()
  var replay = Replay(trail, 0)
  for bed in trail.beds[1..] {
    expect not replay.is_finished()
    while replay.shot().phase is not :settled { replay.step_forward() }
    expect replay.shot().resting == bed.columns
    replay.step_forward()
  }

  expect replay.is_finished()
}

test "a step back undoes a step forward, even between pulses" {
  var replay = Replay(two_pulses(), 0)
  replay.control(:step_back)
  expect replay.is_paused and replay.shot().phase is :waiting
  while not replay.is_finished() {
    before = copy replay
    replay.control(:step_forward)
    replay.control(:step_back)
    expect replay == before
    replay.control(:step_forward)
  }
}

test "skipping stays within the trail" {
  var replay = Replay(two_pulses(), 0)
  replay.control(:skip(-1))
  expect replay.index == 0
  for _ in 0..3 { replay.control(:skip(1)) }
  expect replay == Replay(two_pulses(), 1)
}
