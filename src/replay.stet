// A place in the films of a trail's pulses. It has its own copy of the trail, so it can't change
// the game.
import ./film { Shot, shots_of }
import ./pulse { Pulse }
import ./trail { Trail }

// `index` says which pulse is on show, `shots` is its film, and `at` says which shot of that.
pub type Replay {
  pub readonly trail: Trail,
  pub readonly index: Size,
  pub readonly is_paused: Bool = false,
  shots: Frozen<List<Shot>>,
  pub readonly at: Size = 0,
}
  // The shot on show is from the film of that pulse, on the bed that it was really sent on.
  claim @index < @trail.pulses.size and @at < @shots.size
  claim @shots.value == shots_of(@trail.beds[@index], @trail.pulses[@index])
  claim every method { @trail == old @trail }

pub fn Replay.new(take trail: Trail, index: Size) -> Replay {
  require index < trail.pulses.size

  claim result.trail == old trail and result.index == index

  shots = Frozen.of(shots_of(trail.beds[index], trail.pulses[index]))
  Replay { trail, index, shots }
}

pub fn Replay.of_last(trail: Trail) -> Replay { Replay(trail, trail.pulses.size - 1) }

pub fn Replay.pulse(self) -> Pulse { @trail.pulses[@index] }

pub fn Replay.shot(self) -> read Shot {
  claim result == shots_of(@trail.beds[@index], @trail.pulses[@index])[@at]

  @shots[@at]
}

pub fn Replay.is_finished(self) -> Bool {
  @index == @trail.pulses.size - 1 and @at == @shots.size - 1
}

// Goes to the start of that pulse, if there is one.
fn Replay.go_to(edit self, index: Int) {
  if 0 <= index < @trail.pulses.size {
    self = Replay { ..Replay(copy @trail, index), is_paused: @is_paused }
  }
}

// Shows the next shot, which may be the next pulse's first.
pub fn Replay.step_forward(edit self) {
  if @at + 1 < @shots.size { @at += 1 } else { @go_to(@index + 1) }
}

fn Replay.step_back(edit self) {
  if @at > 0 {
    @at -= 1
  } else if @index > 0 {
    @go_to(@index - 1)
    @at = @shots.size - 1
  }
}

// `skip` plays from the start of the pulse that's this many ahead.
pub type Control = play_or_pause | step_back | step_forward | skip(Int)

pub fn Replay.control(edit self, control: Control) {
  // A film never runs on from the shot that the player paused at, unless they ask it to play.
  claim if old @is_paused and not @is_paused { control is :play_or_pause or @at == 0 }

  claim if control is :skip(pulses) { @has_skipped(old self, pulses) }

  match control {
    :play_or_pause => if @is_finished() { @play(@index) } else { @is_paused = not @is_paused }
    :skip(pulses) => @play(@index + pulses)
    :step_back => {
      @is_paused = true
      @step_back()
    }
    :step_forward => {
      @is_paused = true
      @step_forward()
    }
  }
}

pub spec fn Replay.has_skipped(self, before: Replay, pulses: Int) -> Bool {
  if 0 <= before.index + pulses < before.trail.pulses.size {
    @index == before.index + pulses and @at == 0 and not @is_paused
  } else {
    self == before
  }
}

// Plays that pulse from its start, if there is one.
fn Replay.play(edit self, index: Int) {
  if 0 <= index < @trail.pulses.size { self = Replay(copy @trail, index) }
}
