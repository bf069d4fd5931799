// A puzzle: a goal, and the hidden pulses that reach it.
import ./bed { Bed }
import ./grain { Grain }
import ./pulse { Pulse }
import ./trail { Trail }

pub type Goal = picture(Bed) | garnets

pub fn Goal.is_met(self, bed: Bed) -> Bool {
  claim if self is :picture(picture) { result == (bed.columns == picture.columns) }
  claim if self is :garnets {
    result == every column in bed.columns {
      every height, grain in column { grain != :garnet or height == column.size - 1 }
    }
  }

  match self {
    :picture(picture) => bed == picture
    :garnets => not bed.columns.any(column => buries_garnet(column))
  }
}

pub fn buries_garnet(column: [Grain]) -> Bool {
  column.find(:garnet) is some(height) and height < column.size - 1
}

pub type Puzzle { pub readonly title: Text, pub readonly goal: Goal, pub readonly hidden: Trail }
  // The hidden pulses solve it, and it isn't solved until the last of them.
  claim @hidden.pulses.size > 0 and @goal.is_met(@hidden.end())
  claim every at in 0..@hidden.pulses.size { not @goal.is_met(@hidden.beds[at]) }

  // None of them is under an empty column, where a player couldn't send it.
  claim every at, pulse in @hidden.pulses { not @hidden.beds[at].columns[pulse.vent].is_empty() }

// Makes a puzzle by running the pulses. Returns none unless each has grains to lift and the last is
// the first to meet the goal, so whatever proposes them needn't be trusted.
pub fn Puzzle.from_pulses(
  title: Str,
  take goal: Goal,
  take start: Bed,
  pulses: [Pulse],
) -> Puzzle? {
  var hidden = Trail(start)
  for pulse in pulses {
    above = try hidden.end().columns.get(pulse.vent)
    if above.is_empty() { return none }
    hidden.run(pulse)
  }

  first_solved = try hidden.beds.find_where(bed => goal.is_met(bed))
  if pulses.is_empty() or first_solved != hidden.pulses.size { return none }
  Puzzle { title, goal, hidden }
}

// True if the pulse is counted after those that were `sent`, which have led through these beds.
pub spec fn Puzzle.counts(self, beds: [Bed], sent: [Pulse], pulse: Pulse) -> Bool {
  bed = beds.last() else return false
  pulse.vent < bed.width()
    and not @goal.is_met(bed)
    and not bed.columns[pulse.vent].is_empty()
    and (not beds.has(bed.after(pulse))
      or (@hidden.pulses.get(sent.size) == pulse and @hidden.pulses[..sent.size] == sent))
}

pub type Refusal = solved | nothing_to_lift | changes_nothing | earlier_bed(undos: Size)

// Says why the pulse wouldn't be counted after those played, or returns none if it would be.
pub fn Puzzle.refusal(self, played: Trail, pulse: Pulse) -> Refusal? {
  require pulse.vent < played.end().width()

  claim (result is none) == @counts(played.beds, played.pulses, pulse)
  claim match result {
    some(:solved) => @goal.is_met(played.end())
    some(:nothing_to_lift) => played.end().columns[pulse.vent].is_empty()
    some(:changes_nothing) => played.end().after(pulse).columns == played.end().columns
    some(:earlier_bed(undos)) => undos > 0
    none => true
  }

  // A solved puzzle, and then an empty column, come before any other reason.
  claim if @goal.is_met(played.end()) {
    result is some(:solved)
  } else if played.end().columns[pulse.vent].is_empty() {
    result is some(:nothing_to_lift)
  }

  if @goal.is_met(played.end()) { return :solved }
  if played.end().columns[pulse.vent].is_empty() { return :nothing_to_lift }

  // The hidden pulses have to solve the puzzle as they stand, even where they go round in a circle.
  if @is_next_hidden(played.pulses, pulse) { return none }

  undos = try played.undos_to(played.end().after(pulse))
  if undos == 0 { :changes_nothing } else { :earlier_bed(undos) }
}

// True if those that were sent, and then this one, are exactly how the hidden pulses begin.
fn Puzzle.is_next_hidden(self, sent: [Pulse], pulse: Pulse) -> Bool {
  @hidden.pulses.get(sent.size) == pulse and @hidden.pulses[..sent.size] == sent
}

// True if the trail starts from the first bed, and each pulse had grains to lift on an unsolved
// bed. That's looser than `counts`: a pulse that changes nothing or makes an earlier bed is refused
// in play, but earlier versions counted it, and their saves still have to open.
pub spec fn Puzzle.allows(self, trail: Trail) -> Bool {
  trail.beds[0] == @hidden.beds[0] and every at, pulse in trail.pulses {
    not @goal.is_met(trail.beds[at]) and not trail.beds[at].columns[pulse.vent].is_empty()
  }
}

// Runs a save's pulses from the first bed, or returns none if the puzzle doesn't allow them. It
// accepts some that `refusal` wouldn't.
pub fn Puzzle.play(self, pulses: [Pulse]) -> Trail? {
  claim if result is some(trail) { @allows(trail) and trail.pulses == pulses }
  claim every sent: Trail {
    if @allows(sent) and sent.pulses == pulses { result == sent }
  }

  var trail = Trail(@hidden.start())
  for at, pulse in pulses {
    invariant @allows(trail) and trail.pulses == pulses[..at]
    invariant every sent: Trail {
      if @allows(sent) and sent.pulses == pulses { trail.beds == sent.beds[..at + 1] }
    }

    above = try trail.end().columns.get(pulse.vent)
    if above.is_empty() or @goal.is_met(trail.end()) { return none }
    trail.run(pulse)
  }

  trail
}

// The number of pulses to aim for.
pub fn Puzzle.par(self) -> Size { @hidden.pulses.size }
