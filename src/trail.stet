// A bed, the pulses that were run on it, and the bed that each of them left.
part proofs/trail_undo

import ./bed { Bed }
import ./grain { Grain }
import ./pulse { Pulse }

pub type Trail { pub readonly beds: List<Bed>, pub readonly pulses: List<Pulse> }
  claim @beds.size == @pulses.size + 1
  claim every bed in @beds { bed.width() == @beds[0].width() }
  claim every pulse in @pulses { pulse.vent < @beds[0].width() }

  // A bed changes only by a pulse.
  claim every at, pulse in @pulses { @beds[at + 1] == @beds[at].after(pulse) }

  // However many pulses are run or undone, the grains are those that the first bed had.
  claim every bed in @beds {
    every kind: Grain { bed.count(kind) == @beds[0].count(kind) }
  }

pub fn Trail.new(take start: Bed) -> Trail { Trail { beds: [start], pulses: [] } }

pub fn Trail.start(self) -> read Bed {
  claim @beds.first() == result

  @beds[0]
}

pub fn Trail.end(self) -> read Bed {
  claim @beds.last() == result

  @beds[@pulses.size]
}

// Returns the fewest undos that give this bed, or none if the trail has never had it.
pub fn Trail.undos_to(self, bed: Bed) -> Size? {
  @pulses.size - (try @beds.find_last_where(earlier => earlier == bed))
}

// Returns how many undos lead back to the first time that the trail had its last bed. That's 0 if
// the bed is new.
pub fn Trail.circle_size(self) -> Size {
  claim @beds.find(@end()) == @pulses.size - result

  @pulses.size - (@beds.find(@end()) else panic("a trail has its own last bed"))
}

// True if this is what `longer` was when it had only its first `count` pulses.
pub spec fn Trail.is_rewound(self, longer: Trail, count: Int) -> Bool {
  0 <= count <= longer.pulses.size
    and @pulses == longer.pulses[..count]
    and @beds == longer.beds[..count + 1]
}

pub fn Trail.run(edit self, pulse: Pulse) {
  require pulse.vent < @end().width()

  claim @pulses == old @pulses + [pulse]
  claim @beds[..@pulses.size] == old @beds

  @beds.push(@end().after(pulse))
  @pulses.push(pulse)
}

// Takes back the last pulse, if there is one.
pub fn Trail.undo(edit self) {
  claim @is_rewound(old self, max((old @pulses).size - 1, 0))

  if @pulses.pop() is not none { _ = @beds.pop() }
}
