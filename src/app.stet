// The state of the interface, and what the player can do to it. It knows nothing about the screen.
import ./bed { Bed }
import ./pulse { Pulse, Strength }
import ./trail { Trail }

// `aim` is the pulse that would be sent next.
pub type App { pub readonly played: Trail, pub readonly aim: Pulse }

pub fn App.new() -> App {
  bed = Bed([[:slate, :jade], [:chalk, :garnet, :amber, :shell], [:slate]])
  App { played: Trail(bed), aim: Pulse { vent: 0, strength: 1 } }
}

// A vent or a strength that doesn't exist is ignored.
pub fn App.aim_at(edit self, vent: Int, strength: Int) {
  if 0 <= vent < @played.end().width() and Strength.of(strength) is some(valid) {
    @aim = Pulse { vent, strength: valid }
  }
}

pub fn App.fire(edit self) { @played.run(@aim) }
pub fn App.undo(edit self) { @played.undo() }
