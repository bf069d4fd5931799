// How running a pulse on a trail and undoing it fit together.
part of trail

// Undo gives back exactly the beds that there were before the pulse.
pub fn undo_restores_trail(trail: Trail, pulse: Pulse) -> Bool {
  require pulse.vent < trail.end().width()

  claim result

  var tried = trail
  tried.run(pulse)
  tried.undo()
  tried == trail
}
