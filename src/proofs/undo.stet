// What a player who undoes can rely on: after a pulse, a refusal, a warning or starting over.
part of app

// Undo gives the player back exactly the game that they had before a pulse, except that an attempt
// which they had dropped is gone, and a best that the pulse set stays.
pub fn undo_reverses_pulse(app: App) -> Bool {
  claim result

  var tried = app
  tried.fire()
  if tried.game == app.game { return true }  // The pulse was refused.
  tried.press(:undo)
  tried.game.puzzle == app.game.puzzle
    and tried.game.played == app.game.played
    and tried.game.dropped is none
}

// When a refusal says to undo, that many give exactly the bed that the pulse would have made, and
// no fewer do.
pub fn refusal_keeps_promise(app: App) -> Bool {
  claim result

  var tried = App { ..app, messages: Messages() }
  tried.fire()
  some(:refused(:earlier_bed(undos))) = tried.messages.unread.first() else return true
  promised = app.game.bed().after(app.aim)
  for undone in 0..undos {
    invariant tried.game.played.is_rewound(app.game.played, app.game.played.pulses.size - undone)
    invariant tried.game.dropped is none

    if tried.game.bed() == promised { return false }
    tried.press(:undo)
  }

  tried.game.bed() == promised
}

// No pulse takes the player round in a circle unannounced. It's refused, or they're warned, and the
// undos that are named lead to the first time that they had that bed.
pub fn circle_is_announced(app: App) -> Bool {
  require app.game.played.beds.has(app.game.bed().after(app.aim))

  claim result

  var tried = App { ..app, messages: Messages() }
  tried.fire()
  if tried.messages.unread.first() is some(:refused(_)) { return tried.game == app.game }
  some(:circled(undos)) = tried.messages.unread.first() else return false
  promised = app.game.bed().after(app.aim)
  spec sent = tried.game.played
  for undone in 0..undos {
    invariant tried.game.played.is_rewound(sent, sent.pulses.size - undone)
    invariant tried.game.dropped is none

    tried.press(:undo)
  }

  tried.game.played.beds.find(promised) == tried.game.played.pulses.size
}

// If the player has pulses, starting over and then undoing gives them back exactly the game that
// they had.
pub fn undo_reverses_restart(app: App) -> Bool {
  require not app.game.played.pulses.is_empty()

  claim result

  var tried = app
  tried.restart()
  tried.press(:undo)
  tried.game == app.game and tried.aim == app.aim
}
