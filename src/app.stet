// The state of the interface, and what the player can do to it. It knows nothing about the screen.
part proofs/undo

import ./game { Game }
import ./hints { hint_for }
import ./levels { Level, puzzle_at }
import ./messages { Messages }
import ./mode { Mode, Source }
import ./progress { Progress }
import ./pulse { Pulse, Strength }
import ./replay { Control, Replay }
import ./shelf { Shelf, is_reopened }

// What a key asks for.
pub type Action =
  | aim_at(vent: Int, strength: Int)
  | fire
  | undo
  | restart
  | give_hint
  | open_replay(Source)
  | control_replay(Control)
  | open_rules
  | open_list
  | move_selection(offset: Int)
  | resume
  | change_puzzle(offset: Int)
  | open_puzzle(Level)
  | nothing

pub type App {
  pub readonly level: Level,
  pub readonly game: Game,
  pub readonly mode: Mode = :aiming,
  // The pulse that would be sent next.
  pub readonly aim: Pulse,
  pub readonly messages: Messages,
  pub readonly is_saving: Bool = true,
  // Every other puzzle that has been opened or saved.
  shelf: Shelf,
}
  claim @aim.vent < @game.played.start().width()

  // The game is of the puzzle that its number gives.
  claim @game.puzzle == puzzle_at(@level)

  // No puzzle is in two places, so none is counted twice.
  claim not @shelf.entries.has(@level)

  // A pulse that's on show is one of this game's.
  claim match @mode {
    :settling(replay) | :replaying(replay, :played) => replay.trail == @game.played
    :replaying(replay, :hidden) => replay.trail == @game.puzzle.hidden
    :replaying(replay, :best) => @game.best is some(best) and replay.trail == best.trail
    :aiming | :reading_rules | :in_list(_) => true
  }

  // A warning of a circle never outlasts the bed and the count that it's true of.
  claim if @messages.unread.first() is some(:circled(undos)) {
    undos > 0 and undos == @game.played.circle_size()
  }

  // A new best is announced only on its solution, and no action that stays there takes that away.
  claim if @messages.has(:new_best) { @game.best is some(best) and best.trail == @game.played }
  claim every method except [press] { @keeps_new_best_of(old self) }

  // No action or other message takes away the news of a damaged save.
  claim every method except [press] {
    if (old @messages).has(:damaged_save) { @messages.has(:damaged_save) }
  }

  // Whatever the player does, the puzzles that they aren't playing stay as they were left.
  claim every method except [press, change_puzzle, open_puzzle, take_up] {
    @level == old @level and identical(@shelf, old @shelf)
  }

  // Whatever the player does, no opened puzzle's best is lost or gets worse.
  claim every method {
    every level: Level {
      if (old self).game_at(level) is some(before) {
        @game_at(level) is some(now) and now.keeps_best_of(before)
      }
    }
  }

// The game of the puzzle with this number, if that has been opened.
pub spec fn App.game_at(self, level: Level) -> Game? {
  if level == @level { @game } else { @shelf.game_at(level) }
}

// True unless "New best!" has gone while the player is still on its solution.
pub spec fn App.keeps_new_best_of(self, before: App) -> Bool {
  is_same_attempt = @level == before.level and @game.played == before.game.played
  @messages.has(:new_best) or not (is_same_attempt and before.messages.has(:new_best))
}

// The puzzles that the player may have made progress on.
pub fn App.known_levels(self) -> List<Level> { @shelf.entries.keys() + [@level] }

// Returns none if that puzzle hasn't been opened since the program started.
pub fn App.opened_game(self, level: Level) -> read Game? {
  claim result == @game_at(level)

  if level == @level { @game } else { @shelf.opened_game(level) }
}

pub fn App.progress_at(self, level: Level) -> Progress {
  claim if @game_at(level) is some(game) { result == game.progress() }

  @opened_game(level)?.progress() else @shelf.unopened_save(level) else Progress {}
}

pub fn App.new(level: Level, take shelf: Shelf) -> App {
  claim result.level == level and result.shelf.keeps_all_but(level, old shelf)
  claim if (old shelf).game_at(level) is some(left) {
    result.game == left
  } else {
    is_reopened(result.game, (old shelf).save_at(level))
  }

  game = shelf.take_out(level)
  var messages = Messages()
  if not game.is_solved() { messages.add(:welcome) }
  App { level, aim: first_aim(game), game, messages, shelf }
}

fn first_aim(game: Game) -> Pulse { Pulse { vent: game.bed().width() / 2, strength: 1 } }

// Takes a save that couldn't be read at the start, unless its puzzle has begun without it.
pub fn App.take_up(edit self, level: Level, progress: Progress) {
  claim @level == old @level and @game == old @game
  claim every other: Level { @game_at(other) == (old self).game_at(other) }
  claim every other, entry in old @shelf.entries { @shelf.entries.get(other) == entry }

  if @opened_game(level) is none { @shelf.add_save(level, progress) }
}

pub fn App.report_saving(edit self, is_saving: Bool) {
  claim @game == old @game

  @is_saving = is_saving
}

pub fn App.report_damage(edit self) {
  claim @game == old @game

  @messages.add(:damaged_save)
}

// How long each shot stays on the screen, or none if nothing is moving.
pub fn App.pace(self) -> Duration? {
  match @mode {
    :aiming | :reading_rules | :in_list(_) => none
    :settling(_) => 30ms
    :replaying(replay, _) if replay.is_paused or replay.is_finished() => none
    :replaying(replay, _) => if replay.shot().phase.is_one_shot() { 900ms } else { 300ms }
  }
}

pub fn App.tick(edit self) {
  claim @game == old @game

  if edit @mode is :settling(replay) | :replaying(replay, _) { replay.step_forward() }
  if @mode is :settling(replay) and replay.is_finished() { @mode = :aiming }
}

// Every key comes through here, so an action finds only the messages that are still unread.
pub fn App.press(edit self, action: Action) {
  claim if action is :nothing { @game == old @game }
  claim if action is :undo { @game.is_undone(old @game) }
  claim if action is not :change_puzzle(_) | :open_puzzle(_) {
    @level == old @level and identical(@shelf, old @shelf)
  }

  // Until "New best!" has been on the screen, it outlasts any key that stays on its solution.
  claim if (old @mode) is not :aiming { @keeps_new_best_of(old self) }

  // The news of a damaged save goes only from a screen on which it could be read.
  claim if (old @messages).has(:damaged_save) and not @messages.has(:damaged_save) {
    (old @mode) is :aiming | :replaying(_, _)
  }

  @messages.mark_read(@mode)
  @skip_film()
  match action {
    :aim_at(vent, strength) => @aim_at(vent, strength)
    :fire => @fire()
    :undo => @undo()
    :restart => @restart()
    :give_hint => @give_hint()
    :open_replay(source) => @open_replay(source)
    :control_replay(control) => @control_replay(control)
    :open_rules => @open_rules()
    :open_list => @open_list()
    :move_selection(offset) => @move_selection(offset)
    :resume => @resume()
    :change_puzzle(offset) => @change_puzzle(offset)
    :open_puzzle(level) => @open_puzzle(level)
    :nothing => {}
  }
}

// The player never has to wait for a pulse to settle.
fn App.skip_film(edit self) {
  if @mode is :settling(_) { @mode = :aiming }
}

// A vent or a strength that doesn't exist is ignored.
fn App.aim_at(edit self, vent: Int, strength: Int) {
  claim @game == old @game
  claim if 0 <= vent < @game.bed().width() and 1 <= strength <= 5 {
    @aim.vent == vent and @aim.strength == strength
  } else {
    @aim == old @aim
  }

  if 0 <= vent < @game.bed().width() and Strength.of(strength) is some(valid) {
    @aim = Pulse { vent, strength: valid }
  }
}

fn App.fire(edit self) {
  claim if (old @game).puzzle.refusal(old @game.played, old @aim) is some(refusal) {
    identical(self, App { ..old self, messages: @messages })
      and ((old @messages).has(:new_best) or @messages.has(:refused(refusal)))
      and @messages.has(:damaged_save) == (old @messages).has(:damaged_save)
  } else {
    @game.played.pulses == old @game.played.pulses + [old @aim]
      and @game.bed() == (old @game).bed().after(old @aim)
      and @mode is :settling(replay)
      and replay.index == (old @game).played.pulses.size
      and @messages.unread.all(message => message is :new_best | :circled(_) | :damaged_save)
      and @messages.unread.any(message => message is :circled(_))
        == (old @game).played.beds.has(@game.bed())
  }

  earlier = @game.best
  @game.fire(@aim) catch refusal { return @messages.add(:refused(refusal)) }

  undos = @game.played.circle_size()
  is_new_best = earlier is not none and @game.best != earlier
  @messages.leave_bed()
  if undos > 0 { @messages.add(:circled(undos)) } else if is_new_best { @messages.add(:new_best) }
  @mode = :settling(Replay.of_last(@game.played))
}

fn App.undo(edit self) {
  claim @game.puzzle == old @game.puzzle
  claim @game.is_undone(old @game)

  @game.undo()
  @mode = :aiming
  @messages.leave_bed()
}

fn App.restart(edit self) {
  claim @game.puzzle == old @game.puzzle
  claim @game.played.is_rewound(old @game.played, 0)
  claim if (old @game).played.pulses.is_empty() {
    identical(self, old self)
  } else {
    @game.dropped == old @game.played
  }

  if @game.played.pulses.is_empty() { return }
  @game.restart()
  @mode = :aiming
  @messages.leave_bed()
  @messages.add(:started_over)
}

// Aims the pulse to send next, or says how many to undo.
fn App.give_hint(edit self) {
  claim if (old @game).is_solved() { @game == old @game } else { @game.is_helped(old @game) }
  claim if not @game.is_solved() {
    @messages.has(:hint(hint_for(@game))) and @aim == (hint_for(@game).pulse() else old @aim)
  }

  if @game.is_solved() { return @messages.add(:refused(:solved)) }

  @game.note_help()
  hint = hint_for(@game)
  if hint.pulse() is some(pulse) { @aim_at(pulse.vent, pulse.strength) }
  @messages.add(:hint(hint))
}

// The player's replay opens at their latest pulse, and the others at their first.
fn App.open_replay(edit self, source: Source) {
  claim if source is :hidden { @game.is_helped(old @game) } else { @game == old @game }
  claim match source {
    :played => @game.played.pulses.is_empty()
      or (@mode is :replaying(replay, :played) and replay.index == @game.played.pulses.size - 1)
    :hidden => @mode is :replaying(replay, :hidden) and replay.index == 0
    :best => @game.best is none or (@mode is :replaying(replay, :best) and replay.index == 0)
  }

  match source {
    :played if @game.played.pulses.is_empty() => @messages.add(:nothing_to_replay)
    :played => @mode = :replaying(Replay.of_last(@game.played), source)
    :hidden => {
      @game.note_help()
      @mode = :replaying(Replay(@game.puzzle.hidden, 0), source)
    }
    :best => if @game.best is some(best) {
      @mode = :replaying(Replay(best.trail, 0), source)
    } else {
      @messages.add(:no_best_to_replay)
    }
  }
}

fn App.control_replay(edit self, control: Control) {
  claim @game == old @game
  claim if (old @mode) is :replaying(before, _) and control is :skip(pulses) {
    @mode is :replaying(replay, _) and replay.has_skipped(before, pulses)
  }

  if edit @mode is :replaying(replay, _) { replay.control(control) }
}

fn App.open_rules(edit self) {
  claim @game == old @game

  @mode = :reading_rules
}

fn App.open_list(edit self) {
  claim @game == old @game and @mode == :in_list(@level)

  @mode = :in_list(@level)
}

// Moves this many puzzles down or up the list, or as far as it goes.
fn App.move_selection(edit self, offset: Int) {
  claim @game == old @game
  claim if (old @mode) is :in_list(before) {
    @mode is :in_list(selected) and selected == max(1, min(before + offset, Int.max_value()))
  }

  if @mode is :in_list(selected) { @mode = :in_list(max(selected.saturating_add(offset), 1)) }
}

fn App.resume(edit self) {
  claim @game == old @game

  @mode = :aiming
}

// Goes this many puzzles forward or back, if there's a puzzle there.
fn App.change_puzzle(edit self, offset: Int) {
  claim @level
    == if 1 <= old @level + offset <= Int.max_value() { old @level + offset } else { old @level }

  // Every puzzle that has been opened is as it was left, and any other is as it was saved.
  claim every level: Level {
    if (old self).game_at(level) is some(left) { @game_at(level) == left }
  }

  claim if (old self).game_at(@level) is none { is_reopened(@game, (old @shelf).save_at(@level)) }

  number = @level.checked_add(offset) else return
  @open_puzzle(Level.of(number) else return)
}

fn App.open_puzzle(edit self, level: Level) {
  claim @level == level
  claim every other: Level {
    if (old self).game_at(other) is some(left) { @game_at(other) == left }
  }

  claim if (old self).game_at(level) is none { is_reopened(@game, (old @shelf).save_at(level)) }

  claim every other: Level {
    other == level or @shelf.save_at(other) == (old @shelf).save_at(other)
  }

  @shelf.put_back(@level, @game)
  @game = @shelf.take_out(level)
  if level != @level { @messages.leave_bed() }
  @level = level
  @mode = :aiming
  @aim = first_aim(@game)
}
