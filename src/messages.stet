// The messages under the spring, and how long each lasts. A message stays until the player has read
// it, a newer one takes its place, or they leave the bed that it's about.
import ./hints { Hint }
import ./mode { Mode }
import ./puzzle { Refusal }

pub type Message =
  | welcome
  | refused(Refusal)
  // The last pulse was counted, though it made a bed that the attempt had already had.
  | circled(undos: Size)
  | nothing_to_replay
  | no_best_to_replay
  | started_over
  | hint(Hint)
  | new_best
  | damaged_save

// A message that's only glimpsed is drawn, but the next key may come before the player has read it.
type Showing = waiting | glimpsed | readable

table showing(message: Message, mode: Mode) -> Showing {
  _             | :aiming          => :readable
  :damaged_save | :replaying(_, _) => :readable
  :damaged_save | :settling(_)     => :glimpsed
  _             | _                => :waiting
}

// Which message stays, when one comes before another has been read.
type Survivor = older | newer | both

table survivor(older: Message, newer: Message) -> Survivor {
  :new_best                 | :refused(_)   => :older
  :welcome or :damaged_save | :damaged_save => :newer
  _                         | :damaged_save => :both
  :damaged_save             | _             => :both
  _                         | _             => :newer
}

pub type Messages { pub readonly unread: List<Message> }
  // There's room for one message, and for the news of a damaged save below it.
  claim @unread.size <= 1
    or (@unread.size == 2 and @unread[0] != :damaged_save and @unread[1] == :damaged_save)

pub fn Messages.new() -> Messages { Messages { unread: [] } }

pub spec fn Messages.has(self, message: Message) -> Bool { @unread.has(message) }

pub fn Messages.shown_in(self, mode: Mode) -> List<Message> {
  @unread.filter(message => showing(message, mode) != :waiting)
}

pub fn Messages.add(edit self, message: Message) {
  claim @has(message) or (message is :refused(_) and self == old self and @has(:new_best))
  claim @has(:damaged_save) == (message is :damaged_save or (old self).has(:damaged_save))

  if @unread.any(older => survivor(older, message) == :older) { return }
  @unread.retain(older => survivor(older, message) == :both)
  if message is :damaged_save { @unread.push(message) } else { @unread.insert(0, message) }
}

// The player has pressed a key in this mode, so they're done with whatever they could read there.
pub fn Messages.mark_read(edit self, mode: Mode) {
  claim mode is :aiming
    or every message in old @unread { message is :damaged_save or @has(message) }

  @unread.retain(message => showing(message, mode) != :readable)
}

// The player has changed their bed, or gone to another puzzle.
pub fn Messages.leave_bed(edit self) { @unread.retain(message => message is :damaged_save) }
