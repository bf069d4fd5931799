// What each key does. The view handles q itself, since that works even while the game waits.
import extra/tui { Event }
import ./app { Action, App }
import ./levels { Level }
import ./pulse { Pulse }
import ./puzzle_list { page_size }

pub fn action_for(event: Event, app: App) -> Action {
  :key(key, :plain) = event else return :nothing
  match app.mode {
    :aiming | :settling(_) => in_play(key, app.aim)
    :replaying(_, _) => in_replay(key)
    :reading_rules => if key is :escape | :enter | :char('?') { :resume } else { :nothing }
    :in_list(selected) => in_list(key, selected)
  }
}

fn in_play(key: tui.Key, aim: Pulse) -> Action {
  match key {
    :left => :aim_at(aim.vent - 1, aim.strength)
    :right => :aim_at(aim.vent + 1, aim.strength)
    :up => :aim_at(aim.vent, aim.strength + 1)
    :down => :aim_at(aim.vent, aim.strength - 1)
    :char(typed) if typed.to_digit(10) is some(number) => :aim_at(Int(number) - 1, aim.strength)
    :char(' ') | :enter => :fire
    :char('u') => :undo
    :char('x') => :restart
    :char('n') => :change_puzzle(1)
    :char('p') => :change_puzzle(-1)
    :char('l') => :open_list
    :char('r') => :open_replay(:played)
    :char('b') => :open_replay(:best)
    :char('h') => :give_hint
    :char('s') => :open_replay(:hidden)
    :char('?') => :open_rules
    else => :nothing
  }
}

fn in_replay(key: tui.Key) -> Action {
  match key {
    :left => :control_replay(:step_back)
    :right => :control_replay(:step_forward)
    :up => :control_replay(:skip(-1))
    :down => :control_replay(:skip(1))
    :char('r') => :control_replay(:skip(0))
    :char(' ') => :control_replay(:play_or_pause)
    :escape | :enter => :resume
    else => :nothing
  }
}

fn in_list(key: tui.Key, selected: Level) -> Action {
  match key {
    :up => :move_selection(-1)
    :down => :move_selection(1)
    :left => :move_selection(-page_size)
    :right => :move_selection(page_size)
    :enter => :open_puzzle(selected)
    :escape => :resume
    else => :nothing
  }
}
