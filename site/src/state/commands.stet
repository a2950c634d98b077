// What the keyboard can do from anywhere on the desk.
import widgets/shortcuts { Command }
import ./document
import ./dragging
import ./playhead
import ./screens
import ./selection

const nudge_cm = 10

pub type Action =
  | play
  | next_word
  | previous_word
  | next_line
  | previous_line
  | nudge(across: Int, down: Int)
  | remove
  | let_go
  | undo
  | redo

pub const all: List<Command<Action>> = [
  Command { id: Action.play, label: "Play or pause", keys: "space" },
  Command { id: Action.next_word, label: "Next word", keys: "right" },
  Command { id: Action.previous_word, label: "Previous word", keys: "left" },
  Command { id: Action.next_line, label: "Next line", keys: "down" },
  Command { id: Action.previous_line, label: "Previous line", keys: "up" },
  Command { id: Action.nudge(-1, 0), label: "Nudge what’s picked left", keys: "shift+left" },
  Command { id: Action.nudge(1, 0), label: "Nudge it right", keys: "shift+right" },
  Command { id: Action.nudge(0, -1), label: "Nudge it up", keys: "shift+up" },
  Command { id: Action.nudge(0, 1), label: "Nudge it down", keys: "shift+down" },
  Command { id: Action.remove, label: "Remove it", keys: "delete" },
  Command { id: Action.remove, label: "Remove it, on a Mac", keys: "backspace" },
  Command { id: Action.let_go, label: "Let go of it, or cancel a drag", keys: "escape" },
  Command { id: Action.undo, label: "Undo", keys: "mod+z" },
  Command { id: Action.redo, label: "Redo", keys: "mod+shift+z" },
]

// The other screens leave Space and the arrows for scrolling.
pub live available =
  all.filter(command => screens.showing == :blocking or command.id is :undo | :redo)

pub fn run(chosen: Action) {
  dragging.cancel()
  match chosen {
    :play => playhead.play_or_pause()
    :next_word => playhead.step_word(1)
    :previous_word => playhead.step_word(-1)
    :next_line => playhead.next_line()
    :previous_line => playhead.previous_line()
    :nudge(across, down) => dragging.nudge(across * nudge_cm, down * nudge_cm)
    :remove => selection.remove_picked()
    :let_go => selection.clear()
    :undo => document.take_back()
    :redo => document.redo()
  }
}
