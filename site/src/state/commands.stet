// What the keyboard can do from anywhere on the desk.
import widgets/shortcuts { Command }
import ./document
import ./playhead

pub type Action = play | next_word | previous_word | next_line | previous_line | undo | redo

pub const all: List<Command<Action>> = [
  Command { id: Action.play, label: "Play or pause", keys: "space" },
  Command { id: Action.next_word, label: "Next word", keys: "right" },
  Command { id: Action.previous_word, label: "Previous word", keys: "left" },
  Command { id: Action.next_line, label: "Next line", keys: "down" },
  Command { id: Action.previous_line, label: "Previous line", keys: "up" },
  Command { id: Action.undo, label: "Undo", keys: "mod+z" },
  Command { id: Action.redo, label: "Redo", keys: "mod+shift+z" },
]

pub fn run(chosen: Action) {
  match chosen {
    :play => playhead.play_or_pause()
    :next_word => playhead.step_word(1)
    :previous_word => playhead.step_word(-1)
    :next_line => playhead.next_line()
    :previous_line => playhead.previous_line()
    :undo => document.take_back()
    :redo => document.redo()
  }
}
