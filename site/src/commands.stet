// What the toolbar and the keyboard can both do.
import widgets/shortcuts { Command }
import ./desk
import ./store

pub type Action = undo | redo | play

pub const all: List<Command<Action>> = [
  Command { id: Action.undo, label: "Undo", keys: "mod+z" },
  Command { id: Action.redo, label: "Redo", keys: "mod+shift+z" },
  Command { id: Action.play, label: "Play or pause the two weeks", keys: "p" },
]

pub fn run(chosen: Action) {
  match chosen {
    :undo => store.undo_change()
    :redo => store.redo_change()
    :play => desk.toggle_playing()
  }
}
