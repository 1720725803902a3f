// What the toolbar and the keyboard can both do.
import widgets/shortcuts { Command }
import ./desk
import ./store
import ./timeline/moving

pub type Action = undo | redo | play | put_back

// If this was a const, app.stet's claims would need a proof that each of its keys parses.
pub live all: List<Command<Action>> = [
  Command { id: Action.undo, label: "Undo", keys: "mod+z" },
  Command { id: Action.redo, label: "Redo", keys: "mod+shift+z" },
  Command { id: Action.play, label: "Play or pause the two weeks", keys: "p" },
  Command { id: Action.put_back, label: "Put back the job that you're dragging", keys: "escape" },
]

pub fn run(chosen: Action) {
  if desk.held is not none and chosen != :put_back { return }
  match chosen {
    :undo => store.undo_change()
    :redo => store.redo_change()
    :play => desk.toggle_playing()
    :put_back => moving.put_back()
  }
}
