// The keyboard's shortcuts.
import widgets/shortcuts { Command }
import ./views/draft_field
import ./workspace

pub type Action = shorter | longer | other_version | enlarge | guide

pub const all: List<Command<Action>> = [
  Command { id: Action.shorter, label: "A shorter statement", keys: "k" },
  Command { id: Action.longer, label: "A longer statement", keys: "j" },
  Command { id: Action.other_version, label: "Flip between draft and approved", keys: "v" },
  Command { id: Action.enlarge, label: "Larger or smaller pages", keys: "z" },
  Command { id: Action.guide, label: "This guide", keys: "?" },
]

pub var is_guide_open = false

pub fn close_guide() { @is_guide_open = false }

pub fn perform(chosen: Action) {
  match chosen {
    :shorter => workspace.show_length(workspace.sample.rows - 1)
    :longer => workspace.show_length(workspace.sample.rows + 1)
    :other_version =>
      workspace.show_version(if workspace.version == :draft { :approved } else { :draft })
    :enlarge => workspace.toggle_enlarged()
    :guide => @is_guide_open = true
  }
}

// As in a browser, the keys for Undo and Redo work even when the editor doesn't have the focus.
pub fn hear_undo_key(key: KeyEvent) {
  keys = shortcuts.keys_of(key) else return
  if keys is not ("mod+z" | "mod+shift+z" | "mod+y") { return }
  key.prevent_default()
  draft_field.take_step(is_undo: keys == "mod+z")
}
