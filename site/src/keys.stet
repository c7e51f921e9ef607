// The keyboard shortcuts.
import widgets/shortcuts { Command, Listener }
import ./map/pointer
import ./state/document
import ./state/editor
import ./state/playback

pub type Shortcut = plant | turn_left | turn_right | level | remove | back_out | play | undo | redo

pub const commands: List<Command<Shortcut>> = [
  Command { id: :plant, label: "Plant a tree in the middle", keys: "n" },
  Command { id: :turn_left, label: "Turn the crescent anticlockwise", keys: "q" },
  Command { id: :turn_right, label: "Turn it clockwise", keys: "e" },
  Command { id: :level, label: "Level its tips", keys: "l" },
  Command { id: :remove, label: "Remove the tree", keys: "delete" },
  Command { id: :back_out, label: "Cancel a drag, or stop planting", keys: "escape" },
  Command { id: :play, label: "Play or pause the storm", keys: "p" },
  Command { id: :undo, label: "Undo", keys: "mod+z" },
  Command { id: :redo, label: "Redo", keys: "mod+shift+z" },
]

// This is the key that a Mac calls Delete.
const mac_delete = Command { id: Shortcut.remove, label: "Remove the tree", keys: "backspace" }

const degrees_a_press = 2

var listener = Listener()

pub fn press(event: KeyEvent) {
  shortcut = @listener.press(event, commands + [mac_delete]) else return

  // In the middle of a drag, any shortcut just cancels that.
  if pointer.cancel() { return }
  document.drop_preview()
  match shortcut {
    :plant => editor.plant_in_the_middle()
    :turn_left => editor.turn_chosen(-degrees_a_press)
    :turn_right => editor.turn_chosen(degrees_a_press)
    :level => editor.level_chosen()
    :remove => editor.remove_chosen()
    :back_out => editor.set_placing(false)
    :play => playback.toggle()
    :undo => document.step_back()
    :redo => document.step_forward()
  }
}
