// The keyboard shortcuts.
import page
import widgets/menus
import widgets/shortcuts { Command, Keys }
import ./choices
import ./pointer
import ./rules/gesture { Tool }
import ./sleeper
import ./studio

pub type Action = poke | choose(Tool) | delete | deselect | undo | redo

pub table key_for(tool: Tool) -> Keys {
  :move   => "v"
  :bend   => "b"
  :redraw => "r"
  :shape  => "s"
  :oval   => "o"
  :line   => "l"
}

pub const commands: List<Command<Action>> = [
  Command { id: Action.poke, label: "Poke the bear", keys: "p" },
]
  + Tool.all.map(tool => Command {
    id: Action.choose(tool),
    label: tool.label,
    keys: key_for(tool),
  })
  + [
    Command { id: Action.delete, label: "Delete the part", keys: "backspace" },
    Command { id: Action.deselect, label: "Cancel or deselect", keys: "escape" },
    Command { id: Action.undo, label: "Undo", keys: "mod+z" },
    Command { id: Action.redo, label: "Redo", keys: "mod+shift+z" },
  ]

// These work too, but would only clutter the help.
const synonyms: List<Command<Action>> = [
  Command { id: Action.delete, label: "Delete the part", keys: "delete" },
  Command { id: Action.redo, label: "Redo", keys: "mod+y" },
]

var listener = shortcuts.Listener()

pub fn is_menu_open() -> Bool { page.exists("[role=menu]") }

pub fn hear(key: KeyEvent) {
  // The listener takes the key even behind a menu, or the browser's own Undo would rename a part.
  action = @listener.press(key, commands + synonyms) else return
  if not is_menu_open() { run(action) } else if action == :deselect { menus.close_menu() }
}

fn run(action: Action) {
  match action {
    :poke => if not studio.solids.is_empty() { sleeper.poke(sleeper.way) }
    :choose(tool) => choices.choose_tool(tool)
    :delete => studio.delete_selected()
    :deselect => if pointer.gesture is none { choices.select(none) } else { pointer.cancel() }
    :undo => studio.undo_step()
    :redo => studio.redo_step()
  }
}
