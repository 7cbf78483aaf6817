// The shortcuts that work anywhere on the page.
import widgets/shortcuts { Command }

pub type Action = pick_age(Int) | erase | pencil | fill | hint | undo | redo | help

// Any other key acts once, however long it's held.
pub fn Action.repeats_while_held(self) -> Bool { self is :undo | :redo }

pub const general: List<Command<Action>> = [
  Command { id: Action.erase, label: "Eraser", keys: "e" },
  Command { id: Action.pencil, label: "Cross out", keys: "x" },
  Command { id: Action.fill, label: "Fill", keys: "f" },
  Command { id: Action.hint, label: "Hint", keys: "h" },
  Command { id: Action.undo, label: "Undo", keys: "mod+z" },
  Command { id: Action.redo, label: "Redo", keys: "mod+shift+z" },
  Command { id: Action.help, label: "How to play", keys: "?" },
]

pub fn for_ages(ages: Size) -> List<Command<Action>> {
  List.filled_by(ages, at => Command {
    id: Action.pick_age(at + 1),
    label: "Age {at + 1}",
    keys: "{at + 1}",
  })
}
