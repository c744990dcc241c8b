// The keyboard's shortcuts. The board listens for them, and the help lists them.
import widgets/shortcuts { Command }

pub type Order = undo | redo | hint

pub const commands: List<Command<Order>> = [
  Command { id: Order.undo, label: "Undo", keys: "mod+z" },
  Command { id: Order.redo, label: "Redo", keys: "mod+shift+z" },
  Command { id: Order.hint, label: "Hint", keys: "h" },
]
