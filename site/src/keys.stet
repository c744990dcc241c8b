// The keyboard's shortcuts. The page hears them, the board obeys them, and the help lists them.
import widgets/shortcuts { Command }

pub type Order = undo | redo | hint

pub const commands: List<Command<Order>> = [
  Command { id: Order.undo, label: "Undo", keys: "mod+z" },
  Command { id: Order.redo, label: "Redo", keys: "mod+shift+z" },
  Command { id: Order.hint, label: "Hint", keys: "h" },
]

var listener = shortcuts.Listener()

// Only the page's outermost element hears every key, and the game is inside the board. So an order
// waits here until the board takes it.
var waiting = Deque<Order>()
pub live has_order = not @waiting.is_empty()

pub fn hear(event: KeyEvent) {
  @waiting.push_back(@listener.press(event, commands) else return)
}

pub fn take_order() -> Order? { @waiting.pop_front() }
