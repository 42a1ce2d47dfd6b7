// The keyboard's shortcuts.
import widgets/shortcuts { Command }
import ./board
import ./cat
import ./desk
import ./pen
import ./tools { Tool }

pub type Order = pick_up(Tool) | undo | redo | hint | call_cat

pub const commands: List<Command<Order>> = [
  Command { id: Order.pick_up(:vine), label: "Vine", keys: "v" },
  Command { id: Order.pick_up(:tower), label: "Tower", keys: "t" },
  Command { id: Order.pick_up(:pond), label: "Pond", keys: "p" },
  Command { id: Order.pick_up(:road), label: "Snail road", keys: "s" },
  Command { id: Order.pick_up(:island), label: "Island", keys: "i" },
  Command { id: Order.pick_up(:knife), label: "Knife", keys: "k" },
  Command { id: Order.pick_up(:crown), label: "Crown", keys: "r" },
  Command { id: Order.pick_up(:saucer), label: "Saucer", keys: "m" },
  Command { id: Order.hint, label: "Hint", keys: "h" },
  Command { id: Order.call_cat, label: "Call the cat", keys: "c" },
  Command { id: Order.undo, label: "Undo", keys: "mod+z" },
  Command { id: Order.redo, label: "Redo", keys: "mod+shift+z" },
]

var listener = shortcuts.Listener()

pub fn press(event: KeyEvent) {
  order = @listener.press(event, commands) else return
  match order {
    :pick_up(tool) => pen.pick_up(tool)
    :undo => desk.undo()
    :redo => desk.redo()
    :hint => board.show_hint()
    :call_cat => cat.visit()
  }
}
