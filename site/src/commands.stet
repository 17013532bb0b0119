// The keys that work anywhere on the page.
import widgets/shortcuts { Command }
import ./desk
import ./history

pub type Order = undo | redo | next_line | previous_line

pub const commands: List<Command<Order>> = [
  Command { id: Order.undo, label: "Undo", keys: "mod+z" },
  Command { id: Order.redo, label: "Redo", keys: "mod+shift+z" },
  Command { id: Order.next_line, label: "Work on the next line", keys: "j" },
  Command { id: Order.previous_line, label: "Work on the previous line", keys: "k" },
]

pub fn obey(order: Order) {
  match order {
    :undo => history.go_back()
    :redo => history.go_forward()
    :next_line => desk.step_line(1)
    :previous_line => desk.step_line(-1)
  }
}
