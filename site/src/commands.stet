// The keys that work anywhere on the page.
import widgets/shortcuts { Command }
import ./desk

pub type Order = undo | redo

pub const commands: List<Command<Order>> = [
  Command { id: Order.undo, label: "Undo", keys: "mod+z" },
  Command { id: Order.redo, label: "Redo", keys: "mod+shift+z" },
]

pub fn obey(order: Order) {
  match order {
    :undo => desk.go_back()
    :redo => desk.go_forward()
  }
}
