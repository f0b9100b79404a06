// The keyboard's shortcuts.
import widgets/shortcuts { Command }
import ./game { game }

pub type Order = undo | redo | let_go

pub const commands: List<Command<Order>> = [
  Command { id: :undo, label: "Undo", keys: "mod+z" },
  Command { id: :redo, label: "Redo", keys: "mod+shift+z" },
  Command { id: :let_go, label: "Let go of a star", keys: "escape" },
]

pub fn obey(order: Order, game: game) {
  match order {
    :undo => game.undo_edit()
    :redo => game.redo_edit()
    :let_go => game.let_go()
  }
}
