// The keyboard's shortcuts.
import widgets/shortcuts { Command }
import ./game { game }

pub type Order = play | skip | undo | redo | let_go

pub const commands: List<Command<Order>> = [
  Command { id: :play, label: "Play or pause the ages", keys: "p" },
  Command { id: :skip, label: "Skip to the end", keys: "e" },
  Command { id: :undo, label: "Undo", keys: "mod+z" },
  Command { id: :redo, label: "Redo", keys: "mod+shift+z" },
  Command { id: :let_go, label: "Let go of a star", keys: "escape" },
]

pub fn obey(order: Order, game: game) {
  match order {
    :play => game.play_or_pause()
    :skip => game.skip_to_end()
    :undo => game.undo_edit()
    :redo => game.redo_edit()
    :let_go => game.let_go()
  }
}
