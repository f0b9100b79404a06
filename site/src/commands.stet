// The keyboard's shortcuts.
import widgets/shortcuts { Command }

pub type Order = play | skip | undo | redo | let_go | hint | help

pub const commands: List<Command<Order>> = [
  Command { id: :play, label: "Play or pause the ages", keys: "p" },
  Command { id: :skip, label: "Skip to the end", keys: "e" },
  Command { id: :undo, label: "Undo", keys: "mod+z" },
  Command { id: :redo, label: "Redo", keys: "mod+shift+z" },
  Command { id: :let_go, label: "Let go of a star", keys: "escape" },
  Command { id: :hint, label: "Hint", keys: "h" },
  Command { id: :help, label: "How to play", keys: "?" },
]
