// The stars that a sky can have, and the people who live by each. They're all made up.

pub table Name | title: Str | color: Literal | people: Str           | hello: Str                                 | answer: Str {
  ember        | "Ember"    | "#ffb86b"      | "the Kilnfolk"        | "Is anyone else awake?"                    | "We kept the fire in for you."
  vesper       | "Vesper"   | "#b9a4ff"      | "the Evening Choir"   | "We have a song with a part missing."      | "Yes. We have been up for hours."
  quill        | "Quill"    | "#7fe0c3"      | "the Archivists"      | "To whom it may concern: hello."           | "Received, filed, and read aloud twice."
  halcyon      | "Halcyon"  | "#7cc4ff"      | "the Tidekeepers"     | "The water is lovely. Do you have water?"  | "You came in with the morning tide."
  marrow       | "Marrow"   | "#ff8f9f"      | "the Deep Diggers"    | "We dug up, for once, and found the sky."  | "We felt that in our bones."
  lantern      | "Lantern"  | "#f5e27a"      | "the Moth Parliament" | "We saw your light and could not help it." | "The motion to say hello is carried."
  tern         | "Tern"     | "#b5e37f"      | "the Long Fliers"     | "Is there somewhere to land out there?"    | "We turned the whole flock to listen."
  nacre        | "Nacre"    | "#f3a9ec"      | "the Slow Pearls"     | "We have been meaning to write."           | "We will think about this forever."
  sable        | "Sable"    | "#c3ccdd"      | "the Collectors"      | "Please state your exact location."        | "Stay where you are."
}
