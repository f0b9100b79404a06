// Which sky is open.
import ./rules/chapters { Chapter, chapters }
import ./rules/uncharted { uncharted }

pub type Place = chapter(number: Int) | uncharted(number: Int)

// It's none if the address doesn't name a sky that there is.
pub fn Place.from_address(chapter: Str, sky: Str) -> Place? {
  if sky.to_int() is some(number) and number >= 0 { return :uncharted(number) }
  number = try chapter.to_int()
  if 1 <= number <= chapters.size { :chapter(number) } else { none }
}

pub fn Place.id(self) -> Text {
  match self {
    :chapter(number) => "chapter-{number}"
    :uncharted(number) => "sky-{number}"
  }
}

pub fn Place.heading(self) -> Text {
  match self {
    :chapter(number) => "Chapter {number} of {chapters.size}"
    :uncharted(number) => "Sky {number}"
  }
}

pub fn Place.contents(self) -> Chapter {
  match self {
    :chapter(number) => chapters[number - 1]
    :uncharted(number) => Chapter {
      title: "An Uncharted Sky",
      story: "There's a way through this sky, though nobody has written it down. To challenge a "
        + "friend, send them this page's address.",
      puzzle: uncharted(number),
    }
  }
}

pub fn Place.next_chapter(self) -> Int? {
  if self is :chapter(number) and number < chapters.size { number + 1 } else { none }
}
