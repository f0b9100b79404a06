// Which sky is open, and its address.
import ./rules/chapters { Chapter, chapters }

pub type Place = chapter(number: Int)

// It's none if the address doesn't name a sky that there is.
pub fn Place.from_address(chapter: Str) -> Place? {
  number = try chapter.to_int()
  if 1 <= number <= chapters.size { :chapter(number) } else { none }
}

pub fn Place.id(self) -> Text {
  match self {
    :chapter(number) => "chapter-{number}"
  }
}

pub fn Place.heading(self) -> Text {
  match self {
    :chapter(number) => "Chapter {number} of {chapters.size}"
  }
}

pub fn Place.contents(self) -> Chapter {
  match self {
    :chapter(number) => chapters[number - 1]
  }
}

pub fn Place.next_chapter(self) -> Int? {
  if self is :chapter(number) and number < chapters.size { number + 1 } else { none }
}
