// Which sky is open.
import ./rules/chapters { Chapter, chapters }
import ./rules/uncharted { uncharted }

pub type Place = chapter(number: Int) | uncharted(number: Int)

// It's none if the address doesn't name a sky that there is. If `sky` is given, it alone decides.
pub fn Place.from_address(chapter: Str, sky: Str) -> Place? {
  if sky.to_int() is some(number) and number >= 0 { return :uncharted(number) }
  if not sky.is_empty() { return none }
  number = try chapter.to_int()
  if 1 <= number <= chapters.size { :chapter(number) } else { none }
}

// Each sky and each chapter is opened by an address with its own number.
pub proof fn addresses_open_their_own_skies(number: Int, chapter: Str) {
  claim if number >= 0 {
    Place.from_address(chapter, "{number}") == Place.uncharted(number)
  }

  claim if 1 <= number <= chapters.size {
    Place.from_address("{number}", "") == Place.chapter(number)
  }
}

// Whatever an address says, it gives the place that it names or none, and never another.
pub proof fn addresses_open_no_other_sky(chapter: Str, sky: Str, place: Place) {
  claim (Place.from_address(chapter, sky) == place) == match place {
    :uncharted(number) => sky.to_int() == number and number >= 0
    :chapter(number) =>
      sky.is_empty() and chapter.to_int() == number and 1 <= number <= chapters.size
  }
}

// Links are saved under this, so it can't change without losing them.
pub fn Place.id(self) -> Text {
  match self {
    :chapter(number) => "chapter-{number}"
    :uncharted(number) => "sky-{number}"
  }
}

// No two skies share their saved links.
pub proof fn each_place_has_its_own_id(one: Place, other: Place) {
  claim (one.id() == other.id()) == (one == other)
}

pub fn Place.heading(self) -> Text {
  match self {
    :chapter(number) => "Chapter {number} of {chapters.size}"
    :uncharted(number) => "Sky {number}"
  }
}

pub fn Place.contents(self) -> Chapter {
  match self {
    :chapter(number) => chapters[number - 1]
    :uncharted(number) => Chapter {
      title: "An Uncharted Sky",
      story: "There's a way through this sky, though nobody has written it down. To challenge a "
        + "friend, send them this page's address.",
      puzzle: uncharted(number),
    }
  }
}

pub fn Place.next_chapter(self) -> Int? {
  if self is :chapter(number) and number < chapters.size { number + 1 } else { none }
}
