// The ten chapters. They're worked out when the page is built, which fails if one can't be solved.
import ./cast { Name }
import ./conversation { Pair }
import ./network { Link }
import ./puzzle { Goal, Puzzle, Wish }
import ./stars { Star, position }

pub data Chapter { title: Text, story: Text, puzzle: Puzzle }

// Each goal is a greeter, what should become of its greeting, and where.
fn puzzle_of(stars: [Star], goals: [(Name, Wish, Name)], solution: [(Name, Name)]) -> Puzzle {
  wanted = goals.map(((greeter, wish, hearer)) => {
    Goal { wish, pair: Pair { greeter: position(stars, greeter), hearer: position(stars, hearer) } }
  })

  links = solution.map(((one, other)) => Link.between(position(stars, one), position(stars, other)))
  Puzzle.of(stars, wanted, links) else panic("a chapter's solution doesn't meet its goals")
}

pub const chapters: List<Chapter> = [
  Chapter {
    title: "First Light",
    story: "Ember and Vesper are a hundred light-years apart, and each wonders whether it is "
      + "alone. Link them, find a link for Quill, and let the ages play.",
    puzzle: puzzle_of(
      [
        Star { name: :ember, x: 0, y: 62, dawn: 0, dusk: 300 },
        Star { name: :vesper, x: 96, y: 90, dawn: 0, dusk: 400 },
        Star { name: :quill, x: 170, y: 0, dawn: 100, dusk: 500 },
      ],
      [(:ember, :answered, :vesper), (:ember, :heard, :quill)],
      [(:ember, :vesper), (:vesper, :quill)],
    ),
  },
  Chapter {
    title: "Pass It On",
    story: "There are four goals and only three links. Luckily, a star that hears a message "
      + "passes it along its other links.",
    puzzle: puzzle_of(
      [
        Star { name: :halcyon, x: 730, y: 20, dawn: 0, dusk: 2500 },
        Star { name: :quill, x: 300, y: 0, dawn: 200, dusk: 1600 },
        Star { name: :tern, x: 0, y: 340, dawn: 1000, dusk: 2700 },
        Star { name: :marrow, x: 850, y: 370, dawn: 1100, dusk: 1600 },
      ],
      [
        (:halcyon, :heard, :quill), (:marrow, :heard, :halcyon), (:marrow, :heard, :tern),
        (:tern, :answered, :halcyon),
      ],
      [(:halcyon, :quill), (:halcyon, :marrow), (:halcyon, :tern)],
    ),
  },
  Chapter {
    title: "The Long Way Round",
    story: "Sent straight, Lantern's greeting would reach Nacre before anyone is there, and be "
      + "lost. Take your time.",
    puzzle: puzzle_of(
      [
        Star { name: :lantern, x: 810, y: 140, dawn: 0, dusk: 2200 },
        Star { name: :halcyon, x: 0, y: 0, dawn: 300, dusk: 1900 },
        Star { name: :tern, x: 230, y: 130, dawn: 300, dusk: 2700 },
        Star { name: :nacre, x: 60, y: 340, dawn: 900, dusk: 1500 },
      ],
      [(:lantern, :heard, :nacre)],
      [(:lantern, :halcyon), (:nacre, :halcyon)],
    ),
  },
  Chapter {
    title: "Another Way Home",
    story: "The neighbors here don't last. Whoever carries the greeting will be gone before the "
      + "answer comes back.",
    puzzle: puzzle_of(
      [
        Star { name: :vesper, x: 790, y: 230, dawn: 0, dusk: 1700 },
        Star { name: :quill, x: 0, y: 290, dawn: 200, dusk: 800 },
        Star { name: :ember, x: 480, y: 360, dawn: 300, dusk: 500 },
        Star { name: :tern, x: 660, y: 40, dawn: 300, dusk: 500 },
        Star { name: :marrow, x: 140, y: 0, dawn: 800, dusk: 1000 },
      ],
      [(:vesper, :answered, :marrow)],
      [(:marrow, :ember), (:vesper, :ember), (:vesper, :marrow)],
    ),
  },
  Chapter {
    title: "Only Once",
    story: "A star passes a greeting on the first time that it hears it, and never again. A "
      + "shortcut for one message can spoil another's detour.",
    puzzle: puzzle_of(
      [
        Star { name: :tern, x: 790, y: 320, dawn: 0, dusk: 1700 },
        Star { name: :ember, x: 490, y: 360, dawn: 100, dusk: 800 },
        Star { name: :nacre, x: 210, y: 260, dawn: 400, dusk: 700 },
        Star { name: :lantern, x: 320, y: 0, dawn: 400, dusk: 900 },
        Star { name: :halcyon, x: 0, y: 10, dawn: 1200, dusk: 1700 },
      ],
      [(:tern, :heard, :halcyon), (:nacre, :heard, :tern)],
      [(:lantern, :halcyon), (:nacre, :ember), (:tern, :ember), (:lantern, :nacre)],
    ),
  },
  Chapter {
    title: "Do Not Disturb",
    story: "The Collectors of Sable make a fine relay. But they take an interest in the young, "
      + "and Nacre would rather not be collected.",
    puzzle: puzzle_of(
      [
        Star { name: :lantern, x: 380, y: 120, dawn: 0, dusk: 600 },
        Star { name: :marrow, x: 830, y: 80, dawn: 0, dusk: 1100 },
        Star { name: :sable, x: 0, y: 0, dawn: 600, dusk: 2100 },
        Star { name: :quill, x: 130, y: 330, dawn: 900, dusk: 2200 },
        Star { name: :nacre, x: 730, y: 390, dawn: 1200, dusk: 3800 },
      ],
      [(:marrow, :heard, :nacre), (:lantern, :heard, :quill), (:nacre, :unheard, :sable)],
      [(:marrow, :sable), (:quill, :sable), (:marrow, :lantern), (:nacre, :quill)],
    ),
  },
  Chapter {
    title: "Letter to a Grandchild",
    story: "Halcyon is less than three centuries from Ember, and nineteen centuries younger. It "
      + "will take everyone to be that late.",
    puzzle: puzzle_of(
      [
        Star { name: :ember, x: 370, y: 100, dawn: 0, dusk: 2000 },
        Star { name: :vesper, x: 620, y: 0, dawn: 0, dusk: 2100 },
        Star { name: :tern, x: 550, y: 290, dawn: 500, dusk: 700 },
        Star { name: :lantern, x: 830, y: 340, dawn: 700, dusk: 1500 },
        Star { name: :marrow, x: 0, y: 10, dawn: 1200, dusk: 3100 },
        Star { name: :halcyon, x: 290, y: 350, dawn: 1900, dusk: 2300 },
      ],
      [(:ember, :heard, :halcyon), (:tern, :heard, :marrow), (:ember, :answered, :vesper)],
      [
        (:tern, :vesper), (:ember, :vesper), (:marrow, :lantern), (:marrow, :halcyon),
        (:tern, :lantern),
      ],
    ),
  },
  Chapter {
    title: "The Reading Room",
    story: "Sable is back, and reads everything that passes through. Only Tern minds.",
    puzzle: puzzle_of(
      [
        Star { name: :quill, x: 480, y: 0, dawn: 0, dusk: 1500 },
        Star { name: :vesper, x: 570, y: 350, dawn: 0, dusk: 2100 },
        Star { name: :sable, x: 780, y: 110, dawn: 200, dusk: 2300 },
        Star { name: :marrow, x: 220, y: 340, dawn: 800, dusk: 1200 },
        Star { name: :tern, x: 0, y: 20, dawn: 1100, dusk: 2700 },
        Star { name: :lantern, x: 290, y: 130, dawn: 1400, dusk: 1800 },
      ],
      [(:quill, :heard, :lantern), (:vesper, :answered, :marrow), (:tern, :unheard, :sable)],
      [(:vesper, :sable), (:tern, :marrow), (:quill, :sable), (:lantern, :tern), (:sable, :marrow)],
    ),
  },
  Chapter {
    title: "Mayflies",
    story: "Lantern has four centuries, and will never know whether anyone heard. Make sure that"
      + " they did.",
    puzzle: puzzle_of(
      [
        Star { name: :lantern, x: 450, y: 200, dawn: 0, dusk: 400 },
        Star { name: :halcyon, x: 200, y: 30, dawn: 100, dusk: 2300 },
        Star { name: :marrow, x: 30, y: 340, dawn: 300, dusk: 700 },
        Star { name: :tern, x: 580, y: 390, dawn: 800, dusk: 1000 },
        Star { name: :ember, x: 850, y: 160, dawn: 1200, dusk: 1600 },
        Star { name: :nacre, x: 640, y: 0, dawn: 1600, dusk: 2000 },
        Star { name: :vesper, x: 0, y: 120, dawn: 2000, dusk: 2600 },
      ],
      [(:lantern, :heard, :tern), (:lantern, :heard, :nacre), (:halcyon, :answered, :ember)],
      [
        (:marrow, :ember), (:marrow, :halcyon), (:lantern, :halcyon), (:halcyon, :tern),
        (:halcyon, :ember), (:nacre, :ember),
      ],
    ),
  },
  Chapter {
    title: "The Last to Wake",
    story: "When Nacre first looks up, nearly everyone else has come and gone. Let it find a sky"
      + " that's full of voices.",
    puzzle: puzzle_of(
      [
        Star { name: :ember, x: 520, y: 230, dawn: 0, dusk: 1800 },
        Star { name: :halcyon, x: 770, y: 10, dawn: 300, dusk: 1300 },
        Star { name: :vesper, x: 520, y: 40, dawn: 400, dusk: 800 },
        Star { name: :marrow, x: 140, y: 0, dawn: 500, dusk: 1000 },
        Star { name: :tern, x: 830, y: 350, dawn: 1600, dusk: 1900 },
        Star { name: :lantern, x: 120, y: 350, dawn: 2300, dusk: 2600 },
        Star { name: :quill, x: 270, y: 190, dawn: 2300, dusk: 2800 },
        Star { name: :nacre, x: 0, y: 210, dawn: 2800, dusk: 3200 },
      ],
      [
        (:ember, :answered, :halcyon), (:ember, :answered, :vesper), (:halcyon, :heard, :lantern),
        (:halcyon, :heard, :nacre), (:tern, :heard, :nacre),
      ],
      [
        (:ember, :halcyon), (:vesper, :marrow), (:quill, :lantern), (:quill, :nacre),
        (:marrow, :tern), (:lantern, :tern), (:vesper, :halcyon),
      ],
    ),
  },
]
