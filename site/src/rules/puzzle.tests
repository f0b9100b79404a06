import ./network { links_of }
import ./stars { star_at }

test "a puzzle is made only if its solution meets every goal" {
  // Star 0 is gone before the answer could be back, and star 2 is left out.
  sky = [star_at(0, 0, dusk: 500), star_at(300, 0), star_at(0, 400)]
  wish = each(Wish.heard, Wish.answered, Wish.unheard)
  goals = [
    Goal { wish: :unheard, pair: Pair { greeter: 0, hearer: 2 } },
    Goal { wish, pair: Pair { greeter: 0, hearer: 1 } },
  ]
  expect (Puzzle.of(sky, goals, links_of([(0, 1)])) is not none) == (wish == :heard)
}
