// What the page says about goals.
import ./rules/puzzle { Goal }
import ./rules/stars { Star }

// A goal is said as one star, these words, and another star.
pub fn goal_parts(goal: Goal, stars: [Star]) -> (Star, Text, Star) {
  (greeter, hearer) = (stars[goal.pair.greeter], stars[goal.pair.hearer])
  match goal.wish {
    :heard => (greeter, "is heard by", hearer)
    :answered => (greeter, "gets an answer from", hearer)
    :unheard => (greeter, "is never heard by", hearer)
  }
}
