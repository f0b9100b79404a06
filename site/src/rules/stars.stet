// A star, the years in which it listens, and how long light takes to reach it.
import ./cast { Name }

pub type Year = Int where 0 <= it <= 100_000
pub type LightYears = Int where 0 <= it <= 10_000

// Someone listens here in every year from `dawn` to `dusk`, including both.
pub data Star { name: Name, x: LightYears, y: LightYears, dawn: Year, dusk: Year } where dawn < dusk

pub fn Star.is_listening(self, year: Int) -> Bool {
  // The span has no gaps, and nobody is there before it or after it.
  claim result == any listened in @dawn..=@dusk { listened == year }

  @dawn <= year <= @dusk
}

// How far a year in which nobody is listening is from the span.
pub fn Star.years_out(self, year: Int) -> Int { max(@dawn - year, year - @dusk) }

pub fn position(stars: [Star], name: Name) -> Size {
  stars.find_where(star => star.name == name) else panic("this sky has no such star")
}

fn squared_distance(a: Star, b: Star) -> Int {
  (a.x - b.x) * (a.x - b.x) + (a.y - b.y) * (a.y - b.y)
}

// Light gets from one star to the other within this many years. This is apart from
// `squared_distance` on purpose, so that one slip can't change both.
spec fn light_arrives_within(a: Star, b: Star, years: Int) -> Bool {
  (across, down) = (b.x - a.x, b.y - a.y)
  across * across + down * down <= years * years
}

// A link's length is rounded up, so that nothing outruns light, and it's never less than one.
pub spec fn is_delay_between(a: Star, b: Star, years: Int) -> Bool {
  years >= 1
    and light_arrives_within(a, b, years)
    and (years == 1 or not light_arrives_within(a, b, years - 1))
}

// The years that a link between two stars takes.
pub fn delay(a: Star, b: Star) -> Int {
  claim 1 <= result <= 20_000
  claim is_delay_between(a, b, result)

  squared = squared_distance(a, b)
  if squared == 0 { 1 } else { (squared - 1).isqrt() + 1 }
}

pub proof fn delay_is_the_same_both_ways(a: Star, b: Star) { claim delay(a, b) == delay(b, a) }
