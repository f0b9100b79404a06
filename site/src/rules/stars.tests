pub fn star_at(x: LightYears, y: LightYears, dawn: Year = 0, dusk: Year = 9000) -> Star {
  Star { name: :ember, x, y, dawn, dusk }
}

test "a link takes its length in years, rounded up" {
  expect delay(star_at(10, 20), star_at(310, 420)) == 500
  expect delay(star_at(0, 0), star_at(100, 1)) == 101
  expect delay(star_at(0, 0), star_at(1, 1)) == 2
  expect delay(star_at(5, 5), star_at(5, 5)) == 1
}

test "a detour is never quicker than the direct link" (a: Star, b: Star, c: Star) {
  expect delay(a, b) + delay(b, c) >= delay(a, c)
}

test "a star listens in the first and last years of its span" {
  star = star_at(0, 0, dawn: 300, dusk: 500)
  expect [299, 300, 500, 501].map(year => star.is_listening(year)) == [false, true, true, false]
}
