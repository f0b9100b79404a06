// Makes up a sky from a number. It draws the links first, fits the listeners to them, and takes its
// goals from what then happens.
//
// A number has to go on making the same sky, since it's in shared addresses and names saved links.
// Nearly any change here would alter it, and so would a new name in cast.stet.
import random { Rng }
import ./cast { Name }
import ./conversation { Conversation, who_heard_whom }
import ./network { Link, Network }
import ./puzzle { Goal, Puzzle, meets_all }
import ./stars { Star, delay, position }

pub fn uncharted(number: Int) -> Puzzle {
  var rng = random.new(number)
  loop {
    if attempt(edit rng) is some(puzzle) { return puzzle }
  }
}

// It's none if the sky would be crowded or dull.
fn attempt(edit rng: Rng) -> Puzzle? {
  count = rng.between(5, 7)
  network = try weave(edit rng, try scatter(edit rng, count))
  goals = try choose_goals(edit rng, network)
  links = needed_links(network, goals)
  if links.size < count - 1 { return none }
  Puzzle.of(network.stars, goals, links)
}

const least_spacing = 200

// A link that passed closer to a star than this would look as if it stopped there.
const least_clearance = 38.0

// The stars don't have their years yet.
fn scatter(edit rng: Rng, count: Size) -> List<Star>? {
  var stars = List<Star>()
  names = rng.sample(Name.all, count)
  for _ in 0..200 {
    star = Star {
      name: names[stars.size],
      x: 10 * rng.below(91),
      y: 10 * rng.below(41),
      dawn: 0,
      dusk: 1,
    }

    if has_room(stars, star) { stars.push(star) }
    if stars.size == count { return stars }
  }

  none
}

fn has_room(stars: [Star], star: Star) -> Bool {
  for at, one in stars {
    if delay(one, star) < least_spacing { return false }
    if stars[..at].any(other => is_nearly_straight(one, other, star)) { return false }
  }

  true
}

// This compares the triangle's least height, which is twice its area over its longest side.
fn is_nearly_straight(a: Star, b: Star, c: Star) -> Bool {
  twice_area = ((b.x - a.x) * (c.y - a.y) - (b.y - a.y) * (c.x - a.x)).abs()
  F64(twice_area) / F64(max(delay(a, b), max(delay(b, c), delay(a, c)))) < least_clearance
}

const latest_dusk = 3900

// Links each star to an earlier one, and has it listen when the first star's greeting gets there.
fn weave(edit rng: Rng, take stars: List<Star>) -> Network? {
  var arrivals: List<Int> = [0]
  var pairs = List<(Name, Name)>()
  stars[0] = listening_round(edit rng, stars[0], 0)
  for at in 1..stars.size {
    from = if rng.chance(0.7) { at - 1 } else { rng.below(at) }
    arrivals.push(arrivals[from] + delay(stars[from], stars[at]))
    stars[at] = listening_round(edit rng, stars[at], arrivals[at])
    pairs.push((stars[from].name, stars[at].name))
  }

  if stars.any(star => star.dusk > latest_dusk) { return none }

  // One more link makes a loop, by which an answer may find another way home.
  extra = rng.sample(stars, 2)
  pairs.push((extra[0].name, extra[1].name))
  stars.sort_by(star => (star.dawn, star.dusk))
  links = pairs.map(((one, other)) => Link.between(position(stars, one), position(stars, other)))
  Network(stars, links.size).with_links(links)
}

// About half of all peoples outlast the year by an age, and so can wait for an answer.
fn listening_round(edit rng: Rng, star: Star, year: Int) -> Star {
  century = year / 100
  after = rng.between(2, 4) + if rng.chance(0.5) { rng.below(18) } else { 0 }
  Star { ..star, dawn: 100 * max(century - rng.below(4), 0), dusk: 100 * (century + after) }
}

// The goals are a greeting that needs a detour, an answer, and one more relayed greeting.
fn choose_goals(edit rng: Rng, network: Network) -> List<Goal>? {
  var heard = who_heard_whom(network)
  rng.shuffle(edit heard)
  detour = try heard.filter(needs_detour).max_by(it => it.route_out().size)
  heard.retain(it => not is_between_same_stars(it, detour))
  answer = try heard.filter(it => it.answered() is not none).max_by(it => it.route_out().size)
  heard.retain(it => not is_between_same_stars(it, answer))
  relayed = try heard.first_where(it => it.route_out().size > 2)
  [
    Goal { wish: :heard, pair: detour.pair },
    Goal { wish: :heard, pair: relayed.pair },
    Goal { wish: :answered, pair: answer.pair },
  ]
}

fn needs_detour(conversation: Conversation) -> Bool {
  stars = conversation.network.stars
  (greeter, hearer) = (stars[conversation.pair.greeter], stars[conversation.pair.hearer])
  greeter.dawn + delay(greeter, hearer) < hearer.dawn
}

fn is_between_same_stars(one: Conversation, other: Conversation) -> Bool {
  one.pair.direct_link() == other.pair.direct_link()
}

fn needed_links(network: Network, goals: [Goal]) -> List<Link> {
  var links = copy network.links
  for link in network.links {
    fewer = links.filter(other => other != link)
    if meets_all(goals, network.with_links(fewer)) { links = fewer }
  }

  links
}
