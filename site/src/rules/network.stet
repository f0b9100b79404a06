// The stars of one sky, and the links that the player has drawn between them.
import json { Json }
import ./stars { Star, is_delay_between }

// A link works both ways. Its ends are positions in the list of stars, with the lower one first.
pub data Link { a: Size, b: Size } where a < b
pub Link is Json

pub fn Link.between(one: Size, other: Size) -> Link {
  require one != other
  claim (result.a, result.b) == (one, other) or (result.a, result.b) == (other, one)

  Link { a: min(one, other), b: max(one, other) }
}

pub type Network {
  pub readonly stars: List<Star>,
  pub readonly budget: Size,
  pub readonly links: List<Link>,
}
  // There are never more links than the sky allows.
  claim @links.size <= @budget
  // Each joins two stars of this sky, and none is drawn twice.
  claim every link in @links { link.b < @stars.size }
  claim every later in 0..@links.size {
    every earlier in 0..later { @links[earlier] != @links[later] }
  }

pub fn Network.new(take stars: List<Star>, budget: Size) -> Network {
  claim result.stars == old stars and result.budget == budget and result.links.is_empty()

  Network { stars, budget, links: [] }
}

pub fn Network.links_left(self) -> Size {
  claim @links.size + result == @budget

  @budget - @links.size
}

pub fn Network.joins(self, one: Size, other: Size) -> Bool {
  // Two stars are joined just if a link has them as its ends, either way round.
  claim result == any link in @links {
    (link.a == one and link.b == other) or (link.a == other and link.b == one)
  }

  one != other and @links.has(Link.between(one, other))
}

pub fn Network.delay(self, from: Size, to: Size) -> Int {
  require from < @stars.size and to < @stars.size
  claim never panics
  claim is_delay_between(@stars[from], @stars[to], result)

  stars.delay(@stars[from], @stars[to])
}

// Returns false, and changes nothing, if the link is there already or can't be drawn.
pub fn Network.add(edit self, link: Link) -> Bool {
  claim result == old (link.b < @stars.size and not @links.has(link) and @links.size < @budget)
  claim @links == if result { old @links + [link] } else { old @links }
  claim @stars == old @stars and @budget == old @budget

  if link.b >= @stars.size or @links.has(link) or @links_left() == 0 { return false }
  @links.push(link)
  true
}

pub fn Network.remove(edit self, link: Link) {
  claim not @links.has(link)
  claim every other in old @links { other == link or @links.has(other) }
  claim @stars == old @stars and @budget == old @budget

  if @links.find(link) is some(at) { _ = @links.remove(at) }
}

// The same sky with these links in place of its own, leaving out any that can't be drawn.
pub fn Network.with_links(self, links: [Link]) -> Network {
  var network = Network(@stars, @budget)
  for link in links { _ = network.add(link) }
  network
}
