// The stars of one sky, and the links that the player has drawn between them, the newest last.
import json { Json }
import ./stars { Star, is_delay_between }

// A link works both ways. Its ends are positions in the list of stars, with the lower one first.
pub data Link { a: Size, b: Size } where a < b
pub Link is Json

pub fn Link.between(one: Size, other: Size) -> Link {
  require one != other
  claim (result.a, result.b) == (one, other) or (result.a, result.b) == (other, one)

  Link { a: min(one, other), b: max(one, other) }
}

pub type Network {
  pub readonly stars: List<Star>,
  pub readonly budget: Size,
  pub readonly links: List<Link>,
}
  // There are never more links than the sky allows.
  claim @links.size <= @budget
  // Each joins two stars of this sky, and none is drawn twice.
  claim every link in @links { link.b < @stars.size }
  claim every later in 0..@links.size {
    every earlier in 0..later { @links[earlier] != @links[later] }
  }

pub fn Network.new(take stars: List<Star>, budget: Size) -> Network {
  claim result.stars == old stars and result.budget == budget and result.links.is_empty()

  Network { stars, budget, links: [] }
}

pub fn Network.links_left(self) -> Size {
  claim @links.size + result == @budget

  @budget - @links.size
}

pub fn Network.joins(self, one: Size, other: Size) -> Bool {
  // Two stars are joined just if a link has them as its ends, either way round.
  claim result == any link in @links {
    (link.a == one and link.b == other) or (link.a == other and link.b == one)
  }

  one != other and @links.has(Link.between(one, other))
}

pub fn Network.delay(self, from: Size, to: Size) -> Int {
  require from < @stars.size and to < @stars.size
  claim never panics
  claim is_delay_between(@stars[from], @stars[to], result)

  stars.delay(@stars[from], @stars[to])
}

// The two have the same stars and the same links, which may have been drawn in another order.
pub spec fn Network.is_drawn_like(self, other: Network) -> Bool {
  @stars == other.stars
    and (every link in @links { other.links.has(link) })
    and (every link in other.links { @links.has(link) })
}

// The link that a new one would replace. It's none while there's one left to draw.
pub fn Network.link_to_replace(self) -> Link? {
  claim result == if @links.size < @budget { none } else { @links.last() }

  if @links_left() == 0 { @links.last() } else { none }
}

// The sky once the player has drawn this link, which replaces the newest if there are none left.
pub fn Network.after_drawing(self, link: Link) -> Network {
  require @budget > 0 and link.b < @stars.size and not @links.has(link)
  claim result.stars == @stars and result.budget == @budget
  spec kept = if @links.size < @budget { @links[..] } else { @links[..@links.size - 1] }
  claim result.links == kept + [link]

  // Nobody loses a link but the one that they were warned of, or keeps that one.
  claim every earlier in @links { result.links.has(earlier) == (@link_to_replace() != earlier) }

  var network = copy self
  if network.links_left() == 0 { _ = network.links.pop() }
  network.links.push(link)
  network
}

pub fn Network.remove(edit self, link: Link) {
  // That link goes, and the others stay as they were, with none added.
  claim not @links.has(link)
  claim @links == (old @links).filter(other => other != link)
  claim @stars == old @stars and @budget == old @budget

  if @links.find(link) is some(at) { _ = @links.remove(at) }
}

// The links that join two of this many stars, in their order, and without repeats.
spec fn drawable(links: [Link], star_count: Size) -> [Link] {
  last = links.last() else return []
  earlier = drawable(links[..links.size - 1], star_count)
  if last.b < star_count and not earlier.has(last) { earlier + [last] } else { earlier }
}

// The same sky with these links in place of its own, leaving out any that can't be drawn.
pub fn Network.with_links(self, links: [Link]) -> Network {
  claim never panics
  claim terminates
  claim result.stars == @stars and result.budget == @budget

  // It has the first links that can be drawn, as many as the sky allows.
  spec wanted = drawable(links, @stars.size)
  claim result.links == wanted[..min(wanted.size, @budget)]

  // No link is made up, and none of this sky's is lost while there's room for it.
  claim every link in result.links { links.has(link) }
  claim every link in links {
    link.b >= @stars.size or result.links.has(link) or result.links.size == @budget
  }

  var network = Network(@stars, @budget)
  for link in links { network.load(link) }
  network
}

// This skips a link that's there already or can't be drawn. A player draws by `after_drawing`.
fn Network.load(edit self, link: Link) {
  claim @links
    == if old (link.b < @stars.size and not @links.has(link) and @links.size < @budget) {
      old @links + [link]
    } else {
      old @links
    }

  claim @stars == old @stars and @budget == old @budget

  if link.b >= @stars.size or @links.has(link) or @links_left() == 0 { return }
  @links.push(link)
}

// Whatever the player has drawn comes back exactly, when its saved links are put on the same sky.
pub proof fn saved_links_come_back(drawn: Network, sky: Network) {
  require sky.stars == drawn.stars and sky.budget == drawn.budget
  claim sky.with_links(drawn.links) == drawn

  prove every count in 0..=drawn.links.size {
    drawable(drawn.links[..count], drawn.stars.size) == drawn.links[..count]
  }
}
