import ./stars { star_at }

pub fn links_of(pairs: [(Int, Int)]) -> List<Link> {
  pairs.map(((one, other)) => Link.between(one, other))
}

pub fn network_of(stars: [Star], pairs: [(Int, Int)], links_left: Size = 0) -> Network {
  Network(stars, pairs.size + links_left).with_links(links_of(pairs))
}

fn triangle(budget: Size) -> Network {
  Network([star_at(0, 0), star_at(300, 0), star_at(0, 400)], budget)
}

test "a link joins its stars both ways, and no others" {
  network = triangle(2).with_links(links_of([(2, 1)]))
  expect network.joins(1, 2) and network.joins(2, 1)
  expect not network.joins(0, 1) and not network.joins(1, 1)
  expect network.delay(1, 2) == 500
}

test "a link that's removed can be spent again" {
  var network = triangle(2).after_drawing(Link.between(0, 1)).after_drawing(Link.between(1, 2))
  expect network.links_left() == 0
  network.remove(Link.between(1, 0))
  expect network.links_left() == 1
  expect network.after_drawing(Link.between(0, 2)).links == links_of([(1, 2), (0, 2)])
}

test "a new link replaces the newest, but only when there are none left" {
  one = triangle(2).with_links(links_of([(1, 2)]))
  two = one.after_drawing(Link.between(0, 1))
  expect one.link_to_replace() is none and two.links == links_of([(1, 2), (0, 1)])
  expect two.link_to_replace() == Link.between(0, 1)
  expect two.after_drawing(Link.between(0, 2)).links == links_of([(1, 2), (0, 2)])
}

test "repeats, unknown stars and links over the budget are left out" {
  network = triangle(2).with_links(links_of([(0, 1), (1, 0), (0, 3), (1, 2), (0, 2)]))
  expect network.links == links_of([(0, 1), (1, 2)])
}
