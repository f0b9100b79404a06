// Why the rules settle every year, by induction on the years.
part of relay

// Each hearing comes from an earlier one, so accounts that agree so far agree for another year.
proof fn agree_before(
  network: Network,
  message: Message,
  redrawn: Network,
  retold: Message,
  year: Int,
) {
  require are_accounts_of_one_message(network, message, redrawn, retold) and year >= 0
  claim agrees_before(message, retold, year) and agrees_before(retold, message, year)

  if year > 0 {
    agree_before(network, message, redrawn, retold, year - 1)

    // The step is the same in each direction.
    prove every star in 0..network.stars.size { agrees_at(message, retold, star, year) } by {
      agree_at(network, message, redrawn, retold, star, year)
    }

    prove every star in 0..network.stars.size { agrees_at(retold, message, star, year) } by {
      agree_at(redrawn, retold, network, message, star, year)
    }
  }
}

proof fn agree_at(
  network: Network,
  message: Message,
  redrawn: Network,
  retold: Message,
  star: Size,
  year: Int,
) {
  require are_accounts_of_one_message(network, message, redrawn, retold)
    and star < network.stars.size
  require agrees_before(message, retold, year - 1) and agrees_before(retold, message, year - 1)
  claim agrees_at(message, retold, star, year)

  if star != message.sender and message.hearings[star] is some(hearing) and hearing.year < year {
    // The hearing came from a linked star, one delay before.
    prove is_explained(network, message.hearings, star)

    // The retelling has the same arrival, so there the star hears it no later.
    prove is_not_missed(redrawn, retold.hearings, hearing.from, star)

    // Nor can it be earlier, since the two agree on the earlier years.
    prove agrees_at(retold, message, star, year - 1)
  }
}

spec fn agrees_before(message: Message, retold: Message, year: Int) -> Bool {
  every star in 0..message.hearings.size { agrees_at(message, retold, star, year) }
}

// If the star hears the message before this year, it hears it at the same time in the retelling.
spec fn agrees_at(message: Message, retold: Message, star: Size, year: Int) -> Bool {
  hearing = message.hearings[star] else return true
  hearing.year >= year
    or (star < retold.hearings.size
      and retold.hearings[star] is some(same)
      and same.year == hearing.year)
}
