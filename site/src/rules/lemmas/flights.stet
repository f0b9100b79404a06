// What holds partway through `flights_of`.
part of flights

spec fn are_all_true(network: Network, message: Message, flights: [Flight]) -> Bool {
  every flight in flights {
    is_on_time(network, message, flight) and has_its_true_fate(network, message, flight)
  }
}

// The links before this one have their flights, and the rest have none yet.
spec fn has_got_as_far_as(
  network: Network,
  message: Message,
  flights: [Flight],
  next_from: Size,
  next_to: Size,
) -> Bool {
  every from in 0..network.stars.size {
    every to in 0..network.stars.size {
      count_along(flights, from, to)
        == if (from < next_from or (from == next_from and to < next_to))
            and is_passed_on(network, message, from, to) {
              1
            } else {
              0
            }
    }
  }
}
