// A goal that's planned while links are drawn: what has become of its message at each star, and
// what a new link would do.
import ./conversation { Conversation }
import ./flights { Fate, Flight, flights_of }
import ./network { Link, Network }
import ./puzzle { Goal, Wish, meets_all }
import ./relay { Message, keeps_the_rules }
import ./stars { Star }

pub type Leg = greeting | answer

pub data Plan { goal: Goal, leg: Leg = :greeting }

// It's none for an answer to a greeting that isn't heard.
pub fn Plan.message(self, network: Network) -> Message? {
  require @goal.pair.is_in(network)
  claim if result is some(message) { keeps_the_rules(network, message) }

  // It's the message that the ages would play, whatever the order of the links.
  claim every played: Conversation {
    if played.network.is_drawn_like(network) and played.pair == @goal.pair {
      are_heard_alike(result, leg_of(played, @leg))
    }
  }

  conversation = Conversation(network, @goal.pair)
  prove every played: Conversation {
    if played.network.is_drawn_like(network) and played.pair == @goal.pair {
      are_heard_alike(leg_of(conversation, @leg), leg_of(played, @leg))
    }
  } by {
    relay.rules_settle_every_year(network, conversation.greeting, played.network, played.greeting)
    if conversation.answer is some(answer) and played.answer is some(retold) {
      relay.rules_settle_every_year(network, answer, played.network, retold)
    }
  }

  match @leg {
    :greeting => conversation.greeting
    :answer => conversation.answer
  }
}

spec fn leg_of(conversation: Conversation, leg: Leg) -> Message? {
  if leg == :greeting { conversation.greeting } else { conversation.answer }
}

spec fn are_heard_alike(one: Message?, other: Message?) -> Bool {
  first = one else return other is none
  second = other else return false
  first.sender == second.sender
    and first.hearings.size == second.hearings.size
    and every star in 0..first.hearings.size { first.year_at(star) == second.year_at(star) }
}

pub fn can_plan_answer(goal: Goal, network: Network) -> Bool {
  goal.wish == :answered and Conversation(network, goal.pair).heard() is not none
}

pub type Standing = sends(year: Int) | hears(year: Int) | misses(nearest: Flight)

// It's none if the message never comes to this star at all.
pub fn standing_at(network: Network, message: Message, star: Size) -> Standing? {
  proved require keeps_the_rules(network, message)
  require star < network.stars.size

  spec flights = flights_of(network, message)
  claim match result {
    some(:sends(year)) => star == message.sender and year == message.sent
    some(:hears(year)) => star != message.sender and message.year_at(star) == year
    some(:misses(nearest)) => message.year_at(star) is none
      and nearest.to == star
      and flights.has(nearest)
      and every other in flights {
        other.to != star or is_as_near(network.stars[star], nearest.arrives, other.arrives)
      }
    none => message.year_at(star) is none and every flight in flights { flight.to != star }
  }

  if star == message.sender { return :sends(message.sent) }
  if message.year_at(star) is some(year) { return :hears(year) }
  misses = flights_of(network, message).filter(flight => flight.to == star)
  :misses(try misses.min_by(it => (network.stars[star].years_out(it.arrives), it.arrives)))
}

// Both years miss the span. The first misses by less, or by as much and is no later.
spec fn is_as_near(star: Star, year: Int, other: Int) -> Bool {
  miss = if year < star.dawn { star.dawn - year } else { year - star.dusk }
  other_miss = if other < star.dawn { star.dawn - other } else { other - star.dusk }
  not star.is_listening(year) and (miss < other_miss or (miss == other_miss and year <= other))
}

pub type Forecast = flies(Flight) | has_it_already | never_sent

// What a new link would do with the message. It's read from the sky that has that link, since the
// link may change the greeting's route, and so when the answer leaves, or whether it does at all.
// It may also replace a link that the message goes by.
pub fn Plan.forecast(self, network: Network, from: Size, to: Size) -> Forecast {
  require @goal.pair.is_in(network) and is_new_link(network, from, to)

  drawn = network.after_drawing(Link.between(from, to))
  message = @message(drawn) else return :never_sent
  leaves = message.year_at(from) else return :never_sent
  arrives = leaves + network.delay(from, to)
  if message.year_at(to) is some(year) and year <= arrives {
    if year < arrives or is_brought_in(year, drawn, message, to, from) { return :has_it_already }
  }

  star = network.stars[to]
  fate: Fate = if arrives < star.dawn {
    :too_early
  } else if arrives > star.dusk {
    :too_late
  } else {
    :heard
  }

  :flies(Flight { from, to, leaves, arrives, fate })
}

// Whatever is forecast is what happens, when that link is drawn and the ages are played.
pub proof fn forecasts_come_true(
  plan: Plan,
  network: Network,
  from: Size,
  to: Size,
  played: Conversation,
) {
  require plan.goal.pair.is_in(network) and is_new_link(network, from, to)
  require has_just_gained(played.network, network, from, to) and played.pair == plan.goal.pair
  claim comes_true(
    plan.forecast(network, from, to),
    played.network,
    leg_of(played, plan.leg),
    from,
    to,
  )
}

// The player has drawn this link, and if there were none left, has lost the newest for it.
spec fn has_just_gained(drawn: Network, network: Network, one: Size, other: Size) -> Bool {
  links = network.links
  one != other
    and drawn.stars == network.stars
    and if links.size < network.budget {
      drawn.links == links + [Link.between(one, other)]
    } else {
      links.size > 0 and drawn.links == links[..links.size - 1] + [Link.between(one, other)]
    }
}

// `network` has the new link, and `played` is the message as it then goes.
spec fn comes_true(
  forecast: Forecast,
  network: Network,
  played: Message?,
  from: Size,
  to: Size,
) -> Bool {
  message = played else return forecast == :never_sent
  leaves = message.year_at(from) else return forecast == :never_sent
  (star, arrives) = (network.stars[to], leaves + network.delay(from, to))
  has_it_anyway = message.year_at(to) is some(year)
    and (year < arrives or (year == arrives and has_a_link_for(year, network, message, to, from)))
  match forecast {
    :never_sent => false
    :has_it_already => has_it_anyway
    :flies(flight) => not has_it_anyway
      and (flight.from, flight.to) == (from, to)
      and flight.leaves == leaves
      and flight.arrives == arrives
      and match flight.fate {
        :heard => message.year_at(to) == arrives
        :too_early => arrives < star.dawn
        :too_late => arrives > star.dusk and message.year_at(to) is none
        :already_heard => false
      }
  }
}

spec fn has_a_link_for(
  year: Int,
  network: Network,
  message: Message,
  star: Size,
  besides: Size,
) -> Bool {
  any other in 0..network.stars.size {
    besides != other
      and network.joins(other, star)
      and message.year_at(other) == year - network.delay(other, star)
  }
}

// Nobody is told "in time" of the very star that a goal is waiting on, and then misses that goal.
pub proof fn in_time_meets_the_goal(plan: Plan, network: Network, from: Size, drawn: Network) {
  spec (wish, pair) = (plan.goal.wish, plan.goal.pair)
  spec to = if plan.leg == :greeting { pair.hearer } else { pair.greeter }

  require pair.is_in(network) and is_new_link(network, from, to)
  require has_just_gained(drawn, network, from, to)
  require wish == if plan.leg == :greeting { Wish.heard } else { Wish.answered }

  claim if plan.forecast(network, from, to) is :flies(flight) and flight.fate == :heard {
    plan.goal.is_met(drawn)
  }

  forecasts_come_true(plan, network, from, to, Conversation(drawn, pair))
}

// Whether the player can draw this link, if need be in place of another.
pub fn is_new_link(network: Network, from: Size, to: Size) -> Bool {
  network.budget > 0
    and from < network.stars.size
    and to < network.stars.size
    and from != to
    and not network.joins(from, to)
}

// Whether any link but the one from `besides` brings the message to the star in this very year.
fn is_brought_in(year: Int, network: Network, message: Message, star: Size, besides: Size) -> Bool {
  require message.hearings.size == network.stars.size and star < network.stars.size
  claim result == has_a_link_for(year, network, message, star, besides)

  for from, found in message.hearings {
    hearing = found else continue
    if from != besides
        and network.joins(from, star)
        and hearing.year + network.delay(from, star) == year {
      return true
    }
  }

  false
}

// The goals that are met now, and wouldn't be once a new link is drawn between these stars.
pub fn spoiled_by(goals: [Goal], network: Network, one: Size, other: Size) -> List<Goal> {
  require goals.all(goal => goal.pair.is_in(network)) and is_new_link(network, one, other)

  drawn = network.after_drawing(Link.between(one, other))
  goals.filter(goal => goal.is_met(network) and not goal.is_met(drawn))
}

// A warning names just the goals that drawing the link loses. So a link with none never undoes a
// win.
pub proof fn warnings_come_true(
  goals: [Goal],
  network: Network,
  one: Size,
  other: Size,
  drawn: Network,
) {
  require goals.all(goal => goal.pair.is_in(network)) and is_new_link(network, one, other)
  require has_just_gained(drawn, network, one, other)

  spec warned = spoiled_by(goals, network, one, other)
  claim every goal in warned { goals.has(goal) }
  claim every goal in goals {
    warned.has(goal) == (goal.is_met(network) and not goal.is_met(drawn))
  }

  claim if warned.is_empty() and meets_all(goals, network) { meets_all(goals, drawn) }
}
