// What a plan has worked out, for the map, the timeline and the caption to show.
import ./rules/flights { Flight }
import ./rules/network { Network }
import ./rules/plan { Forecast, Plan, Standing, is_new_link, standing_at }
import ./rules/relay { Message }
import ./signals { Signal }

// `standings` has what has become of the message at each star. If the chosen star has it,
// `forecasts` has what each new link from there would do, and `offers` has the flights that those
// would carry. `can_shift` is true if one of them would change when that star has the message.
pub data Outlook {
  message: Message,
  routes: List<Signal>,
  standings: List<Standing?>,
  forecasts: Map<Size, Forecast> = Map(),
  offers: List<Flight> = [],
  can_shift: Bool = false,
}

// It's none for an answer to a greeting that isn't heard.
pub fn outlook_of(plan: Plan, network: Network, chosen: Size?) -> Outlook? {
  message = try plan.message(network)
  var outlook = Outlook {
    message,
    routes: signals.routes(network, message, plan.goal.pair.greeter),
    standings: List.filled_by(network.stars.size, star => standing_at(network, message, star)),
  }

  from = chosen else return outlook
  year = message.year_at(from) else return outlook
  for to in 0..network.stars.size {
    if not is_new_link(network, from, to) { continue }
    forecast = plan.forecast(network, from, to)
    outlook.forecasts[to] = forecast
    match forecast {
      :flies(flight) => {
        outlook.offers.push(flight)
        if flight.leaves != year { outlook.can_shift = true }
      }
      :never_sent => outlook.can_shift = true
      :has_it_already => {}
    }
  }

  outlook
}
