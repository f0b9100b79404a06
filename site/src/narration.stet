// What the caption says while the ages play.
import ./rules/cast { Name }
import ./rules/puzzle { Goal }
import ./rules/stars { Star }
import ./signals { Signal }
import ./wording { lateness }

// `quote` is what was said, if this is a moment for it, and `voice` is whose it is.
pub data Line { year: Int, text: Text, quote: Text? = none, voice: Name, is_loss: Bool = false }

// The story of the signals that these goals turn on, in the order of its years.
pub fn narrate(stars: [Star], goals: [Goal], signals: [Signal]) -> List<Line> {
  var lines = List<Line>()
  for at, star in stars {
    if goals.any(goal => goal.pair.greeter == at) { lines.push(hello_from(star)) }
  }

  for signal in signals { lines.push(arrival_of(signal, stars, goals, signals)) }
  lines.sorted_by(line => line.year)
}

// All that happened in the last year that anything did, up to this one.
pub fn latest_news(story: [Line], year: Int) -> List<Line> {
  last = story.last_where(line => line.year <= year) else return []
  story.filter(line => line.year == last.year)
}

fn hello_from(star: Star) -> Line {
  Line {
    year: star.dawn,
    text: "{star.name.title} wakes, and calls out.",
    quote: star.name.hello,
    voice: star.name,
  }
}

fn arrival_of(signal: Signal, stars: [Star], goals: [Goal], all: [Signal]) -> Line {
  flight = signal.flight
  (year, voice, there) = (flight.arrives, stars[signal.speaker].name, stars[flight.to].name.title)
  message = "{voice.title}'s {if signal.is_answer() { "answer" } else { "greeting" }}"
  if flight.fate != :heard {
    return Line {
      year,
      text: "{message} reaches {there} {lateness(flight, stars)}.",
      voice,
      is_loss: true,
    }
  }

  // An answer is only for the star that it answers, even if a relay has greeted its speaker too.
  is_awaited = if signal.is_answer() {
    flight.to == signal.greeter
  } else {
    goals.any(goal => goal.pair.greeter == signal.speaker and goal.pair.hearer == flight.to)
  }

  if not is_awaited {
    goes_on = all.any(next => {
      (next.speaker, next.greeter) == (signal.speaker, signal.greeter)
        and next.flight.from == flight.to
        and next.flight.leaves == year
    })

    return Line {
      year,
      text: "{there} {if goes_on { "passes on" } else { "overhears" }} {message}.",
      voice,
    }
  }

  Line {
    year,
    text: "{there} hears {message}.",
    quote: if signal.is_answer() { voice.answer } else { voice.hello },
    voice,
  }
}
