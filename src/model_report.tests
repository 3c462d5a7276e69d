// What each command should print, worked out in the plainest way.
import ./concealed
import ./journey { Journey, Leg }
import ./minimum_times { MinimumTimes }
import ./model_lookups { model_finalists, model_new_row, model_old_row }
import ./model_period { model_periods }
import ./row { Row, Side, Span }
import ./ties
import ./wide_world { WideWorld, date_text }

fn model_time(row: Row) -> Text { "{row.minutes} min ({row.name})" }

fn model_leg(leg: Leg) -> Text { "{leg.airline}-{leg.number}@{leg.terminal}" }

pub fn model_journey(journey: Journey) -> Text {
  "{date_text(journey.day)} {model_leg(journey.arrival)} {model_leg(journey.departure)}"
}

fn model_section(title: Str, lines: [Text]) -> Text {
  "{title}: {lines.size}\n" + lines.map(line => "  {line}\n").join("")
}

pub fn model_lookup(times: MinimumTimes, journey: Journey) -> Text {
  new_row = model_new_row(times, journey)
  var text = "old: {model_time(model_old_row(times, journey))}\nnew: {model_time(new_row)}\n"
  tied = model_finalists(times, journey).filter(row => row.minutes != new_row.minutes)
  for name in Set.of(tied.map(row => row.name)).keys().sorted() {
    longest = tied.filter(row => row.name == name).sorted_by(row => -row.minutes)[0]
    text.add("tie: {model_time(longest)} is equally specific, but the longer time applies\n")
  }

  text
}

fn model_span(span: Span) -> (Int, Int) { (span.first, span.last) }

fn model_cells(side: Side) -> (Text, Text, (Int, Int)) {
  (side.terminal else "", side.airline else "", model_span(side.flights))
}

// The ties and the examples come from the proved searches, but their order and wording don't.
pub fn model_ties(times: MinimumTimes) -> Text {
  // Which example is found can depend on the order of the rows.
  rows = times.rows.sorted_by(row => {
    (row.name, model_cells(row.arrival), model_cells(row.departure), model_span(row.days))
  })

  found = ties.find_all(MinimumTimes { rows, order: times.order }).map(tie => {
    (longer, shorter) = (rows[tie.longer_at], rows[tie.shorter_at])
    ending = tie.example.map(journey => "as on {model_journey(journey)}")
      else "but other rows apply wherever they overlap"
    (longer.name, shorter.name, "{model_time(longer)} over {model_time(shorter)}, {ending}")
  })

  model_section("Equally specific rows that disagree", found.sorted().map(each => each.2))
}

fn model_times(times: MinimumTimes, journey: Journey) -> Text {
  "old {model_time(model_old_row(times, journey))}, new {model_time(model_new_row(times, journey))}"
}

pub fn model_journeys(times: MinimumTimes) -> Text {
  lines = concealed.find_all(times)
    .sorted_by(found => (found.new_at, found.old_at))
    .map(found => "{model_journey(found.journey)}: {model_times(times, found.journey)}")
  model_section("Concealed by the old order", lines) + model_ties(times)
}

fn model_codes(world: WideWorld) -> Text {
  sides = world.times.rows.flat_map(row => [row.arrival, row.departure])
  legs = (world.arrivals + world.departures).map(flight => flight.leg)

  // Each line comes after its code, which it's sorted by.
  var terminals = List<(Text, Text)>(), airlines = List<(Text, Text)>()
  for row in world.times.rows {
    for (word, side, flights) in [
      ("arrival", row.arrival, world.arrivals),
      ("departure", row.departure, world.departures),
    ] {
      if side.terminal is some(code) and not flights.any(flight => flight.leg.terminal == code) {
        start = if legs.any(leg => leg.terminal == code) { "{word} terminal" } else { "terminal" }
        terminals.push_unique((code, "{start} {code} is only in the table"))
      }

      if side.airline is some(code) and not flights.any(flight => flight.leg.airline == code) {
        start = if legs.any(leg => leg.airline == code) { "{word} airline" } else { "airline" }
        airlines.push_unique((code, "{start} {code} is only in the table"))
      }
    }
  }

  named = sides.filter_map(side => side.terminal)
  for leg in legs {
    if not named.is_empty() and not named.has(leg.terminal) {
      terminals.push_unique((leg.terminal, "terminal {leg.terminal} is only in the timetable"))
    }
  }

  lines = (terminals.sorted() + airlines.sorted()).map(each => each.1)
  if lines.is_empty() { "" } else { model_section("Codes that only one file has", lines) }
}

pub fn model_comparison(world: WideWorld) -> Text {
  var pairs =
    world.arrivals.flat_map(arrival => world.departures.map(departure => (arrival, departure)))
  pairs.sort_by(((arrival, departure)) => (arrival.at(), departure.at()))
  var possible = List<Text>(), too_tight = List<Text>()
  for (arrival, departure) in pairs {
    journey = Journey { day: arrival.day(), arrival: arrival.leg, departure: departure.leg }
    gap = departure.at() - arrival.at()
    was_allowed = gap >= model_old_row(world.times, journey).minutes
    is_allowed = gap >= model_new_row(world.times, journey).minutes
    if was_allowed == is_allowed { continue }
    stay = "{arrival.clock()} to {departure.clock()} ({gap} min)"
    line = "{model_journey(journey)}, {stay}: {model_times(world.times, journey)}"
    if is_allowed { possible.push(line) } else { too_tight.push(line) }
  }

  model_codes(world)
    + model_section("Now possible", possible)
    + model_section("Now too tight", too_tight)
    + model_ties(world.times)
}

// A connection that changes. `order` has the values that `shown` has, from left to right.
data Dated {
  is_allowed: Bool,
  names: (Text, Text),
  minutes: (Int, Int),
  times: Text,
  order: ((Text, Int, Text), (Text, Int, Text), Text, Text, Int),
  shown: Text,
  day: Int,
}

fn model_changes(world: WideWorld) -> List<Dated> {
  var changes = List<Dated>()
  for arrival in world.arrivals {
    for departure in world.departures {
      (a, b, gap) = (arrival.leg, departure.leg, departure.at() - arrival.at())
      journey = Journey { day: arrival.day(), arrival: a, departure: b }
      (old_row, new_row) =
        (model_old_row(world.times, journey), model_new_row(world.times, journey))
      if (gap >= old_row.minutes) == (gap >= new_row.minutes) { continue }
      changes.push(Dated {
        is_allowed: gap >= new_row.minutes,
        names: (old_row.name, new_row.name),
        minutes: (old_row.minutes, new_row.minutes),
        times: model_times(world.times, journey),
        order: (
          (a.airline, a.number, a.terminal),
          (b.airline, b.number, b.terminal),
          arrival.clock(),
          departure.clock(),
          gap,
        ),
        shown: "{model_leg(a)} {model_leg(b)}, {arrival.clock()} to {departure.clock()} ({gap} min)",
        day: arrival.day(),
      })
    }
  }

  changes
}

fn model_gathered(title: Str, changes: [Dated]) -> Text {
  var text = "{title}: {changes.size}\n"
  groups = changes.group_by(each => (each.names, each.minutes)).values()
  for group in groups.sorted_by(members => (-members.size, members[0].names, members[0].minutes)) {
    text.add("  {group[0].times}: {group.size}\n")
    for shown, same in group.sorted_by(each => each.order).group_by(each => each.shown) {
      for dates in model_periods(same.map(each => each.day)) { text.add("    {shown}: {dates}\n") }
    }
  }

  text
}

// `world` has the schedule written out.
pub fn model_season(world: WideWorld) -> Text {
  changes = model_changes(world)
  model_codes(world)
    + model_gathered("Now possible", changes.filter(each => each.is_allowed))
    + model_gathered("Now too tight", changes.filter(each => not each.is_allowed))
    + model_ties(world.times)
}
