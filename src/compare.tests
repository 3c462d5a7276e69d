import random
import ./journey { Leg }
import ./model_lookups { model_new_row, model_old_row }
import ./old_lookup { OldLookup }
import ./small_world { SmallTable }
import ./timetable
import ./wide_world { WideWorld }

test "exactly the required time is enough, and a minute less isn't" {
  expect is_allowed(45, 45) and not is_allowed(44, 45)
  expect is_allowed(0, 0) and not is_allowed(-1, 0)
}

// Sixty flights, within a few minutes of the midnight between the small world's days 2 and 3.
fn busy_night(seed: u16) -> Timetable {
  var rng = random.new(seed), text = "direction,airline,flight,terminal,time\n"
  for _ in 0..30 {
    for direction in ["arrival", "departure"] {
      (airline, terminal) = (["A", "B", "C"][rng.below(3)], ["A", "B", "C"][rng.below(3)])
      when = ["03T23:57", "03T23:58", "03T23:59", "04T00:00", "04T00:01", "04T00:02"][rng.below(6)]
      text.add("{direction},{airline},{1 + rng.below(4)},{terminal},1970-01-{when}+02:00\n")
    }
  }

  timetable.parse(text)
}

test "it lists the same changes as trying every pair of flights" (drawn: SmallTable, seed: u16) {
  (times, flights) = (drawn.times(), busy_night(seed))
  var expected = List<(Effect, Leg, Leg, Int, Text, Text)>()
  for arrival in flights.arrivals {
    for departure in flights.departures {
      journey = Journey {
        day: arrival.local.date.day - 1,
        arrival: arrival.leg,
        departure: departure.leg,
      }

      old_row = model_old_row(times, journey)
      new_row = model_new_row(times, journey)
      gap = departure.at - arrival.at
      if (gap >= old_row.minutes) == (gap >= new_row.minutes) { continue }
      effect: Effect = if gap >= new_row.minutes { :now_possible } else { :now_too_tight }
      expected.push((effect, arrival.leg, departure.leg, gap, old_row.name, new_row.name))
    }
  }

  var found = List<(Effect, Leg, Leg, Int, Text, Text)>()
  each_change(times, flights, each(Asking.all), change => {
    found.push(
      (
        change.effect,
        flights.arrivals[change.arrival_at].leg,
        flights.departures[change.departure_at].leg,
        change.gap,
        change.old_row.name,
        change.new_row.name,
      )
    )
  })

  expect found == expected
}

test "a row's time costs no lookups but those of connections that get it" (seed: u16) {
  world = WideWorld(seed)
  flights = timetable.parse(world.timetable_file())
  var too_tight_for_a_lookup = 0
  for arrival in flights.arrivals {
    too_tight_for_a_lookup += flights.departures.count(departure => {
      journey = journey_of(arrival, departure)
      old_row = model_old_row(world.times, journey)
      new_row = model_new_row(world.times, journey)
      0 <= departure.at - arrival.at < max(old_row.minutes, new_row.minutes)
    })
  }

  each_change(world.times, flights, :for_each_connection, _ => {})
  expect OldLookup.first_match.calls.size <= too_tight_for_a_lookup
}
