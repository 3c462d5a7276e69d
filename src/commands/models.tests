// Each command's whole output, against the plain model's, on generated files.
import server/scenarios { CommandResult, run_command }
import /src/journey { Journey }
import /src/main { with_season, with_world }
import /src/model_report {
  model_comparison, model_journey, model_journeys, model_lookup, model_season,
}
import /src/wide_season { WideSeason }
import /src/wide_world { WideWorld }

pub fn expect_what_the_model_prints(world: WideWorld) {
  expect run_command("journeys table order")
    == CommandResult { stdout: model_journeys(world.times) }
  expect run_command("compare table order timetable")
    == CommandResult { stdout: model_comparison(world) }
  for at in 0..min(world.arrivals.size, world.departures.size) {
    (arrival, departure) = (world.arrivals[at], world.departures[at])
    journey = Journey { day: arrival.day(), arrival: arrival.leg, departure: departure.leg }
    expect run_command("lookup table order {model_journey(journey)}")
      == CommandResult { stdout: model_lookup(world.times, journey) }
  }
}

test "each command prints what the model does, up to the ends of every range" (seed: u16)
    with scenarios {
  world = WideWorld(seed)
  with_world(world, () => expect_what_the_model_prints(world))
}

test "season prints what the model does" (seed: u16) with scenarios {
  season = WideSeason(seed)
  with_season(season, () => {
    expect run_command("season table order schedule")
      == CommandResult { stdout: model_season(season.written_out()) }
  })
}
