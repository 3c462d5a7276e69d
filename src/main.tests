// Runs the real main on a simulated machine, with the real C code. The tests that do so are in
// commands/, which has a file for each subject.
import server/scenarios { CommandResult, run_command, start_command, write_file }
import ./wide_season { WideSeason }
import ./wide_world { WideWorld }

pub const example_table: Str = embed "../example/table.csv"
pub const example_order: Str = embed "../example/order.txt"
pub const example_timetable: Str = embed "../example/timetable.csv"
pub const example_schedule: Str = embed "../example/schedule.csv"

pub fn with_example(scene: fn()) {
  scenarios.run(
    main,
    autostart: false,
    files: [
      ("table", example_table),
      ("order", example_order),
      ("timetable", example_timetable),
      ("schedule", example_schedule),
    ],
    scene,
  )
}

pub fn with_world(world: WideWorld, scene: fn()) {
  scenarios.run(main, autostart: false, () => {
    write_file("table", world.table_file())
    write_file("order", world.order_file())
    write_file("timetable", world.timetable_file())
    scene()
  })
}

pub fn with_season(season: WideSeason, scene: fn()) {
  with_world(season.written_out(), () => {
    write_file("schedule", season.schedule_file())
    scene()
  })
}

pub fn write_table(rows: Str) { write_file("table", "{example_table.lines()[0]}\n{rows}") }

pub fn write_timetable(flights: Str) {
  write_file("timetable", "direction,airline,flight,terminal,time\n{flights}")
}

pub fn write_schedule(lines: Str) {
  write_file("schedule", "{example_schedule.lines()[0]}\n{lines}")
}

pub fn compared(flights: Str) -> Text {
  write_timetable(flights)
  run_command("compare table order timetable").stdout
}

pub fn printed(text: Str) -> CommandResult { CommandResult { stdout: "{text}\n" } }

pub fn refused(message: Str) -> CommandResult {
  CommandResult { exit_code: 2, stderr: "mct: {message}\n" }
}

test "a reader that goes away ends the tool with 141" with scenarios {
  with_example(() => {
    process = start_command("lookup table order 2027-03-01 BA-1@5 BA-2@5")
    process.close_output()
    expect process.wait_for_exit(1m) == 141
  })
}
