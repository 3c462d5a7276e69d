// Which row the old lookup and the new one give, worked out in the plainest way.
import ./journey { Code, Journey }
import ./minimum_times { MinimumTimes }
import ./precedence { Field }
import ./row { Row, Span, all_days, all_flights }

fn model_code_fits(wanted: Code?, code: Code) -> Bool { wanted is none or wanted == code }

fn model_number_fits(span: Span, number: Int) -> Bool {
  number >= span.first and number <= span.last
}

pub fn model_covers(row: Row, journey: Journey) -> Bool {
  model_code_fits(row.arrival.terminal, journey.arrival.terminal)
    and model_code_fits(row.departure.terminal, journey.departure.terminal)
    and model_code_fits(row.arrival.airline, journey.arrival.airline)
    and model_code_fits(row.departure.airline, journey.departure.airline)
    and model_number_fits(row.arrival.flights, journey.arrival.number)
    and model_number_fits(row.departure.flights, journey.departure.number)
    and model_number_fits(row.days, journey.day)
}

pub fn model_first_match(rows: [Row], journey: Journey) -> Size? {
  rows.find_where(row => model_covers(row, journey))
}

pub fn model_old_row(times: MinimumTimes, journey: Journey) -> Row {
  times.rows[model_first_match(times.rows, journey) else panic("there's a standard row")]
}

pub fn model_names(row: Row, field: Field) -> Bool {
  var blanked = row
  match field {
    :arrival_terminal => blanked.arrival.terminal = none
    :arrival_airline => blanked.arrival.airline = none
    :arrival_flights => blanked.arrival.flights = all_flights
    :departure_terminal => blanked.departure.terminal = none
    :departure_airline => blanked.departure.airline = none
    :departure_flights => blanked.departure.flights = all_flights
    :dates => blanked.days = all_days
  }

  blanked != row
}

// The covering rows that are left once each field, in order, has removed those that don't name it.
pub fn model_finalists(times: MinimumTimes, journey: Journey) -> List<Row> {
  var left = times.rows.filter(row => model_covers(row, journey))
  for field in times.order.fields {
    if left.any(row => model_names(row, field)) { left.retain(row => model_names(row, field)) }
  }

  left
}

pub fn model_new_row(times: MinimumTimes, journey: Journey) -> Row {
  model_finalists(times, journey).sorted_by(row => (-row.minutes, row.name[..]))[0]
}
