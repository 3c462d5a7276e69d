// A change of flights at the airport, with all that a row of the table can ask about it.
import time

// A terminal or an airline, such as 5, 2E, BA or U2.
pub type Code = Text where not it.is_empty() and it.bytes.all(b => b is 'A'..='Z' | '0'..='9')

pub type FlightNumber = Int where 1 <= it <= 9999

pub data Leg { airline: Code, number: FlightNumber, terminal: Code }

// `day` is the local date of the arrival.
pub data Journey { day: time.DayNumber, arrival: Leg, departure: Leg }

pub fn parse_code(text: Str) -> Code? { Code.of(text.upper_ascii()) }

pub fn parse_flight_number(text: Str) -> FlightNumber? {
  FlightNumber.of(try text.parse_digits(10))
}

pub fn parse_day(text: Str) -> time.DayNumber? { time.Date.parse(text)?.day_number() }

// A leg is written as AIRLINE-NUMBER@TERMINAL, since an airline's code may end in a digit.
pub Leg is Shown {
  fn text(self) -> Text { "{@airline}-{@number}@{@terminal}" }
}

pub Leg is FromText {
  misfit = "must be like BA-117@5"

  fn read(text: Str) -> Leg? {
    (flight, terminal) = text.cut('@')
    (airline, number) = flight.cut('-')
    Leg {
      airline: try parse_code(airline),
      number: try parse_flight_number(try number),
      terminal: try parse_code(try terminal),
    }
  }
}

pub Journey is Shown {
  fn text(self) -> Text { "{time.Date.from_day_number(@day)} {@arrival} {@departure}" }
}
