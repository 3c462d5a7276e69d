# The field that matters most comes first.
departure_flights
arrival_flights
departure_airline
arrival_airline
departure_terminal
arrival_terminal
dates
