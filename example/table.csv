name,arrival_terminal,arrival_airline,arrival_flights,departure_terminal,departure_airline,departure_flights,first_date,last_date,minutes
within-5,5,,,5,,,,,60
3-to-5,3,,,5,,,,,90
ba-shuttle,5,BA,1300-1499,5,BA,,,,45
summer-works,3,,,5,,,2027-06-01,2027-08-31,120
train-closed,3,,,5,,,2027-08-15,2027-09-15,105
standard,,,,,,,,,75
