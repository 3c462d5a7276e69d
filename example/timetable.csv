direction,airline,flight,terminal,time
arrival,AA,100,3,2027-08-20T07:30+01:00
arrival,BA,1403,5,2027-08-20T08:00+01:00
departure,BA,304,5,2027-08-20T08:44+01:00
departure,BA,117,5,2027-08-20T08:45+01:00
departure,BA,175,5,2027-08-20T09:00+01:00
departure,BA,283,5,2027-08-20T09:30+01:00
