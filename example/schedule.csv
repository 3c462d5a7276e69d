direction,airline,flight,terminal,first_date,last_date,days,time
arrival,BA,1403,5,2027-08-02,2027-08-31,12345..,08:00+01:00
departure,BA,117,5,2027-08-19,2027-09-30,1234567,08:45+01:00
departure,BA,117,5,2027-08-01,2027-08-17,1234567,08:45+01:00
arrival,AA,100,3,2027-08-01,2027-09-30,1030500,07:30+01:00
departure,BA,175,5,2027-08-01,2027-09-30,7 531,09:00+01:00
