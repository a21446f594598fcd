unit,first_day,last_day
Surajgarh 1,2027-07-05,2027-07-11
Sagar Gas,2027-07-29,2027-08-01
