unit,days,earliest_day,latest_day
Surajgarh 3,10,,
Nadipur 1,5,2027-07-12,
Neelgiri Hydro 1,3,,2027-07-25
Sagar Gas,4,2027-07-26,2027-08-01
