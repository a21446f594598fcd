unit,capacity_mw,partial_mw,full_percent,partial_percent,out_percent
Nadipur 1,500,300,90,6,4
Nadipur 2,500,300,91,5.5,3.5
Surajgarh 1,210,120,86,8,6
Surajgarh 2,210,120,86,8,6
Surajgarh 3,250,150,89,6.5,4.5
Sagar Gas,156,100,93,4,3
Neelgiri Hydro 1,135,67.5,96,3,1
Neelgiri Hydro 2,135,67.5,96,3,1
Ghatkot Hydro,62.5,0,98,0,2
