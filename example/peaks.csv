date,peak_mw
2027-07-05,1410
2027-07-06,1435
2027-07-07,1450
2027-07-08,1440
2027-07-09,1420
2027-07-10,1360
2027-07-11,1270
2027-07-12,1380
2027-07-13,1395
2027-07-14,1370
2027-07-15,1350
2027-07-16,1340
2027-07-17,1290
2027-07-18,1210
2027-07-19,1290
2027-07-20,1310
2027-07-21,1305
2027-07-22,1280
2027-07-23,1275
2027-07-24,1230
2027-07-25,1150
2027-07-26,1270
2027-07-27,1285
2027-07-28,1300
2027-07-29,1320
2027-07-30,1335
2027-07-31,1280
2027-08-01,1190
