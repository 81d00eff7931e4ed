date,time,kind,height
2027-01-30,04:05,high,4.2
2027-01-30,10:30,low,-0.1
2027-01-30,16:45,high,4.4
2027-01-31,05:00,high,4.9
2027-01-31,11:20,low,0.3
