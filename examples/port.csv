date,time,kind,height,moon
2027-07-17,04:35,low,0.9,
2027-07-17,10:47,high,4.5,
2027-07-17,17:00,low,0.8,
2027-07-17,23:12,high,4.6,
2027-07-18,05:25,low,0.6,
2027-07-18,11:37,high,4.7,
2027-07-18,17:50,low,0.5,full
2027-07-19,00:02,high,4.8,
2027-07-19,06:15,low,0.4,
2027-07-19,12:27,high,4.9,
2027-07-19,18:40,low,0.3,
2027-07-20,00:52,high,4.9,
2027-07-20,07:05,low,0.3,
2027-07-20,13:17,high,4.8,
2027-07-20,19:30,low,0.4,
