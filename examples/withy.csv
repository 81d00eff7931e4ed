date,time,kind,height
2027-01-01,02:12,high,1.78
2027-01-01,06:43,low,0.76
2027-01-01,14:24,high,1.67
2027-01-01,19:03,low,0.52
2027-01-02,03:00,high,1.86
2027-01-02,07:31,low,0.63
2027-01-02,15:14,high,1.76
2027-01-02,19:49,low,0.43
2027-01-03,03:43,high,1.92
2027-01-03,08:14,low,0.50
2027-01-03,15:59,high,1.82
2027-01-03,20:31,low,0.36
2027-01-04,04:22,high,1.95
2027-01-04,08:55,low,0.39
2027-01-04,16:40,high,1.86
2027-01-04,21:12,low,0.32
2027-01-05,04:59,high,1.95
2027-01-05,09:35,low,0.32
2027-01-05,17:20,high,1.87
2027-01-05,21:52,low,0.31
2027-01-06,05:34,high,1.93
2027-01-06,10:14,low,0.28
2027-01-06,17:59,high,1.86
2027-01-06,22:31,low,0.35
2027-01-07,03:31,high,1.83
2027-01-07,04:11,low,1.82
2027-01-07,06:07,high,1.88
2027-01-07,10:54,low,0.29
2027-01-07,18:37,high,1.82
2027-01-07,23:12,low,0.42
2027-01-08,04:01,high,1.83
2027-01-08,05:22,low,1.81
2027-01-08,06:36,high,1.82
2027-01-08,11:35,low,0.33
2027-01-08,19:17,high,1.78
2027-01-08,23:53,low,0.53
2027-01-09,04:38,high,1.81
2027-01-09,12:18,low,0.41
2027-01-09,19:59,high,1.72
2027-01-10,00:37,low,0.65
2027-01-10,05:21,high,1.76
2027-01-10,13:04,low,0.51
2027-01-10,20:45,high,1.67
2027-01-11,01:26,low,0.79
2027-01-11,06:12,high,1.70
2027-01-11,13:57,low,0.62
2027-01-11,21:40,high,1.63
2027-01-12,02:25,low,0.91
2027-01-12,07:17,high,1.63
2027-01-12,15:01,low,0.71
2027-01-12,22:50,high,1.61
2027-01-13,03:39,low,0.97
2027-01-13,08:33,high,1.57
2027-01-13,16:15,low,0.74
2027-01-14,00:12,high,1.64
2027-01-14,04:57,low,0.95
2027-01-14,09:49,high,1.54
2027-01-14,11:02,low,1.53
2027-01-14,12:10,high,1.54
2027-01-14,17:26,low,0.70
2027-01-15,01:25,high,1.71
2027-01-15,06:02,low,0.84
2027-01-15,13:40,high,1.61
2027-01-15,18:25,low,0.62
2027-01-16,02:22,high,1.79
2027-01-16,06:55,low,0.71
2027-01-16,14:39,high,1.70
2027-01-16,19:14,low,0.52
2027-01-17,03:09,high,1.87
2027-01-17,07:41,low,0.57
2027-01-17,15:27,high,1.78
2027-01-17,19:59,low,0.44
2027-01-18,03:50,high,1.92
2027-01-18,08:24,low,0.44
2027-01-18,16:11,high,1.85
2027-01-18,20:41,low,0.37
2027-01-19,04:29,high,1.94
2027-01-19,09:04,low,0.34
2027-01-19,16:52,high,1.88
2027-01-19,21:21,low,0.34
2027-01-20,05:05,high,1.93
2027-01-20,09:44,low,0.28
2027-01-20,17:31,high,1.89
2027-01-20,22:01,low,0.35
2027-01-21,05:39,high,1.91
2027-01-21,10:24,low,0.25
2027-01-21,18:10,high,1.87
2027-01-21,22:41,low,0.39
2027-01-22,03:31,high,1.83
2027-01-22,04:37,low,1.82
2027-01-22,06:11,high,1.86
2027-01-22,11:04,low,0.27
2027-01-22,18:49,high,1.83
2027-01-22,23:21,low,0.47
2027-01-23,04:06,high,1.83
2027-01-23,05:47,low,1.79
2027-01-23,06:37,high,1.80
2027-01-23,11:45,low,0.32
2027-01-23,19:28,high,1.78
2027-01-24,00:03,low,0.57
2027-01-24,04:45,high,1.80
2027-01-24,12:28,low,0.41
2027-01-24,20:11,high,1.72
2027-01-25,00:48,low,0.70
2027-01-25,05:30,high,1.74
2027-01-25,13:15,low,0.53
2027-01-25,20:58,high,1.67
2027-01-26,01:39,low,0.82
2027-01-26,06:25,high,1.67
2027-01-26,14:10,low,0.64
2027-01-26,21:54,high,1.63
2027-01-27,02:42,low,0.93
2027-01-27,07:34,high,1.60
2027-01-27,15:17,low,0.73
2027-01-27,23:06,high,1.62
2027-01-28,03:59,low,0.97
2027-01-28,08:54,high,1.55
2027-01-28,16:32,low,0.75
2027-01-29,00:28,high,1.65
2027-01-29,05:14,low,0.91
2027-01-29,10:21,high,1.53
2027-01-29,10:41,low,1.53
2027-01-29,12:43,high,1.55
2027-01-29,17:41,low,0.71
2027-01-30,01:37,high,1.72
2027-01-30,06:16,low,0.79
2027-01-30,13:58,high,1.64
2027-01-30,18:37,low,0.62
2027-01-31,02:31,high,1.80
2027-01-31,07:06,low,0.65
2027-01-31,14:54,high,1.73
2027-01-31,19:25,low,0.53
