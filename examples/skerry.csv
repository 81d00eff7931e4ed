date,time,kind,height
2027-01-01,02:14,high,4.17
2027-01-01,08:30,low,1.09
2027-01-01,14:39,high,4.10
2027-01-01,20:56,low,0.72
2027-01-02,03:18,high,4.44
2027-01-02,09:32,low,0.77
2027-01-02,15:41,high,4.42
2027-01-02,21:55,low,0.43
2027-01-03,04:12,high,4.74
2027-01-03,10:25,low,0.42
2027-01-03,16:34,high,4.75
2027-01-03,22:46,low,0.17
2027-01-04,05:00,high,5.00
2027-01-04,11:12,low,0.12
2027-01-04,17:21,high,5.03
2027-01-04,23:32,low,-0.03
2027-01-05,05:44,high,5.18
2027-01-05,11:55,low,-0.09
2027-01-05,18:06,high,5.22
2027-01-06,00:16,low,-0.12
2027-01-06,06:26,high,5.25
2027-01-06,12:37,low,-0.20
2027-01-06,18:48,high,5.28
2027-01-07,00:58,low,-0.10
2027-01-07,07:06,high,5.21
2027-01-07,13:17,low,-0.19
2027-01-07,19:30,high,5.23
2027-01-08,01:39,low,0.04
2027-01-08,07:46,high,5.05
2027-01-08,13:58,low,-0.06
2027-01-08,20:12,high,5.05
2027-01-09,02:21,low,0.29
2027-01-09,08:27,high,4.80
2027-01-09,14:39,low,0.17
2027-01-09,20:56,high,4.79
2027-01-10,03:05,low,0.61
2027-01-10,09:10,high,4.48
2027-01-10,15:23,low,0.47
2027-01-10,21:42,high,4.47
2027-01-11,03:52,low,0.96
2027-01-11,09:56,high,4.13
2027-01-11,16:12,low,0.81
2027-01-11,22:35,high,4.13
2027-01-12,04:47,low,1.31
2027-01-12,10:50,high,3.79
2027-01-12,17:10,low,1.13
2027-01-12,23:39,high,3.84
2027-01-13,05:54,low,1.58
2027-01-13,11:58,high,3.53
2027-01-13,18:20,low,1.36
2027-01-14,00:55,high,3.68
2027-01-14,07:14,low,1.68
2027-01-14,13:19,high,3.44
2027-01-14,19:40,low,1.42
2027-01-15,02:11,high,3.69
2027-01-15,08:30,low,1.60
2027-01-15,14:35,high,3.53
2027-01-15,20:50,low,1.33
2027-01-16,03:14,high,3.82
2027-01-16,09:29,low,1.40
2027-01-16,15:34,high,3.74
2027-01-16,21:45,low,1.16
2027-01-17,04:02,high,4.00
2027-01-17,10:14,low,1.16
2027-01-17,16:20,high,3.98
2027-01-17,22:29,low,0.97
2027-01-18,04:41,high,4.19
2027-01-18,10:51,low,0.92
2027-01-18,16:58,high,4.23
2027-01-18,23:06,low,0.79
2027-01-19,05:15,high,4.37
2027-01-19,11:24,low,0.68
2027-01-19,17:33,high,4.46
2027-01-19,23:40,low,0.63
2027-01-20,05:47,high,4.53
2027-01-20,11:56,low,0.47
2027-01-20,18:06,high,4.65
2027-01-21,00:13,low,0.51
2027-01-21,06:19,high,4.66
2027-01-21,12:28,low,0.29
2027-01-21,18:40,high,4.79
2027-01-22,00:47,low,0.43
2027-01-22,06:51,high,4.74
2027-01-22,13:01,low,0.18
2027-01-22,19:14,high,4.87
2027-01-23,01:21,low,0.41
2027-01-23,07:25,high,4.76
2027-01-23,13:37,low,0.14
2027-01-23,19:51,high,4.86
2027-01-24,01:58,low,0.47
2027-01-24,08:02,high,4.71
2027-01-24,14:15,low,0.19
2027-01-24,20:31,high,4.78
2027-01-25,02:39,low,0.59
2027-01-25,08:43,high,4.59
2027-01-25,14:58,low,0.32
2027-01-25,21:16,high,4.62
2027-01-26,03:25,low,0.78
2027-01-26,09:30,high,4.39
2027-01-26,15:47,low,0.52
2027-01-26,22:08,high,4.41
2027-01-27,04:19,low,0.99
2027-01-27,10:26,high,4.17
2027-01-27,16:45,low,0.75
2027-01-27,23:10,high,4.20
2027-01-28,05:25,low,1.16
2027-01-28,11:34,high,3.99
2027-01-28,17:56,low,0.93
2027-01-29,00:24,high,4.09
2027-01-29,06:42,low,1.21
2027-01-29,12:54,high,3.94
2027-01-29,19:15,low,0.96
2027-01-30,01:41,high,4.14
2027-01-30,08:00,low,1.08
2027-01-30,14:12,high,4.09
2027-01-30,20:30,low,0.82
2027-01-31,02:51,high,4.33
2027-01-31,09:07,low,0.80
2027-01-31,15:20,high,4.37
2027-01-31,21:34,low,0.58
2027-02-01,03:50,high,4.60
2027-02-01,10:04,low,0.47
2027-02-01,16:16,high,4.69
2027-02-01,22:28,low,0.33
2027-02-02,04:41,high,4.84
2027-02-02,10:53,low,0.17
2027-02-02,17:06,high,4.97
2027-02-02,23:16,low,0.13
2027-02-03,05:26,high,5.03
2027-02-03,11:38,low,-0.05
2027-02-03,17:51,high,5.17
2027-02-04,00:01,low,0.02
2027-02-04,06:08,high,5.12
2027-02-04,12:19,low,-0.17
2027-02-04,18:33,high,5.25
2027-02-05,00:42,low,0.02
2027-02-05,06:48,high,5.11
2027-02-05,12:59,low,-0.18
2027-02-05,19:14,high,5.22
2027-02-06,01:23,low,0.12
2027-02-06,07:28,high,4.99
2027-02-06,13:39,low,-0.07
2027-02-06,19:54,high,5.07
2027-02-07,02:03,low,0.33
2027-02-07,08:06,high,4.77
2027-02-07,14:18,low,0.14
2027-02-07,20:35,high,4.82
2027-02-08,02:43,low,0.61
2027-02-08,08:46,high,4.49
2027-02-08,14:58,low,0.43
2027-02-08,21:17,high,4.51
2027-02-09,03:25,low,0.93
2027-02-09,09:27,high,4.17
2027-02-09,15:41,low,0.76
2027-02-09,22:02,high,4.17
2027-02-10,04:12,low,1.26
2027-02-10,10:14,high,3.84
2027-02-10,16:30,low,1.10
2027-02-10,22:55,high,3.85
2027-02-11,05:08,low,1.54
2027-02-11,11:11,high,3.56
2027-02-11,17:31,low,1.40
2027-02-12,00:01,high,3.61
2027-02-12,06:18,low,1.72
2027-02-12,12:25,high,3.39
2027-02-12,18:46,low,1.57
2027-02-13,01:17,high,3.51
2027-02-13,07:37,low,1.72
2027-02-13,13:47,high,3.40
2027-02-13,20:05,low,1.56
2027-02-14,02:28,high,3.58
2027-02-14,08:45,low,1.56
2027-02-14,14:56,high,3.58
2027-02-14,21:09,low,1.41
2027-02-15,03:24,high,3.75
2027-02-15,09:37,low,1.31
2027-02-15,15:48,high,3.85
2027-02-15,21:58,low,1.20
2027-02-16,04:08,high,3.98
2027-02-16,10:19,low,1.02
2027-02-16,16:30,high,4.14
2027-02-16,22:39,low,0.96
2027-02-17,04:45,high,4.21
2027-02-17,10:55,low,0.72
2027-02-17,17:08,high,4.43
2027-02-17,23:16,low,0.74
2027-02-18,05:20,high,4.45
2027-02-18,11:30,low,0.44
2027-02-18,17:43,high,4.68
2027-02-18,23:51,low,0.54
2027-02-19,05:54,high,4.65
2027-02-19,12:05,low,0.21
2027-02-19,18:19,high,4.88
2027-02-20,00:26,low,0.40
2027-02-20,06:29,high,4.80
2027-02-20,12:40,low,0.04
2027-02-20,18:55,high,5.01
2027-02-21,01:02,low,0.32
2027-02-21,07:05,high,4.88
2027-02-21,13:17,low,-0.03
2027-02-21,19:33,high,5.04
2027-02-22,01:40,low,0.31
2027-02-22,07:44,high,4.88
2027-02-22,13:56,low,-0.01
2027-02-22,20:13,high,4.98
2027-02-23,02:21,low,0.40
2027-02-23,08:25,high,4.78
2027-02-23,14:39,low,0.12
2027-02-23,20:57,high,4.83
2027-02-24,03:06,low,0.55
2027-02-24,09:11,high,4.60
2027-02-24,15:27,low,0.34
2027-02-24,21:46,high,4.60
2027-02-25,03:57,low,0.76
2027-02-25,10:05,high,4.36
2027-02-25,16:22,low,0.61
2027-02-25,22:43,high,4.36
2027-02-26,04:58,low,0.97
2027-02-26,11:09,high,4.14
2027-02-26,17:28,low,0.86
2027-02-26,23:52,high,4.16
2027-02-27,06:10,low,1.09
2027-02-27,12:25,high,4.02
2027-02-27,18:45,low,0.99
2027-02-28,01:09,high,4.10
2027-02-28,07:29,low,1.05
2027-02-28,13:46,high,4.08
2027-02-28,20:04,low,0.94
