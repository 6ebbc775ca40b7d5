time,direction,card
2026-01-01 07:11,in,P1-5
2026-01-01 07:45,in,P3-3
2026-01-01 08:03,in,P2-2
2026-01-01 08:04,in,P2-3
2026-01-01 08:12,in,P2-1
2026-01-01 08:17,in,P2-5
2026-01-01 08:37,in,P1-2
2026-01-01 08:38,in,P1-4
2026-01-01 08:48,in,P3-4
2026-01-01 09:26,in,P3-1
2026-01-01 09:38,in,P3-2
2026-01-01 09:42,in,T5
2026-01-01 10:30,in,T1
2026-01-01 10:50,out,T5
2026-01-01 11:59,out,T1
2026-01-01 12:29,in,T4
2026-01-01 13:36,out,T4
2026-01-01 14:12,in,T3
2026-01-01 14:54,in,T2
2026-01-01 15:28,out,P1-4
2026-01-01 15:33,out,P2-5
2026-01-01 15:37,out,T2
2026-01-01 15:46,out,P3-3
2026-01-01 16:05,out,P2-3
2026-01-01 16:15,out,T3
2026-01-01 16:18,out,P1-5
2026-01-01 17:08,out,P2-2
2026-01-01 17:34,out,P2-1
2026-01-01 18:08,out,P1-2
2026-01-01 18:42,out,P3-2
2026-01-01 19:38,out,P3-4
2026-01-02 07:40,in,P2-1
2026-01-02 07:41,in,P3-3
2026-01-02 08:16,in,P1-4
2026-01-02 08:37,in,P2-2
2026-01-02 08:46,in,P1-5
2026-01-02 08:56,in,P3-5
2026-01-02 08:58,in,P2-4
2026-01-02 09:05,in,P3-4
2026-01-02 09:15,in,P3-1
2026-01-02 09:21,in,P3-2
2026-01-02 09:37,in,P2-3
2026-01-02 09:55,in,P1-1
2026-01-02 09:57,in,P1-2
2026-01-02 12:17,in,T8
2026-01-02 12:24,in,T6
2026-01-02 12:46,in,T7
2026-01-02 13:39,out,T6
2026-01-02 13:45,in,T9
2026-01-02 13:57,in,T10
2026-01-02 14:10,out,P3-3
2026-01-02 15:01,out,T9
2026-01-02 15:11,out,T10
2026-01-02 15:25,out,P2-1
2026-01-02 15:40,out,T7
2026-01-02 16:26,out,P1-4
2026-01-02 16:43,out,P2-4
2026-01-02 16:47,out,P2-3
2026-01-02 17:04,out,P2-2
2026-01-02 17:05,out,P1-2
2026-01-02 17:23,out,P3-5
2026-01-02 17:28,out,P1-5
2026-01-02 17:28,out,P3-1
2026-01-02 18:12,out,P3-4
2026-01-02 18:34,out,P1-1
2026-01-02 19:59,out,P3-2
2026-01-05 07:06,in,P3-5
2026-01-05 07:28,in,P3-4
2026-01-05 07:55,in,P3-3
2026-01-05 08:06,in,P2-2
2026-01-05 08:09,in,P2-3
2026-01-05 08:13,in,P1-1
2026-01-05 08:18,in,T15
2026-01-05 08:20,in,P2-4
2026-01-05 08:25,in,P2-1
2026-01-05 09:11,out,T15
2026-01-05 09:13,in,P1-3
2026-01-05 09:25,in,P2-5
2026-01-05 09:44,in,P1-4
2026-01-05 10:16,in,T13
2026-01-05 11:18,out,T13
2026-01-05 12:22,in,T11
2026-01-05 12:42,out,P3-5
2026-01-05 13:58,out,T11
2026-01-05 14:00,out,P2-4
2026-01-05 14:05,in,T14
2026-01-05 14:32,in,T12
2026-01-05 15:13,out,P3-1
2026-01-05 15:31,out,P1-4
2026-01-05 15:53,out,P3-3
2026-01-05 16:11,out,P2-3
2026-01-05 16:13,out,P2-1
2026-01-05 16:13,out,T12
2026-01-05 16:54,out,P3-4
2026-01-05 16:55,out,T14
2026-01-05 17:15,out,P2-5
2026-01-05 19:36,out,P2-2
2026-01-05 19:47,out,P1-3
2026-01-06 07:02,in,P1-4
2026-01-06 07:38,in,P3-1
2026-01-06 07:47,out,P1-1
2026-01-06 08:00,in,P2-3
2026-01-06 08:14,in,P3-2
2026-01-06 08:44,in,P1-2
2026-01-06 08:44,in,P3-4
2026-01-06 09:11,in,P2-2
2026-01-06 09:14,in,P2-1
2026-01-06 09:25,in,P2-4
2026-01-06 09:30,in,P2-5
2026-01-06 09:37,in,P3-5
2026-01-06 10:14,in,P1-3
2026-01-06 11:31,in,T19
2026-01-06 11:58,in,T20
2026-01-06 12:21,in,T17
2026-01-06 12:44,in,T18
2026-01-06 12:58,out,T17
2026-01-06 13:44,out,T19
2026-01-06 13:45,out,T20
2026-01-06 13:58,in,T16
2026-01-06 14:27,out,P3-1
2026-01-06 14:28,out,P2-3
2026-01-06 14:29,out,T18
2026-01-06 14:56,out,T16
2026-01-06 16:12,out,P2-4
2026-01-06 16:14,out,P3-5
2026-01-06 16:41,out,P1-4
2026-01-06 17:00,out,P2-1
2026-01-06 17:07,out,P2-5
2026-01-06 18:11,out,P1-2
2026-01-06 18:59,out,P1-3
2026-01-06 19:02,out,P3-2
2026-01-06 20:25,out,P2-2
2026-01-07 07:37,in,P2-4
2026-01-07 07:52,in,P2-5
2026-01-07 08:09,out,P3-4
2026-01-07 08:11,in,P2-3
2026-01-07 08:32,in,P3-2
2026-01-07 08:38,in,P2-1
2026-01-07 08:41,in,P1-3
2026-01-07 08:42,in,P1-1
2026-01-07 09:48,in,P1-5
2026-01-07 10:04,in,T24
2026-01-07 11:26,out,T24
2026-01-07 11:34,in,T25
2026-01-07 11:51,in,T22
2026-01-07 12:00,in,T23
2026-01-07 12:04,in,T21
2026-01-07 13:35,out,T25
2026-01-07 13:40,out,T23
2026-01-07 13:48,out,T21
2026-01-07 14:54,out,T22
2026-01-07 15:18,out,P1-3
2026-01-07 15:26,out,P2-3
2026-01-07 16:33,out,P2-4
2026-01-07 18:18,out,P2-1
2026-01-07 18:46,out,P1-1
2026-01-07 20:48,out,P1-5
2026-01-08 07:11,in,P3-1
2026-01-08 07:44,in,P3-4
2026-01-08 07:57,in,P2-3
2026-01-08 08:00,in,P3-5
2026-01-08 08:15,in,P1-5
2026-01-08 08:39,in,P1-3
2026-01-08 08:42,in,P3-3
2026-01-08 08:44,in,P1-4
2026-01-08 09:13,in,P2-4
2026-01-08 09:20,out,P2-5
2026-01-08 09:48,in,P1-2
2026-01-08 11:29,in,T28
2026-01-08 12:00,in,T26
2026-01-08 12:02,out,T27
2026-01-08 12:27,out,T28
2026-01-08 12:58,in,T30
2026-01-08 12:58,out,T26
2026-01-08 13:51,out,T30
2026-01-08 14:00,out,P1-4
2026-01-08 15:10,in,T29
2026-01-08 15:30,out,P1-5
2026-01-08 16:45,out,T29
2026-01-08 17:14,out,P2-3
2026-01-08 17:42,out,P3-1
2026-01-08 18:02,out,P1-3
2026-01-08 18:13,out,P2-4
2026-01-08 18:16,out,P1-2
2026-01-08 18:20,out,P3-4
2026-01-08 18:29,out,P3-5
2026-01-08 18:41,out,P3-3
2026-01-09 11:32,in,T35
2026-01-09 12:32,in,T32
2026-01-09 12:49,out,T35
2026-01-09 13:06,in,T33
2026-01-09 13:10,in,T34
2026-01-09 13:34,in,T31
2026-01-09 13:50,out,T32
2026-01-09 15:04,out,T34
2026-01-09 15:38,out,T31
2026-01-09 16:04,out,T33
