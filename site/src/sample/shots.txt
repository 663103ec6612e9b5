00:00:11,520
00:00:20,440
00:00:24,880
00:00:34,440
00:00:41,640
00:00:47,880
00:00:50,600
00:00:54,600
00:01:03,200
00:01:08,160
00:01:20,080
00:01:30,800
00:01:33,200
00:01:48,360
00:01:53,440
00:02:01,880
00:02:09,320
00:02:15,360
00:02:24,280
00:02:38,440
00:02:47,400
