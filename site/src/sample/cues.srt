1
00:00:02,000 --> 00:00:07,240
Twice a day, the road to Varne
lies under four meters of water.

2
00:00:08,120 --> 00:00:10,160
Somebody has to say when it's safe to cross.

3
00:00:11,760 --> 00:00:15,000
I have been writing down the height
of the tide since I was nineteen years old.

4
00:00:15,200 --> 00:00:16,560
I'm eighty-one.

5
00:00:17,760 --> 00:00:20,120
- Have you ever missed one?
- One. I was giving birth.

6
00:00:20,680 --> 00:00:23,280
It was a neap tide anyway.

7
00:00:26,080 --> 00:00:30,000
Oddny Brekke is the last
tide clerk in the country.

8
00:00:30,120 --> 00:00:34,120
The post was officially abolished in 1974,
but nobody ever thought to come and tell her.

9
00:00:34,920 --> 00:00:37,520
They sent a letter, apparently.

10
00:00:38,480 --> 00:00:40,240
The postman didn't check the tide.

11
00:00:43,240 --> 00:00:47,400
This is the staff. Oak.
My father cut the notches.

12
00:00:47,880 --> 00:00:50,600
What you have to do is wait until the water
has more or less made up its mind.

13
00:00:51,000 --> 00:00:53,680
There. Three meters ten.

14
00:00:55,080 --> 00:00:57,000
She has filled 212 ledgers.

15
00:00:57,720 --> 00:01:00,680
They take up the spare room, the stairs
and most of the bath.

16
00:01:01,480 --> 00:01:02,680
I was never one for baths.

17
00:01:04,480 --> 00:01:05,960
I see enough water.

18
00:01:09,560 --> 00:01:13,200
In 2009, the ministry installed
an automatic gauge.

19
00:01:13,760 --> 00:01:15,960
We call it the Minister.

20
00:01:16,120 --> 00:01:19,600
It stands out there all day long doing nothing
at all, and it cost an absolute fortune.

21
00:01:20,240 --> 00:01:22,840
It samples every six seconds, by radar.

22
00:01:23,480 --> 00:01:25,120
In principle, it cannot be wrong.

23
00:01:25,440 --> 00:01:27,440
And in practice?

24
00:01:29,360 --> 00:01:30,800
There is a cormorant that sits on it.

25
00:01:34,200 --> 00:01:37,800
Her brother Aksel drives the island's only bus.

26
00:01:38,600 --> 00:01:40,480
The timetable just says "Ask Oddny."

27
00:01:41,080 --> 00:01:44,640
The tourists would much rather believe
whatever it is their phones are telling them.

28
00:01:44,760 --> 00:01:46,760
So I also own a tractor.

29
00:01:49,160 --> 00:01:52,800
Last winter, a student came
to look at the ledgers.

30
00:01:53,840 --> 00:01:56,680
I meant to stay for the afternoon.
I was there eleven weeks.

31
00:01:57,320 --> 00:02:00,200
Same staff, same eyes, for sixty-two years.

32
00:02:00,280 --> 00:02:04,200
There is really nothing else quite like it
anywhere along the whole of this coast.

33
00:02:04,760 --> 00:02:07,840
When I plotted it, I had to sit down.

34
00:02:10,040 --> 00:02:14,400
The sea at Varne has risen
nineteen centimeters.

35
00:02:15,920 --> 00:02:17,400
Well, I could have told her that.

36
00:02:18,520 --> 00:02:22,280
Father's bottom notch
hasn't been dry since 1998.

37
00:02:25,480 --> 00:02:27,560
Who will do it after you?

38
00:02:29,240 --> 00:02:31,880
The student has been asking
what rooms cost here.

39
00:02:32,360 --> 00:02:34,240
Her handwriting is quite honestly a disgrace.

40
00:02:34,320 --> 00:02:36,440
But she's punctual.

41
00:02:40,240 --> 00:02:43,040
High water tomorrow is at 5:42.

42
00:02:44,240 --> 00:02:45,800
Forty-four.
