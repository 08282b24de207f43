day 0 00:00:00  option 14 can be met on day 14 00:00:01
day 0 00:00:00  option 16 can be met on day 16 00:00:01
day 0 00:00:00  option 18 can be met on day 18 00:00:01
day 0 01:00:00  option 14 can be met on day 14 01:00:00
day 0 01:00:00  option 16 can be met on day 16 01:00:00
day 0 01:00:00  option 18 can be met on day 18 01:00:00
day 7 00:00:00  option 14 was broken, as probe 2 read 1.20 C on day 5 00:00:00
day 7 00:00:00  option 14 can be met on day 19 00:00:01
day 7 00:00:00  option 14 can be met on day 19 01:00:00
day 17 00:00:00  it was recorded that probe 4 took over from probe 3 on day 15 00:00:00
day 17 00:00:00  option 16 completed the hold from day 0 01:00:00 to day 16 01:00:00
day 17 00:00:00  option 16 was met on day 16 01:00:00
day 18 01:00:00  option 18 completed the hold from day 0 01:00:00 to day 18 01:00:00
day 18 01:00:00  option 18 was met on day 18 01:00:00
day 19 01:00:00  option 14 completed the hold from day 5 01:00:00 to day 19 01:00:00
day 19 01:00:00  option 14 was met on day 19 01:00:00
post 1 was held by probe 1 from day 0 00:00:00
post 2 was held by probe 2 from day 0 00:00:00
post 3 was held by probe 3 from day 0 00:00:00 to day 14 23:59:59
post 3 was held by probe 4 from day 15 00:00:00
