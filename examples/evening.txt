# day, time, booth, and then a coin in cents or a selection
1 19:00:00 window coin 25
1 19:00:04 window select 4A
1 19:00:20 corner select 9A
1 19:00:25 corner coin 10
1 19:00:30 window select 2B
1 19:00:30.5 corner select 9A
1 19:00:40 corner select 9A
1 19:00:45 window select 2B
1 19:01:10 counter coin 5
1 19:01:15 counter select 9A
