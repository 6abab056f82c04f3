Minutes owed to Maya as of 2027-01-08
The amended plan took effect on 2026-11-09. It covers the weeks of 2026-10-26 to 2027-01-04.

Service             Required  Delivered  Substituted  Excused  Missed  Not offered  Owed
individual reading       396         90          135       15      15          141   156
group reading            120         90            0        0      30            0    30
Owed = missed + not offered

Day             Time         Minutes  Make-up session
Mon 2027-01-11  13:00-13:40       40  individual reading
Tue 2027-01-12  09:30-09:50       20  individual reading
Wed 2027-01-13  13:00-13:45       45  individual reading
Tue 2027-01-19  09:30-09:50       20  individual reading
Wed 2027-01-20  13:00-13:30       30  individual reading

Service             Owed  Scheduled  Unscheduled
individual reading   156        155            1
group reading         30          0           30
STILL OWED, with no session scheduled: 31 minutes.
