Minutes owed to Ana as of 2027-01-08
The amended plan took effect on 2027-01-04. It covers the weeks of 2027-01-04 to 2027-01-04.

Service             Required  Delivered  Substituted  Excused  Missed  Not offered  Owed
individual reading        90          0            0        0       0           90    90
Owed = missed + not offered

Day             Time         Minutes  Make-up session
Mon 2027-01-11  09:00-09:30       30  individual reading
Wed 2027-01-13  09:00-09:30       30  individual reading

Service             Owed  Scheduled  Unscheduled
individual reading    90         60           30
STILL OWED, with no session scheduled: 30 minutes.

Minutes owed to Ben as of 2027-01-08
The amended plan took effect on 2027-01-04. It covers the weeks of 2027-01-04 to 2027-01-04.

Service             Required  Delivered  Substituted  Excused  Missed  Not offered  Owed
individual reading        30          0            0        0       0           30    30
Owed = missed + not offered

Day             Time         Minutes  Make-up session
Tue 2027-01-12  09:00-09:30       30  individual reading

Service             Owed  Scheduled  Unscheduled
individual reading    30         30            0
Nothing is left to schedule.

The teacher's schedule
Day             Time         Minutes  Student  Make-up session
Mon 2027-01-11  09:00-09:30       30  Ana      individual reading
Tue 2027-01-12  09:00-09:30       30  Ben      individual reading
Wed 2027-01-13  09:00-09:30       30  Ana      individual reading

Student  Owed  Scheduled  Unscheduled
Ana        90         60           30
Ben        30         30            0
STILL OWED, with no session scheduled: 30 minutes.
