Minutes owed to Ana as of 2027-01-08
The amended plan took effect on 2027-01-04. It covers the weeks of 2027-01-04 to 2027-01-04.

Service             Required  Delivered  Substituted  Excused  Missed  Not offered  Owed
individual reading        60          0           15        0      15           30    45
group reading              0          0            0        0       0            0     0
Owed = missed + not offered

Day             Time         Minutes  Make-up session
Mon 2027-01-11  09:00-09:30       30  (none: kept for regular sessions)
Mon 2027-01-11  09:30-10:00       30  individual reading
Mon 2027-01-18  09:00-09:30       30  (none: kept for regular sessions)
Mon 2027-01-18  09:30-09:45       15  individual reading

Service             Owed  Scheduled  Unscheduled
individual reading    45         45            0
group reading          0          0            0
Nothing is left to schedule.
