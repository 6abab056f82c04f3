Minutes owed to Maya as of 2027-01-08
The amended plan took effect on 2026-11-09. It covers the weeks of 2026-10-26 to 2027-01-04.

Service             Required  Delivered  Substituted  Excused  Missed  Not offered  Owed
individual reading       396         90          135       15      15          141   156
group reading            120         90            0        0      30            0    30
Owed = missed + not offered
