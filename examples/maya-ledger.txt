Week of     Service             Minutes  As           From
2026-10-26  group reading            60  required
                                     30  delivered    30 on 2026-10-27
                                     30  missed       30 on 2026-10-29
2026-11-02  group reading            60  required
                                     60  delivered    30 on 2026-11-03, 30 on 2026-11-05
2026-11-09  individual reading       60  required
                                     30  delivered    30 on 2026-11-10, 30 on 2026-11-12 (group reading, 2 for 1)
                                     30  not offered
2026-11-16  individual reading       60  required
                                     15  delivered    30 on 2026-11-19 (group reading, 2 for 1)
                                     15  excused      30 on 2026-11-17 (group reading, 2 for 1)
                                     30  not offered
2026-11-23  individual reading       36  required
                                     15  delivered    30 on 2026-11-24 (group reading, 2 for 1)
                                     21  not offered
2026-11-30  individual reading       60  required
                                     30  delivered    30 on 2026-12-01, 30 on 2026-12-03 (group reading, 2 for 1)
                                     30  not offered
2026-12-07  individual reading       60  required
                                     15  delivered    30 on 2026-12-08 (group reading, 2 for 1)
                                     15  missed       30 on 2026-12-10 (group reading, 2 for 1)
                                     30  not offered
2026-12-14  individual reading       60  required
                                     30  delivered    30 on 2026-12-15, 30 on 2026-12-17 (group reading, 2 for 1)
                                     30  delivered    30 on 2027-01-06
2027-01-04  individual reading       60  required
                                     60  delivered    30 on 2027-01-05, 30 on 2027-01-07
