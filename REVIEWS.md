# Reviews

## 2027-01-07, of 2994dfa

### What was tried
- 12,000 random caseloads of one to four students, with logs, rates, closures and `make_ups_by`,
  against a separate model of the rules in README.md and NOTES.md. The minutes owed, make-ups, held
  time and "no room" lines all agreed, and each caseload of one matched its single case.
- Logging the make-ups of 2,666 single cases as given. What was then owed was what had been
  unscheduled, but for one minute of rounding in one case, which README.md warns of.
- Changing each excused absence to a delivered session in 12,000 single cases. That found the bug.
- Dates from 0000 to 9999, bad dates, times and numbers, odd names, repeated keys, a file cut short
  or doubled, and the program's own output. Each was answered or refused, with no panic.
- 120 students with a year of dated sessions and commitments, which took about 3 s.

### Bug
**An excused absence can cancel more than its session would have earned.** It's rare: this input
needs two rates, one of them above one for one.

```json
{"student": "Ana", "as_of": "2027-01-08",
 "calendar": {"first_day": "2027-01-04", "last_day": "2027-01-29"},
 "plans": {
   "original": {"effective": "2027-01-04", "requires": []},
   "amended": {"effective": "2027-01-04", "requires": [
     {"service": "individual reading", "minutes_per_week": 30},
     {"service": "group reading", "minutes_per_week": 60}]}},
 "district": {"substitutions": [
   {"from": "group phonics", "to": "individual reading", "minutes": 2, "count_as": 1},
   {"from": "individual reading", "to": "group reading", "minutes": 1, "count_as": 2}]},
 "log": [
   {"date": "2027-01-04", "time": "09:00-10:00", "service": "group phonics", "outcome": "delivered"},
   {"date": "2027-01-05", "time": "09:00-09:30", "service": "individual reading", "outcome": "excused"}]}
```

- **The right answer:** by rule 4 in NOTES.md, the absence cancels no more than the session would
  have earned. With `delivered` in place of `excused`, the program credits it with 30 minutes, and
  60 of group reading are owed. So the absence may cancel at most 30, and at least 30 stay owed.
- **What it did:** it excused all 60 minutes of group reading, owed 0, and printed "Nothing is left
  to schedule." Being absent from half an hour costs Ana an hour of make-ups, with no warning.
- With the second rate at 1 for 1, the absence still cancels 30 minutes of group reading, of which
  the session would have earned none. She's owed 30 if she was absent, and 60 if she came.

### For the owner to decide
These follow the written rules, but could hurt a user. They use the week and free periods of
examples/caseload.json (09:00-09:30, Monday to Wednesday), with the calendar run on to 2027-01-29.

1. **Time that's needed after a student's date is hidden, so nothing says why there are no
   make-ups.** Ben requires 90 minutes, has no regular session, and his date is 2027-01-08. Ana has
   no date and is owed 90. The teacher's schedule is just "No make-up sessions are scheduled", with
   no held time and no "no room" line. Nine periods look free, and a teacher who gave them to Ana
   would take Ben's regular time. Should it be listed while anyone still wants a make-up?
2. **Held time can outlast the date by months, against the ticket.** This is the open question in
   NOTES.md. With a calendar to June, Ana requires 300 and has it in her timetable. Ben requires 60,
   has no regular session, and his date is 2027-01-12. His report lists held time to 2027-03-16.
   Ending it sooner would hide more time as in 1, so decide the two together.
3. **The list's order can stop everyone's make-ups.** Ana and Ben require 30 each and have no
   regular sessions, and Ben can only come on Monday. With Ana first, every week says "no room" for
   Ben, and nobody has a make-up. With Ben first, both fit and Ana has hers.
4. **A group's regular time is held once for each student.** Four who require 30 minutes of group
   reading, with no regular session, get "no room" every week, though one period would serve all.
5. **A single case doesn't say when its regular time won't fit.** Ana requires 120 and has no
   regular session. Each week holds 90, and nothing says that she'll fall 30 further behind.
6. **A promised date can be missed when it could have been met.** With a date of 2027-01-11, Ben
   gets nothing, since Ana, who has no date, takes that Monday. The ticket asks for that. Booking
   early does it too: with the day in the second of README.md's "Three limits" as the date, 15 of
   45 minutes are unscheduled, though all would fit that afternoon.
7. **The order of the district's rates changes the debt.** The first of those limits owes 30
   minutes or none, and the report doesn't point to the order.
8. **A calendar that ends in 9999 is slow for a caseload.** 25 students who are each owed 35
   minutes of group reading, with a shortest make-up of 30, took 61 s. Ending it in 2099 took 0.7 s.

## 2027-01-07, a second look, of 4f0597c
The code is the same as in the review above, so its bug and its eight points still stand.

### What was tried
- 6,000 random caseloads with no dates, against a build of d65ab5b, from before `make_ups_by`. The
  reports, ledgers and JSON were the same, as the ticket asks.
- The same caseloads with each session split in two, the logs shuffled, and the free periods and
  regular sessions listed twice. No balance, make-up or held time changed. Nor did dropping a missed
  session or reordering a plan change what's owed.
- Adding a delivered session, or changing a missed one to excused or delivered. A student's total
  debt rose only once, by one minute of rounding.
- Living out 3,737 of those schedules: logging their regular sessions, held time and make-ups, and
  running again. None was refused, and nobody was then owed more than had been unscheduled.
- README.md's library example, from a new project. It compiles, and agrees with the command.
- Other ways to write times, dates and numbers, a byte order mark, UTF-16, nulls, deep nesting,
  control characters in subjects, a caseload inside a caseload, a folder, a pipe and a full disk.
  Each was answered or refused, with no panic.
- 200 students with two years of debt and no regular sessions, which took about 1 s. A single case
  with a calendar to 9999 took under 3 s.

### Bug
**Parts of a minute are carried between weeks, though README.md and NOTES.md say that they aren't.**
It's small, but it takes only an ordinary case: 45-minute groups at 2 for 1.

```json
{"student": "Ana", "as_of": "2027-01-15",
 "calendar": {"first_day": "2027-01-04", "last_day": "2027-01-29"},
 "plans": {
   "original": {"effective": "2027-01-04", "requires": []},
   "amended": {"effective": "2027-01-04", "requires": [
     {"service": "individual reading", "minutes_per_week": 60}]}},
 "district": {"substitutions": [
   {"from": "group reading", "to": "individual reading", "minutes": 2, "count_as": 1}]},
 "log": [
   {"date": "2027-01-05", "time": "09:00-09:45", "service": "group reading", "outcome": "delivered"},
   {"date": "2027-01-12", "time": "09:00-09:45", "service": "group reading", "outcome": "delivered"}]}
```

- **The right answer:** 44 substituted, and 76 owed. Each week is worth 22.5 minutes, just as in the
  last of README.md's "Three limits", where two such weeks count "as 22 and 22, and not as 45".
  NOTES.md agrees that fractions go to the student, and "aren't carried between weeks".
- **What it did:** 45 substituted, and 75 owed. The ledger credits the first week with one more
  minute, from "1 on 2027-01-05, 1 on 2027-01-12". Over 36 such weeks it credits 810, and not 792.
- 45 is within the district's rate, and README.md also promises that no minute is owed while unused
  time could settle it. The two promises conflict here, so the owner may prefer to change the words.

### For the owner to decide
These follow the written rules, but could hurt a user. They use the week and free periods of
examples/caseload.json, unless they give others.

9. **One student's week away stops everyone's make-ups.** Ben is owed nothing, and has a commitment
   all day from 2027-01-11 to 2027-01-15. The report says "no room" for his regular time, and Ana
   gets none of her 90 minutes. The three free periods, which Ben couldn't use, stay empty.
10. **A make-up can be put off for months to gain one minute.** Ana is owed 31, and the shortest
    make-up is 20. The teacher is free each Monday at 09:00-09:30, and for an hour on 2027-06-10.
    With a calendar to June, her only make-up is on that day, though 30 would fit on 2027-01-11.
11. **A moved make-up leaves an empty period that another student needs.** The shortest make-up is
    20, and the free periods are Monday 09:00-09:30 and Tuesday 09:00-09:40. Ana is owed 35. Ben is
    owed 30, and can't come on Tuesday. Ana has Tuesday, Monday is empty, and Ben has nothing.
12. **Held time can be too short to teach in.** Ana requires 31, has no regular session, and the
    shortest make-up is 15. Monday is held, and then Tuesday 09:00-09:01, with a make-up at 09:01.
13. **An absence that counts for nothing isn't listed,** as delivered time is. An excused half hour
    that's logged as "individual Reading" is owed as "Not offered". Neither the report nor the
    ledger mentions that session.
14. **A mistyped closure can wipe out the debt.** With a holiday from 2026-01-18 to 2027-01-18, in
    a calendar that begins on 2027-01-04, a case that's owed 60 says "No week is due yet" and
    "Nothing is left to schedule." The report never says how many school days it counted.
15. **A holiday forgives part of an earlier missed session.** Ana requires 60, in half hours on
    Tuesday and Thursday, and misses one. The next Monday is closed, and she has her usual two
    sessions. She's then owed 18 and not 30, though she has had no make-up.
