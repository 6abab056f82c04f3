# Notes

## Open questions about the spec
- **Is an excused absence owed?** Districts differ, so it's a district rule. It isn't owed unless
  the rule says so.
- **Are requirements always weekly?** They're taken to be. A plan that's written per month has to
  be restated per week.
- **Does a short week require less?** Yes: each school day carries a fifth of the week's minutes.
- **Can extra time be banked?** No. It makes up earlier weeks, and never pays for later ones.
- **Is time that was missed before the amendment still owed?** Yes, as the service that the
  original plan required.
- **What if the timetable has regular sessions of two services at once?** Only one can be given,
  and nothing says which. So neither is counted on, and free time is held for both.
- **When substitutions compete, is the smallest debt wanted?** They go by rate, and then in the
  district's order. If group reading may count as individual reading or writing, and group phonics
  only as reading, an hour of each can leave 30 minutes owed or none, depending on that order.
- **Should make-ups be early, or packed as tightly as they can be?** They're early. With a minimum of
  20 and a daily limit of 45, a morning's 30 minutes shut out an afternoon's 45. So a calendar that
  runs out can leave minutes unscheduled that another arrangement would fit.
- **Which shortfall does a make-up pay?** The latest week's, even if the session was missed later in
  that week, and time that wasn't offered before time that was missed. Paying the oldest first would
  move minutes between "Missed" and "Not offered".
- **Does an absence from a group excuse individual time?** Only at the district's rate. With no rate
  it excuses nothing, and neither it nor a missed group session shows in the report.
- **Does a session count toward a plan that begins later in its week?** Yes, since weeks are credited
  whole. Only an absence before the original plan doesn't. The alternative is to split that week.
- **May one service be both missed and delivered in the same minute?** It's accepted, as a session
  that took another's place. If the missed line is a mistake, "Missed" is too high, but "Owed" isn't.
- **Should fractions of a minute be carried between weeks?** They aren't. So at a rate such as 4 for
  3, a minute can turn up as owed after all the make-ups have been given.

## Rules that must always hold
1. No delivered minute is credited to two requirements.
2. Group time counts toward individual time only at the rate that the district allows, and so does
   any other substitute.
3. Every required minute is accounted for: it's credited, excused or owed.
4. An absence never cancels more than that session would have earned, in its own week.
5. Make-ups never replace regular time: a week with a make-up has all the time that it still requires
   either in the timetable or held. Nobody is booked twice at once.
6. Minutes that can't be scheduled stay visibly owed.
7. No weekday under a plan, up to `as_of`, goes uncounted unless the calendar lists it as closed.
8. Each delivered minute that isn't credited is in exactly one of the report's two kinds of line.

## Other rules
**Requirements**
- Weeks run from Monday to Sunday. Days after `as_of` that are outside the calendar require nothing.
- The amended plan replaces the whole original. In the week of the change, each covers its own days.
- A week isn't due until its last school day. Till then, its regular sessions aren't credited.
- Fractions of a minute go to the student: a week's requirement rounds up, and credit rounds down.

**Crediting**
- A week is credited from its own regular sessions, then with its excused absences, and then from
  make-ups and time to spare in that week or later ones. The latest shortfall is made up first.
- In each of those steps, a session goes to its own service, and then to substitutes from the best
  rate down, with ties in the district's order. There's no search for the smallest possible debt.
- Substitutions go one way and don't chain. A rate may be above one for one.
- An absence from a make-up, on a closed day or before the original plan excuses nothing.
- Time that was delivered on a weekend or a closed day counts.
- Subjects are compared exactly. Delivered time that counts for nothing is listed in the report.
- The "Waiting" lines follow the "Delivered but not credited" ones. Each kind has a line for each
  service, in the order in which its sessions first come in the log. A make-up never waits.

**Scheduling**
- Make-ups are as early and as long as they can be, and are of the very service that's owed. The
  service with the most left goes next. The one teacher is taken to give them all.
- Earlier make-ups are shortened if the last would be under the district's minimum. If they can't
  be, the shortest make-up moves to the next opening that's longer, to take those minutes in. What's
  left when no longer opening follows stays unscheduled.
- If a week's regular sessions don't cover the amended plan, because they aren't in the timetable or
  a holiday, a commitment or another service displaces them, free time after `as_of` is held for them.
- A regular session may be shorter than the shortest make-up. So time is held first in the week's
  openings that are too short for a make-up but last at least 15 minutes, and then in those that are
  long enough for one: earliest first, each from its start. Any other opening stays unused.
- A make-up may come before its week's held time, all of which is still listed. Time is held in every
  week up to the last make-up's, and to the calendar's end if another make-up is still wanted.
- In the week in progress, days that are past go by the log and not the timetable. Only a service's
  own regular sessions are counted on, if they were delivered or the district lets them off.
- Free periods that touch or overlap are joined.

**Refusals**
- A case is refused if its amendment takes effect before the original plan or after `as_of`, if a
  session is logged after `as_of`, or if a plan repeats a service or the district repeats a pair.
- So is one with an unknown field, or with overlapping sessions, unless one of the two was missed.
  Two absences from one service may never overlap, whether they were missed or excused.
- A calendar that's too short is reported only if nothing else is wrong with the case. A closure
  outside the calendar covers nothing.
