# Notes

## Open questions about the spec
None.

## Rules that must always hold
1. No delivered minute is credited to two requirements.
2. Group time counts toward individual time only at the rate that the district allows, and so does
   any other substitute.
3. Every required minute is accounted for: it's credited, excused or owed.
4. An absence never cancels more than that session would have earned, in its own week. Excused
   absences never leave a service lacking less in their week than attending those sessions would
   have.
5. Make-ups never replace regular time: a week with a make-up has all the time that it still
   requires either in the timetable or held. Nobody is booked twice at once.
6. Minutes that can't be scheduled stay visibly owed.
7. No weekday under a plan, up to `as_of`, goes uncounted unless the calendar lists it as closed.
8. Each delivered minute that isn't credited is in exactly one of the report's two kinds of line.
9. In a caseload, the teacher is never booked twice. No make-up or held time shares a minute with
   anyone's regular session, held time or make-up, except that students may share a make-up of one
   group service.
10. In a week with anyone's make-up, every student has all the time that they still require either
    in the timetable or held.
11. Each student's balances are what they'd be alone, and a caseload of one has the make-ups, held
    time and "no room" lines of its single case.
12. No make-up falls after its student's `make_ups_by`.
13. That date changes no balance, and what doesn't fit by then stays visibly owed.
14. Every listed week shows all the regular time that each student still needs beyond the timetable,
    as held time or in a "no room" line.

## Other rules
**Requirements**
- Requirements are weekly. A plan that's written per month has to be restated per week.
- Weeks run from Monday to Sunday. Each school day carries a fifth of the week's minutes, so a short
  week requires less. Days after `as_of` that are outside the calendar require nothing.
- The amended plan replaces the whole original. In the week of the change, each covers its own days.
- A week isn't due until its last school day. Till then, its regular sessions aren't credited.
- Fractions of a minute go to the student: a week's requirement rounds up, and credit rounds down.
  Whole logged minutes that are left over are time to spare, so those of several weeks may add up.

**Crediting**
- A week is credited from its own regular sessions, then with its excused absences, and then from
  make-ups and time to spare in that week or later ones.
- The latest week's shortfall is made up first, even if the session was missed later in that week,
  and time that wasn't offered before time that was missed.
- Weeks are credited whole, so delivered time counts toward a plan that begins later in its week.
- At each step, a session goes to its own service, and then to substitutes from the best rate down,
  with ties in the district's order. There's no search for the smallest possible debt.
- Substitutions go one way and don't chain. A rate may be above one for one.
- An excused absence isn't owed, unless the district's rule says so.
- Absences that aren't owed cancel a service's minutes only down to what it would lack had the
  student come to them all, counting just that week's regular sessions. An absence that excuses
  nothing, such as one on a closed day, isn't among those that they're supposed to have come to.
- Time that was missed before the amendment is still owed, as the original plan's service.
- An absence from a group excuses individual time only at the district's rate. With no rate it
  excuses none, and neither it nor a missed group session shows in the individual balance.
- An absence from a make-up, on a closed day or before the original plan excuses nothing.
- Time that was delivered on a weekend or a closed day counts.
- Subjects are compared exactly. Delivered time that counts for nothing is listed in the report.
- The "Waiting" lines follow the "Delivered but not credited" ones. Each kind has a line for each
  service, in the order in which its sessions first come in the log. A make-up never waits.

**Scheduling**
- Make-ups are as early and as long as they can be, and are of the very service that's owed. The
  service with the most left goes next. The one teacher is taken to give them all. An early
  make-up is booked even if a later one would let more minutes fit.
- Earlier make-ups are shortened if the last would be under the district's minimum. If they can't
  be, a make-up moves to the next opening that's longer, to take those minutes in. It's the shortest
  of those that are at most 14 calendar days before that opening. One that has moved may move again,
  by up to 14 days from its new date. What's left when none may move stays unscheduled. Minutes that
  shortening or moving frees still count toward their day's limit.
- If a week's regular sessions don't cover the amended plan, because they aren't in the timetable or
  a holiday, a commitment or another service displaces them, its free time after `as_of` is held for
  them.
- If the timetable has regular sessions of two services at once, neither is counted on, and free
  time is held for both.
- A regular session may be shorter than the shortest make-up. So time is held first in the week's
  openings that are too short for a make-up but last at least 15 minutes, and then in those that are
  long enough for one: earliest first, each from its start. An opening that's under both 15 minutes
  and the shortest make-up stays unused.
- A make-up may come before its week's held time, all of which is still listed.
- A student still wants a make-up if some service has enough unscheduled for a session, or would
  once its earlier make-ups were shortened. The week of their `make_ups_by` is then listed even if
  the day itself is past. If nobody has or wants a make-up, no week is listed.
- The "no room" lines cover the listed weeks that have a school day after `as_of`. So a student who
  is owed nothing has none as a single case, even if their regular time won't fit.
- `make_ups_by` doesn't change where a week's time is held, so it may be held after the date.
- In the week in progress, days that are past go by the log and not the timetable. Only a service's
  own regular sessions are counted on, if they were delivered or the district lets them off.
- Free periods that touch or overlap are joined.

**Refusals**
- A case is refused if its amendment takes effect before the original plan or after `as_of`, if a
  session is logged after `as_of`, or if a plan repeats a service or the district repeats a pair.
- So is one with an unknown field, or with overlapping sessions, unless one of the two was missed.
  Two absences from one service may never overlap, whether they were missed or excused.
- One service may be both missed and delivered in the same minute, as a session that took another's
  place. If the missed line is a mistake, "Missed" is too high, but "Owed" isn't.
- A calendar that's too short is reported only if nothing else is wrong with the case. A closure
  outside the calendar covers nothing.

**A caseload**
- Each week, time is held for each student as for a single case, in the list's order. Time that's
  held for earlier students counts as a commitment. No other order is tried, and held time is never
  shared, even for a group service.
- A regular session takes up the teacher's time even if its student has a commitment then.
- "Owed most" goes by the total of a student's balances, and not by what's still unscheduled.
  "Booked" is this schedule's make-ups as they stand, with those that the student joined.
- A student who could begin a make-up only by shortening or moving an earlier one ranks after all
  who needn't. Time that this frees isn't offered again. It changes a shared make-up for that
  student alone.
- A group make-up's length is set by the student whose turn it is. Others join it, when it's booked
  or moved, only for the whole of it.
- Names are compared exactly.
- A fault in the JSON outside `students`, or a student with no name, is reported before any other.
  Any other fault in a student's JSON is that student's refusal.
- If several pairs of delivered sessions clash on the earliest date, the one with the earliest
  start is reported. Its two names are in the list's order.
