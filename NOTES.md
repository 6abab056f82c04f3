# Notes

## Open questions about the spec
None.

## Rules that must always hold
1. No delivered minute is credited to two requirements, and one that isn't credited is in exactly
   one of the report's two kinds of line.
2. Group time counts toward individual time only at the rate that the district allows, and so does
   any other substitute.
3. Every weekday under a plan, up to `as_of`, is counted unless the calendar lists it as closed, and
   every minute that it requires is credited, excused or owed.
4. An absence never cancels more than that session would have earned, in its own week. Excused
   absences never leave a service lacking less in their week than attending those sessions would
   have.
5. Make-ups never replace regular time. Every listed week shows all that each student still needs
   beyond the timetable, as held time or in a "no room" line, and a week with anyone's make-up has
   it all held.
6. Nobody is booked twice at once. No make-up or held time shares a minute with anyone's regular
   session, held time or make-up, except that students may share a make-up of one group service.
7. No make-up falls after its student's `make_ups_by`, and minutes that can't be scheduled, by then
   or at all, stay visibly owed.
8. A student's balances are the same in a caseload as alone, and with any `make_ups_by`. A caseload
   of one has the make-ups, held time and "no room" lines of its single case.

## Other rules
**Requirements**
- Weeks run from Monday to Sunday. Days after `as_of` that are outside the calendar require nothing.
- The amended plan replaces the whole original. In the week of the change, each covers its own days.

**Crediting**
- A week is credited from its own regular sessions, then with its excused absences, and then from
  make-ups and time to spare in that week or later ones. At each step, a session goes to its own
  service before it substitutes for another.
- The latest week's shortfall is made up first, even if the session was missed later in that week,
  and time that wasn't offered before time that was missed.
- Weeks are credited whole, so delivered time counts toward a plan that begins later in its week.
- Time that was delivered on a weekend or a closed day counts.
- Substitutions go one way and don't chain. A rate may be above one for one.
- What a student would have lacked had they come to their excused sessions goes by just that week's
  regular sessions. An absence that excuses nothing, such as one on a closed day, isn't among them.
- Time that was missed before the amendment is still owed, as the original plan's service.
- With no rate, neither an excused nor a missed group session shows in the individual balance.
- The "Waiting" lines follow the "Delivered but not credited" ones. Each kind has a line for each
  service, in the order in which its sessions first come in the log.

**Make-ups**
- A make-up is as long as it can be, and is of the very service that's owed. The service with the
  most left goes next. The one teacher is taken to give them all.
- Earlier make-ups are shortened if the last would be under the district's minimum. Only if they
  can't be does one move, to the next opening that's longer. It's the shortest of those that are at
  most 14 calendar days before that opening, and it may move again from its new date.
- Minutes that shortening or moving frees still count toward their day's limit.
- Free periods that touch or overlap are joined.

**Held time**
- A regular session isn't counted on while a holiday, a commitment or another service's session
  displaces it. If two services are in the timetable at once, time is held for both.
- In the week in progress, days that are past go by the log and not the timetable. Only a service's
  own regular sessions are counted on, if they were delivered or the district lets them off.
- Among the short openings, and then among those that are long enough for a make-up, time is held in
  the earliest first, each from its start. So a make-up may come before its week's held time. An
  opening that's under both 15 minutes and the shortest make-up stays unused.
- A student still wants a make-up if some service has enough unscheduled for a session, or would
  once its earlier make-ups were shortened. The week of their `make_ups_by` is then listed even if
  the day itself is past.
- If nobody has or wants a make-up, no week is listed, and nor is one with no school day after
  `as_of`. So a student who is alone and owed nothing has no "no room" line, even if their regular
  time won't fit.

**Refusals**
- One service may be both missed and delivered in the same minute, as a session that took another's
  place. If the missed line is a mistake, "Missed" is too high, but "Owed" isn't.
- A closure outside the calendar covers nothing.
- In a caseload, a fault in the JSON outside `students`, or a student with no name, is reported
  before any other. Any other fault in a student's JSON is that student's refusal.
- Students' names are compared exactly.
- If several pairs of delivered sessions clash on the earliest date, the one with the earliest
  start is reported. Its two names are in the list's order.

**A caseload**
- Time that's held for earlier students counts as a commitment when it's held for the next.
- A regular session takes up the teacher's time even if its student has a commitment then.
- "Owed most" goes by the total of a student's balances, and not by what's still unscheduled.
  "Booked" is this schedule's make-ups as they stand, with those that the student joined.
- A student who could begin a make-up only by shortening or moving an earlier one ranks after all
  who needn't. That changes a shared make-up for that student alone.
- A group make-up's length is set by the student whose turn it is. Others may join it when it's
  booked or moved.
