part of scheduler

spec fn is_one_week(days: [Date]) -> Bool {
  days.size > 0 and every date in days { date.monday() == days[0].monday() }
}

spec fn are_before_week(schedules: [Schedule], monday: Date) -> Bool {
  every each in schedules { is_before_week(each, monday) }
}

// The make-ups come before these days, and any holds on them are among those that are `taken`.
spec fn has_only_holds_on(schedule: Schedule, days: [Date], taken: [Hold]) -> Bool {
  every date in days {
    make_ups_end_by(schedule, date, 0)
      and every each in schedule.holds { each.date != date or taken.has(each) }
  }
}

proof fn new_week_has_only_its_holds(
  before: Schedule,
  after: Schedule,
  added: [Hold],
  taken: [Hold],
  days: [Date],
  monday: Date,
) {
  require is_before_week(before, monday) and every date in days { date.monday() == monday }
  require after.make_ups == before.make_ups and after.holds == before.holds + added
  require every each in added { taken.has(each) }
  claim has_only_holds_on(after, days, taken)
}

// All that's new in `after` is make-ups on these days, in time, and in free time that isn't
// `taken`.
spec fn books_around(
  before: Schedule,
  after: Schedule,
  days: [Date],
  member: Member,
  taken: [Hold],
) -> Bool {
  identical(after.owed, before.owed)
    and after.holds == before.holds
    and every each in after.make_ups {
      was_booked(before.make_ups, each)
        or (days.has(each.date)
          and each.date <= member.deadline
          and is_all_free(member.timetable, each.date, each.time)
          and avoids(taken, each.date, each.time))
    }
}

proof fn day_books_around(
  first: Schedule,
  before: Schedule,
  after: Schedule,
  date: Date,
  openings: [Span],
  days: [Date],
  member: Member,
  taken: [Hold],
) {
  require books_around(first, before, days, member, taken)
    and books_in(before, after, date, openings)
  require days.has(date) and make_ups_end_by(before, date, 0)
  require every span in openings {
    date <= member.deadline
      and is_all_free(member.timetable, date, span)
      and avoids(taken, date, span)
  }

  claim books_around(first, after, days, member, taken) and make_ups_end_by(after, date, 24 * 60)
}

// All that's new in `after` is one later week's holds, and make-ups around them if they all fit.
spec fn adds_week(
  before: [Schedule],
  after: [Schedule],
  week: HeldWeek,
  roster: Roster,
  days: [Date],
) -> Bool {
  opaque
  before.size == roster.members.size
    and after.size == roster.members.size
    and week.holds.size == roster.members.size
    and is_one_week(days)
    and are_before_week(before, days[0].monday())
    and holds_each_minute_once(week)
    and every at, schedule in after {
      are_holds_for(week.holds[at], roster.members[at], days, days[0].monday(), roster.as_of)
        and (not week.no_room.is_empty()
          or held(week.holds[at])
            == time_to_hold(roster.members[at], days, days[0].monday(), roster.as_of))
        and schedule.holds == before[at].holds + week.holds[at]
        and every each in schedule.make_ups {
          was_booked(before[at].make_ups, each)
            or (week.no_room.is_empty()
              and days.has(each.date)
              and roster.as_of < each.date <= roster.members[at].deadline
              and is_all_free(roster.members[at].timetable, each.date, each.time)
              and avoids(week.taken, each.date, each.time))
        }
    }
}

proof fn week_is_allowed(
  before: [Schedule],
  after: [Schedule],
  week: HeldWeek,
  roster: Roster,
  days: [Date],
) {
  require days.size > 0 and adds_week(before, after, week, roster, days)
  require all_are_allowed(before, roster)
  require every date in days { roster.calendar.is_school_day(date) }
  claim all_are_allowed(after, roster)
  claim every later: Date {
    if later > days[0].monday() { are_before_week(after, later) }
  }
}

proof fn week_meets_deadlines(
  before: [Schedule],
  after: [Schedule],
  week: HeldWeek,
  roster: Roster,
  days: [Date],
) {
  require adds_week(before, after, week, roster, days) and all_meet_deadlines(before, roster)
  require days.size > 0 and any member in roster.members { days[0].monday() <= member.deadline }
  require holds_end_with_deadlines(before, roster)
  claim all_meet_deadlines(after, roster) and holds_end_with_deadlines(after, roster)
}

proof fn week_makes_no_clash(
  before: [Schedule],
  after: [Schedule],
  week: HeldWeek,
  roster: Roster,
  days: [Date],
) {
  require adds_week(before, after, week, roster, days) and holds_never_clash(before)
  claim holds_never_clash(after)

  prove holds_each_minute_once(week)
  prove every i, first in after {
    every j, second in after {
      if i != j { keeps_out_of(first, second.holds) }
    }
  } by {
    prove every each in week.holds[i] { avoids(week.holds[j], each.date, each.time) }
    prove every each in week.holds[j] { week.taken.has(each) }
    still_keeps_out(before[i], first, week.holds[i], before[j], week.holds[j], days[0].monday())
  }
}

// One student adds `own` holds in a new week, and the `other` adds `theirs`.
proof fn still_keeps_out(
  before: Schedule,
  after: Schedule,
  own: [Hold],
  other: Schedule,
  theirs: [Hold],
  monday: Date,
) {
  require is_before_week(before, monday) and is_before_week(other, monday)
  require keeps_out_of(before, other.holds) and after.holds == before.holds + own
  require every each in theirs { each.date.monday() == monday }
  require every each in own {
    each.date.monday() == monday and avoids(theirs, each.date, each.time)
  }

  require every each in after.make_ups {
    was_booked(before.make_ups, each)
      or (each.date.monday() == monday and avoids(theirs, each.date, each.time))
  }

  claim keeps_out_of(after, other.holds + theirs)
}

proof fn adds_to_one_week(before: [Hold], added: [Hold], monday: Date) {
  require every each in before { each.date.monday() < monday }
  require every each in added { each.date.monday() == monday }
  claim held_in(before + added, monday) == held(added)
  claim every other: Date {
    other == monday or held_in(before + added, other) == held_in(before, other)
  }

  prove every other: Date { other == monday or held_in(added, other) == 0 }
}

proof fn week_leaves_room_for_all(
  before: [Schedule],
  after: [Schedule],
  week: HeldWeek,
  roster: Roster,
  days: [Date],
) {
  require days.size > 0 and days == days_of_week(roster.calendar, days[0].monday())
  require adds_week(before, after, week, roster, days)
  require leaves_room_for_all(before, roster) and holds_no_more_than_needed(before, roster)
  claim leaves_room_for_all(after, roster)
  claim holds_no_more_than_needed(after, roster)

  monday = days[0].monday()
  prove every at, each in after {
    held_in(each.holds, monday) == held(week.holds[at]) and every other: Date {
      other == monday or held_in(each.holds, other) == held_in(before[at].holds, other)
    }
  } by {
    adds_to_one_week(before[at].holds, week.holds[at], monday)
  }
}

// All that's changed is that some holds are gone, from weeks in which nobody has a make-up.
spec fn only_drops_holds(before: Schedule, after: Schedule, everyone: [Schedule]) -> Bool {
  identical(after.owed, before.owed)
    and after.make_ups == before.make_ups
    and (every each in after.holds {
      before.holds.has(each)
        and held_in(after.holds, each.date.monday()) == held_in(before.holds, each.date.monday())
    })
    and every anyone in everyone {
      every each in anyone.make_ups {
        held_in(after.holds, each.date.monday()) == held_in(before.holds, each.date.monday())
      }
    }
}

proof fn dropping_keeps_the_rules(before: [Schedule], after: [Schedule], roster: Roster) {
  require before.size == after.size
    and every at, each in after { only_drops_holds(before[at], each, before) }
  claim if all_meet_deadlines(before, roster) { all_meet_deadlines(after, roster) }
  claim if holds_end_with_deadlines(before, roster) { holds_end_with_deadlines(after, roster) }
  claim if all_are_allowed(before, roster) { all_are_allowed(after, roster) }

  claim if holds_no_more_than_needed(before, roster) { holds_no_more_than_needed(after, roster) }
  claim if make_ups_never_clash(before) { make_ups_never_clash(after) }
  claim if holds_never_clash(before) { holds_never_clash(after) } by {
    prove every i, first in after {
      every j, second in after {
        if i != j { keeps_out_of(first, second.holds) }
      }
    } by {
      prove keeps_out_of(before[i], before[j].holds)
    }
  }

  claim if leaves_room_for_all(before, roster) { leaves_room_for_all(after, roster) }
}

proof fn week_is_shown_for_all(
  before: [Schedule],
  after: [Schedule],
  no_room: [NoRoom],
  week: HeldWeek,
  roster: Roster,
  days: [Date],
) {
  require days.size > 0 and days == days_of_week(roster.calendar, days[0].monday())

  spec monday = days[0].monday()
  spec lines = no_room + week.no_room

  require adds_week(before, after, week, roster, days)
  require is_held_or_reported(week, roster, days, monday)
  require every each in no_room { each.week < monday }

  claim every each in lines { each.week <= monday }
  claim shows_week(after, lines, roster, monday)
  claim every other: Date {
    if shows_week(before, no_room, roster, other) { shows_week(after, lines, roster, other) }
  }

  prove every at, member in roster.members {
    shown_in(after[at].holds, lines, member.name, monday)
        == time_to_hold(member, days, monday, roster.as_of)
      and every other: Date {
        other == monday
          or shown_in(after[at].holds, lines, member.name, other)
            == shown_in(before[at].holds, no_room, member.name, other)
      }
  } by {
    week_is_shown(before[at].holds, after[at].holds, no_room, lines, member.name, monday)
  }
}

spec fn keeps_early_weeks(before: Schedule, after: Schedule, last_week: Date) -> Bool {
  after.make_ups == before.make_ups
    and after.unscheduled == before.unscheduled
    and (every each in before.holds { each.date.monday() > last_week or after.holds.has(each) })
    and every week: Date {
      week > last_week or held_in(after.holds, week) == held_in(before.holds, week)
    }
}

// No week after `last_week` is listed, so nothing that's dropped had to be shown.
proof fn listed_weeks_stay_shown(
  before: [Schedule],
  after: [Schedule],
  no_room: [NoRoom],
  kept: [NoRoom],
  roster: Roster,
  last_week: Date,
) {
  require before.size == roster.members.size and after.size == roster.members.size
  require every at, schedule in before {
    keeps_early_weeks(schedule, after[at], last_week)
      and (roster.members[at].deadline.monday() <= last_week
        or not is_behind(schedule, roster.district.shortest_make_up))
      and every each in schedule.make_ups { each.date.monday() <= last_week }
  }

  require kept == no_room.filter(each => each.week <= last_week)
  require shows_all_regular_time(before, no_room, roster)
  claim shows_all_regular_time(after, kept, roster)

  prove every at, member in roster.members {
    every week: Date {
      week > last_week
        or shown_in(after[at].holds, kept, member.name, week)
          == shown_in(before[at].holds, no_room, member.name, week)
    }
  } by {
    early_weeks_stay_shown(before[at].holds, after[at].holds, no_room, kept, member.name, last_week)
  }

  prove every week: Date {
    if week <= last_week and shows_week(before, no_room, roster, week) {
      shows_week(after, kept, roster, week)
    }
  }
}

// What's added for one later week shows in that week, and in no other.
proof fn week_is_shown(
  holds: [Hold],
  more_holds: [Hold],
  no_room: [NoRoom],
  more_no_room: [NoRoom],
  student: Str,
  monday: Date,
) {
  require holds.is_prefix_of(more_holds) and no_room.is_prefix_of(more_no_room)

  spec added = more_holds[holds.size..]
  spec lines = more_no_room[no_room.size..]

  require (every each in holds { each.date.monday() < monday })
    and every each in added { each.date.monday() == monday }
  require (every each in no_room { each.week < monday })
    and every each in lines { each.week == monday }

  claim shown_in(more_holds, more_no_room, student, monday)
    == held(added) + unheld_in(lines, student, monday)
  claim every other: Date {
    other == monday
      or shown_in(more_holds, more_no_room, student, other)
        == shown_in(holds, no_room, student, other)
  }

  prove more_holds == holds + added and more_no_room == no_room + lines
}

proof fn early_weeks_stay_shown(
  holds: [Hold],
  kept_holds: [Hold],
  no_room: [NoRoom],
  kept_no_room: [NoRoom],
  student: Str,
  last_week: Date,
) {
  require every week: Date {
    week > last_week or held_in(kept_holds, week) == held_in(holds, week)
  }

  require kept_no_room == no_room.filter(each => each.week <= last_week)
  claim every week: Date {
    week > last_week
      or shown_in(kept_holds, kept_no_room, student, week)
        == shown_in(holds, no_room, student, week)
  }
}

spec fn is_alone_and_behind(schedules: [Schedule], roster: Roster) -> Bool {
  schedules.size == 1
    and roster.members.size == 1
    and is_behind(schedules[0], roster.district.shortest_make_up)
}

// Each of these days has given all that it can, or is after the deadline.
spec fn are_used_up(
  schedule: Schedule,
  days: [Date],
  openings: [List<Span>],
  member: Member,
  district: District,
) -> Bool {
  days.size <= openings.size and every at, date in days {
    date > member.deadline or is_used_up(schedule, date, openings[at], district)
  }
}

proof fn days_stay_used_up(
  before: Schedule,
  after: Schedule,
  days: [Date],
  openings: [List<Span>],
  member: Member,
  district: District,
) {
  require only_adds(before, after, district.shortest_make_up)
    and are_used_up(before, days, openings, member, district)
  claim are_used_up(after, days, openings, member, district)

  prove every at, date in days {
    if date <= member.deadline { is_used_up(after, date, openings[at], district) }
  } by {
    stays_used_up(before, after, date, openings[at], district)
  }
}

// Either held time takes all of the week's room, or make-ups take what it leaves.
proof fn week_is_full(
  schedule: Schedule,
  week: HeldWeek,
  member: Member,
  roster: Roster,
  days: [Date],
  days_left: [Date],
) {
  spec has_room = week.no_room.is_empty()

  require days_left == days.filter(date => date > roster.as_of)
  require every each in week.taken { schedule.holds.has(each) }
  require is_held_alone(week.taken, has_room, member, days_left, roster.district.shortest_make_up)
  require if has_room {
    week.openings.size == 1
      and are_openings_for(week.openings[0], member, days_left, week.taken)
      and are_used_up(schedule, days_left, week.openings[0], member, roster.district)
  }

  claim are_full(schedule, days, member, roster)

  prove every at, date in days_left {
    if date <= member.deadline { is_full(schedule, date, member.timetable, roster.district) }
  } by {
    if has_room {
      used_up_day_is_full(
        schedule,
        date,
        week.openings[0][at],
        week.taken,
        member.timetable,
        roster.district,
      )
    } else {
      held_day_is_full(schedule, date, week.taken, member.timetable, roster.district)
    }
  }
}

// A student who's behind keeps all the time that's held through their deadline.
proof fn dropping_keeps_days_full(
  before: Schedule,
  after: Schedule,
  member: Member,
  roster: Roster,
  last_week: Date,
) {
  require uses_all_room(before, member, roster) and keeps_early_weeks(before, after, last_week)
  require member.deadline.monday() <= last_week
    or not is_behind(before, roster.district.shortest_make_up)
  claim uses_all_room(after, member, roster)

  if not is_behind(before, roster.district.shortest_make_up) { return }
  prove every date: Date {
    if date <= member.deadline and is_full(before, date, member.timetable, roster.district) {
      is_full(after, date, member.timetable, roster.district)
    }
  } by {
    mondays_keep_order(date, member.deadline)
    prove every minute in 0..24 * 60 {
      if is_taken(before, date, minute) { is_taken(after, date, minute) }
    }
  }
}
