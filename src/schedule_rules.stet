// The rules that a finished schedule is proved to keep. These are specs, and none of them runs.
import time { Date }
import ./calendar { Calendar, days_of_week }
import ./district { District }
import ./plans { minutes_for }
import ./roster { Member, Roster }
import ./schedule {
  Hold, MakeUp, NoRoom, Schedule, are_long_enough, avoids, booked_on, held_in, is_behind,
}
import ./sessions { Span }
import ./timetable { Timetable, is_all_free, regular_time }

// `schedules` has one for each of the roster's members, in their order.
pub spec fn keeps_the_rules(schedules: [Schedule], no_room: [NoRoom], roster: Roster) -> Bool {
  all_are_allowed(schedules, roster)
    and make_ups_never_clash(schedules)
    and holds_never_clash(schedules)
    and (every each in schedules { keeps_limits(each.make_ups, roster.district) })
    and all_meet_deadlines(schedules, roster)
    and holds_end_with_deadlines(schedules, roster)
    and leaves_room_for_all(schedules, roster)
    and holds_no_more_than_needed(schedules, roster)
    and shows_all_regular_time(schedules, no_room, roster)
}

// The make-ups are on school days after `as_of`, in time that's free.
spec fn are_allowed(
  make_ups: [MakeUp],
  calendar: Calendar,
  timetable: Timetable,
  as_of: Date,
) -> Bool {
  every each in make_ups {
    each.date > as_of
      and calendar.is_school_day(each.date)
      and is_all_free(timetable, each.date, each.time)
  }
}

// The same is true of the holds.
spec fn holds_are_allowed(
  holds: [Hold],
  calendar: Calendar,
  timetable: Timetable,
  as_of: Date,
) -> Bool {
  every each in holds {
    each.date > as_of
      and calendar.is_school_day(each.date)
      and is_all_free(timetable, each.date, each.time)
  }
}

// Each student's make-ups and holds are in their free time, on school days after `as_of`.
pub spec fn all_are_allowed(schedules: [Schedule], roster: Roster) -> Bool {
  opaque
  schedules.size == roster.members.size and every at, each in schedules {
    are_allowed(each.make_ups, roster.calendar, roster.members[at].timetable, roster.as_of)
      and holds_are_allowed(each.holds, roster.calendar, roster.members[at].timetable, roster.as_of)
  }
}

// Two students' make-ups share no minute, unless they begin together and are of one group service.
spec fn can_both_be_given(a: MakeUp, b: MakeUp) -> Bool {
  a.date != b.date
    or a.time.end <= b.time.start
    or b.time.end <= a.time.start
    or (a.service == b.service and a.service.setting == :group and a.time.start == b.time.start)
}

pub spec fn make_ups_never_clash(schedules: [Schedule]) -> Bool {
  opaque
  every i, first in schedules {
    every j, second in schedules {
      i == j or every a in first.make_ups {
        every b in second.make_ups { can_both_be_given(a, b) }
      }
    }
  }
}

// None of a student's held time or make-ups is in these holds.
pub spec fn keeps_out_of(schedule: Schedule, holds: [Hold]) -> Bool {
  opaque
  (every each in schedule.holds { avoids(holds, each.date, each.time) })
    and every each in schedule.make_ups { avoids(holds, each.date, each.time) }
}

pub spec fn holds_never_clash(schedules: [Schedule]) -> Bool {
  opaque
  every i, first in schedules {
    every j, second in schedules { i == j or keeps_out_of(first, second.holds) }
  }
}

// No make-up is under the district's minimum, and no day is over its limit.
pub spec fn keeps_limits(make_ups: [MakeUp], district: District) -> Bool {
  are_long_enough(make_ups, district.shortest_make_up)
    and every date: Date { booked_on(make_ups, date) <= district.most_make_up_per_day }
}

spec fn meet_deadline(make_ups: [MakeUp], deadline: Date) -> Bool {
  every each in make_ups { each.date <= deadline }
}

// No student has a make-up after their date.
pub spec fn all_meet_deadlines(schedules: [Schedule], roster: Roster) -> Bool {
  opaque
  schedules.size == roster.members.size
    and every at, each in schedules { meet_deadline(each.make_ups, roster.members[at].deadline) }
}

// No time is held after the week of the latest of the students' dates.
pub spec fn holds_end_with_deadlines(schedules: [Schedule], roster: Roster) -> Bool {
  opaque
  every each in schedules {
    every hold in each.holds {
      any member in roster.members { hold.date.monday() <= member.deadline }
    }
  }
}

// The minutes that a week's school days require, less the sessions that the student has had in it
// and the regular ones that are to come.
pub spec fn time_to_hold(member: Member, days: [Date], monday: Date, as_of: Date) -> Int {
  opaque
  member.services.sum(service => {
    timetable = if service.setting == :group { member.group_timetable } else { member.timetable }
    past = member.had
      .filter(each => each.date.monday() == monday)
      .sum(each => if each.service == service { each.time.end - each.time.start } else { 0 })
    to_come = days.filter(date => date > as_of).sum(date => regular_time(timetable, service, date))
    max(minutes_for(member.plans, service, days) - past - to_come, 0)
  })
}

// In a week with anyone's make-up, every student has held all of their `time_to_hold`.
pub spec fn leaves_room_for_all(schedules: [Schedule], roster: Roster) -> Bool {
  opaque
  schedules.size == roster.members.size and every anyone in schedules {
    every make_up in anyone.make_ups {
      week = make_up.date.monday()
      every at, each in schedules {
        held_in(each.holds, week) == time_to_hold(
          roster.members[at],
          days_of_week(roster.calendar, week),
          week,
          roster.as_of,
        )
      }
    }
  }
}

// No student has more held in a week than their regular sessions leave them to need.
pub spec fn holds_no_more_than_needed(schedules: [Schedule], roster: Roster) -> Bool {
  opaque
  schedules.size == roster.members.size and every at, each in schedules {
    every hold in each.holds {
      week = hold.date.monday()
      held_in(each.holds, week)
        <= time_to_hold(roster.members[at], days_of_week(roster.calendar, week), week, roster.as_of)
    }
  }
}

pub spec fn unheld_in(no_room: [NoRoom], student: Str, monday: Date) -> Int {
  no_room.sum(each => if each.week == monday and each.student == student {
    each.minutes
  } else {
    0
  })
}

// The minutes of a student's regular time that a week shows, as held or as having no room.
pub spec fn shown_in(holds: [Hold], no_room: [NoRoom], student: Str, monday: Date) -> Int {
  opaque
  held_in(holds, monday) + unheld_in(no_room, student, monday)
}

// The student has a make-up in this week or a later one, or else has a session's worth unscheduled
// and a date that isn't before this week.
spec fn lists_week(schedule: Schedule, monday: Date, shortest: Int, deadline: Date) -> Bool {
  (any each in schedule.make_ups { monday <= each.date.monday() })
    or (monday <= deadline and is_behind(schedule, shortest))
}

// Every student has just their `time_to_hold` in this week, either held or in `no_room`.
pub spec fn shows_week(
  schedules: [Schedule],
  no_room: [NoRoom],
  roster: Roster,
  monday: Date,
) -> Bool {
  opaque
  schedules.size == roster.members.size and every at, member in roster.members {
    shown_in(schedules[at].holds, no_room, member.name, monday)
      == time_to_hold(member, days_of_week(roster.calendar, monday), monday, roster.as_of)
  }
}

// That's true of each week that's listed for anyone, and has a school day to come.
pub spec fn shows_all_regular_time(
  schedules: [Schedule],
  no_room: [NoRoom],
  roster: Roster,
) -> Bool {
  opaque
  schedules.size == roster.members.size and every at, anyone in schedules {
    every date: Date {
      if date > roster.as_of
          and roster.calendar.is_school_day(date)
          and lists_week(
            anyone,
            date.monday(),
            roster.district.shortest_make_up,
            roster.members[at].deadline,
          ) {
        shows_week(schedules, no_room, roster, date.monday())
      }
    }
  }
}

pub spec fn is_taken(schedule: Schedule, date: Date, minute: Int) -> Bool {
  (any each in schedule.make_ups {
    each.date == date and each.time.start <= minute < each.time.end
  })
    or any each in schedule.holds {
      each.date == date and each.time.start <= minute < each.time.end
    }
}

// Another session would go over the day's limit, or else wherever one could begin is taken.
pub spec fn is_full(
  schedule: Schedule,
  date: Date,
  timetable: Timetable,
  district: District,
) -> Bool {
  opaque
  booked_on(schedule.make_ups, date) + district.shortest_make_up > district.most_make_up_per_day
    or every time: Span {
      if time.end - time.start >= district.shortest_make_up and is_all_free(timetable, date, time) {
        is_taken(schedule, date, time.start)
      }
    }
}

// A session's worth of a service stays unscheduled only if each school day through the deadline is
// full. That's true only of a student who's alone: in a caseload, a move may leave an opening
// empty.
pub spec fn uses_all_room(schedule: Schedule, member: Member, roster: Roster) -> Bool {
  opaque
  not is_behind(schedule, roster.district.shortest_make_up) or every date: Date {
    if roster.as_of < date <= member.deadline and roster.calendar.is_school_day(date) {
      is_full(schedule, date, member.timetable, roster.district)
    }
  }
}
