// Steps toward `uses_all_room`, which holding, taking turns and the scheduler each take some of.
import time { Date }
import ../district { District }
import ../roster { Member, Roster }
import ../schedule { Hold, Schedule, booked_on, is_behind }
import ../schedule_rules { is_full, is_taken }
import ../sessions { Span }
import ../timetable { Timetable, are_apart, is_all_free, is_free }

// A schedule that's still behind has always been, and so none of its make-ups was shortened.
pub spec fn only_adds(before: Schedule, after: Schedule, shortest: Int) -> Bool {
  is_behind(before, shortest)
    and before.make_ups.is_prefix_of(after.make_ups)
    and before.holds.is_prefix_of(after.holds)
}

pub spec fn are_full(schedule: Schedule, days: [Date], member: Member, roster: Roster) -> Bool {
  every date in days {
    date <= roster.as_of
      or date > member.deadline
      or is_full(schedule, date, member.timetable, roster.district)
  }
}

pub spec fn is_held(holds: [Hold], date: Date, minute: Int) -> Bool {
  any each in holds {
    each.date == date and each.time.start <= minute < each.time.end
  }
}

// The spans are free, don't touch, and have every free minute of the day that isn't `taken`.
pub spec fn are_left_by(spans: [Span], timetable: Timetable, date: Date, taken: [Hold]) -> Bool {
  opaque
  are_apart(spans)
    and (every span in spans { is_all_free(timetable, date, span) })
    and every minute in 0..24 * 60 {
      if is_free(timetable, date, minute) and not is_held(taken, date, minute) {
        any span in spans { span.start <= minute < span.end }
      }
    }
}

// No hold has a free minute just before it, so none splits an opening in two.
pub spec fn begin_openings(holds: [Hold], timetable: Timetable) -> Bool {
  opaque
  every each in holds { not is_free(timetable, each.date, each.time.start - 1) }
}

// Wherever a make-up could have begun on this date, time is held.
pub spec fn take_all_room(holds: [Hold], timetable: Timetable, date: Date, shortest: Int) -> Bool {
  opaque
  every time: Span {
    if time.end - time.start >= shortest and is_all_free(timetable, date, time) {
      is_held(holds, date, time.start)
    }
  }
}

// Each opening is taken up to `end`, but for a last part that's too short for a session.
pub spec fn are_used_until(
  schedule: Schedule,
  date: Date,
  openings: [Span],
  shortest: Int,
  end: Int,
) -> Bool {
  every opening in openings {
    every minute in opening.start..opening.end - shortest + 1 {
      minute >= end or is_taken(schedule, date, minute)
    }
  }
}

// That's true of the whole day, or else another session would go over its limit.
pub spec fn is_used_up(
  schedule: Schedule,
  date: Date,
  openings: [Span],
  district: District,
) -> Bool {
  opaque
  booked_on(schedule.make_ups, date) + district.shortest_make_up > district.most_make_up_per_day
    or are_used_until(schedule, date, openings, district.shortest_make_up, 24 * 60)
}

proof fn stay_taken(before: Schedule, after: Schedule, date: Date) {
  require before.make_ups.is_prefix_of(after.make_ups) and before.holds.is_prefix_of(after.holds)
  claim every minute in 0..24 * 60 {
    if is_taken(before, date, minute) { is_taken(after, date, minute) }
  }

  claim booked_on(before.make_ups, date) <= booked_on(after.make_ups, date)
}

pub proof fn stays_used_up(
  before: Schedule,
  after: Schedule,
  date: Date,
  openings: [Span],
  district: District,
) {
  require only_adds(before, after, district.shortest_make_up)
    and is_used_up(before, date, openings, district)
  claim is_used_up(after, date, openings, district)

  stay_taken(before, after, date)
}

pub proof fn stay_full(
  before: Schedule,
  after: Schedule,
  days: [Date],
  member: Member,
  roster: Roster,
) {
  require only_adds(before, after, roster.district.shortest_make_up)
    and are_full(before, days, member, roster)
  claim are_full(after, days, member, roster)
}

pub proof fn held_day_is_full(
  schedule: Schedule,
  date: Date,
  holds: [Hold],
  timetable: Timetable,
  district: District,
) {
  require every each in holds { schedule.holds.has(each) }
  require take_all_room(holds, timetable, date, district.shortest_make_up)
  claim is_full(schedule, date, timetable, district)
}

// A free stretch whose first minute isn't held has no held minute, and so lies in one opening.
proof fn is_held_or_left(
  time: Span,
  left: [Span],
  holds: [Hold],
  timetable: Timetable,
  date: Date,
) {
  require are_left_by(left, timetable, date, holds) and begin_openings(holds, timetable)
  require is_all_free(timetable, date, time) and not is_held(holds, date, time.start)
  claim any span in left { span.start <= time.start and time.end <= span.end }

  if left.first_where(span => span.start <= time.start < span.end) is some(opening) {
    prove time.end <= opening.end or is_free(timetable, date, opening.end)
  }
}

pub proof fn used_up_day_is_full(
  schedule: Schedule,
  date: Date,
  left: [Span],
  holds: [Hold],
  timetable: Timetable,
  district: District,
) {
  require are_left_by(left, timetable, date, holds) and begin_openings(holds, timetable)
  require every each in holds { schedule.holds.has(each) }
  require is_used_up(schedule, date, left, district)
  claim is_full(schedule, date, timetable, district)

  if not are_used_until(schedule, date, left, district.shortest_make_up, 24 * 60) { return }
  prove every time: Span {
    if time.end - time.start >= district.shortest_make_up and is_all_free(timetable, date, time) {
      is_taken(schedule, date, time.start)
    }
  } by {
    if not is_held(holds, date, time.start) { is_held_or_left(time, left, holds, timetable, date) }
  }
}

// Openings don't touch, so the minute before one isn't free.
pub proof fn opening_begins(openings: [Span], timetable: Timetable, date: Date) {
  require are_left_by(openings, timetable, date, [])
  claim every each in openings { not is_free(timetable, date, each.start - 1) }
}

pub proof fn long_openings_are_all_room(
  openings: [Span],
  holds: [Hold],
  timetable: Timetable,
  date: Date,
  shortest: Int,
) {
  require are_left_by(openings, timetable, date, [])
  require every each in openings {
    each.end - each.start < shortest or holds.has(Hold { date, time: each })
  }

  claim take_all_room(holds, timetable, date, shortest)

  prove every time: Span {
    if time.end - time.start >= shortest and is_all_free(timetable, date, time) {
      is_held(holds, date, time.start)
    }
  } by {
    is_held_or_left(time, openings, [], timetable, date)
  }
}
