part of schedule

pub spec fn is_within(make_up: MakeUp, date: Date, time: Span) -> Bool {
  make_up.date == date and time.start <= make_up.time.start and make_up.time.end <= time.end
}

// It's the same make-up, but may have lost some minutes from its end.
pub spec fn is_cut_from(make_up: MakeUp, whole: MakeUp) -> Bool {
  make_up.date == whole.date
    and make_up.service == whole.service
    and make_up.time.start == whole.time.start
    and make_up.time.end <= whole.time.end
}

// The make-ups that were there `before` are still there, though they may be shorter.
spec fn only_shortened(before: [MakeUp], after: [MakeUp]) -> Bool {
  before.size <= after.size and every at, each in before { is_cut_from(after[at], each) }
}

// The make-up is one of those that were there `before`, though it may be shorter.
pub spec fn was_booked(before: [MakeUp], make_up: MakeUp) -> Bool {
  any each in before { is_cut_from(make_up, each) }
}

// All that's new in `after` is this make-up.
pub spec fn gains(before: Schedule, after: Schedule, make_up: MakeUp) -> Bool {
  after.owed == before.owed
    and after.holds == before.holds
    and (every each in after.make_ups { was_booked(before.make_ups, each) or each == make_up })
    and every day: Date {
      booked_on(after.make_ups, day)
        <= booked_on(before.make_ups, day)
          + if day == make_up.date { make_up.time.minutes() } else { 0 }
    }
}

pub spec fn held(holds: [Hold]) -> Int { holds.sum(each => each.time.end - each.time.start) }

pub spec fn is_before_week(schedule: Schedule, monday: Date) -> Bool {
  (every each in schedule.make_ups { each.date.monday() < monday })
    and every each in schedule.holds { each.date.monday() < monday }
}

proof fn short_sessions_add_up(make_ups: [MakeUp], service: Service, shortest: Int) {
  claim if every each in make_ups {
    each.service != service or each.time.end - each.time.start <= shortest
  } {
    booked(make_ups, service) <= make_ups.count(each => each.service == service) * shortest
  }
}

// A schedule that's still behind has always been, and so none of its make-ups was shortened.
spec fn only_adds(before: Schedule, after: Schedule, shortest: Int) -> Bool {
  is_behind(before, shortest)
    and before.make_ups.is_prefix_of(after.make_ups)
    and before.holds.is_prefix_of(after.holds)
}

spec fn are_full(
  schedule: Schedule,
  days: [Date],
  timetable: Timetable,
  district: District,
  as_of: Date,
  deadline: Date,
) -> Bool {
  every date in days {
    date <= as_of or date > deadline or is_full(schedule, date, timetable, district)
  }
}

// Each opening is taken, but for an end that's too short for a session.
spec fn are_used_up(schedule: Schedule, date: Date, openings: [Span], shortest: Int) -> Bool {
  every opening in openings {
    every minute in opening.start..opening.end - shortest + 1 { is_taken(schedule, date, minute) }
  }
}

proof fn stay_taken(before: Schedule, after: Schedule, date: Date) {
  require before.make_ups.is_prefix_of(after.make_ups) and before.holds.is_prefix_of(after.holds)
  claim every minute in 0..24 * 60 {
    if is_taken(before, date, minute) { is_taken(after, date, minute) }
  }

  claim booked_on(before.make_ups, date) <= booked_on(after.make_ups, date)
}

proof fn stay_full(
  before: Schedule,
  after: Schedule,
  days: [Date],
  timetable: Timetable,
  district: District,
  as_of: Date,
  deadline: Date,
) {
  require only_adds(before, after, district.shortest_make_up)
    and are_full(before, days, timetable, district, as_of, deadline)
  claim are_full(after, days, timetable, district, as_of, deadline)
}

// Openings don't touch, so any free stretch lies within one of them.
proof fn used_up_day_is_full(
  schedule: Schedule,
  date: Date,
  openings: [Span],
  timetable: Timetable,
  district: District,
) {
  require are_apart(openings) and are_used_up(schedule, date, openings, district.shortest_make_up)
  require every minute in 0..24 * 60 {
    if is_free(timetable, date, minute) {
      any span in openings { span.start <= minute < span.end }
    }
  }

  claim is_full(schedule, date, timetable, district)

  prove every time: Span {
    if time.end - time.start >= district.shortest_make_up and is_all_free(timetable, date, time) {
      is_taken(schedule, date, time.start)
    }
  } by {
    if openings.first_where(span => span.start <= time.start < span.end) is some(opening) {
      prove not is_free(timetable, date, opening.end)
    }
  }
}

// What's added for one later week shows in that week, and in no other.
pub proof fn week_is_shown(
  holds: [Hold],
  more_holds: [Hold],
  no_room: [NoRoom],
  more_no_room: [NoRoom],
  student: Str,
  monday: Date,
) {
  require holds.is_prefix_of(more_holds) and no_room.is_prefix_of(more_no_room)

  spec added = more_holds[holds.size..]
  spec lines = more_no_room[no_room.size..]

  require (every each in holds { each.date.monday() < monday })
    and every each in added { each.date.monday() == monday }
  require (every each in no_room { each.week < monday })
    and every each in lines { each.week == monday }

  claim shown_in(more_holds, more_no_room, student, monday)
    == held(added) + unheld_in(lines, student, monday)
  claim every other: Date {
    other == monday
      or shown_in(more_holds, more_no_room, student, other)
        == shown_in(holds, no_room, student, other)
  }

  prove more_holds == holds + added and more_no_room == no_room + lines
  prove every other: Date {
    other == monday or (held_in(added, other) == 0 and unheld_in(lines, student, other) == 0)
  }
}

pub proof fn early_weeks_stay_shown(
  holds: [Hold],
  kept_holds: [Hold],
  no_room: [NoRoom],
  kept_no_room: [NoRoom],
  student: Str,
  last_week: Date,
) {
  require every week: Date {
    week > last_week or held_in(kept_holds, week) == held_in(holds, week)
  }

  require kept_no_room == no_room.filter(each => each.week <= last_week)
  claim every week: Date {
    week > last_week
      or shown_in(kept_holds, kept_no_room, student, week)
        == shown_in(holds, no_room, student, week)
  }
}
