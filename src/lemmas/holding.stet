part of holding

// The holds are in the student's free time on days that are to come, and no more than they need.
pub spec fn are_holds_for(
  holds: [Hold],
  member: Member,
  days: [Date],
  monday: Date,
  as_of: Date,
) -> Bool {
  holds_are_in_order(holds)
    and held(holds) <= time_to_hold(member, days, monday, as_of)
    and every each in holds {
      days.has(each.date)
        and each.date > as_of
        and is_all_free(member.timetable, each.date, each.time)
    }
}

// Everyone's holds are among those that are taken, and no two students hold the same minute.
pub spec fn holds_each_minute_once(week: HeldWeek) -> Bool {
  every j, holds in week.holds {
    every each in holds {
      week.taken.has(each) and every i in 0..j { avoids(week.holds[i], each.date, each.time) }
    }
  }
}

// Just what each student needs is either held or in a line about no room, which goes by their name.
pub spec fn is_held_or_reported(
  week: HeldWeek,
  roster: Roster,
  days: [Date],
  monday: Date,
) -> Bool {
  opaque
  week.holds.size == roster.members.size
    and (every each in week.no_room { each.week == monday })
    and every at, member in roster.members {
      held(week.holds[at]) + unheld_in(week.no_room, member.name, monday)
        == time_to_hold(member, days, monday, roster.as_of)
    }
}

// `after` has the minutes of `before` that aren't held.
spec fn is_cut(before: [Span], after: [Span], date: Date, holds: [Hold]) -> Bool {
  opaque
  are_apart(after) and every minute in 0..24 * 60 {
    (any span in after { span.start <= minute < span.end })
      == ((any span in before { span.start <= minute < span.end })
        and not is_held(holds, date, minute))
  }
}

spec fn are_cut(before: [List<Span>], after: [List<Span>], days: [Date], holds: [Hold]) -> Bool {
  before.size == days.size
    and after.size == days.size
    and every at, date in days { is_cut(before[at], after[at], date, holds) }
}

// On each day, the openings are in the student's free time, and have all of it that isn't `taken`.
pub spec fn are_openings_for(
  openings: [List<Span>],
  member: Member,
  days: [Date],
  taken: [Hold],
) -> Bool {
  openings.size == days.size
    and every at, date in days { are_left_by(openings[at], member.timetable, date, taken) }
}

// And they have none that is.
pub spec fn are_around(
  openings: [List<Span>],
  member: Member,
  days: [Date],
  taken: [Hold],
) -> Bool {
  are_openings_for(openings, member, days, taken) and every at, date in days {
    are_apart(openings[at]) and every span in openings[at] {
      is_all_free(member.timetable, date, span) and avoids(taken, date, span)
    }
  }
}

proof fn day_is_cut(
  before: [Span],
  after: [Span],
  timetable: Timetable,
  date: Date,
  taken: [Hold],
) {
  require are_left_by(before, timetable, date, taken) and is_cut(before, after, date, taken)
  claim are_left_by(after, timetable, date, taken) and are_apart(after)
  claim every span in after {
    is_all_free(timetable, date, span) and avoids(taken, date, span)
  }

  prove every span in after {
    every minute in span.start..span.end {
      is_free(timetable, date, minute) and not is_held(taken, date, minute)
    }
  }

  prove every span in after {
    every hold in taken {
      date != hold.date or span.end <= hold.time.start or hold.time.end <= span.start
    }
  } by {
    first = max(span.start, hold.time.start)
    prove first >= span.end or not is_held(taken, date, first)
  }
}

proof fn week_is_cut(
  before: [List<Span>],
  after: [List<Span>],
  member: Member,
  days: [Date],
  taken: [Hold],
) {
  require are_openings_for(before, member, days, taken) and are_cut(before, after, days, taken)
  claim are_around(after, member, days, taken)

  prove every at, date in days {
    are_left_by(after[at], member.timetable, date, taken)
      and are_apart(after[at])
      and every span in after[at] {
        is_all_free(member.timetable, date, span) and avoids(taken, date, span)
      }
  } by {
    day_is_cut(before[at], after[at], member.timetable, date, taken)
  }
}

proof fn more_is_taken(
  openings: [List<Span>],
  member: Member,
  days: [Date],
  taken: [Hold],
  more: [Hold],
) {
  require are_openings_for(openings, member, days, taken)
  claim are_openings_for(openings, member, days, taken + more)
}

spec fn starts_one_of(hold: Hold, date: Date, openings: [Span]) -> Bool {
  hold.date == date
    and any span in openings { span.start == hold.time.start and hold.time.end <= span.end }
}

spec fn starts_an_opening(hold: Hold, days: [Date], openings: [List<Span>]) -> Bool {
  any at in 0..min(days.size, openings.size) { starts_one_of(hold, days[at], openings[at]) }
}

// Each opening that's long enough for a make-up is held whole.
spec fn has_long_openings(holds: [Hold], date: Date, openings: [Span], shortest: Int) -> Bool {
  every time in openings {
    time.end - time.start < shortest or holds.has(Hold { date, time })
  }
}

spec fn total(to_hold: ToHold) -> Int { to_hold.in_short + to_hold.in_long }

// A student who's alone splits no opening, and has "no room" only if no make-up would have fit.
pub spec fn is_held_alone(
  holds: [Hold],
  has_room: Bool,
  member: Member,
  days: [Date],
  shortest: Int,
) -> Bool {
  opaque
  begin_openings(holds, member.timetable)
    and (has_room or every date in days { take_all_room(holds, member.timetable, date, shortest) })
}

proof fn first_is_held_alone(
  holds: [Hold],
  has_room: Bool,
  openings: [List<Span>],
  member: Member,
  days: [Date],
  shortest: Int,
) {
  require are_openings_for(openings, member, days, [])
  require every each in holds { starts_an_opening(each, days, openings) }
  require has_room
    or every at, date in days { has_long_openings(holds, date, openings[at], shortest) }
  claim is_held_alone(holds, has_room, member, days, shortest)

  // Each hold starts an opening, and nothing is free just before one.
  prove every at, date in days {
    every each in openings[at] { not is_free(member.timetable, date, each.start - 1) }
  } by {
    opening_begins(openings[at], member.timetable, date)
  }

  if has_room { return }

  // With no room, each opening that could have had a make-up is held whole.
  prove every at, date in days { take_all_room(holds, member.timetable, date, shortest) } by {
    long_openings_are_all_room(openings[at], holds, member.timetable, date, shortest)
  }
}
