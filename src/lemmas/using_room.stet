// Steps toward `uses_all_room`, which the scheduler and its turns both take.
import time { Date }
import ../district { District }
import ../schedule { Schedule, booked_on, is_behind }
import ../schedule_rules { is_full, is_taken }
import ../sessions { Span }
import ../timetable { Timetable, are_apart, is_all_free, is_free }

// A schedule that's still behind has always been, and so none of its make-ups was shortened.
pub spec fn only_adds(before: Schedule, after: Schedule, shortest: Int) -> Bool {
  is_behind(before, shortest)
    and before.make_ups.is_prefix_of(after.make_ups)
    and before.holds.is_prefix_of(after.holds)
}

pub spec fn are_full(
  schedule: Schedule,
  days: [Date],
  timetable: Timetable,
  district: District,
  as_of: Date,
  deadline: Date,
) -> Bool {
  every date in days {
    date <= as_of or date > deadline or is_full(schedule, date, timetable, district)
  }
}

// Each opening is taken, but for an end that's too short for a session.
pub spec fn are_used_up(schedule: Schedule, date: Date, openings: [Span], shortest: Int) -> Bool {
  every opening in openings {
    every minute in opening.start..opening.end - shortest + 1 { is_taken(schedule, date, minute) }
  }
}

pub proof fn stay_taken(before: Schedule, after: Schedule, date: Date) {
  require before.make_ups.is_prefix_of(after.make_ups) and before.holds.is_prefix_of(after.holds)
  claim every minute in 0..24 * 60 {
    if is_taken(before, date, minute) { is_taken(after, date, minute) }
  }

  claim booked_on(before.make_ups, date) <= booked_on(after.make_ups, date)
}

pub proof fn stay_full(
  before: Schedule,
  after: Schedule,
  days: [Date],
  timetable: Timetable,
  district: District,
  as_of: Date,
  deadline: Date,
) {
  require only_adds(before, after, district.shortest_make_up)
    and are_full(before, days, timetable, district, as_of, deadline)
  claim are_full(after, days, timetable, district, as_of, deadline)
}

// Openings don't touch, so any free stretch lies within one of them.
pub proof fn used_up_day_is_full(
  schedule: Schedule,
  date: Date,
  openings: [Span],
  timetable: Timetable,
  district: District,
) {
  require are_apart(openings) and are_used_up(schedule, date, openings, district.shortest_make_up)
  require every minute in 0..24 * 60 {
    if is_free(timetable, date, minute) {
      any span in openings { span.start <= minute < span.end }
    }
  }

  claim is_full(schedule, date, timetable, district)

  prove every time: Span {
    if time.end - time.start >= district.shortest_make_up and is_all_free(timetable, date, time) {
      is_taken(schedule, date, time.start)
    }
  } by {
    if openings.first_where(span => span.start <= time.start < span.end) is some(opening) {
      prove not is_free(timetable, date, opening.end)
    }
  }
}
