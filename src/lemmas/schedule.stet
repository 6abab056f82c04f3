part of schedule

pub spec fn is_within(make_up: MakeUp, date: Date, time: Span) -> Bool {
  make_up.date == date and time.start <= make_up.time.start and make_up.time.end <= time.end
}

// It's the same make-up, but may have lost some minutes from its end.
spec fn is_cut_from(make_up: MakeUp, whole: MakeUp) -> Bool {
  make_up.date == whole.date
    and make_up.service == whole.service
    and make_up.time.start == whole.time.start
    and make_up.time.end <= whole.time.end
}

// The make-ups that were there `before` are still there, though they may be shorter.
spec fn only_shortened(before: [MakeUp], after: [MakeUp]) -> Bool {
  before.size <= after.size and every at, each in before { is_cut_from(after[at], each) }
}

// The make-up is one of those that were there `before`, though it may be shorter.
pub spec fn was_booked(before: [MakeUp], make_up: MakeUp) -> Bool {
  any each in before { is_cut_from(make_up, each) }
}

// All that's new in `after` is this make-up.
pub spec fn gains(before: Schedule, after: Schedule, make_up: MakeUp) -> Bool {
  identical(after.owed, before.owed)
    and after.holds == before.holds
    and (every each in after.make_ups { was_booked(before.make_ups, each) or each == make_up })
    and every day: Date {
      booked_on(after.make_ups, day)
        <= booked_on(before.make_ups, day)
          + if day == make_up.date { make_up.time.minutes() } else { 0 }
    }
}

pub spec fn held(holds: [Hold]) -> Int { holds.sum(each => each.time.end - each.time.start) }

pub spec fn is_before_week(schedule: Schedule, monday: Date) -> Bool {
  (every each in schedule.make_ups { each.date.monday() < monday })
    and every each in schedule.holds { each.date.monday() < monday }
}

proof fn short_sessions_add_up(make_ups: [MakeUp], service: Service, shortest: Int) {
  claim if every each in make_ups {
    each.service != service or each.time.end - each.time.start <= shortest
  } {
    booked(make_ups, service) <= make_ups.count(each => each.service == service) * shortest
  }
}
