// A plain model of free time, and of the time that's held for regular sessions.
import time { Date }
import ../case { Case }
import ../caseload { Caseload, Student }
import ../generated/cases { services }
import ./credits { is_absence_from }
import ./dates { begins_by_deadline, days_left, required, week_of, weekday_of, weeks }
import ../plans { Service }
import ../schedule { Hold, Schedule }
import ../sessions { Span }
import ../timetable { Day, Period, Timetable, Weekday }

fn falls_on(day: Day, date: Date) -> Bool {
  day == :once(date) or (weekday_of(date) < 5 and day == :weekly(Weekday.all[weekday_of(date)]))
}

// For each minute of a day, whether the teacher is free and nothing is booked.
pub fn free_minutes(timetable: Timetable, date: Date) -> List<Bool> {
  var free = List.filled(24 * 60, false)
  regular = timetable.regular_sessions.map(each => Period { day: each.day, time: each.time })
  for (periods, is_free) in [
    (timetable.free_periods, true),
    (timetable.commitments + regular, false),
  ] {
    for period in periods {
      if not falls_on(period.day, date) { continue }
      for minute in period.time.start..period.time.end { free[minute] = is_free }
    }
  }

  free
}

// Marks the minutes as taken, and expects that they were free.
pub fn occupy(edit free: List<Bool>, time: Span) {
  for minute in time.start..time.end {
    expect free[minute]
    free[minute] = false
  }
}

// The minutes of some days that a service's regular sessions have to themselves.
pub fn regular_minutes(timetable: Timetable, service: Service, days: [Date]) -> Int {
  var alone = Timetable { commitments: timetable.commitments }
  for each in timetable.regular_sessions {
    if each.service == service {
      alone.free_periods.push(Period { day: each.day, time: each.time })
    } else {
      alone.regular_sessions.push(each)
    }
  }

  days.sum(date => free_minutes(alone, date).count(is_booked => is_booked))
}

// What a week still requires of a service, after the service's own regular sessions that are logged
// so far and were delivered or let off.
pub fn required_from_now(case: Case, service: Service, week: Int) -> Int {
  var minutes = required(case, service, week)
  for each in case.log {
    if each.service != service or each.is_make_up or week_of(each.date) != week { continue }
    is_let_off = each.outcome == :excused
      and not case.district.excused_time_is_owed
      and is_absence_from(case, each, week)
    if each.outcome == :delivered or is_let_off { minutes -= each.time.end - each.time.start }
  }

  max(minutes, 0)
}

pub fn holds_for(case: Case, week: Int) -> List<Hold> {
  days = days_left(case, week)
  to_hold = services.sum(service => {
    max(required_from_now(case, service, week) - regular_minutes(case.timetable, service, days), 0)
  })

  best_minutes(case, days, to_hold)
}

// Where a week's time is held, found by taking the best of its free minutes one at a time.
pub fn best_minutes(case: Case, days: [Date], to_hold: Int) -> List<Hold> {
  var short = List<(Date, Int)>(), long = List<(Date, Int)>()
  for date in days {
    free = free_minutes(case.timetable, date)
    for run in List.filled_by(24 * 60, minute => (date, minute)).split_where(at => not free[at.1]) {
      if run.size >= case.district.shortest_make_up {
        long.extend(run)
      } else if run.size >= 15 {
        short.extend(run)
      }
    }
  }

  var holds = List<Hold>()
  for (date, minute) in (short + long).first_items(to_hold).sorted() {
    if holds.last() is some(last) and last.date == date and last.time.end == minute {
      holds[holds.size - 1].time = Span { start: last.time.start, end: minute + 1 }
    } else {
      holds.push(Hold { date, time: Span { start: minute, end: minute + 1 } })
    }
  }

  holds
}

// The weeks to come through a student's last make-up, or through their date if they want another.
pub fn weeks_listed_for(case: Case, schedule: Schedule) -> List<Int> {
  wants_another = schedule.owed.any((service, owed) => {
    sessions = schedule.make_ups.count(each => each.service == service)
    schedule.unscheduled_of(service) > 0 and owed >= (sessions + 1) * case.district.shortest_make_up
  })

  weeks(case).filter(week => not days_left(case, week).is_empty()).filter(week => {
    (wants_another and begins_by_deadline(case, week))
      or schedule.make_ups.any(each => week_of(each.date) >= week)
  })
}

// A student's case, in which the teacher is also taken up by everyone's regular sessions and these.
pub fn case_around(caseload: Caseload, student: Student, holds: [Hold]) -> Case {
  Caseload { as_of, calendar, district, free_periods, .. } = caseload
  held = holds.map(hold => Period { day: :once(hold.date), time: hold.time })
  timetable = Timetable {
    free_periods,
    regular_sessions: caseload.students.flat_map(each => each.regular_sessions),
    commitments: caseload.commitments + student.commitments + held,
  }

  Case {
    student: student.name,
    as_of,
    plans: student.plans,
    calendar,
    district,
    log: student.log,
    timetable,
    make_ups_by: student.make_ups_by,
  }
}

// What a week still requires of a student, beyond the regular sessions that can be counted on.
pub fn to_hold_among(caseload: Caseload, student: Student, week: Int) -> Int {
  case = case_around(caseload, student, [])
  services.sum(service => {
    var timetable = Timetable { ..case.timetable, regular_sessions: student.regular_sessions }
    for other in caseload.students.filter(other => other.name != student.name) {
      for each in other.regular_sessions {
        if service.setting == :individual or each.service.setting == :individual {
          timetable.commitments.push(Period { day: each.day, time: each.time })
        }
      }
    }

    counted_on = regular_minutes(timetable, service, days_left(case, week))
    max(required_from_now(case, service, week) - counted_on, 0)
  })
}
