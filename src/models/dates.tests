// A plain model of the calendar and of what each week requires. Like the other models in this
// folder, it works from the case itself, and calls none of the library's crediting or scheduling.
import time { Date }
import ../calendar { Calendar }
import ../case { Case }
import ../plans { Service }

// Weeks and weekdays are numbered from 0 for Monday, December 29, 1969.
pub fn week_of(date: Date) -> Int { (date.day_number() + 3).floor_div(7) }

pub fn weekday_of(date: Date) -> Int { (date.day_number() + 3).floor_mod(7) }

// Every week that the calendar or the log touches.
pub fn weeks(case: Case) -> List<Int> {
  dates = case.log.map(session => session.date) + [case.calendar.first_day, case.calendar.last_day]
  first = week_of(dates.min() else panic("there are dates"))
  last = week_of(dates.max() else panic("there are dates"))
  List.filled_by(last - first + 1, at => first + at)
}

pub fn school_days(case: Case, week: Int) -> List<Date> {
  Calendar { first_day, last_day, closed } = case.calendar
  var days = List<Date>()
  for weekday in 0..5 {
    date = Date.from_day_number(week * 7 - 3 + weekday)
    is_closed = closed.any(closure => closure.first <= date <= closure.last)
    if first_day <= date <= last_day and not is_closed { days.push(date) }
  }

  days
}

pub fn days_left(case: Case, week: Int) -> List<Date> {
  school_days(case, week).filter(date => date > case.as_of)
}

pub fn required(case: Case, service: Service, week: Int) -> Int {
  var fifths = 0
  for date in school_days(case, week) {
    plan = [case.plans.original, case.plans.amended].last_where(plan => plan.effective <= date)
      else continue
    for each in plan.requires {
      if each.service == service { fifths += each.minutes_per_week }
    }
  }

  (fifths + 4) / 5
}

pub fn is_over(case: Case, week: Int) -> Bool {
  school_days(case, week).all(date => date <= case.as_of)
}

pub fn meets_deadline(case: Case, date: Date) -> Bool { date <= (case.make_ups_by else date) }

// A student who still wants a make-up keeps this week's held time listed.
pub fn begins_by_deadline(case: Case, week: Int) -> Bool {
  week <= (case.make_ups_by.map(date => week_of(date)) else week)
}
