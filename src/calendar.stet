// The school calendar. School meets from Monday to Friday, except during a closure.
part lemmas/calendar

import json { Json }
import time { Date }

pub const days_in_school_week = 5

// A holiday, a break or a snow day. It includes both of its dates. One of over a year is most
// likely a typing mistake, which would wipe out the debt.
pub data Closure { first: Date, last: Date }
  where first <= last, "ends before it begins",
    last.day_number() - first.day_number() + 1 <= 365,
    "lasts more than 365 days: check its years, or list it in parts"

pub data Calendar { first_day: Date, last_day: Date, closed: List<Closure> = [] }
  where first_day <= last_day, "ends before it begins"

pub Closure is Json
pub Calendar is Json

pub fn Calendar.is_school_day(self, date: Date) -> Bool {
  @first_day <= date <= @last_day
    and date.weekday() <= days_in_school_week
    and not @closed.any(closure => closure.first <= date <= closure.last)
}

// It's a Monday to Friday that's outside the calendar, whatever the closures say.
pub spec fn leaves_out(calendar: Calendar, date: Date) -> Bool {
  date.weekday() <= 5 and (date < calendar.first_day or date > calendar.last_day)
}

// The earliest weekday from `first` through `last` that the calendar doesn't cover.
pub fn Calendar.first_uncovered(self, first: Date, last: Date) -> Date? {
  claim if result is some(found) { first <= found <= last and leaves_out(self, found) }
  claim every date: Date {
    if first <= date <= last and leaves_out(self, date) { result is some(found) and found <= date }
  }

  first.through(last).first_where(date => {
    date.weekday() <= days_in_school_week and not (@first_day <= date <= @last_day)
  })
}

spec fn days_that_meet(calendar: Calendar) -> [Date] {
  opaque
  every_date(calendar.first_day, calendar.last_day).filter(date => calendar.is_school_day(date))
}

spec fn every_date(first: Date, last: Date) -> [Date] {
  opaque
  range_list(first.day_number(), last.day_number() + 1)
    .map(number => time.date_of_epoch_day(number))
}

// The school days of the week that begins on `monday`, in order. Any other date has none.
pub spec fn days_of_week(calendar: Calendar, monday: Date) -> [Date] {
  days_that_meet(calendar).filter(date => date.monday() == monday)
}

pub spec fn are_in_order(dates: [Date]) -> Bool {
  every j in 0..dates.size {
    every i in 0..j { dates[i] < dates[j] }
  }
}

pub fn Calendar.school_days(self) -> List<Date> {
  claim result == days_that_meet(self)
  claim every date: Date { result.has(date) == @is_school_day(date) }
  claim are_in_order(result)

  dates = @first_day.through(@last_day)
  proof are_every_date(dates, @first_day, @last_day)
  dates.filter(date => @is_school_day(date))
}

// The school days of each week that has any.
pub fn Calendar.school_weeks(self) -> List<List<Date>> {
  claim every week in result {
    every date in week { @is_school_day(date) }
  }

  claim every week in result { are_in_order(week) }
  claim every week in result {
    week.size > 0 and week == days_of_week(self, week[0].monday())
  }

  claim every j in 0..result.size {
    every i in 0..j { result[i][0].monday() < result[j][0].monday() }
  }

  claim every date: Date {
    if @is_school_day(date) {
      any week in result { week[0].monday() == date.monday() }
    }
  }

  days = @school_days()
  prove every j in 0..days.size {
    every i in 0..j { days[i].monday() <= days[j].monday() }
  } by {
    mondays_keep_order(days[i], days[j])
  }

  proof runs_are_groups(days, date => date.monday())
  weeks = days.chunks_by(date => date.monday()).map(week => copy week)
  prove every week in weeks {
    week.size > 0 and week == days.filter(date => date.monday() == week[0].monday())
  }

  prove every week in weeks { are_in_order(week) } by {
    week_is_in_order(days, week[0].monday(), week)
  }

  weeks
}
