// The school calendar. School meets from Monday to Friday, except during a closure.
import json { Json }
import time { Date }

pub const days_in_school_week = 5

// A holiday, a break or a snow day. It includes both of its dates.
pub data Closure { first: Date, last: Date } where first <= last, "ends before it begins"

pub data Calendar { first_day: Date, last_day: Date, closed: List<Closure> = [] }
  where first_day <= last_day, "ends before it begins"

pub Closure is Json
pub Calendar is Json

pub fn Calendar.is_school_day(self, date: Date) -> Bool {
  @first_day <= date <= @last_day
    and date.weekday() <= days_in_school_week
    and not @closed.any(closure => closure.first <= date <= closure.last)
}

pub fn Calendar.school_days(self) -> List<Date> {
  @first_day.through(@last_day).filter(date => @is_school_day(date))
}

// The school days of each week that has any.
pub fn Calendar.school_weeks(self) -> List<List<Date>> {
  claim every week in result {
    every date in week { @is_school_day(date) }
  }

  days = @school_days()
  days.chunks_by(date => date.monday()).map(week => copy week)
}
