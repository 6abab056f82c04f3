part of calendar

proof fn are_every_date(dates: [Date], first: Date, last: Date) {
  require dates.size == max(0, last.day_number() - first.day_number() + 1)
  require every i, each in dates { each.day_number() == first.day_number() + i }
  claim dates == every_date(first, last)
}

pub proof fn school_days_are_in_their_weeks(calendar: Calendar) {
  claim every date: Date {
    if calendar.is_school_day(date) { days_of_week(calendar, date.monday()).has(date) }
  }

  dates = every_date(calendar.first_day, calendar.last_day)
  prove every date: Date {
    if calendar.is_school_day(date) { days_that_meet(calendar).has(date) }
  } by {
    prove dates[date.day_number() - calendar.first_day.day_number()] == date
  }
}

pub proof fn mondays_keep_order(a: Date, b: Date) {
  claim if a <= b { a.monday() <= b.monday() }
}

// If the keys are in order, each run of equal keys has all the days with that key.
proof fn runs_are_groups(days: [Date], key: fn(Date) -> Date) {
  require every j in 0..days.size {
    every i in 0..j { key(days[i]) <= key(days[j]) }
  }

  decreases days.size

  spec runs = days.chunks_by(key)
  claim every run in runs {
    run.size > 0 and days.has(run[0]) and run == days.filter(date => key(date) == key(run[0]))
  }

  claim every j in 0..runs.size {
    every i in 0..j { key(runs[i][0]) < key(runs[j][0]) }
  }

  claim every date in days {
    any run in runs { key(run[0]) == key(date) }
  }

  if days.size == 0 { return }
  end = runs[0].size
  first = days[..end]
  rest = days[end..]
  prove runs == [first] + rest.chunks_by(key)
  prove every date in first { key(date) == key(days[0]) }
  prove every date in rest { key(days[0]) < key(date) }
  runs_are_groups(rest, key)
  prove days == first + rest
  prove every run in runs { run == days.filter(date => key(date) == key(run[0])) } by {
    filter_join(first, rest, date => key(date) == key(run[0]))
    if key(run[0]) == key(days[0]) {
      filter_all(first, date => key(date) == key(run[0]))
      filter_none(rest, date => key(date) == key(run[0]))
    } else {
      filter_none(first, date => key(date) == key(run[0]))
    }
  }
}

proof fn week_is_in_order(days: [Date], monday: Date, week: [Date]) {
  require are_in_order(days) and week == days.filter(date => date.monday() == monday)
  claim are_in_order(week)
}
