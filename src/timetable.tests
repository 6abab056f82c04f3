import ./fixtures { group_reading, individual_reading, november, period, regular }

fn open_on(timetable: Timetable, day: Int) -> Text {
  timetable.openings(november(day)).map(span => "{span}").join(" ")
}

test "regular sessions and commitments are cut out of the free periods" {
  timetable = Timetable {
    free_periods: [period("monday", "09:00-11:00")],
    regular_sessions: [regular("monday", "09:30-10:00")],
    commitments: [period("2026-11-09", "10:45-12:00"), period("tuesday", "09:00-11:00")],
  }

  expect open_on(timetable, 2) == "09:00-09:30 10:00-11:00"
  expect open_on(timetable, 9) == "09:00-09:30 10:00-10:45"
  expect open_on(timetable, 3) == ""
}

test "free periods that touch or overlap are joined, in any order" {
  times = ["13:00-13:10", "09:10-09:30", "09:00-09:20", "09:30-09:40", "09:00-09:20"]
  timetable = Timetable { free_periods: times.map(time => period("Monday", time)) }
  expect open_on(timetable, 2) == "09:00-09:40 13:00-13:10"
}

test "regular minutes are those of one service, on the given days, counted once" {
  timetable = Timetable {
    regular_sessions: [
      regular("monday", "09:00-09:30"),
      regular("2026-11-02", "09:00-09:40"),
      regular("tuesday", "09:00-09:30"),
      regular("monday", "10:00-10:30", group_reading),
    ],
  }

  expect timetable.regular_minutes(individual_reading, [november(2), november(4)]) == 40
}

test "over two years, a line falls on its one date, or on every seventh day" {
  dates = november(2).through(november(2).plus_days(2 * 365) else panic("that's a date"))
  expect dates.filter(date => Day.once(november(9)).includes(date)) == [november(9)]
  for offset, weekday in Weekday.all {
    for at, date in dates {
      expect Day.weekly(weekday).includes(date) == (at % 7 == offset)
    }
  }
}

test "a day reads back from its text" (day: Day) { expect Day.read("{day}") == day }

expect Day.read(each("saturday", "mon", "2026-02-30")) is none
