import random
import ./calendar { Calendar }
import ./case { Case }
import ./generated/cases { after }
import ./fixtures {
  ana_on_fridays, caseload_of, date_of, group_reading, individual_reading, january_case, november,
  period, plan, regular, term,
}
import ./outlines { outline_of }
import ../owed { recalculate, recalculate_caseload }
import ./plans { Plans }
import ./roster { case_roster }
import ./schedule { MakeUp }
import ./timetable { Period, Timetable, Weekday }

// Monday's free hour begins with the one regular session that the plan requires.
fn mondays() -> Timetable {
  Timetable {
    free_periods: [period("monday", "09:00-10:00")],
    regular_sessions: [regular("monday", "09:00-09:30")],
  }
}

// It's Friday, November 6, and three weeks are left.
fn november_case(plans: Plans) -> Case {
  Case { student: "Sam", as_of: november(6), plans, calendar: term(), log: [] }
}

// Schedules these minutes, whatever the case's own balances are.
fn fitted_to(owed: Map<Service, Int>, case: Case) -> Schedule {
  fit([owed], case_roster(case)).schedules[0]
}

// Schedules what's owed of individual and group reading, from November 9 to 27.
fn fitted(
  individual: Int,
  group: Int,
  timetable: Timetable,
  district: District = District {},
  closed: [Int] = [],
) -> Schedule {
  plans = Plans {
    original: plan(november(2), []),
    amended: plan(november(2), [(individual_reading, 30)]),
  }

  owed = Map.of_pairs([(individual_reading, individual), (group_reading, group)])
  fitted_to(owed, Case { ..november_case(plans), calendar: term(closed), timetable, district })
}

test "make-ups go around the regular sessions, and stop when nothing is owed" {
  schedule = fitted(45, 0, mondays())
  expect outline_of(schedule).make_ups == "9 09:30-10:00, 16 09:30-09:45"
  expect schedule.unscheduled.values() == [0, 0] and schedule.holds.is_empty()
}

test "what doesn't fit before the last day stays unscheduled" {
  schedule = fitted(100, 0, mondays(), closed: [16])
  expect outline_of(schedule).make_ups == "9 09:30-10:00, 23 09:30-10:00"
  expect schedule.unscheduled.values() == [40, 0]
  expect fitted(100, 7, Timetable {}).unscheduled.values() == [100, 7]
}

test "the service with the most left goes next, and two can share an opening" {
  expect outline_of(fitted(40, 20, mondays())).make_ups
    == "9 09:30-10:00 individual, 16 09:30-09:50 group, 16 09:50-10:00 individual"
}

test "free time is held for regular sessions that aren't in the timetable" {
  schedule = fitted(30, 0, Timetable { ..mondays(), regular_sessions: [] })
  expect outline_of(schedule).holds == "9 09:00-09:30"
  expect outline_of(schedule).make_ups == "9 09:30-10:00"
}

test "free time is held when a holiday takes the regular session" {
  timetable = Timetable { ..mondays(), free_periods: [period("tuesday", "09:00-09:30")] }
  expect outline_of(fitted(36, 0, timetable, closed: [9])).make_ups
    == "10 09:24-09:30, 17 09:00-09:30"
}

test "free time is held when a commitment displaces the regular session" {
  timetable = Timetable { ..mondays(), commitments: [period("2026-11-09", "08:00-09:30")] }
  expect outline_of(fitted(30, 0, timetable)).make_ups == "16 09:30-10:00"
}

test "free time is held when another service's regular session displaces it" {
  var timetable = mondays()
  timetable.regular_sessions.push(regular("2026-11-09", "09:00-09:30", group_reading))
  schedule = fitted(30, 0, timetable)
  expect outline_of(schedule).holds == "9 09:30-10:00"
  expect outline_of(schedule).make_ups == "16 09:30-10:00"
}

test "an earlier session gives up minutes so that the last is long enough" {
  district = District { shortest_make_up: 15 }
  expect outline_of(fitted(65, 0, mondays(), district)).make_ups
    == "9 09:30-10:00, 16 09:30-09:50, 23 09:30-09:45"
}

test "minutes that can't fill the shortest session stay unscheduled" {
  expect fitted(35, 19, mondays(), District { shortest_make_up: 20 }).unscheduled.values()
    == [5, 19]
}

test "a remainder that's too short for a session goes with a make-up to a longer opening" {
  var timetable = mondays()
  timetable.free_periods.push(period("tuesday", "09:00-10:00"))
  expect outline_of(fitted(45, 0, timetable, District { shortest_make_up: 30 })).make_ups
    == "10 09:00-09:45"
}

test "of two make-ups that are as short, the later one moves" {
  var timetable = mondays()
  timetable.free_periods.push(period("2026-11-17", "09:00-10:00"))
  expect outline_of(fitted(75, 0, timetable, District { shortest_make_up: 30 })).make_ups
    == "9 09:30-10:00, 17 09:00-09:45"
}

test "if the shortest make-up is too early to move, the next shortest does" {
  var timetable = mondays()
  timetable.free_periods += [
    period("2026-11-16", "10:00-10:05"),
    period("2026-11-24", "09:00-10:00"),
  ]
  expect outline_of(fitted(75, 0, timetable, District { shortest_make_up: 30 })).make_ups
    == "9 09:30-10:00, 24 09:00-09:45"
}

test "a make-up that has moved has 14 days from its new date to move again" {
  var timetable = mondays()
  timetable.free_periods += [
    period("2026-11-13", "09:00-09:40"),
    period("2026-11-27", "09:00-10:00"),
  ]
  expect outline_of(fitted(45, 0, timetable, District { shortest_make_up: 30 })).make_ups
    == "27 09:00-09:45"
}

// She's owed 31 minutes, and a make-up takes at least 20. Each Monday to June has half an hour.
fn ana_with_an_hour_on(day: Str) -> Case {
  var case = january_case(ana_on_fridays(31))
  case.calendar.last_day = date_of("2027-06-11")
  case.district.shortest_make_up = 20
  case.timetable.free_periods = [period("monday", "09:00-09:30"), period(day, "13:00-14:00")]
  case
}

test "a make-up is put off for 14 days to gain a minute, and no longer" {
  (day, booked, left) = each(
    ("2027-06-10", "2027-01-11 09:00-09:30", 1),
    ("2027-01-26", "2027-01-11 09:00-09:30", 1),
    ("2027-01-25", "2027-01-25 13:00-13:31", 0),
  )
  case = ana_with_an_hour_on(day)
  for statement in [recalculate(case)] + recalculate_caseload(caseload_of(case)).students {
    expect statement.schedule.make_ups.map(each => "{each.date} {each.time}") == [booked]
    expect statement.schedule.total_unscheduled() == left
  }
}

test "if no opening is longer, the make-up stays, and no later week has time held" {
  schedule = fitted(
    45,
    0,
    Timetable { ..mondays(), regular_sessions: [] },
    District { shortest_make_up: 30 },
  )
  expect outline_of(schedule).make_ups == "9 09:30-10:00"
  expect outline_of(schedule).holds == "9 09:00-09:30"
}

test "the daily limit covers all of a day's openings" {
  timetable = Timetable {
    ..mondays(),
    free_periods: [period("monday", "09:00-10:00"), period("monday", "13:00-14:00")],
  }

  expect outline_of(fitted(50, 0, timetable, District { most_make_up_per_day: 40 })).make_ups
    == "9 09:30-10:00, 9 13:00-13:10, 16 09:30-09:40"
}

test "an early make-up is booked even if it shuts out a longer one" {
  timetable = Timetable {
    ..mondays(),
    free_periods: [period("2026-11-27", "09:00-09:30"), period("2026-11-27", "13:00-13:45")],
  }

  district = District { shortest_make_up: 20, most_make_up_per_day: 45 }
  expect outline_of(fitted(45, 0, timetable, district)).make_ups == "27 09:00-09:30"
}

// Schedules up to 150 minutes of each service, with no regular sessions to work around.
fn fitted_freely(
  edit rng: random.Rng,
  services: [Service],
  take free_periods: List<Period>,
  district: District,
) -> Schedule {
  var owed = Map<Service, Int>()
  for service in services { owed[service] = rng.below(151) }
  plans = Plans { original: plan(november(2), []), amended: plan(november(2), []) }
  calendar = Calendar { first_day: november(2), last_day: after(november(2), 365) }
  timetable = Timetable { free_periods }
  fitted_to(owed, Case {
    ..november_case(plans),
    as_of: november(1),
    calendar,
    timetable,
    district,
  })
}

fn some_limits(edit rng: random.Rng) -> District {
  District { shortest_make_up: 15 + rng.below(26), most_make_up_per_day: 40 + rng.below(40) }
}

fn some_time(edit rng: random.Rng) -> Span { Span { start: 540, end: 560 + rng.below(41) } }

// The most that any schedule could book in openings of these lengths, each on a day of its own.
fn most_that_fits(owed: Int, lengths: [Int], district: District) -> Int {
  longest = lengths.filter(length => length >= district.shortest_make_up).sorted()
  sessions = longest.last_items(owed / district.shortest_make_up)
  min(owed, sessions.sum(length => min(length, district.most_make_up_per_day)))
}

// How many days after a make-up each longer opening is, through the next four weeks.
fn days_to_longer(make_up: MakeUp, free: [Period], district: District) -> List<Int> {
  List.filled_by(28, at => at + 1).filter(days => free.any(each => {
    each.day.includes(after(make_up.date, days))
      and min(each.time.minutes(), district.most_make_up_per_day) > make_up.time.minutes()
  }))
}

test "with one opening a day, a service gets all that fits, unless a move is too far" (seed: Int) {
  var rng = random.new(seed), free = List<Period>()
  for date in Calendar { ..term(), last_day: november(each(16, 27)) }.school_days() {
    if rng.chance(0.3) {
      free.push(Period { day: :once(date), time: some_time(edit rng) })
    }
  }

  district = some_limits(edit rng)
  schedule = fitted_freely(edit rng, [individual_reading], free, district)
  lengths = free.map(each => each.time.minutes())
  is_too_far =
    schedule.make_ups.any(each => days_to_longer(each, free, district).any(days => days > 14))
  for service, owed in schedule.owed {
    lost = schedule.unscheduled_of(service) - (owed - most_that_fits(owed, lengths, district))
    expect lost == 0 or (0 < lost < district.shortest_make_up and is_too_far)
  }
}

test "each of several services gets all that fits, unless the longest openings are taken for 14 days" (
  seed: Int,
) {
  var rng = random.new(seed), free = List<Period>()
  for day in Weekday.all {
    if rng.chance(0.7) {
      free.push(Period { day: :weekly(day), time: some_time(edit rng) })
    }
  }

  district = some_limits(edit rng)
  schedule = fitted_freely(edit rng, cases.services, free, district)
  lengths = free.flat_map(each => List.filled(10, each.time.minutes()))
  longest = free.filter(each => each.time.minutes() == lengths.max())
  taken = schedule.make_ups.map(each => each.date)
  for service, owed in schedule.owed {
    is_shut_out = schedule.make_ups.filter(each => each.service == service).all(each => {
      days_to_longer(each, longest, district)
        .all(days => days > 14 or taken.has(after(each.date, days)))
    })

    lost = schedule.unscheduled_of(service) - (owed - most_that_fits(owed, lengths, district))
    expect lost == 0 or (0 < lost < district.shortest_make_up and is_shut_out)
  }
}

test "time that fits in the short openings costs no make-up a minute or a day" (seed: Int) {
  var rng = random.new(seed), timetable = Timetable {}, spare = 0
  district = District { ..some_limits(edit rng), shortest_make_up: 16 + rng.below(25) }
  for day in Weekday.all {
    start = cases.pick(edit rng, [8, 13]) * 60
    short = Span { start, end: start + 15 + rng.below(district.shortest_make_up - 15) }
    timetable.free_periods.push(Period { day: :weekly(day), time: short })
    timetable.free_periods.push(Period { day: :weekly(day), time: some_time(edit rng) })
    spare += short.minutes()
  }

  owed = Map.of_pairs([(individual_reading, rng.below(400)), (group_reading, rng.below(400))])
  idle = Plans { original: plan(november(2), []), amended: plan(november(2), []) }
  busy = Plans { ..idle, amended: plan(november(2), [(individual_reading, 1 + rng.below(spare))]) }
  make_ups = [idle, busy].map(plans => {
    fitted_to(owed, Case { ..november_case(plans), timetable, district }).make_ups
  })

  expect make_ups[0] == make_ups[1]
}
