// Generated cases, whose schedules are checked against the rules and the models.
import random
import ../calendar { Calendar }
import ../case { Case }
import ./cases { services, some_case, some_case_with_any_limits, with_calendar_extended }
import ../models/dates { days_left, is_over, meets_deadline, required, school_days, week_of, weeks }
import ../district { District }
import ../fixtures { caseload_of, group_reading, individual_reading }
import ../models/held_time {
  free_minutes, holds_for, occupy, regular_minutes, required_from_now, weeks_listed_for,
}
import ../../owed { Statement, recalculate }
import ../plans { Service }
import ../models/schedules { model_schedule }
import ../sessions { Session, Span }
import ../timetable { Period, Timetable }

test "make-ups take only free time, and none is left idle while a session is owed" (seed: Int) {
  case = some_case(seed)
  Statement { balances, schedule, .. } = recalculate(case)
  shortest = case.district.shortest_make_up
  for balance in balances {
    booked = schedule.make_ups
      .filter(each => each.service == balance.service)
      .sum(each => each.time.end - each.time.start)
    expect booked <= balance.owed
      and schedule.unscheduled.get(balance.service) == balance.owed - booked
  }

  days = weeks(case).flat_map(week => school_days(case, week)).filter(date => date > case.as_of)
  expect schedule.make_ups.all(each => days.has(each.date) and meets_deadline(case, each.date))
  for date in days {
    var free = free_minutes(case.timetable, date), total = 0
    for hold in schedule.holds {
      if hold.date == date { occupy(edit free, hold.time) }
    }

    for make_up in schedule.make_ups {
      if make_up.date != date { continue }
      occupy(edit free, make_up.time)
      expect make_up.time.end - make_up.time.start >= shortest
      total += make_up.time.end - make_up.time.start
    }

    expect total <= case.district.most_make_up_per_day
    has_room = meets_deadline(case, date)
      and total + shortest <= case.district.most_make_up_per_day
      and free.split_where(is_free => not is_free).any(run => run.size >= shortest)
    expect not has_room or schedule.unscheduled.all((_, left) => left < shortest)
  }
}

// What the library would find a week to owe of a service once it's over, if it had nothing but the
// service's own regular sessions that are logged so far.
fn owed_at_week_end(case: Case, service: Service, week: Int) -> Int {
  days = school_days(case, week)
  last_day = days.last() else return 0
  alone = Case {
    ..case,
    as_of: max(case.as_of, last_day),
    calendar: Calendar { ..case.calendar, first_day: days[0], last_day },
    district: District { ..case.district, substitutions: [] },
    log: case.log.filter(each => week_of(each.date) == week and not each.is_make_up),
  }

  recalculate(with_calendar_extended(alone)).balances
      .first_where(each => each.service == service)?.owed
    else 0
}

test "what the week in progress still requires is what crediting would find it to owe" (seed: Int) {
  case = some_case(seed)
  week = week_of(case.as_of)
  for service in services {
    expect required_from_now(case, service, week) == owed_at_week_end(case, service, week)
  }
}

test "before a make-up, the week in progress holds just what it would end up owing" (seed: Int) {
  case = some_case(seed)
  schedule = recalculate(case).schedule
  week = week_of(case.as_of)
  short = services.sum(service => {
    to_come = regular_minutes(case.timetable, service, days_left(case, week))
    max(required_from_now(case, service, week) - to_come, 0)
  })

  held = schedule.holds
    .filter(hold => week_of(hold.date) == week)
    .sum(hold => hold.time.end - hold.time.start)
  expect held <= short
  expect held == short or not schedule.make_ups.any(each => week_of(each.date) == week)
}

test "a week has make-ups only if its regular minutes are booked or held" (seed: Int) {
  case = some_case(seed)
  schedule = recalculate(case).schedule
  for week in weeks(case) {
    if not schedule.make_ups.any(each => week_of(each.date) == week) { continue }
    var to_hold = 0
    for service in services {
      booked = regular_minutes(case.timetable, service, days_left(case, week))
      to_hold += max(required_from_now(case, service, week) - booked, 0)
    }

    expect schedule.holds
        .filter(hold => week_of(hold.date) == week)
        .sum(hold => hold.time.end - hold.time.start)
      == to_hold
  }
}

test "held time matches a minute-by-minute model, in each week that's needed" (seed: Int) {
  var rng = random.new(seed), case = some_case(seed)
  shortest = 10 + rng.below(60)
  case.district = District { ..case.district, shortest_make_up: shortest, most_make_up_per_day: 90 }
  schedule = recalculate(case).schedule
  expect schedule.holds == weeks_listed_for(case, schedule).flat_map(week => holds_for(case, week))
}

test "a date changes no balance, and one at the calendar's end changes nothing" (seed: Int) {
  case = some_case(seed)
  undated = recalculate(Case { ..case, make_ups_by: none })
  dated = recalculate(case)
  expect dated.balances == undated.balances and dated.ledger == undated.ledger
  expect recalculate(Case { ..case, make_ups_by: case.calendar.last_day }) == undated
}

test "the make-ups leave a week enough time on the clock for all that it requires" (seed: Int) {
  case = some_case(seed)
  schedule = recalculate(case).schedule
  regular = Timetable {
    free_periods: case.timetable.regular_sessions.map(each => Period {
      day: each.day,
      time: each.time,
    }),
    commitments: case.timetable.commitments,
  }

  for week in weeks(case) {
    if not schedule.make_ups.any(each => week_of(each.date) == week) { continue }
    var left = 0
    for date in days_left(case, week) {
      left += free_minutes(regular, date).count(is_booked => is_booked)
      left += schedule.holds
        .filter(hold => hold.date == date)
        .sum(hold => hold.time.end - hold.time.start)
    }

    expect left >= services.sum(service => required_from_now(case, service, week))
  }
}

test "once the make-ups and regular sessions are given, only the unscheduled minutes are owed" (
  seed: Int,
) {
  var case = some_case(seed)

  // Make-ups move a substitute's time to other weeks, and at other rates that can change its
  // credit.
  case.district.substitutions = case.district.substitutions.filter(rate => {
    rate.from == group_reading and rate.to == individual_reading and rate.count_as == 1
  })

  schedule = recalculate(case).schedule
  for each in schedule.make_ups {
    case.log.push(Session {
      date: each.date,
      time: each.time,
      service: each.service,
      outcome: :delivered,
      is_make_up: true,
    })
  }

  // The week in progress may have had some of its sessions, so it's left out of this test.
  if not is_over(case, week_of(case.as_of)) { return }
  for week in week_of(case.as_of) + 1..=week_of(case.calendar.last_day) {
    date = school_days(case, week).first() else continue
    for at, service in services {
      minutes = required(case, service, week)
      time = Span { start: at * 120, end: at * 120 + max(minutes, 1) }
      if minutes > 0 {
        case.log.push(Session { date, time, service, outcome: :delivered })
      }
    }
  }

  case.as_of = max(case.as_of, case.calendar.last_day)
  for balance in recalculate(with_calendar_extended(case)).balances {
    expect schedule.unscheduled.get(balance.service) == balance.owed
  }
}

test "a case's schedule matches a minute-by-minute model" (seed: Int) {
  case = some_case_with_any_limits(seed)
  Statement { schedule, no_room, .. } = recalculate(case)
  model = model_schedule(caseload_of(case), [schedule.owed])
  expect schedule.make_ups == model.pupils[0].make_ups and schedule.holds == model.pupils[0].holds
  expect no_room == model.no_room
}
