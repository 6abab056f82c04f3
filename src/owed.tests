// Generated cases, checked against the rules in NOTES.md. The checks work from the case itself, a
// minute at a time, and share no arithmetic with the library.
import random
import ./calendar { Closure }
import ./district { Rate }
import ./fixtures { group_reading, individual_reading, individual_writing, november }
import ./plans { Plan, Requirement, Service }
import ./sessions { Outcome, Span }
import ./timetable { Day, Period, RegularSession, Weekday }

const services = [group_reading, individual_reading, individual_writing]

fn pick<T: Copy>(edit rng: random.Rng, items: [T]) -> T { items[rng.below(items.size)] }

fn some_span(edit rng: random.Rng, hour: Int) -> Span {
  start = hour * 60 + rng.below(30)
  Span { start, end: start + 1 + rng.below(89) }
}

fn some_period(edit rng: random.Rng) -> Period {
  day: Day = if rng.chance(0.7) {
    :weekly(pick(edit rng, Weekday.all))
  } else {
    :once(november(1 + rng.below(30)))
  }

  hour = 9 + rng.below(3)
  Period { day, time: some_span(edit rng, hour) }
}

fn some_plan(edit rng: random.Rng, day: Int) -> Plan {
  var requires = List<Requirement>()
  for service in services {
    if rng.chance(0.6) {
      requires.push(Requirement { service, minutes_per_week: 1 + rng.below(120) })
    }
  }

  Plan { effective: november(day), requires }
}

fn some_district(edit rng: random.Rng) -> District {
  var substitutions = List<Rate>()
  for from in services {
    for to in services {
      if from == to or rng.chance(0.6) { continue }
      substitutions.push(Rate { from, to, minutes: 1 + rng.below(4), count_as: 1 + rng.below(3) })
    }
  }

  District {
    substitutions,
    excused_time_is_owed: rng.chance(0.3),
    shortest_make_up: 1 + rng.below(25),
    most_make_up_per_day: 25 + rng.below(100),
  }
}

// An unsorted log, with sessions on weekends and closed days too.
fn some_log(edit rng: random.Rng, as_of: Int) -> List<Session> {
  var log = List<Session>()
  density = rng.float()
  for day in 1..=as_of {
    for hour in [9, 13] {
      if not rng.chance(density) { continue }
      log.push(Session {
        date: november(day),
        time: some_span(edit rng, hour),
        service: pick(edit rng, services),
        outcome: pick(edit rng, [Outcome.delivered, :delivered, :excused, :missed]),
        is_make_up: rng.chance(0.2),
      })
    }
  }

  rng.shuffle(edit log)
  log
}

fn some_case(seed: Int) -> Case {
  var rng = random.new(seed)
  began = 1 + rng.below(5)
  amended = began + rng.below(8)
  as_of = amended + rng.below(12)
  closes = 1 + rng.below(26)
  closure = Closure { first: november(closes), last: november(closes + rng.below(4)) }

  var timetable = Timetable {}
  for _ in 0..rng.below(9) { timetable.free_periods.push(some_period(edit rng)) }
  for _ in 0..rng.below(4) { timetable.commitments.push(some_period(edit rng)) }
  for _ in 0..rng.below(6) {
    Period { day, time, .. } = some_period(edit rng)
    timetable.regular_sessions.push(RegularSession { day, time, service: pick(edit rng, services) })
  }

  Case {
    student: "Sam",
    as_of: november(as_of),
    plans: Plans { original: some_plan(edit rng, began), amended: some_plan(edit rng, amended) },
    calendar: Calendar { first_day: november(2), last_day: november(30), closed: [closure] },
    district: some_district(edit rng),
    log: some_log(edit rng, as_of),
    timetable,
  }
}

// Weeks are numbered from 0 for the one that ends on Sunday, November 1.
fn week_of(date: Date) -> Int { (date.day + 5) / 7 }

fn school_days(case: Case, week: Int) -> List<Date> {
  var days = List<Date>()
  for day in 2..=30 {
    is_closed = case.calendar.closed.any(closure => closure.first.day <= day <= closure.last.day)
    if (day + 5) / 7 == week and (day + 5) % 7 < 5 and not is_closed { days.push(november(day)) }
  }

  days
}

fn required(case: Case, service: Service, week: Int) -> Int {
  var fifths = 0
  for date in school_days(case, week) {
    plan = [case.plans.original, case.plans.amended].last_where(plan => plan.effective <= date)
      else continue
    for each in plan.requires {
      if each.service == service { fifths += each.minutes_per_week }
    }
  }

  (fifths + 4) / 5
}

fn is_due(case: Case, week: Int) -> Bool { school_days(case, week).all(date => date <= case.as_of) }

test "no minute is used twice, too early or above the district's rate" (seed: Int) {
  case = some_case(seed)
  ledger = recalculate(case).ledger
  var used = List.filled(case.log.size, 0)
  for entry in ledger.entries {
    need = ledger.needs[entry.need]
    session = case.log[entry.draws[0].session]
    given = entry.draws.sum(draw => draw.minutes)
    if session.service == need.service {
      expect entry.minutes == given
    } else {
      rate = case.district.substitutions.first_where(
        rate => rate.from == session.service and rate.to == need.service
      ) else panic("no rate allows this entry")
      expect entry.minutes * rate.minutes <= given * rate.count_as
      expect entry.minutes * rate.minutes > (given - 1) * rate.count_as
    }

    for draw in entry.draws {
      drawn = case.log[draw.session]
      expect draw.minutes > 0
        and drawn.service == session.service
        and drawn.outcome == entry.outcome
      expect week_of(drawn.date) >= week_of(need.week)
      if drawn.outcome != :delivered {
        expect not drawn.is_make_up and school_days(case, week_of(need.week)).has(drawn.date)
      }

      used[draw.session] += draw.minutes
    }
  }

  for at, session in case.log { expect used[at] <= session.time.end - session.time.start }
}

// With no substitutions, each service is a running debt that can't go below zero.
test "without substitutions, what's owed matches a week-by-week model" (seed: Int) {
  var case = some_case(seed)
  case.district.substitutions = []
  for balance in recalculate(case).balances {
    var debt = 0
    for week in 0..=5 {
      var regular = 0, made_up = 0, excused = 0
      for session in case.log {
        if session.service != balance.service or week_of(session.date) != week { continue }
        minutes = session.time.end - session.time.start
        was_required = school_days(case, week).has(session.date)
          and session.date >= case.plans.original.effective
        match (session.outcome, session.is_make_up) {
          (:delivered, true) => made_up += minutes
          (:delivered, false) => regular += minutes
          (:excused, false) if was_required and not case.district.excused_time_is_owed =>
            excused += minutes
          else => {}
        }
      }

      if is_due(case, week) {
        short = required(case, balance.service, week) - regular
        debt += if short > 0 { max(short - excused, 0) } else { short }
      }

      debt = max(debt - made_up, 0)
    }

    expect balance.owed == debt
  }
}

test "every required minute is accounted for, and no usable minute is left out" (seed: Int) {
  case = some_case(seed)
  statement = recalculate(case)
  for service in services {
    total =
      [1, 2, 3, 4, 5].filter(week => is_due(case, week)).sum(week => required(case, service, week))
    b = statement.balances.first_where(balance => balance.service == service) else {
      expect total == 0
      continue
    }

    parts = [b.delivered, b.substituted, b.excused, b.missed, b.not_offered]
    expect b.required == total and parts.sum() == total and parts.all(part => part >= 0)
    waived = if case.district.excused_time_is_owed { 0 } else { b.excused }
    expect b.owed == total - b.delivered - b.substituted - waived
  }

  ledger = statement.ledger
  for at, need in ledger.needs {
    if ledger.open[at] == 0 { continue }
    for rate in case.district.substitutions
        + [Rate { from: need.service, to: need.service, minutes: 1, count_as: 1 }] {
      var spare = 0
      for position, session in case.log {
        is_usable = session.outcome == :delivered
          and week_of(session.date) >= week_of(need.week)
          and (session.is_make_up or is_due(case, week_of(session.date)))
        if is_usable and session.service == rate.from { spare += ledger.unused[position] }
      }

      expect rate.to != need.service or spare * rate.count_as < rate.minutes
    }
  }
}

test "the log's order doesn't change what's owed" (seed: Int) {
  case = some_case(seed)
  expect recalculate(Case { ..case, log: case.log.reversed() }).balances
    == recalculate(case).balances
}

fn falls_on(day: Day, date: Date) -> Bool {
  day == :once(date) or ((date.day + 5) % 7 < 5 and day == :weekly(Weekday.all[(date.day + 5) % 7]))
}

// For each minute of a day, whether the teacher is free and nothing is booked.
fn free_minutes(timetable: Timetable, date: Date) -> List<Bool> {
  var free = List.filled(24 * 60, false)
  regular = timetable.regular_sessions.map(each => Period { day: each.day, time: each.time })
  for (periods, is_free) in [
    (timetable.free_periods, true),
    (timetable.commitments + regular, false),
  ] {
    for period in periods {
      if not falls_on(period.day, date) { continue }
      for minute in period.time.start..period.time.end { free[minute] = is_free }
    }
  }

  free
}

// Marks the minutes as taken, and expects that they were free.
fn occupy(edit free: List<Bool>, time: Span) {
  for minute in time.start..time.end {
    expect free[minute]
    free[minute] = false
  }
}

test "make-ups take only free time, and none is left idle while a session is owed" (seed: Int) {
  case = some_case(seed)
  Statement { balances, schedule, .. } = recalculate(case)
  shortest = case.district.shortest_make_up
  for balance in balances {
    booked = schedule.make_ups
      .filter(each => each.service == balance.service)
      .sum(each => each.time.end - each.time.start)
    expect booked <= balance.owed
      and schedule.unscheduled.get(balance.service) == balance.owed - booked
  }

  days = [1, 2, 3, 4, 5].flat_map(week => school_days(case, week)).filter(date => date > case.as_of)
  expect schedule.make_ups.all(each => days.has(each.date))
  for date in days {
    var free = free_minutes(case.timetable, date), total = 0
    for hold in schedule.holds {
      if hold.date == date { occupy(edit free, hold.time) }
    }

    for make_up in schedule.make_ups {
      if make_up.date != date { continue }
      occupy(edit free, make_up.time)
      expect make_up.time.end - make_up.time.start >= shortest
      total += make_up.time.end - make_up.time.start
    }

    expect total <= case.district.most_make_up_per_day
    has_room = total + shortest <= case.district.most_make_up_per_day
      and free.split_where(is_free => not is_free).any(run => run.size >= shortest)
    expect not has_room or schedule.unscheduled.all((_, left) => left < shortest)
  }
}

test "a week has make-ups only if its regular minutes are booked or held" (seed: Int) {
  case = some_case(seed)
  schedule = recalculate(case).schedule
  for week in 1..=5 {
    if not schedule.make_ups.any(each => week_of(each.date) == week) { continue }
    var lacking = 0
    for service in services {
      own = case.timetable.regular_sessions.filter(each => each.service == service)
      alone = Timetable {
        free_periods: own.map(each => Period { day: each.day, time: each.time }),
        commitments: case.timetable.commitments,
      }

      booked =
        school_days(case, week).sum(date => free_minutes(alone, date).count(is_booked => is_booked))
      lacking += max(required(case, service, week) - booked, 0)
    }

    expect schedule.holds
        .filter(hold => week_of(hold.date) == week)
        .sum(hold => hold.time.end - hold.time.start)
      == lacking
  }
}

test "once the make-ups and regular sessions are given, only the unscheduled minutes are owed" (
  seed: Int,
) {
  var case = some_case(seed)
  case.district.substitutions = []
  schedule = recalculate(case).schedule
  for each in schedule.make_ups {
    case.log.push(Session {
      date: each.date,
      time: each.time,
      service: each.service,
      outcome: :delivered,
      is_make_up: true,
    })
  }

  // The week in progress may have had some of its sessions, so it's left out of this test.
  if not is_due(case, week_of(case.as_of)) { return }
  for week in week_of(case.as_of) + 1..=5 {
    date = school_days(case, week).first() else continue
    for at, service in services {
      minutes = required(case, service, week)
      time = Span { start: at * 120, end: at * 120 + max(minutes, 1) }
      if minutes > 0 {
        case.log.push(Session { date, time, service, outcome: :delivered })
      }
    }
  }

  case.as_of = november(30)
  for balance in recalculate(case).balances {
    expect schedule.unscheduled.get(balance.service) == balance.owed
  }
}
