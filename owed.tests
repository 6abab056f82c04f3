// Generated cases, checked against the rules in NOTES.md. The checks work from the case itself, a
// minute at a time, and share no arithmetic with the library.
import random
import ./src/cases {
  after, days_left_out, pick, services, some_case, some_caseload, some_draft, some_sparse_caseload,
  some_week, with_calendar_extended,
}
import ./src/fixtures { caseload_of, group_reading, individual_reading }

// Weeks and weekdays are numbered from 0 for Monday, December 29, 1969.
fn week_of(date: Date) -> Int { (date.day_number() + 3).floor_div(7) }

fn weekday_of(date: Date) -> Int { (date.day_number() + 3).floor_mod(7) }

// Every week that the calendar or the log touches.
fn weeks(case: Case) -> List<Int> {
  dates = case.log.map(session => session.date) + [case.calendar.first_day, case.calendar.last_day]
  first = week_of(dates.min() else panic("there are dates"))
  last = week_of(dates.max() else panic("there are dates"))
  List.filled_by(last - first + 1, at => first + at)
}

fn school_days(case: Case, week: Int) -> List<Date> {
  Calendar { first_day, last_day, closed } = case.calendar
  var days = List<Date>()
  for weekday in 0..5 {
    date = Date.from_day_number(week * 7 - 3 + weekday)
    is_closed = closed.any(closure => closure.first <= date <= closure.last)
    if first_day <= date <= last_day and not is_closed { days.push(date) }
  }

  days
}

fn required(case: Case, service: Service, week: Int) -> Int {
  var fifths = 0
  for date in school_days(case, week) {
    plan = [case.plans.original, case.plans.amended].last_where(plan => plan.effective <= date)
      else continue
    for each in plan.requires {
      if each.service == service { fifths += each.minutes_per_week }
    }
  }

  (fifths + 4) / 5
}

fn is_due(case: Case, week: Int) -> Bool { school_days(case, week).all(date => date <= case.as_of) }

fn is_in_time(case: Case, date: Date) -> Bool { date <= (case.make_ups_by else date) }

// A student who still wants a make-up keeps this week's held time listed.
fn is_week_in_time(case: Case, week: Int) -> Bool {
  week <= (case.make_ups_by.map(date => week_of(date)) else week)
}

test "a crowded log is refused exactly when a minute is in it twice" (seed: Int) {
  var rng = random.new(seed), case = some_case(seed)
  var taken = Map<(Date, Int), Int>(), absent = Map<(Date, Int, Service), Int>()
  case.log = []
  for _ in 0..rng.below(9) {
    date = after(case.as_of, -rng.below(2))
    start = 9 * 60 + rng.below(20)
    time = Span { start, end: start + 1 + rng.below(5) }
    outcome = pick(edit rng, Outcome.all)
    service = pick(edit rng, services)
    case.log.push(Session { date, time, service, outcome })
    for minute in time.start..time.end {
      if outcome != :missed { taken.increment((date, minute)) }
      if outcome != :delivered { absent.increment((date, minute, service)) }
    }
  }

  if (taken.values() + absent.values()).any(times => times > 1) {
    expect recalculate(case) fails :logged_twice(_, _)
  } else {
    expect recalculate(case) succeeds
  }
}

test "a calendar is refused exactly when it leaves out a weekday, and for the first" (seed: Int) {
  case = some_draft(seed)
  if days_left_out(case).first() is some(first) {
    expect recalculate(case) fails :calendar_too_short(named) and named == first
  } else {
    expect recalculate(case) succeeds
  }
}

test "no minute is used twice, too early or above the district's rate" (seed: Int) {
  case = some_case(seed)
  ledger = recalculate(case).ledger
  var used = List.filled(case.log.size, 0)
  for entry in ledger.entries {
    need = ledger.needs[entry.need]
    session = case.log[entry.draws[0].session]
    given = entry.draws.sum(draw => draw.minutes)
    if session.service == need.service {
      expect entry.minutes == given
    } else {
      rate = case.district.substitutions.first_where(
        rate => rate.from == session.service and rate.to == need.service
      ) else panic("no rate allows this entry")
      expect entry.minutes * rate.minutes <= given * rate.count_as
      expect entry.minutes * rate.minutes > (given - 1) * rate.count_as
    }

    for draw in entry.draws {
      drawn = case.log[draw.session]
      expect draw.minutes > 0
        and drawn.service == session.service
        and drawn.outcome == entry.outcome
      expect week_of(drawn.date) >= week_of(need.week)
      if drawn.outcome != :delivered {
        expect not drawn.is_make_up and school_days(case, week_of(need.week)).has(drawn.date)
      }

      used[draw.session] += draw.minutes
    }
  }

  for at, session in case.log { expect used[at] <= session.time.end - session.time.start }
}

// With no substitutions, each service is a running debt that can't go below zero.
test "without substitutions, what's owed matches a week-by-week model" (seed: Int) {
  var case = some_case(seed)
  case.district.substitutions = []
  for balance in recalculate(case).balances {
    var debt = 0
    for week in weeks(case) {
      var regular = 0, made_up = 0, excused = 0
      for session in case.log {
        if session.service != balance.service or week_of(session.date) != week { continue }
        minutes = session.time.end - session.time.start
        was_required = school_days(case, week).has(session.date)
          and session.date >= case.plans.original.effective
        match (session.outcome, session.is_make_up) {
          (:delivered, true) => made_up += minutes
          (:delivered, false) => regular += minutes
          (:excused, false) if was_required and not case.district.excused_time_is_owed =>
            excused += minutes
          else => {}
        }
      }

      if is_due(case, week) {
        short = required(case, balance.service, week) - regular
        debt += if short > 0 { max(short - excused, 0) } else { short }
      }

      debt = max(debt - made_up, 0)
    }

    expect balance.owed == debt
  }
}

// The crediting rules of NOTES.md, followed a minute at a time.
type Model {
  case: Case,
  open: Map<(Service, Int), Int>,  // For a service and a week.
  unused: List<Int>,
  counted: Map<(Service, Outcome, Bool), Int> = Map(),  // The Bool is true of substitutes.
}

fn Model.new(take case: Case) -> Model {
  var open = Map<(Service, Int), Int>()
  for service in services {
    for week in weeks(case) {
      open[(service, week)] = if is_due(case, week) { required(case, service, week) } else { 0 }
    }
  }

  case.log.sort_by(session => (session.date, session.time.start))
  unused = case.log.map(session => session.time.end - session.time.start)
  Model { case, open, unused }
}

// Counts the sessions that `may_count` toward a week, at each rate in turn, while more is open than
// its floor. Every generated rate is a whole number of twelfths.
fn Model.step(
  edit self,
  outcome: Outcome,
  may_count: fn(Session, Int) -> Bool,
  floors: Map<(Service, Int), Int> = Map(),
) {
  own = services.map(service => Rate { from: service, to: service, minutes: 1, count_as: 1 })
  substitutes = @case.district.substitutions.sorted_by(rate => -12 * rate.count_as / rate.minutes)
  for rate in own + substitutes {
    for week in weeks(@case).reversed() {
      var pool = List<Int>()  // The session of each minute that's at hand.
      for at, session in @case.log {
        if session.service == rate.from
            and session.outcome == outcome
            and may_count(session, week) {
          pool.grow_by(@unused[at], at)
        }
      }

      edit open = @open.get_or_insert((rate.to, week), 0)
      var gained = 0, taken = 0
      floor = floors.get((rate.to, week)) else 0
      while open - gained > floor and (gained + 1) * rate.minutes <= pool.size * rate.count_as {
        gained += 1
        while taken * rate.count_as < gained * rate.minutes { taken += 1 }
      }

      open -= gained
      for at in pool[..taken] { @unused[at] -= 1 }
      @counted.get_or_insert((rate.to, outcome, rate.from != rate.to), 0) += gained
    }
  }
}

fn Model.total(self, service: Service, outcome: Outcome, kinds: [Bool] = [false, true]) -> Int {
  kinds.sum(is_substitute => @counted.get((service, outcome, is_substitute)) else 0)
}

fn is_absence_from(case: Case, session: Session, week: Int) -> Bool {
  not session.is_make_up
    and school_days(case, week).has(session.date)
    and session.date >= case.plans.original.effective
}

// What each service would lack in each week, had the student come to that week's excused sessions.
fn open_if_attended(take case: Case) -> Map<(Service, Int), Int> {
  log = case.log.filter(
    each => each.outcome != :excused or is_absence_from(case, each, week_of(each.date))
  )
  var model = Model(with_absences_as(:delivered, Case { ..case, log }))
  model.step(:delivered, (each, week) => not each.is_make_up and week_of(each.date) == week)
  model.open
}

test "with substitutions, each balance matches a minute-by-minute model" (seed: Int) {
  var rng = random.new(seed)
  case = each(some_case(seed), some_week(edit rng))
  is_owed = case.district.excused_time_is_owed
  var model = Model(case)
  model.step(:delivered, (each, week) => not each.is_make_up and week_of(each.date) == week)
  if not is_owed {
    model.step(:excused, (each, week) => is_absence_from(case, each, week), open_if_attended(case))
  }

  model.step(:delivered, (each, week) => {
    week_of(each.date) >= week and (each.is_make_up or is_due(case, week_of(each.date)))
  })

  if is_owed {
    model.step(:excused, (each, week) => is_absence_from(case, each, week))
  }

  model.step(:missed, (each, week) => is_absence_from(case, each, week))

  for b in recalculate(case).balances {
    expect b.delivered == model.total(b.service, :delivered, [false])
    expect b.substituted == model.total(b.service, :delivered, [true])
    expect b.excused == model.total(b.service, :excused)
    expect b.missed == model.total(b.service, :missed)
    expect b.not_offered == weeks(case).sum(week => model.open.get((b.service, week)) else 0)
  }
}

test "every required minute is accounted for, and no usable minute is left out" (seed: Int) {
  case = some_case(seed)
  statement = recalculate(case)
  for service in services {
    total =
      weeks(case).filter(week => is_due(case, week)).sum(week => required(case, service, week))
    b = statement.balances.first_where(balance => balance.service == service) else {
      expect total == 0
      continue
    }

    parts = [b.delivered, b.substituted, b.excused, b.missed, b.not_offered]
    expect b.required == total and parts.sum() == total and parts.all(part => part >= 0)
    waived = if case.district.excused_time_is_owed { 0 } else { b.excused }
    expect b.owed == total - b.delivered - b.substituted - waived
  }

  ledger = statement.ledger
  for at, need in ledger.needs {
    if ledger.open[at] == 0 { continue }
    for rate in case.district.substitutions
        + [Rate { from: need.service, to: need.service, minutes: 1, count_as: 1 }] {
      var spare = 0
      for position, session in case.log {
        is_usable = session.outcome == :delivered
          and week_of(session.date) >= week_of(need.week)
          and (session.is_make_up or is_due(case, week_of(session.date)))
        if is_usable and session.service == rate.from { spare += ledger.unused[position] }
      }

      expect rate.to != need.service or spare * rate.count_as < rate.minutes
    }
  }
}

fn with_absences_as(outcome: Outcome, take case: Case) -> Case {
  log = case.log.map(each => if each.outcome == :excused {
    Session { ..each, outcome }
  } else {
    each
  })

  Case { ..case, log }
}

test "being excused leaves no less owed than attending, and no more than missing" (seed: Int) {
  var rng = random.new(seed)
  for _ in 0..20 {
    case = some_week(edit rng)
    attended = recalculate(with_absences_as(:delivered, case)).balances
    missed = recalculate(with_absences_as(:missed, case)).balances
    for at, excused in recalculate(case).balances {
      expect attended[at].owed <= excused.owed <= missed[at].owed
    }
  }
}

test "the log's order doesn't change what's owed" (seed: Int) {
  case = some_case(seed)
  expect recalculate(Case { ..case, log: case.log.reversed() }).balances
    == recalculate(case).balances
}

fn falls_on(day: Day, date: Date) -> Bool {
  day == :once(date) or (weekday_of(date) < 5 and day == :weekly(Weekday.all[weekday_of(date)]))
}

// For each minute of a day, whether the teacher is free and nothing is booked.
fn free_minutes(timetable: Timetable, date: Date) -> List<Bool> {
  var free = List.filled(24 * 60, false)
  regular = timetable.regular_sessions.map(each => Period { day: each.day, time: each.time })
  for (periods, is_free) in [
    (timetable.free_periods, true),
    (timetable.commitments + regular, false),
  ] {
    for period in periods {
      if not falls_on(period.day, date) { continue }
      for minute in period.time.start..period.time.end { free[minute] = is_free }
    }
  }

  free
}

// Marks the minutes as taken, and expects that they were free.
fn occupy(edit free: List<Bool>, time: Span) {
  for minute in time.start..time.end {
    expect free[minute]
    free[minute] = false
  }
}

test "make-ups take only free time, and none is left idle while a session is owed" (seed: Int) {
  case = some_case(seed)
  Statement { balances, schedule, .. } = recalculate(case)
  shortest = case.district.shortest_make_up
  for balance in balances {
    booked = schedule.make_ups
      .filter(each => each.service == balance.service)
      .sum(each => each.time.end - each.time.start)
    expect booked <= balance.owed
      and schedule.unscheduled.get(balance.service) == balance.owed - booked
  }

  days = weeks(case).flat_map(week => school_days(case, week)).filter(date => date > case.as_of)
  expect schedule.make_ups.all(each => days.has(each.date) and is_in_time(case, each.date))
  for date in days {
    var free = free_minutes(case.timetable, date), total = 0
    for hold in schedule.holds {
      if hold.date == date { occupy(edit free, hold.time) }
    }

    for make_up in schedule.make_ups {
      if make_up.date != date { continue }
      occupy(edit free, make_up.time)
      expect make_up.time.end - make_up.time.start >= shortest
      total += make_up.time.end - make_up.time.start
    }

    expect total <= case.district.most_make_up_per_day
    has_room = is_in_time(case, date)
      and total + shortest <= case.district.most_make_up_per_day
      and free.split_where(is_free => not is_free).any(run => run.size >= shortest)
    expect not has_room or schedule.unscheduled.all((_, left) => left < shortest)
  }
}

// The minutes of some days that a service's regular sessions have to themselves.
fn regular_minutes(timetable: Timetable, service: Service, days: [Date]) -> Int {
  var alone = Timetable { commitments: timetable.commitments }
  for each in timetable.regular_sessions {
    if each.service == service {
      alone.free_periods.push(Period { day: each.day, time: each.time })
    } else {
      alone.regular_sessions.push(each)
    }
  }

  days.sum(date => free_minutes(alone, date).count(is_booked => is_booked))
}

fn days_left(case: Case, week: Int) -> List<Date> {
  school_days(case, week).filter(date => date > case.as_of)
}

// What a week would owe of a service once it's due, if it had nothing but the service's own regular
// sessions that are logged so far. This asks the library's crediting, so that the two have to
// agree.
fn still_required(case: Case, service: Service, week: Int) -> Int {
  days = school_days(case, week)
  last_day = days.last() else return 0
  alone = Case {
    ..case,
    as_of: max(case.as_of, last_day),
    calendar: Calendar { ..case.calendar, first_day: days[0], last_day },
    district: District { ..case.district, substitutions: [] },
    log: case.log.filter(each => week_of(each.date) == week and not each.is_make_up),
  }

  recalculate(with_calendar_extended(alone)).balances
      .first_where(each => each.service == service)?.owed
    else 0
}

fn required_from_now(case: Case, service: Service, week: Int) -> Int {
  if week == week_of(case.as_of) {
    still_required(case, service, week)
  } else {
    required(case, service, week)
  }
}

test "before a make-up, the week in progress holds just what it would end up owing" (seed: Int) {
  case = some_case(seed)
  schedule = recalculate(case).schedule
  week = week_of(case.as_of)
  short = services.sum(service => {
    to_come = regular_minutes(case.timetable, service, days_left(case, week))
    max(still_required(case, service, week) - to_come, 0)
  })

  held = schedule.holds
    .filter(hold => week_of(hold.date) == week)
    .sum(hold => hold.time.end - hold.time.start)
  expect held <= short
  expect held == short or not schedule.make_ups.any(each => week_of(each.date) == week)
}

test "a week has make-ups only if its regular minutes are booked or held" (seed: Int) {
  case = some_case(seed)
  schedule = recalculate(case).schedule
  for week in weeks(case) {
    if not schedule.make_ups.any(each => week_of(each.date) == week) { continue }
    var lacking = 0
    for service in services {
      booked = regular_minutes(case.timetable, service, days_left(case, week))
      lacking += max(required_from_now(case, service, week) - booked, 0)
    }

    expect schedule.holds
        .filter(hold => week_of(hold.date) == week)
        .sum(hold => hold.time.end - hold.time.start)
      == lacking
  }
}

fn holds_for(case: Case, week: Int) -> List<Hold> {
  days = days_left(case, week)
  lacking = services.sum(service => {
    max(required_from_now(case, service, week) - regular_minutes(case.timetable, service, days), 0)
  })

  best_minutes(case, days, lacking)
}

// Where a week's time is held, found by taking the best of its free minutes one at a time.
fn best_minutes(case: Case, days: [Date], lacking: Int) -> List<Hold> {
  var short = List<(Date, Int)>(), long = List<(Date, Int)>()
  for date in days {
    free = free_minutes(case.timetable, date)
    for run in List.filled_by(24 * 60, minute => (date, minute)).split_where(at => not free[at.1]) {
      if run.size >= case.district.shortest_make_up {
        long.extend(run)
      } else if run.size >= 15 {
        short.extend(run)
      }
    }
  }

  var holds = List<Hold>()
  for (date, minute) in (short + long).first_items(lacking).sorted() {
    if holds.last() is some(last) and last.date == date and last.time.end == minute {
      holds[holds.size - 1].time = Span { start: last.time.start, end: minute + 1 }
    } else {
      holds.push(Hold { date, time: Span { start: minute, end: minute + 1 } })
    }
  }

  holds
}

// The weeks to come through a student's last make-up, or through their date if they want another.
fn weeks_listed_for(case: Case, schedule: Schedule) -> List<Int> {
  wants_another = schedule.owed.any((service, owed) => {
    sessions = schedule.make_ups.count(each => each.service == service)
    schedule.unscheduled_of(service) > 0 and owed >= (sessions + 1) * case.district.shortest_make_up
  })

  weeks(case).filter(week => not days_left(case, week).is_empty()).filter(week => {
    (wants_another and is_week_in_time(case, week))
      or schedule.make_ups.any(each => week_of(each.date) >= week)
  })
}

test "held time matches a minute-by-minute model, in each week that's needed" (seed: Int) {
  var rng = random.new(seed), case = some_case(seed)
  shortest = 10 + rng.below(60)
  case.district = District { ..case.district, shortest_make_up: shortest, most_make_up_per_day: 90 }
  schedule = recalculate(case).schedule
  expect schedule.holds == weeks_listed_for(case, schedule).flat_map(week => holds_for(case, week))
}

test "a date changes no balance, and one at the calendar's end changes nothing" (seed: Int) {
  case = some_case(seed)
  undated = recalculate(Case { ..case, make_ups_by: none })
  dated = recalculate(case)
  expect dated.balances == undated.balances and dated.ledger == undated.ledger
  expect recalculate(Case { ..case, make_ups_by: case.calendar.last_day }) == undated
}

test "the make-ups leave a week enough time on the clock for all that it requires" (seed: Int) {
  case = some_case(seed)
  schedule = recalculate(case).schedule
  regular = Timetable {
    free_periods: case.timetable.regular_sessions.map(each => Period {
      day: each.day,
      time: each.time,
    }),
    commitments: case.timetable.commitments,
  }

  for week in weeks(case) {
    if not schedule.make_ups.any(each => week_of(each.date) == week) { continue }
    var left = 0
    for date in days_left(case, week) {
      left += free_minutes(regular, date).count(is_booked => is_booked)
      left += schedule.holds
        .filter(hold => hold.date == date)
        .sum(hold => hold.time.end - hold.time.start)
    }

    expect left >= services.sum(service => required_from_now(case, service, week))
  }
}

test "once the make-ups and regular sessions are given, only the unscheduled minutes are owed" (
  seed: Int,
) {
  var case = some_case(seed)

  // Make-ups move a substitute's time to other weeks, and at other rates that can change its
  // credit.
  case.district.substitutions = case.district.substitutions.filter(rate => {
    rate.from == group_reading and rate.to == individual_reading and rate.count_as == 1
  })

  schedule = recalculate(case).schedule
  for each in schedule.make_ups {
    case.log.push(Session {
      date: each.date,
      time: each.time,
      service: each.service,
      outcome: :delivered,
      is_make_up: true,
    })
  }

  // The week in progress may have had some of its sessions, so it's left out of this test.
  if not is_due(case, week_of(case.as_of)) { return }
  for week in week_of(case.as_of) + 1..=week_of(case.calendar.last_day) {
    date = school_days(case, week).first() else continue
    for at, service in services {
      minutes = required(case, service, week)
      time = Span { start: at * 120, end: at * 120 + max(minutes, 1) }
      if minutes > 0 {
        case.log.push(Session { date, time, service, outcome: :delivered })
      }
    }
  }

  case.as_of = max(case.as_of, case.calendar.last_day)
  for balance in recalculate(with_calendar_extended(case)).balances {
    expect schedule.unscheduled.get(balance.service) == balance.owed
  }
}

test "a caseload of one has the statement of its single case" (seed: Int) {
  var rng = random.new(seed), case = some_case(seed)
  shortest_make_up = 1 + rng.below(60)
  most_make_up_per_day = shortest_make_up + rng.below(70)
  case.district = District { ..case.district, shortest_make_up, most_make_up_per_day }
  caseload = caseload_of(case, own: rng.below(case.timetable.commitments.size + 1))
  alone = recalculate(case)
  expect recalculate_caseload(caseload)
    == CaseloadStatement { students: [alone], no_room: alone.no_room }
}

// Each student's make-ups, and then those that the first would have as a single case.
fn all_make_ups(caseload: Caseload) -> List<List<MakeUp>> {
  alone = recalculate(caseload.case_of(caseload.students[0]))
  (recalculate_caseload(caseload).students + [alone]).map(each => each.schedule.make_ups)
}

test "a later free period takes away no make-up that's more than 14 days before it" (seed: Int) {
  whole = some_sparse_caseload(seed)
  var caseload = Caseload { ..whole, free_periods: [] }, before = all_make_ups(caseload)
  for added in whole.free_periods {
    :once(date) = added.day else panic("each period has a date")
    caseload.free_periods.push(added)
    now = all_make_ups(caseload)
    for at, make_ups in before {
      for early in make_ups.filter(each => after(each.date, 14) < date) {
        expect now[at].any(each => each.date == early.date and each.time.start == early.time.start)
      }
    }

    before = now
  }
}

// A student's case, in which the teacher is also taken up by everyone's regular sessions and these.
fn case_around(caseload: Caseload, student: Student, holds: [Hold]) -> Case {
  Caseload { as_of, calendar, district, free_periods, .. } = caseload
  held = holds.map(hold => Period { day: :once(hold.date), time: hold.time })
  timetable = Timetable {
    free_periods,
    regular_sessions: caseload.students.flat_map(each => each.regular_sessions),
    commitments: caseload.commitments + student.commitments + held,
  }

  Case {
    student: student.name,
    as_of,
    plans: student.plans,
    calendar,
    district,
    log: student.log,
    timetable,
    make_ups_by: student.make_ups_by,
  }
}

// What a week still requires of a student, beyond the regular sessions that can be counted on.
fn lacking_among(caseload: Caseload, student: Student, week: Int) -> Int {
  case = case_around(caseload, student, [])
  services.sum(service => {
    var timetable = Timetable { ..case.timetable, regular_sessions: student.regular_sessions }
    for other in caseload.students.filter(other => other.name != student.name) {
      for each in other.regular_sessions {
        if service.setting == :individual or each.service.setting == :individual {
          timetable.commitments.push(Period { day: each.day, time: each.time })
        }
      }
    }

    counted_on = regular_minutes(timetable, service, days_left(case, week))
    max(required_from_now(case, service, week) - counted_on, 0)
  })
}

test "a caseload's teacher is never booked twice, and its balances are as they are alone" (
  seed: Int,
) {
  caseload = some_caseload(seed)
  var taken = List<Hold>(), groups = List<MakeUp>()
  for at, statement in recalculate_caseload(caseload).students {
    case = case_around(caseload, caseload.students[at], [])
    expect statement.balances == recalculate(case).balances
    make_ups = statement.schedule.make_ups
    groups += make_ups.filter(each => each.service.setting == :group)
    taken += statement.schedule.holds
      + make_ups
        .filter(each => each.service.setting == :individual)
        .map(each => Hold { date: each.date, time: each.time })
  }

  teacher = case_around(caseload, Student { ..caseload.students[0], commitments: [] }, [])
  for date in caseload.as_of.through(caseload.calendar.last_day) {
    var free = free_minutes(teacher.timetable, date), shared = Set<(Service, Int)>()
    for each in taken.filter(each => each.date == date) { occupy(edit free, each.time) }
    for each in groups.filter(each => each.date == date) {
      for minute in each.time.start..each.time.end { shared.add((each.service, minute)) }
    }

    for (_, minute) in shared.keys() { occupy(edit free, Span { start: minute, end: minute + 1 }) }
  }
}

test "every listed week shows all the regular time that each student still needs" (seed: Int) {
  caseload = some_caseload(seed)
  CaseloadStatement { students, no_room } = recalculate_caseload(caseload)
  var listed = Set<Int>()
  for at, student in caseload.students {
    listed.extend(weeks_listed_for(case_around(caseload, student, []), students[at].schedule))
  }

  for week in listed {
    for at, student in caseload.students {
      held = students[at].schedule.holds
        .filter(hold => week_of(hold.date) == week)
        .sum(hold => hold.time.end - hold.time.start)
      unheld = no_room
        .filter(each => week_of(each.week) == week and each.student == student.name)
        .sum(each => each.minutes)
      expect held + unheld == lacking_among(caseload, student, week)
    }
  }
}

// One student in the model of a caseload. Every total is worked out afresh from the make-ups.
data Pupil { owed: Map<Service, Int>, make_ups: List<MakeUp> = [], holds: List<Hold> = [] }

fn Pupil.booked(self, counts: fn(MakeUp) -> Bool) -> Int {
  @make_ups.filter(each => counts(each)).sum(each => each.time.end - each.time.start)
}

fn Pupil.left(self, service: Service) -> Int {
  (@owed.get(service) else 0) - @booked(each => each.service == service)
}

fn Pupil.wanted(self, shortest: Int) -> Service? {
  @owed.keys()
    .filter(service => {
      sessions = @make_ups.count(each => each.service == service)
      @left(service) > 0 and (@owed.get(service) else 0) >= (sessions + 1) * shortest
    })
    .min_by(service => -@left(service))
}

// The student after beginning a make-up at the start of `room`, if they could.
fn Pupil.after_turn(take self, date: Date, room: Span, shortest: Int) -> Pupil? {
  var pupil = self
  service = pupil.wanted(shortest) else {
    moved = try pupil.make_ups.reversed()
      .filter(each => date <= after(each.date, 14))
      .filter(each => pupil.left(each.service) > 0 and each.time.minutes() < room.minutes())
      .min_by(each => each.time.minutes())
    pupil.make_ups.retain(each => each != moved)
    moved.service
  }

  while pupil.left(service) < shortest {
    at = pupil.make_ups.find_last_where(
      each => each.service == service and each.time.minutes() > shortest
    ) else panic("one has a minute to spare")
    pupil.make_ups[at].time.end -= 1
  }

  time = Span { ..room, end: min(room.end, room.start + pupil.left(service)) }
  pupil.make_ups.push(MakeUp { date, time, service })
  pupil
}

// Offers each minute of a day to every student. `free` has each one's free minutes.
fn offer_minutes(edit pupils: List<Pupil>, date: Date, free: [List<Bool>], district: District) {
  shortest = district.shortest_make_up

  // As in a single case, minutes that are freed later in the day still count toward its limit.
  var busy_until = 0, given = List.filled(pupils.size, 0)
  for start in 0..24 * 60 {
    if start < busy_until or not free.any(minutes => minutes[start]) { continue }
    var rooms = List<Int>(), offers = List<((Bool, Int, Int, Int), Pupil)>()
    for at, pupil in pupils {
      run = free[at][start..].find(false) else panic("the day's last minute is never free")
      rooms.push(min(run, district.most_make_up_per_day - given[at]))
      if rooms[at] < shortest { continue }
      next = pupil.after_turn(date, Span { start, end: start + rooms[at] }, shortest) else continue
      disturbs = next.make_ups[..next.make_ups.size - 1] != pupil.make_ups
      offers.push(((disturbs, pupil.booked(_ => true), -pupil.owed.values().sum(), at), next))
    }

    ((_, _, _, chosen), next) = offers.min_by(offer => offer.0) else continue
    pupils[chosen] = next
    make_up = next.make_ups[next.make_ups.size - 1]
    busy_until = make_up.time.end
    given[chosen] += make_up.time.minutes()
    for at in 0..pupils.size {
      can_use = min(rooms[at], pupils[at].left(make_up.service))
      if at != chosen and make_up.service.setting == :group and can_use >= make_up.time.minutes() {
        pupils[at].make_ups.push(make_up)
        given[at] += make_up.time.minutes()
      }
    }
  }
}

test "a caseload's schedule matches a minute-by-minute model" (seed: Int) {
  expect_model_schedule(some_caseload(seed))
}

test "so does one whose free periods are weeks apart" (seed: Int) {
  expect_model_schedule(some_sparse_caseload(seed))
}

fn expect_model_schedule(caseload: Caseload) {
  cases = caseload.students.map(student => case_around(caseload, student, []))
  var pupils = cases.map(case => Pupil { owed: recalculate(case).schedule.owed })
  var no_room = List<NoRoom>()
  for week in weeks(cases[0]) {
    days = days_left(cases[0], week)
    if days.is_empty() { continue }
    monday = Date.from_day_number(week * 7 - 3)
    var held = List<Hold>()
    for at, student in caseload.students {
      lacking = lacking_among(caseload, student, week)
      holds = best_minutes(case_around(caseload, student, held), days, lacking)
      held += holds
      pupils[at].holds += holds
      minutes = lacking - holds.sum(hold => hold.time.end - hold.time.start)
      if minutes > 0 {
        no_room.push(NoRoom { week: monday, student: student.name, minutes })
      }
    }

    if no_room.any(each => each.week == monday) { continue }
    timetables = caseload.students.map(student => case_around(caseload, student, held).timetable)
    for date in days {
      var free = timetables.map(timetable => free_minutes(timetable, date))
      for at, case in cases {
        if not is_in_time(case, date) { free[at] = List.filled(24 * 60, false) }
      }

      offer_minutes(edit pupils, date, free, caseload.district)
    }
  }

  var wanting = List<Case>()
  for at, pupil in pupils {
    if pupil.wanted(caseload.district.shortest_make_up) is not none { wanting.push(cases[at]) }
  }

  make_ups = pupils.flat_map(pupil => pupil.make_ups)
  listed = weeks(cases[0]).filter(week => {
    wanting.any(case => is_week_in_time(case, week))
      or make_ups.any(each => week_of(each.date) >= week)
  })

  statement = recalculate_caseload(caseload)
  expect statement.no_room == no_room.filter(each => listed.has(week_of(each.week)))
  for at, pupil in pupils {
    schedule = statement.students[at].schedule
    expect statement.students[at].no_room
      == statement.no_room.filter(each => each.student == cases[at].student)
    expect schedule.make_ups == pupil.make_ups
    expect schedule.holds == pupil.holds.filter(hold => listed.has(week_of(hold.date)))
  }
}
