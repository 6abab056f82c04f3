// Generates cases for the tests. They run for up to three months, across the ends of months and
// years, with closures that can take whole weeks.
import random
import time { Date }
import ../calendar { Calendar, Closure }
import ../case { Case }
import ../caseload { Caseload, Student }
import ../district { District, Rate }
import ../fixtures {
  ana_and_ben, group_reading, individual_reading, individual_writing, january, january_case,
  regular, student_with,
}
import ../plans { Plan, Plans, Requirement }
import ../sessions { Outcome, Session, Span }
import ../timetable { Day, Period, RegularSession, Timetable, Weekday }

pub const services = [group_reading, individual_reading, individual_writing]

// A case begins soon after one of these. They lead up to new years with and without a 53rd week, a
// leap day, a February that lacks one, day number 0, and the ends of the range of dates.
const seasons = [
  "2026-10-26", "2026-12-07", "2024-12-09", "2028-02-07", "2100-02-08", "1969-12-08", "0000-01-10",
  "9999-08-02",
]

pub fn pick<T: Copy>(edit rng: random.Rng, items: [T]) -> T { items[rng.below(items.size)] }

pub fn after(date: Date, days: Int) -> Date { date.plus_days(days) else panic("that's a date") }

fn some_date(edit rng: random.Rng, first: Date, last: Date) -> Date {
  pick(edit rng, first.through(last))
}

fn some_span(edit rng: random.Rng, hour: Int) -> Span {
  start = hour * 60 + rng.below(30)
  Span { start, end: start + 1 + rng.below(89) }
}

fn some_period(edit rng: random.Rng, first: Date, last: Date) -> Period {
  day: Day = if rng.chance(0.7) {
    :weekly(pick(edit rng, Weekday.all))
  } else {
    :once(some_date(edit rng, first, last))
  }

  hour = 9 + rng.below(3)
  Period { day, time: some_span(edit rng, hour) }
}

fn some_timetable(edit rng: random.Rng, first: Date, last: Date) -> Timetable {
  var timetable = Timetable {}
  for _ in 0..rng.below(9) {
    timetable.free_periods.push(some_period(edit rng, first, last))
  }

  for _ in 0..rng.below(4) {
    timetable.commitments.push(some_period(edit rng, first, last))
  }

  for _ in 0..rng.below(6) {
    Period { day, time, .. } = some_period(edit rng, first, last)
    timetable.regular_sessions.push(RegularSession { day, time, service: pick(edit rng, services) })
  }

  timetable
}

fn some_plan(edit rng: random.Rng, effective: Date) -> Plan {
  var requires = List<Requirement>()
  for service in services {
    if rng.chance(0.6) {
      requires.push(Requirement { service, minutes_per_week: 1 + rng.below(120) })
    }
  }

  Plan { effective, requires }
}

fn some_district(edit rng: random.Rng) -> District {
  var substitutions = List<Rate>()
  for from in services {
    for to in services {
      if from == to or rng.chance(0.6) { continue }
      substitutions.push(Rate { from, to, minutes: 1 + rng.below(4), count_as: 1 + rng.below(3) })
    }
  }

  rng.shuffle(edit substitutions)
  District {
    substitutions,
    excused_time_is_owed: rng.chance(0.3),
    shortest_make_up: 1 + rng.below(25),
    most_make_up_per_day: 25 + rng.below(100),
  }
}

// The closures are in no order, and may overlap each other or the calendar's ends.
fn some_calendar(edit rng: random.Rng, first_day: Date, last_day: Date) -> Calendar {
  var closed = List<Closure>()
  for _ in 0..rng.below(4) {
    first = some_date(edit rng, after(first_day, -3), last_day)
    longest = pick(edit rng, [1, 4, 17])
    closed.push(Closure { first, last: after(first, rng.below(longest)) })
  }

  Calendar { first_day, last_day, closed }
}

// An unsorted log, with sessions on weekends and closed days too. Only missed sessions overlap.
fn some_log(edit rng: random.Rng, first: Date, as_of: Date) -> List<Session> {
  var log = List<Session>()
  density = rng.float()
  for date in first.through(as_of) {
    for hour in [9, 13] {
      if not rng.chance(density) { continue }
      session = Session {
        date,
        time: some_span(edit rng, hour),
        service: pick(edit rng, services),
        outcome: pick(edit rng, [Outcome.delivered, :delivered, :excused, :missed]),
        is_make_up: rng.chance(0.2),
      }

      log.push(session)
      if rng.chance(0.1) {
        others = services.filter(each => session.outcome == :delivered or each != session.service)
        service = pick(edit rng, others)
        log.push(Session { ..session, time: some_span(edit rng, hour), service, outcome: :missed })
      }
    }
  }

  rng.shuffle(edit log)
  log
}

// It may be past, on a day without school, or after the calendar's end.
fn some_deadline(edit rng: random.Rng, as_of: Date) -> Date? {
  days = rng.below(pick(edit rng, [16, 36])) - 5
  if rng.chance(0.4) { after(as_of, days) } else { none }
}

// The Mondays to Fridays under a plan that are outside the calendar. Day number 0 is a Thursday.
pub fn days_left_out(case: Case) -> List<Date> {
  case.plans.original.effective.through(case.as_of)
    .filter(date => (date.day_number() + 3).floor_mod(7) < 5)
    .filter(date => date < case.calendar.first_day or date > case.calendar.last_day)
}

// Extends the calendar by closed days, just as far as it has to go. Its school days stay the same.
pub fn with_calendar_extended(take case: Case) -> Case {
  Calendar { first_day, last_day, .. } = case.calendar
  dates = days_left_out(case) + [first_day, last_day]
  first = dates.min() else panic("there are dates")
  last = dates.max() else panic("there are dates")
  var closed = case.calendar.closed
  if first < first_day { closed.push(Closure { first, last: after(first_day, -1) }) }
  if last > last_day { closed.push(Closure { first: after(last_day, 1), last }) }
  Case { ..case, calendar: Calendar { first_day: first, last_day: last, closed } }
}

// A case that has to be accepted.
pub fn some_case(seed: Int) -> Case { with_calendar_extended(some_draft(seed)) }

// The same, but its make-ups may have to be up to an hour long, so that many openings are too
// short.
pub fn some_case_with_any_limits(seed: Int) -> Case {
  var rng = random.new(seed), case = some_case(seed)
  shortest_make_up = 1 + rng.below(60)
  most_make_up_per_day = shortest_make_up + rng.below(70)
  case.district = District { ..case.district, shortest_make_up, most_make_up_per_day }
  case
}

// A case whose calendar may be too short. The plans and the log may begin before it does, and
// `as_of` may be after its last day.
pub fn some_draft(seed: Int) -> Case {
  var rng = random.new(seed)
  season = Date.parse(pick(edit rng, seasons)) else panic("that's a date")
  start = after(season, rng.below(21))
  stretch = pick(edit rng, [12, 30])
  began = after(start, rng.below(7))
  amended = after(began, rng.below(stretch))
  as_of = after(amended, rng.below(stretch))
  first_day = after(start, rng.below(7))
  last_day = max(first_day, after(as_of, rng.below(30) - 3))
  Case {
    student: "Sam",
    as_of,
    plans: Plans { original: some_plan(edit rng, began), amended: some_plan(edit rng, amended) },
    calendar: some_calendar(edit rng, first_day, last_day),
    district: some_district(edit rng),
    log: some_log(edit rng, start, as_of),
    timetable: some_timetable(edit rng, after(as_of, -3), after(as_of, 26)),
    make_ups_by: some_deadline(edit rng, as_of),
  }
}

// One full week of regular sessions, each delivered or excused, in a district that lets absences
// off. Its services compete for substitutes far more often than those of `some_case` do.
pub fn some_week(edit rng: random.Rng) -> Case {
  var log = List<Session>()
  for day in 4..=8 {
    log.push(Session {
      date: january(day),
      time: some_span(edit rng, 9),
      service: pick(edit rng, services),
      outcome: pick(edit rng, [Outcome.delivered, :excused]),
    })
  }

  plan = some_plan(edit rng, january(4))
  district = District { ..some_district(edit rng), excused_time_is_owed: false }
  Case {
    ..january_case(student_with("Sam", 60)),
    plans: Plans { original: plan, amended: plan },
    district,
    log,
    timetable: Timetable {},
  }
}

// The student's sessions are in an hour of their own, so that no two logs clash.
fn some_student(edit rng: random.Rng, at: Int, case: Case) -> Student {
  Plans { original, amended } = case.plans
  plans = if rng.chance(0.5) {
    case.plans
  } else {
    Plans {
      original: some_plan(edit rng, original.effective),
      amended: some_plan(edit rng, amended.effective),
    }
  }

  var log = if rng.chance(0.3) {
    List<Session>()
  } else {
    some_log(edit rng, original.effective, case.as_of)
  }

  log.sort_by(session => session.date)
  log.dedup_by(session => session.date)
  for edit session in log {
    session.time = Span { start: at * 60, end: at * 60 + 1 + rng.below(60) }
  }

  timetable = some_timetable(edit rng, after(case.as_of, -3), after(case.as_of, 26))
  var regular_sessions = copy timetable.regular_sessions.first_items(rng.below(3))

  // Most regular time is in the timetable, or few weeks would have room for a make-up.
  for position, service in services {
    if rng.chance(0.2) { continue }
    start = 13 * 60 + position * 150 + rng.below(30)
    day = Weekday.all[if service.setting == :group { 0 } else { at }]
    time = Span { start, end: start + 130 }
    regular_sessions.push(RegularSession { day: :weekly(day), time, service })
  }

  Student { name: "Student {at}", plans, log, regular_sessions, commitments: timetable.commitments }
}

// A caseload of up to five students that has to be accepted.
pub fn some_caseload(seed: Int) -> Caseload {
  var rng = random.new(seed)
  case = some_case(rng.below(1 << 40))
  shortest_make_up = 1 + rng.below(45)
  most_make_up_per_day = shortest_make_up + rng.below(70)
  more_periods = some_timetable(edit rng, case.as_of, after(case.as_of, 26)).free_periods
  var students = List<Student>()
  for at in 0..1 + rng.below(5) { students.push(some_student(edit rng, at, case)) }
  if rng.chance(0.6) {
    for edit student in students { student.make_ups_by = some_deadline(edit rng, case.as_of) }
  }

  Caseload {
    as_of: case.as_of,
    calendar: case.calendar,
    district: District { ..case.district, shortest_make_up, most_make_up_per_day },
    free_periods: case.timetable.free_periods + more_periods,
    commitments: case.timetable.commitments,
    students,
  }
}

// Up to three students who are owed a week's minutes, often with a remainder that's too short for a
// session. The free periods are scattered over ten weeks, and are in order of their dates.
pub fn some_sparse_caseload(seed: Int) -> Caseload {
  var rng = random.new(seed)
  var caseload = Caseload { ..ana_and_ben(), free_periods: [], students: [] }
  caseload.calendar.last_day = after(caseload.as_of, 70)
  caseload.district.shortest_make_up = 25 + rng.below(15)
  for date in january(11).through(caseload.calendar.last_day) {
    time = Span { start: 9 * 60, end: 9 * 60 + 25 + rng.below(35) }
    if rng.chance(0.2) {
      caseload.free_periods.push(Period { day: :once(date), time })
    }
  }

  for at in 0..1 + rng.below(3) {
    service = pick(edit rng, services)
    caseload.students.push(Student {
      ..student_with("Student {at}", 30 + rng.below(80), service),
      regular_sessions: [regular(Weekday.all[at].name, "13:00-15:00", service)],
    })
  }

  caseload
}
