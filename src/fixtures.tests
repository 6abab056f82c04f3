// Short ways to write the values that tests need. November 2, 2026 and January 4, 2027 are Mondays.
import time { Date }
import ./calendar { Calendar, Closure }
import ./case { Case }
import ./caseload { Caseload, Student }
import ./district { District, Rate }
import ./plans { Minutes, Plan, Plans, Requirement, Service }
import ./sessions { Outcome, Session, Span }
import ./timetable { Day, Period, RegularSession, Timetable }

pub const group_reading = Service { setting: :group, subject: "reading" }
pub const group_phonics = Service { setting: :group, subject: "phonics" }
pub const individual_reading = Service { setting: :individual, subject: "reading" }
pub const individual_writing = Service { setting: :individual, subject: "writing" }

pub fn november(day: Int) -> Date {
  Date.of(2026, 11, day) else panic("that's a day in November")
}

pub fn date_of(text: Str) -> Date { Date.parse(text) else panic("that's a date") }

pub fn january(day: Int) -> Date { Date.of(2027, 1, day) else panic("that's a day in January") }

// The four weeks from November 2 to 27.
pub fn term(closed: [Int] = []) -> Calendar {
  Calendar {
    first_day: november(2),
    last_day: november(27),
    closed: closed.map(day => Closure { first: november(day), last: november(day) }),
  }
}

pub fn plan(effective: Date, requires: [(Service, Minutes)]) -> Plan {
  Plan {
    effective,
    requires: requires.map(((service, minutes_per_week)) => Requirement {
      service,
      minutes_per_week,
    }),
  }
}

pub fn span(text: Str) -> Span { Span.read(text) else panic("that's a span") }

// The minutes that begin at a time such as "09:00".
pub fn span_from(at: Str, minutes: Int) -> Span {
  start = span("{at}-23:59").start
  Span { start, end: start + minutes }
}

pub fn session(
  date: Date,
  minutes: Int,
  service: Service = individual_reading,
  outcome: Outcome = :delivered,
  at: Str = "09:00",
) -> Session {
  Session { date, time: span_from(at, minutes), service, outcome }
}

// The rate at which group reading counts as individual reading.
pub fn group_rate(minutes: Minutes, count_as: Minutes) -> Rate {
  Rate { from: group_reading, to: individual_reading, minutes, count_as }
}

pub fn make_up(take logged: Session) -> Session { Session { ..logged, is_make_up: true } }

pub fn period(day: Str, time: Str) -> Period {
  Period { day: Day.read(day) else panic("that's a day"), time: span(time) }
}

pub fn regular(day: Str, time: Str, service: Service = individual_reading) -> RegularSession {
  RegularSession { day: period(day, time).day, time: span(time), service }
}

// A student with an empty log, who has required some minutes a week since January 4.
pub fn student_with(
  name: Str,
  minutes: Minutes,
  service: Service = individual_reading,
  make_ups_by: Date? = none,
) -> Student {
  weekly = plan(january(4), [(service, minutes)])
  Student { name, plans: Plans { original: weekly, amended: weekly }, log: [], make_ups_by }
}

// The student, with all of their regular time in one session each Friday.
pub fn on_fridays(at: Str, take student: Student) -> Student {
  Requirement { service, minutes_per_week } = student.plans.amended.requires[0]
  friday = RegularSession { day: :weekly(:friday), time: span_from(at, minutes_per_week), service }
  Student { ..student, regular_sessions: [friday] }
}

pub fn ana_on_fridays(
  minutes: Minutes = 90,
  service: Service = individual_reading,
  make_ups_by: Date? = none,
) -> Student {
  on_fridays("08:00", student_with("Ana", minutes, service, make_ups_by))
}

pub fn ben_on_fridays(
  minutes: Minutes = 30,
  service: Service = individual_reading,
  make_ups_by: Date? = none,
) -> Student {
  on_fridays("10:00", student_with("Ben", minutes, service, make_ups_by))
}

pub fn monday_to_wednesday(time: Str) -> List<Period> {
  ["monday", "tuesday", "wednesday"].map(day => period(day, time))
}

// It's Friday, January 8, so one week is over. Each week to come has three free half hours.
pub fn january_caseload(take students: List<Student>, last_day: Int = 29) -> Caseload {
  Caseload {
    as_of: january(8),
    calendar: Calendar { first_day: january(4), last_day: january(last_day) },
    district: District { shortest_make_up: 15 },
    free_periods: monday_to_wednesday("09:00-09:30"),
    students,
  }
}

// The same January, for a student who has the teacher to themselves.
pub fn january_case(student: Student) -> Case { january_caseload([student]).case_of(student) }

// Ana is owed 90 minutes and Ben 30, and one week is left.
pub fn ana_and_ben(service: Service = individual_reading) -> Caseload {
  january_caseload([ana_on_fridays(90, service), ben_on_fridays(30, service)], last_day: 15)
}

// A case's caseload of one. Its first `own` commitments are the student's, and not the teacher's.
pub fn caseload_of(case: Case, own: Int = 0) -> Caseload {
  Case { student, as_of, plans, calendar, district, log, timetable, make_ups_by } = case
  Timetable { free_periods, regular_sessions, commitments } = timetable
  only = Student {
    name: student,
    plans,
    log,
    regular_sessions,
    commitments: copy commitments[..own],
    make_ups_by,
  }

  Caseload {
    as_of,
    calendar,
    district,
    free_periods,
    commitments: copy commitments[own..],
    students: [only],
  }
}
