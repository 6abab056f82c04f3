// The library's entry points: `recalculate` turns a Case into a Statement, and
// `recalculate_caseload` does that for all of one teacher's students at once.
pub module

import json { Json }
import time { Date }
import ./src/balances { adds_up, balance, still_owed }
import ./src/calendar { days_of_week, leaves_out }
import ./src/caseload as caseloads {
  check_not_taught_at_once, check_names, logs_clash_on, statement_alone,
}
import ./src/crediting { is_fully_credited }
import ./src/district
import ./src/holding { has_the_timetables, members_of }
import ./src/ledger
import ./src/plans { are_the_needs, is_in_a_plan }
import ./src/schedule {
  are_allowed, meet_deadline, holds_are_allowed, keeps_limits, leaves_room, shows_regular_time,
  uses_all_room,
}
import ./src/sessions {
  clash_is_found, has_each_absence_once, has_no_clash, no_absence_is_repeated, no_minute_is_shared,
  none_overlap, sessions_at,
}
import ./src/teacher {
  all_are_allowed, fit_caseload, holds_end_with_deadlines, holds_never_clash, leaves_room_for_all,
  shows_all_regular_time,
}
import ./src/timetable
import ./src/turns { make_ups_never_clash }

// The parts of a Case.
pub type Calendar = calendar.Calendar
pub type Closure = calendar.Closure
pub type District = district.District
pub type Rate = district.Rate
pub type Substitutions = district.Substitutions
pub type Minutes = plans.Minutes
pub type Plan = plans.Plan
pub type Plans = plans.Plans
pub type Requirement = plans.Requirement
pub type Service = plans.Service
pub type Setting = plans.Setting
pub type ClockTime = sessions.ClockTime
pub type Outcome = sessions.Outcome
pub type Session = sessions.Session
pub type Span = sessions.Span
pub type Day = timetable.Day
pub type Period = timetable.Period
pub type RegularSession = timetable.RegularSession
pub type Timetable = timetable.Timetable
pub type Weekday = timetable.Weekday

// A Caseload, its part that a Case doesn't have, and why one is refused.
pub type Caseload = caseloads.Caseload
pub type Student = caseloads.Student
pub type CaseloadProblem = caseloads.CaseloadProblem

// The parts of a Statement or a CaseloadStatement.
pub type Balance = balances.Balance
pub type Draw = ledger.Draw
pub type Entry = ledger.Entry
pub type Ledger = ledger.Ledger
pub type Need = plans.Need
pub type Hold = schedule.Hold
pub type MakeUp = schedule.MakeUp
pub type Schedule = schedule.Schedule
pub type NoRoom = schedule.NoRoom

// All that the teacher supplies about one student.
pub data Case {
  student: Text,
  as_of: Date,  // The log is complete through this day.
  plans: Plans,
  calendar: Calendar,
  district: District = District {},
  log: List<Session>,
  timetable: Timetable = Timetable {},
  make_ups_by: Date? = none,  // No make-up is booked after this day.
}

pub Case is Json

pub data Statement {
  balances: List<Balance>,
  schedule: Schedule,
  ledger: Ledger,
  no_room: List<NoRoom> = [],  // This student's regular time that couldn't be held, by week.
}

// There's a statement for each student, in the list's order, and `no_room` has everyone's.
pub data CaseloadStatement { students: List<Statement>, no_room: List<NoRoom> }

// Why a case was refused. Each would otherwise give a total that looks right and isn't.
pub type Problem =
  | not_retroactive
  | logged_ahead(Session)
  | logged_twice(Session, Session)
  | calendar_too_short(Date)  // The first weekday under a plan that the calendar doesn't cover.

pub Problem is Shown {
  fn text(self) -> Text {
    match self {
      :not_retroactive => "the amended plan takes effect after as_of"
      :logged_ahead(session) => "the log has a session on {session.date}, which is after as_of"
      :logged_twice(a, b) =>
        "the log overlaps on {a.date}: {a.service} at {a.time}, and {b.service} at {b.time}"
      :calendar_too_short(date) => "the calendar doesn't cover {date}: "
        + "extend the calendar and list days without school as closed"
    }
  }
}

// It's a Monday to Friday, from the original plan's first day through `as_of`.
spec fn is_under_a_plan(case: Case, date: Date) -> Bool {
  case.plans.original.effective <= date <= case.as_of and date.weekday() <= 5
}

// Neither the amendment nor a session is after `as_of`, and no minute is in the log twice.
spec fn is_consistent(case: Case) -> Bool {
  case.plans.amended.effective <= case.as_of
    and (every session in case.log { session.date <= case.as_of })
    and has_no_clash(case.log)
}

spec fn is_left_out(case: Case, date: Date) -> Bool {
  is_under_a_plan(case, date) and leaves_out(case.calendar, date)
}

internal spec fn is_acceptable(case: Case) -> Bool {
  opaque
  is_consistent(case) and every date: Date { not is_left_out(case, date) }
}

pub fn recalculate(case: Case) -> Statement fails Problem {
  // A case is refused for these reasons, and for no other.
  claim succeeds == (is_consistent(case) and every date: Date { not is_left_out(case, date) })

  // The calendar is blamed only if nothing else is wrong, and for the first date that it lacks.
  claim if fails :calendar_too_short(first) {
    is_consistent(case)
      and is_left_out(case, first)
      and every date: Date { date >= first or not is_left_out(case, date) }
  }

  // The ledger never draws twice on a minute of a session, so with this, never on one of the day.
  claim if succeeds {
    every date: Date {
      every minute in 0..24 * 60 { sessions_at(case.log, date, minute) <= 1 }
    }
  }

  // Nor is a minute of a service missed twice, or both missed and excused.
  claim if succeeds { has_each_absence_once(case.log) }

  // The ledger's own claims are therefore about this case's log and rules.
  claim if succeeds {
    result.ledger.log == case.log and result.ledger.district == case.district
  }

  claim if succeeds {
    are_the_needs(result.ledger.needs, case.plans, case.calendar, case.as_of)
  }

  // The days that those needs count are all the weekdays under a plan, but for any that are closed.
  claim if succeeds {
    every date: Date {
      if is_under_a_plan(case, date) {
        days_of_week(case.calendar, date.monday()).has(date)
          or any closure in case.calendar.closed { closure.first <= date <= closure.last }
      }
    }
  }

  claim if succeeds {
    if_attended = crediting.open_if_attended(
      result.ledger.needs, case.plans, case.calendar, case.log, case.district,
    )
    is_fully_credited(result.ledger, if_attended, case.plans, case.calendar, case.as_of)
  }

  // Each service of either plan has one balance, so no need is left out of them or is in two.
  claim if succeeds {
    result.balances.all_distinct(each => each.service)
      and (every service: Service {
        is_in_a_plan(case.plans, service) == any each in result.balances { each.service == service }
      })
      and every need in result.ledger.needs { is_in_a_plan(case.plans, need.service) }
  }

  claim if succeeds {
    every each in result.balances { each.owed == still_owed(result.ledger, each.service) }
  }

  claim if succeeds {
    every each in result.balances { adds_up(each, result.ledger) and each.owed >= 0 }
  }

  claim if succeeds {
    every each in result.balances { result.schedule.owed.get(each.service) == each.owed }
  }

  claim if succeeds {
    every service, _ in result.schedule.owed { is_in_a_plan(case.plans, service) }
  }

  claim if succeeds {
    are_allowed(result.schedule.make_ups, case.calendar, case.timetable, case.as_of)
  }

  claim if succeeds { keeps_limits(result.schedule.make_ups, case.district) }

  // No make-up is after the student's date, and no time is held after that date's week.
  claim if succeeds and case.make_ups_by is some(deadline) {
    meet_deadline(result.schedule.make_ups, deadline)
      and every hold in result.schedule.holds { hold.date.monday() <= deadline }
  }

  claim if succeeds {
    uses_all_room(
      result.schedule,
      case.calendar,
      case.timetable,
      case.district,
      case.as_of,
      case.make_ups_by else case.calendar.last_day,
    )
  }

  claim if succeeds {
    holds_are_allowed(result.schedule.holds, case.calendar, case.timetable, case.as_of)
      and leaves_room(
        result.schedule,
        case.plans,
        case.plans.services(),
        case.calendar,
        case.timetable,
        crediting.had_this_week(case.plans, case.calendar, case.log, case.district, case.as_of),
        case.as_of,
      )
  }

  claim if succeeds {
    shows_regular_time(
      result.schedule,
      result.no_room,
      case.student,
      case.plans,
      case.plans.services(),
      case.calendar,
      case.timetable,
      crediting.had_this_week(case.plans, case.calendar, case.log, case.district, case.as_of),
      case.district.shortest_make_up,
      case.as_of,
      case.make_ups_by else case.calendar.last_day,
    )
  }

  if case.plans.amended.effective > case.as_of { fail Problem.not_retroactive }
  check_log(case.log, case.as_of)

  // A day outside the calendar requires nothing, so its minutes would silently be lost.
  if case.calendar.first_uncovered(case.plans.original.effective, case.as_of) is some(date) {
    fail Problem.calendar_too_short(date)
  }

  proof no_absence_is_repeated(case.log)
  prove every date: Date {
    every minute in 0..24 * 60 { sessions_at(case.log, date, minute) <= 1 }
  } by {
    no_minute_is_shared(case.log, date, minute)
  }

  ledger = crediting.credit(case.plans, case.calendar, case.log, case.district, case.as_of)
  balances = case.plans.services().map(service => balance(ledger, service))
  owed = Map.of(balances, each => (each.service, each.owed))
  had = crediting.had_this_week(case.plans, case.calendar, case.log, case.district, case.as_of)
  deadline = case.make_ups_by else case.calendar.last_day
  fitted = schedule.fit(
    case.student, owed, had, case.plans, case.calendar, case.timetable, case.district, case.as_of,
    deadline,
  )
  Statement { balances, schedule: fitted.schedule, ledger, no_room: fitted.no_room }
}

// Whatever a case's date is, it's owed what it would be with none.
pub proof fn date_changes_no_balance(case: Case) {
  spec undated = Case { ..case, make_ups_by: none }

  claim if recalculate(case) succeeds and recalculate(undated) succeeds {
    recalculate(case).balances == recalculate(undated).balances
  }
}

pub fn recalculate_caseload(caseload: Caseload) -> CaseloadStatement fails CaseloadProblem {
  spec has_good_names =
    caseload.students.size > 0 and caseload.students.all_distinct(student => student.name)

  // A caseload is refused for these reasons, and for no other.
  claim succeeds
    == (has_good_names
      and (every student in caseload.students { is_acceptable(caseload.case_of(student)) })
      and every date: Date { not logs_clash_on(caseload.students, date) })

  claim if fails :taught_at_once(first, _, _) {
    logs_clash_on(caseload.students, first)
      and every date: Date { date >= first or not logs_clash_on(caseload.students, date) }
  }

  // Each student is credited and owed what they would be alone.
  claim if succeeds {
    result.students.size == caseload.students.size and every at, each in result.students {
      alone = recalculate(caseload.case_of(caseload.students[at]))
      each.balances == alone.balances
        and each.ledger == alone.ledger
        and each.schedule.owed == alone.schedule.owed
    }
  }

  // The teacher is never booked twice. `members_of` claims which minutes are free for each student.
  claim if succeeds {
    schedules = result.students.map(each => each.schedule)
    make_ups_never_clash(schedules)
      and holds_never_clash(schedules)
      and all_are_allowed(schedules, members_of(caseload), caseload.calendar, caseload.as_of)
  }

  claim if succeeds {
    schedules = result.students.map(each => each.schedule)
    leaves_room_for_all(schedules, members_of(caseload), caseload.calendar, caseload.as_of)
  }

  claim if succeeds {
    schedules = result.students.map(each => each.schedule)
    shows_all_regular_time(
      schedules,
      result.no_room,
      members_of(caseload),
      caseload.calendar,
      caseload.district.shortest_make_up,
      caseload.as_of,
    )
  }

  claim if succeeds {
    every each in result.students { keeps_limits(each.schedule.make_ups, caseload.district) }
  }

  // No make-up is after its student's date, and no time is held after the latest date's week.
  claim if succeeds {
    schedules = result.students.map(each => each.schedule)
    holds_end_with_deadlines(schedules, members_of(caseload)) and every at, each in schedules {
      if caseload.students[at].make_ups_by is some(deadline) {
        meet_deadline(each.make_ups, deadline)
      }
    }
  }

  check_names(caseload.students.map(student => student.name))
  var statements = List<Statement>()
  for done, student in caseload.students {
    invariant statements.size == done and every at, each in statements {
      is_acceptable(caseload.case_of(caseload.students[at]))
        and identical(each, recalculate(caseload.case_of(caseload.students[at])))
    }

    statements.push(statement_alone(caseload, student))
  }

  check_not_taught_at_once(caseload.students)

  // The schedules that the students would have alone may clash.
  owed = statements.map(each => each.schedule.owed)
  together =
    fit_caseload(owed, members_of(caseload), caseload.calendar, caseload.district, caseload.as_of)
  no_room_by_name = together.no_room.group_by(each => each.student)
  students = List.filled_by(statements.size, at => Statement {
    ..statements[at],
    schedule: together.schedules[at],
    no_room: no_room_by_name.get(caseload.students[at].name) else [],
  })

  prove identical(students.map(each => each.schedule), together.schedules)
  CaseloadStatement { students, no_room: together.no_room }
}

// A minute that's in the log twice would be counted twice. A missed session may overlap whatever
// took its place, since it cancels nothing, but not another absence from the same service.
fn check_log(log: [Session], as_of: Date) {
  claim succeeds == ((every session in log { session.date <= as_of }) and has_no_clash(log))
  claim succeeds or fails :logged_ahead(_) or fails :logged_twice(_, _)

  if log.first_where(session => session.date > as_of) is some(session) {
    fail Problem.logged_ahead(session)
  }

  check_apart(log.filter(session => session.outcome != :missed))
  for service in Set.of(log.map(session => session.service)).keys() {
    check_apart(log.filter(session => session.outcome != :delivered and session.service == service))
  }

  proof clash_is_found(log)
}

fn check_apart(log: [Session]) {
  claim succeeds == none_overlap(log)
  claim succeeds or fails :logged_twice(_, _)

  sorted = log.sorted_by(session => (session.date, session.time.start))
  for at in 1..sorted.size {
    // It's enough to compare neighbors, since each session so far ends before all the later ones.
    invariant every j in 0..min(at, sorted.size) {
      every i in 0..j {
        sorted[i].date < sorted[j].date
          or (sorted[i].date == sorted[j].date and sorted[i].time.end <= sorted[j].time.start)
      }
    }

    earlier = sorted[at - 1]
    later = sorted[at]
    if earlier.date == later.date and earlier.time.overlaps(later.time) {
      fail Problem.logged_twice(earlier, later)
    }
  }
}
