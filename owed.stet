// The library's entry points: `recalculate` turns a Case into a Statement, and
// `recalculate_caseload` does that for all of one teacher's students at once.
pub module

import ./src/account { Account, account_of, are_the_balances, has_the_debts, is_ledger_of }
import ./src/balances
import ./src/calendar
import ./src/case as cases { check_case, is_acceptable, is_first_left_out }
import ./src/caseload as caseloads { check_caseload, is_acceptable_caseload, is_first_clash }
import ./src/crediting { is_fully_credited, open_if_attended }
import ./src/district
import ./src/ledger
import ./src/plans
import ./src/roster { case_roster, caseload_roster }
import ./src/schedule
import ./src/schedule_rules { keeps_the_rules, uses_all_room }
import ./src/scheduler { Fitted, fit }
import ./src/sessions { has_each_minute_once }
import ./src/timetable

// Works out what one student is still owed, and schedules their make-ups.
pub fn recalculate(case: Case) -> Statement fails Problem {
  // A case is refused for the reasons in `is_acceptable`, and for no other.
  claim succeeds == is_acceptable(case)

  // The calendar is blamed only if nothing else is wrong, and for the first date it leaves out.
  claim if fails :calendar_too_short(first) { is_first_left_out(case, first) }

  // The ledger never draws twice on a minute of a session, so with this, never on one of the day.
  claim if succeeds { has_each_minute_once(case.log) }

  // The ledger is of this log and these rules, and asks for what the plans require of each week.
  claim if succeeds { is_ledger_of(result.ledger, case) }

  // No minute is owed while time that could settle it is left over.
  claim if succeeds {
    ledger = result.ledger
    if_attended = open_if_attended(ledger.needs, case.plans, case.calendar, case.log, case.district)
    is_fully_credited(ledger, if_attended, case.plans, case.calendar, case.as_of)
  }

  // Each service has one balance that agrees with the ledger, and the schedule is of those debts.
  claim if succeeds { are_the_balances(result.balances, result.ledger, case.plans) }
  claim if succeeds { has_the_debts(result.schedule.owed, result.balances) }

  // The balances and the ledger are the case's account, as they are in a caseload.
  claim if succeeds { is_of_account(result, account_of(case)) }

  // Make-ups are in free time, within the limits and the deadline, and never take regular time.
  claim if succeeds {
    keeps_the_rules([result.schedule], result.no_room, case_roster(case))
  }

  // A session's worth stays unscheduled only if no day has room for it.
  claim if succeeds {
    uses_all_room(result.schedule, case_roster(case).members[0], case_roster(case))
  }

  check_case(case)
  Account { balances, ledger, owed } = account_of(case)
  Fitted { schedules, no_room } = fit([owed], case_roster(case))
  Statement { balances, schedule: schedules[0], ledger, no_room }
}

// Does the same for all of one teacher's students, who share the free periods.
pub fn recalculate_caseload(caseload: Caseload) -> CaseloadStatement fails CaseloadProblem {
  // A caseload is refused for the reasons in `is_acceptable_caseload`, and for no other.
  claim succeeds == is_acceptable_caseload(caseload)

  // If two students' logs are blamed, it's for the first date on which any clash.
  claim if fails :taught_at_once(first, _, _) { is_first_clash(caseload.students, first) }

  // Each student is credited and owed what they would be alone.
  claim if succeeds {
    result.students.size == caseload.students.size and every at, each in result.students {
      case = caseload.case_of(caseload.students[at])
      if recalculate(case) returns alone { is_as_alone(each, alone) }
    }
  }

  // The schedules keep a case's rules, and the teacher is never booked twice.
  claim if succeeds {
    schedules = result.students.map(each => each.schedule)
    keeps_the_rules(schedules, result.no_room, caseload_roster(caseload))
  }

  check_caseload(caseload)
  accounts = List.filled_by(caseload.students.size, at => {
    account_of(caseload.case_of(caseload.students[at]))
  })

  owed = accounts.map(each => each.owed)
  together = fit(owed, caseload_roster(caseload))
  no_room_by_name = together.no_room.group_by(each => each.student)
  students = List.filled_by(accounts.size, at => Statement {
    balances: accounts[at].balances,
    ledger: accounts[at].ledger,
    schedule: together.schedules[at],
    no_room: no_room_by_name.get(caseload.students[at].name) else [],
  })

  prove every at, each in students {
    case = caseload.case_of(caseload.students[at])
    is_of_account(each, account_of(case)) and is_acceptable(case)
  }

  prove every at, each in students {
    case = caseload.case_of(caseload.students[at])
    if recalculate(case) returns alone { is_as_alone(each, alone) }
  }

  CaseloadStatement { students, no_room: together.no_room }
}

pub data Statement {
  balances: List<Balance>,
  schedule: Schedule,
  ledger: Ledger,
  no_room: List<NoRoom> = [],  // This student's regular time that couldn't be held, by week.
}

// There's a statement for each student, in the list's order, and `no_room` has everyone's.
pub data CaseloadStatement { students: List<Statement>, no_room: List<NoRoom> }

// A Case, its parts, and why one is refused.
pub type Case = cases.Case
pub type Problem = cases.Problem
pub type Calendar = calendar.Calendar
pub type Closure = calendar.Closure
pub type District = district.District
pub type Rate = district.Rate
pub type Substitutions = district.Substitutions
pub type Minutes = plans.Minutes
pub type Plan = plans.Plan
pub type Plans = plans.Plans
pub type Requirement = plans.Requirement
pub type Service = plans.Service
pub type Setting = plans.Setting
pub type ClockTime = sessions.ClockTime
pub type Outcome = sessions.Outcome
pub type Session = sessions.Session
pub type Span = sessions.Span
pub type Day = timetable.Day
pub type Period = timetable.Period
pub type RegularSession = timetable.RegularSession
pub type Timetable = timetable.Timetable
pub type Weekday = timetable.Weekday

// A Caseload, its part that a Case doesn't have, and why one is refused.
pub type Caseload = caseloads.Caseload
pub type Student = caseloads.Student
pub type CaseloadProblem = caseloads.CaseloadProblem

// The parts of a Statement or a CaseloadStatement.
pub type Balance = balances.Balance
pub type Draw = ledger.Draw
pub type Entry = ledger.Entry
pub type Ledger = ledger.Ledger
pub type Need = plans.Need
pub type Hold = schedule.Hold
pub type MakeUp = schedule.MakeUp
pub type Schedule = schedule.Schedule
pub type NoRoom = schedule.NoRoom

spec fn is_of_account(statement: Statement, account: Account) -> Bool {
  identical(statement.balances, account.balances)
    and identical(statement.ledger, account.ledger)
    and identical(statement.schedule.owed, account.owed)
}

spec fn is_as_alone(statement: Statement, alone: Statement) -> Bool {
  opaque
  statement.balances == alone.balances
    and statement.ledger == alone.ledger
    and statement.schedule.owed == alone.schedule.owed
}

// Whatever a case's date is, it's owed what it would be with none.
pub proof fn date_changes_no_balance(case: Case) {
  spec undated = Case { ..case, make_ups_by: none }

  claim if recalculate(case) succeeds and recalculate(undated) succeeds {
    recalculate(case).balances == recalculate(undated).balances
  }
}
