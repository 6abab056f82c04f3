// One student's case, and the reasons to refuse it.
import json { Json }
import time { Date }
import ./calendar { Calendar, leaves_out }
import ./district { District }
import ./plans { Plans }
import ./report { text }
import ./sessions { Session, find_clash, has_each_minute_once, has_no_clash, no_minute_is_repeated }
import ./timetable { Timetable }

// All that the teacher supplies about one student.
pub data Case {
  student: Text,
  as_of: Date,  // The log is complete through this day.
  plans: Plans,
  calendar: Calendar,
  district: District = District {},
  log: List<Session>,
  timetable: Timetable = Timetable {},
  make_ups_by: Date? = none,  // No make-up is booked after this day.
}

pub Case is Json

// Why a case was refused. Each would otherwise give a total that looks right and isn't.
pub type Problem =
  | not_retroactive
  | logged_ahead(Session)
  | logged_twice(Session, Session)
  | calendar_too_short(Date)  // The first weekday under a plan that the calendar doesn't cover.

pub Problem is Shown {
  fn text(self) -> Text {
    match self {
      :not_retroactive => "the amended plan takes effect after as_of"
      :logged_ahead(session) => "the log has a session on {session.date}, which is after as_of"
      :logged_twice(a, b) =>
        "the log overlaps on {a.date}: {a.service} at {a.time}, and {b.service} at {b.time}"
      :calendar_too_short(date) => "the calendar doesn't cover {date}: "
        + "extend the calendar and list days without school as closed"
    }
  }
}

// It's a Monday to Friday, from the original plan's first day through `as_of`.
pub spec fn is_under_a_plan(case: Case, date: Date) -> Bool {
  case.plans.original.effective <= date <= case.as_of and date.weekday() <= 5
}

// Neither the amendment nor a session is after `as_of`, and no minute is in the log twice.
spec fn is_consistent(case: Case) -> Bool {
  case.plans.amended.effective <= case.as_of
    and (every session in case.log { session.date <= case.as_of })
    and has_no_clash(case.log)
}

spec fn is_left_out(case: Case, date: Date) -> Bool {
  is_under_a_plan(case, date) and leaves_out(case.calendar, date)
}

pub spec fn is_acceptable(case: Case) -> Bool {
  opaque
  is_consistent(case) and every date: Date { not is_left_out(case, date) }
}

// Nothing but the calendar is wrong, and this is the first date that it leaves out.
pub spec fn is_first_left_out(case: Case, first: Date) -> Bool {
  is_consistent(case)
    and is_left_out(case, first)
    and every date: Date { date >= first or not is_left_out(case, date) }
}

pub fn check_case(case: Case) fails Problem {
  claim succeeds == is_acceptable(case)
  claim if fails :calendar_too_short(first) { is_first_left_out(case, first) }
  claim if succeeds { has_each_minute_once(case.log) }

  if case.plans.amended.effective > case.as_of { fail Problem.not_retroactive }
  if case.log.first_where(session => session.date > case.as_of) is some(session) {
    fail Problem.logged_ahead(session)
  }

  if find_clash(case.log) is some((earlier, later)) { fail Problem.logged_twice(earlier, later) }

  // A day outside the calendar requires nothing, so its minutes would silently be lost.
  if case.calendar.first_uncovered(case.plans.original.effective, case.as_of) is some(date) {
    fail Problem.calendar_too_short(date)
  }

  proof no_minute_is_repeated(case.log)
}
