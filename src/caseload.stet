// One teacher's students, and the reasons to refuse them as a whole.
import json { Json }
import time { Date }
import ./calendar { Calendar }
import ./case { Case, Problem, check_case, is_acceptable }
import ./district { District }
import ./plans { Plans, Setting }
import ./report { text }
import ./sessions { Session }
import ./timetable { Period, RegularSession, Timetable }

pub data Student {
  name: Text,
  plans: Plans,
  log: List<Session>,
  regular_sessions: List<RegularSession> = [],
  commitments: List<Period> = [],  // These bind only this student.
  make_ups_by: Date? = none,       // This student has no make-up after this day.
}

pub data Caseload {
  as_of: Date,  // Every log is complete through this day.
  calendar: Calendar,
  district: District = District {},
  free_periods: List<Period> = [],
  commitments: List<Period> = [],  // The teacher's own.
  students: List<Student>,
}

pub Student is Json { name as "student" }
pub Caseload is Json

// Why a caseload was refused, in the order in which the reasons are looked for.
pub type CaseloadProblem =
  | no_students
  | repeated_name(Text)
  | student_refused(Text, Problem)
  | taught_at_once(Date, Text, Text)

pub CaseloadProblem is Shown {
  fn text(self) -> Text {
    match self {
      :no_students => "the caseload has no students"
      :repeated_name(name) => "the caseload lists {name} twice"
      :student_refused(name, problem) => "{name}: {problem}"
      :taught_at_once(date, first, second) => "the logs of {first} and {second} overlap on {date}: "
        + "only group sessions can be delivered at once"
    }
  }
}

// The case of a student who has the teacher to themselves.
pub fn Caseload.case_of(self, student: Student) -> Case {
  Case {
    student: student.name,
    as_of: @as_of,
    plans: student.plans,
    calendar: @calendar,
    district: @district,
    log: student.log,
    timetable: Timetable {
      free_periods: @free_periods,
      regular_sessions: student.regular_sessions,
      commitments: @commitments + student.commitments,
    },
    make_ups_by: student.make_ups_by,
  }
}

// One teacher can give two students' sessions at once only if both are to a group.
pub fn can_overlap(a: Setting, b: Setting) -> Bool { a == :group and b == :group }

pub spec fn is_acceptable_caseload(caseload: Caseload) -> Bool {
  caseload.students.size > 0
    and caseload.students.all_distinct(student => student.name)
    and (every student in caseload.students { is_acceptable(caseload.case_of(student)) })
    and every date: Date { not logs_clash_on(caseload.students, date) }
}

pub spec fn is_first_clash(students: [Student], first: Date) -> Bool {
  logs_clash_on(students, first)
    and every date: Date { date >= first or not logs_clash_on(students, date) }
}

pub fn check_caseload(caseload: Caseload) fails CaseloadProblem {
  claim succeeds == is_acceptable_caseload(caseload)
  claim if fails :taught_at_once(first, _, _) { is_first_clash(caseload.students, first) }

  check_names(caseload.students.map(student => student.name))
  for student in caseload.students { check_student(caseload, student) }

  check_not_taught_at_once(caseload.students)
}

pub fn check_names(names: [Text]) {
  claim succeeds == (names.size > 0 and names.all_distinct(name => name))
  claim succeeds or fails :no_students or fails :repeated_name(_)

  if names.is_empty() { fail CaseloadProblem.no_students }
  for at, name in names {
    if names[..at].has(name) { fail CaseloadProblem.repeated_name(name) }
  }
}

pub fn check_student(caseload: Caseload, student: Student) {
  claim succeeds == is_acceptable(caseload.case_of(student))
  claim succeeds or fails :student_refused(_, _)

  check_case(caseload.case_of(student)) catch problem {
    fail CaseloadProblem.student_refused(student.name, problem)
  }
}

// Both sessions were delivered in some minute of this date, and one wasn't to a group.
spec fn are_at_once(a: Session, b: Session, date: Date) -> Bool {
  a.outcome == :delivered
    and b.outcome == :delivered
    and a.date == date
    and b.date == date
    and max(a.time.start, b.time.start) < min(a.time.end, b.time.end)
    and (a.service.setting == :individual or b.service.setting == :individual)
}

// Two students' logs have such sessions.
spec fn logs_clash_on(students: [Student], date: Date) -> Bool {
  opaque
  any i, first in students {
    any j, second in students {
      i != j and any a in first.log {
        any b in second.log { are_at_once(a, b, date) }
      }
    }
  }
}

// A delivered session, and its student's place in the list.
data Taught { student: Size, session: Session }

fn taught_in_order(students: [Student]) -> List<Taught> {
  claim every each in result {
    each.student < students.size
      and students[each.student].log.has(each.session)
      and each.session.outcome == :delivered
  }

  claim every at, student in students {
    every session in student.log {
      session.outcome != :delivered or result.has(Taught { student: at, session })
    }
  }

  claim every j in 0..result.size {
    every i in 0..j {
      (a, b) = (result[i].session, result[j].session)
      a.date < b.date or (a.date == b.date and a.time.start <= b.time.start)
    }
  }

  var taught = List<Taught>()
  for student, each in students {
    delivered = each.log.filter(session => session.outcome == :delivered)
    taught += delivered.map(session => Taught { student, session })
  }

  taught.sorted_by(each => (each.session.date, each.session.time.start))
}

// The session at this position clashes with none that follow it before `end`.
spec fn is_clear(taught: [Taught], at: Int, end: Int) -> Bool {
  a = taught.get(at) else return true
  every later in at + 1..min(end, taught.size) {
    a.student == taught[later].student
      or not are_at_once(a.session, taught[later].session, a.session.date)
  }
}

fn check_not_taught_at_once(students: [Student]) {
  claim succeeds or fails :taught_at_once(_, _, _)
  claim succeeds == every date: Date { not logs_clash_on(students, date) }
  claim if fails :taught_at_once(first, _, _) { is_first_clash(students, first) }

  taught = taught_in_order(students)
  for at, a in taught {
    invariant every done in 0..at { is_clear(taught, done, taught.size) }

    for later in at + 1..taught.size {
      b = taught[later]
      if a.session.date != b.session.date or not a.session.time.overlaps(b.session.time) { break }
      if a.student == b.student { continue }
      if can_overlap(a.session.service.setting, b.session.service.setting) { continue }
      fail CaseloadProblem.taught_at_once(
        a.session.date,
        students[min(a.student, b.student)].name,
        students[max(a.student, b.student)].name,
      )
    }
  }
}
