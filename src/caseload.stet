// One teacher's students, and the reasons to refuse them as a whole.
import json { Json }
import time { Date }
import ./calendar { Calendar }
import ./district { District }
import ../owed { Case, Problem, Statement, recalculate }
import ./plans { Plans, Service, Setting }
import ./sessions { Session }
import ./timetable { Period, RegularSession, Timetable, is_free, is_regular }

pub data Student {
  name: Text,
  plans: Plans,
  log: List<Session>,
  regular_sessions: List<RegularSession> = [],
  commitments: List<Period> = [],  // These bind only this student.
}

pub data Caseload {
  as_of: Date,  // Every log is complete through this day.
  calendar: Calendar,
  district: District = District {},
  free_periods: List<Period> = [],
  commitments: List<Period> = [],  // The teacher's own.
  students: List<Student>,
}

pub Student is Json { name as "student" }
pub Caseload is Json

// Why a caseload was refused, in the order in which the reasons are looked for.
pub type CaseloadProblem =
  | no_students
  | repeated_name(Text)
  | student_refused(Text, Problem)
  | taught_at_once(Date, Text, Text)

pub CaseloadProblem is Shown {
  fn text(self) -> Text {
    match self {
      :no_students => "the caseload has no students"
      :repeated_name(name) => "the caseload lists {name} twice"
      :student_refused(name, problem) => "{name}: {problem}"
      :taught_at_once(date, first, second) => "the logs of {first} and {second} overlap on {date}: "
        + "only group sessions can be delivered at once"
    }
  }
}

// The case of a student who has the teacher to themselves.
pub fn Caseload.case_of(self, student: Student) -> Case {
  Case {
    student: student.name,
    as_of: @as_of,
    plans: student.plans,
    calendar: @calendar,
    district: @district,
    log: student.log,
    timetable: Timetable {
      free_periods: @free_periods,
      regular_sessions: student.regular_sessions,
      commitments: @commitments + student.commitments,
    },
  }
}

spec fn is_in_any(periods: [Period], date: Date, minute: Int) -> Bool {
  any each in periods {
    each.day.includes(date) and each.time.start <= minute < each.time.end
  }
}

spec fn is_in(session: RegularSession, date: Date, minute: Int) -> Bool {
  session.day.includes(date) and session.time.start <= minute < session.time.end
}

// The minute is in a free period, in nobody's regular session, and in no commitment of the
// teacher's or this student's.
pub spec fn is_available(caseload: Caseload, student: Student, date: Date, minute: Int) -> Bool {
  opaque
  is_in_any(caseload.free_periods, date, minute)
    and not is_in_any(caseload.commitments, date, minute)
    and not is_in_any(student.commitments, date, minute)
    and every anyone in caseload.students {
      every each in anyone.regular_sessions { not is_in(each, date, minute) }
    }
}

// The student has a regular session of just this service, neither they nor the teacher has a
// commitment, and any other student's session is a group one, as this one is.
pub spec fn is_counted_on(
  caseload: Caseload,
  at: Int,
  service: Service,
  date: Date,
  minute: Int,
) -> Bool {
  opaque
  student = caseload.students.get(at) else return false
  (any each in student.regular_sessions { is_in(each, date, minute) })
    and (every each in student.regular_sessions {
      each.service == service or not is_in(each, date, minute)
    })
    and not is_in_any(caseload.commitments, date, minute)
    and not is_in_any(student.commitments, date, minute)
    and every place, other in caseload.students {
      place == at or not displaces(other, service.setting, date, minute)
    }
}

spec fn displaces(other: Student, setting: Setting, date: Date, minute: Int) -> Bool {
  any each in other.regular_sessions {
    is_in(each, date, minute) and (setting == :individual or each.service.setting == :individual)
  }
}

// One student's timetable, where the other students' regular sessions are commitments. For a group
// session, their group sessions aren't.
internal fn Caseload.timetable_of(self, at: Size, setting: Setting) -> Timetable {
  proved require at < @students.size
  claim every date: Date {
    every minute: Int {
      setting == :group
        or is_free(result, date, minute) == is_available(self, @students[at], date, minute)
    }
  }

  claim every service: Service {
    every date: Date {
      every minute: Int {
        service.setting != setting
          or is_regular(result, service, date, minute)
            == is_counted_on(self, at, service, date, minute)
      }
    }
  }

  var commitments = @commitments + @students[at].commitments
  for other, student in @students {
    invariant every date: Date {
      every minute: Int {
        is_in_any(commitments, date, minute)
          == (is_in_any(@commitments, date, minute)
            or is_in_any(@students[at].commitments, date, minute)
            or any done in 0..other {
              done != at and displaces(@students[done], setting, date, minute)
            })
      }
    }

    if other != at { commitments += displacing(student, setting) }
  }

  Timetable {
    free_periods: @free_periods,
    regular_sessions: @students[at].regular_sessions,
    commitments,
  }
}

// The times of the regular sessions that leave the teacher no room for another in this setting.
fn displacing(student: Student, setting: Setting) -> List<Period> {
  claim every date: Date {
    every minute: Int {
      is_in_any(result, date, minute) == displaces(student, setting, date, minute)
    }
  }

  student.regular_sessions
    .filter(each => not can_overlap(setting, each.service.setting))
    .map(each => Period { day: each.day, time: each.time })
}

// One teacher can give two students' sessions at once only if both are to a group.
fn can_overlap(a: Setting, b: Setting) -> Bool { a == :group and b == :group }

pub fn check_names(names: [Text]) {
  if names.is_empty() { fail CaseloadProblem.no_students }
  for at, name in names {
    if names[..at].has(name) { fail CaseloadProblem.repeated_name(name) }
  }
}

pub fn statement_alone(caseload: Caseload, student: Student) -> Statement {
  claim if succeeds { identical(result, recalculate(caseload.case_of(student))) }

  recalculate(caseload.case_of(student)) catch problem {
    fail CaseloadProblem.student_refused(student.name, problem)
  }
}

// A delivered session, and its student's place in the list.
data Taught { student: Size, session: Session }

pub fn check_logs(students: [Student]) {
  var taught = List<Taught>()
  for student, each in students {
    delivered = each.log.filter(session => session.outcome == :delivered)
    taught += delivered.map(session => Taught { student, session })
  }

  taught.sort_by(each => (each.session.date, each.session.time.start))
  for at, a in taught {
    for b in taught[at + 1..] {
      if a.session.date != b.session.date or not a.session.time.overlaps(b.session.time) { break }
      if a.student == b.student { continue }
      if can_overlap(a.session.service.setting, b.session.service.setting) { continue }
      fail CaseloadProblem.taught_at_once(
        a.session.date,
        students[min(a.student, b.student)].name,
        students[max(a.student, b.student)].name,
      )
    }
  }
}
