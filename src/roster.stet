// What the scheduler knows of each student, and the timetable that a caseload leaves them.
import time { Date }
import ./calendar { Calendar }
import ./case { Case }
import ./caseload { Caseload, Student, can_overlap }
import ./crediting { had_this_week }
import ./district { District }
import ./plans { Plans, Service, Setting }
import ./sessions { Session }
import ./timetable { Period, RegularSession, Timetable, is_free, is_regular }

// What decides a student's regular time in any week, given the rest of the caseload.
pub data Member {
  name: Text,
  plans: Plans,
  services: List<Service>,
  had: List<Session>,  // The regular sessions that already count toward the week in progress.
  timetable: Timetable,
  group_timetable: Timetable,  // This leaves out the group sessions of other students.
  deadline: Date,              // The last day that may have a make-up.
}

// All that the scheduler goes by, but for the minutes that are owed.
pub data Roster { members: List<Member>, calendar: Calendar, district: District, as_of: Date }

// The roster of a student who has the teacher to themselves.
pub fn case_roster(case: Case) -> Roster {
  claim result.calendar == case.calendar and result.district == case.district
  claim result.as_of == case.as_of and result.members.size == 1
  claim every member in result.members {
    member.name == case.student
      and member.plans == case.plans
      and member.deadline == (case.make_ups_by else case.calendar.last_day)
      and member.services == case.plans.services()
      and member.had
        == had_this_week(case.plans, case.calendar, case.log, case.district, case.as_of)
      and member.timetable == case.timetable
      and member.group_timetable == case.timetable
  }

  Roster {
    members: [Member.new(case)],
    calendar: case.calendar,
    district: case.district,
    as_of: case.as_of,
  }
}

pub fn caseload_roster(caseload: Caseload) -> Roster {
  claim result.calendar == caseload.calendar and result.district == caseload.district
  claim result.as_of == caseload.as_of and result.members.size == caseload.students.size
  claim every at, member in result.members {
    student = caseload.students[at]
    member.name == student.name
      and member.plans == student.plans
      and member.deadline == (student.make_ups_by else caseload.calendar.last_day)
      and member.services == student.plans.services()
      and member.had == had_this_week(
        student.plans, caseload.calendar, student.log, caseload.district, caseload.as_of,
      )
  }

  claim every at, member in result.members { has_the_timetables(member, caseload, at) }

  members = List.filled_by(caseload.students.size, at => Member {
    ..Member.new(caseload.case_of(caseload.students[at])),
    timetable: timetable_of(caseload, at, :individual),
    group_timetable: timetable_of(caseload, at, :group),
  })

  Roster {
    members,
    calendar: caseload.calendar,
    district: caseload.district,
    as_of: caseload.as_of,
  }
}

fn Member.new(case: Case) -> Member {
  Member {
    name: case.student,
    plans: case.plans,
    services: case.plans.services(),
    had: had_this_week(case.plans, case.calendar, case.log, case.district, case.as_of),
    timetable: case.timetable,
    group_timetable: case.timetable,
    deadline: case.make_ups_by else case.calendar.last_day,
  }
}

// The member's timetables give just the free and regular minutes that the caseload leaves them.
spec fn has_the_timetables(member: Member, caseload: Caseload, at: Int) -> Bool {
  opaque
  student = caseload.students.get(at) else return false
  every date: Date {
    every minute: Int {
      is_free(member.timetable, date, minute) == is_available(caseload, student, date, minute)
        and every service: Service {
          timetable = if service.setting == :group {
            member.group_timetable
          } else {
            member.timetable
          }

          is_regular(timetable, service, date, minute)
            == is_counted_on(caseload, at, service, date, minute)
        }
    }
  }
}

spec fn is_in_any(periods: [Period], date: Date, minute: Int) -> Bool {
  any each in periods {
    each.day.includes(date) and each.time.start <= minute < each.time.end
  }
}

spec fn is_in(session: RegularSession, date: Date, minute: Int) -> Bool {
  session.day.includes(date) and session.time.start <= minute < session.time.end
}

// The minute is in a free period, in nobody's regular session, and in no commitment of the
// teacher's or this student's.
spec fn is_available(caseload: Caseload, student: Student, date: Date, minute: Int) -> Bool {
  opaque
  is_in_any(caseload.free_periods, date, minute)
    and not is_in_any(caseload.commitments, date, minute)
    and not is_in_any(student.commitments, date, minute)
    and every anyone in caseload.students {
      every each in anyone.regular_sessions { not is_in(each, date, minute) }
    }
}

// The student has a regular session of just this service, neither they nor the teacher has a
// commitment, and any other student's session is a group one, as this one is.
spec fn is_counted_on(
  caseload: Caseload,
  at: Int,
  service: Service,
  date: Date,
  minute: Int,
) -> Bool {
  opaque
  student = caseload.students.get(at) else return false
  (any each in student.regular_sessions { is_in(each, date, minute) })
    and (every each in student.regular_sessions {
      each.service == service or not is_in(each, date, minute)
    })
    and not is_in_any(caseload.commitments, date, minute)
    and not is_in_any(student.commitments, date, minute)
    and every place, other in caseload.students {
      place == at or not displaces(other, service.setting, date, minute)
    }
}

spec fn displaces(other: Student, setting: Setting, date: Date, minute: Int) -> Bool {
  any each in other.regular_sessions {
    is_in(each, date, minute) and (setting == :individual or each.service.setting == :individual)
  }
}

// One student's timetable, where the other students' regular sessions are commitments. For a group
// session, their group sessions aren't.
fn timetable_of(caseload: Caseload, at: Size, setting: Setting) -> Timetable {
  proved require at < caseload.students.size
  claim every date: Date {
    every minute: Int {
      setting == :group
        or is_free(result, date, minute)
          == is_available(caseload, caseload.students[at], date, minute)
    }
  }

  claim every service: Service {
    every date: Date {
      every minute: Int {
        service.setting != setting
          or is_regular(result, service, date, minute)
            == is_counted_on(caseload, at, service, date, minute)
      }
    }
  }

  var commitments = caseload.commitments + caseload.students[at].commitments
  for other, student in caseload.students {
    invariant every date: Date {
      every minute: Int {
        is_in_any(commitments, date, minute)
          == (is_in_any(caseload.commitments, date, minute)
            or is_in_any(caseload.students[at].commitments, date, minute)
            or any done in 0..other {
              done != at and displaces(caseload.students[done], setting, date, minute)
            })
      }
    }

    if other != at { commitments += displacing(student, setting) }
  }

  Timetable {
    free_periods: caseload.free_periods,
    regular_sessions: caseload.students[at].regular_sessions,
    commitments,
  }
}

// The times of the regular sessions that leave the teacher no room for another in this setting.
fn displacing(student: Student, setting: Setting) -> List<Period> {
  claim every date: Date {
    every minute: Int {
      is_in_any(result, date, minute) == displaces(student, setting, date, minute)
    }
  }

  student.regular_sessions
    .filter(each => not can_overlap(setting, each.service.setting))
    .map(each => Period { day: each.day, time: each.time })
}
