// Examples of how much free time is held for regular sessions, and where.
import ./calendar { Calendar }
import ./case { Case }
import ./caseload { Caseload, Student }
import ./fixtures {
  ana_and_ben, group_reading, individual_reading, january, january_case, november, period, plan,
  regular, session, student_with,
}
import ./outlines { Outline, outline, outlines }
import ../owed { recalculate, recalculate_caseload }
import ./plans { Plans, Service }
import ./sessions { Outcome, Session }
import ./timetable { Period }

// Last week's hour is owed. It's Tuesday of the last week, whose only free hour is on Thursday.
fn on_tuesday(take log: List<Session>) -> Case {
  hourly = plan(november(2), [(individual_reading, 60)])
  Case {
    student: "Sam",
    as_of: november(10),
    plans: Plans { original: hourly, amended: hourly },
    calendar: Calendar { first_day: november(2), last_day: november(13) },
    log,
    timetable: Timetable { free_periods: [period("thursday", "09:00-10:00")] },
  }
}

test "a regular session that's past and wasn't given leaves its week's time held" {
  var case = on_tuesday([
    each(
      session(november(9), 60, group_reading),
      session(november(9), 60, individual_reading, :missed),
    ),
  ])
  case.timetable.regular_sessions = [regular("monday", "09:00-10:00")]
  schedule = recalculate(case).schedule
  expect schedule.make_ups.is_empty() and schedule.unscheduled_of(individual_reading) == 60
}

test "no time is held for what the week in progress has already had, or been excused" {
  case =
    on_tuesday([session(november(9), 60, individual_reading, each(Outcome.delivered, :excused))])
  schedule = recalculate(case).schedule
  expect schedule.holds.is_empty() and schedule.unscheduled_of(individual_reading) == 0
}

// The first week's hour is owed, and no make-up may be under 40 minutes.
fn outline_with(take free_periods: List<Period>) -> Outline {
  var case = january_case(student_with("Sam", 60))
  case.district.shortest_make_up = 40
  case.timetable.free_periods = free_periods
  outline(case)
}

test "time is held in openings that are too short for a make-up, even after the last make-up" {
  found = outline_with([
    period("monday", "09:00-10:00"),
    period("tuesday", "09:00-09:30"),
    period("thursday", "09:00-09:30"),
  ])
  expect found == Outline { make_ups: "11 09:00-10:00", holds: "12 09:00-09:30, 14 09:00-09:30" }
}

test "an opening of 15 minutes is held, one of 14 isn't, and the first long one takes the rest" {
  found = outline_with([
    period("monday", "09:00-10:00"),
    period("tuesday", "09:00-09:14"),
    period("wednesday", "09:00-10:00"),
    period("thursday", "09:00-09:15"),
  ])
  expect found == Outline { make_ups: "13 09:00-10:00", holds: "11 09:00-09:45, 14 09:00-09:15" }
}

test "one student's regular session takes up the teacher's time, and nothing is held for it" {
  var caseload = ana_and_ben()
  caseload.students[1].regular_sessions = [regular("monday", "09:00-09:30")]
  expect outlines(caseload).holds == ["", ""]
  expect outlines(caseload).make_ups == ["12 09:00-09:30", "13 09:00-09:30"]
}

test "time is held for a student who has no regular session" {
  var caseload = ana_and_ben()
  caseload.students[1].regular_sessions = []
  expect outlines(caseload).holds == ["", "11 09:00-09:30"]
  expect outlines(caseload).make_ups == ["12 09:00-09:30", "13 09:00-09:30"]
}

test "neither of two students' regular sessions is counted on while they overlap" {
  var caseload = ana_and_ben()
  service = each(individual_reading, group_reading)
  caseload.students[1] = student_with("Ben", 30, service)
  caseload.students[1].regular_sessions = [regular("friday", "09:00-09:30", service)]
  expect outlines(caseload).holds == ["11 09:00-09:30", "12 09:00-09:30"]
  expect outlines(caseload).make_ups == ["13 09:00-09:30", ""]
}

test "students can be in a group together" {
  var caseload = ana_and_ben(group_reading)
  caseload.students[1].regular_sessions = [regular("friday", "09:00-09:30", group_reading)]
  expect outlines(caseload).holds == ["", ""]
  expect outlines(caseload).make_ups
    == ["11 09:00-09:30, 12 09:00-09:30, 13 09:00-09:30", "11 09:00-09:30"]
  expect outlines(caseload).unscheduled == [0, 0]
}

test "two groups can meet at once, whatever their subjects" {
  math = Service { setting: :group, subject: "math" }
  var caseload = ana_and_ben(group_reading)
  caseload.students[1] = student_with("Ben", 30, math)
  caseload.students[1].regular_sessions = [regular("friday", "09:00-09:30", math)]
  expect outlines(caseload).holds == ["", ""]
  expect outlines(caseload).make_ups == ["11 09:00-09:30, 13 09:00-09:30", "12 09:00-09:30"]
}

test "nobody has a make-up in a week that has no room for one student's regular time" {
  var caseload = ana_and_ben()
  caseload.students[1] = Student { ..student_with("Ben", 30), commitments: caseload.free_periods }
  expect outlines(caseload).holds == ["", ""]
  expect outlines(caseload).make_ups == ["", ""] and outlines(caseload).unscheduled == [90, 30]
  expect recalculate_caseload(caseload).no_room
    == [NoRoom { week: january(11), student: "Ben", minutes: 30 }]
}

test "what's left of an opening may be a short one for the next student, and is then held first" {
  var caseload = ana_and_ben()
  caseload.district.shortest_make_up = 30
  caseload.students = [student_with("Ana", 10), student_with("Ben", 35)]
  caseload.students[0].commitments = [period("monday", "09:00-09:30")]
  expect outlines(caseload).holds == ["12 09:00-09:10", "11 09:00-09:15, 12 09:10-09:30"]
}

test "the week in progress goes by each student's own log, and later weeks don't" {
  var caseload = Caseload { ..ana_and_ben(), as_of: january(11) }
  caseload.calendar.last_day = january(22)
  caseload.students = [student_with("Ana", 30), student_with("Ben", 30)]
  caseload.students[1].log = [session(january(11), 20, at: "13:00")]
  expect outlines(caseload).holds
    == ["12 09:00-09:30, 18 09:00-09:30", "13 09:00-09:10, 19 09:00-09:30"]
}

test "time is held through the week of anyone's last make-up, and no later" {
  var caseload = ana_and_ben()
  caseload.calendar.last_day = january(29)
  caseload.district.shortest_make_up = 30

  // The search for a longer opening for Ben's last 5 minutes finds no room in the last week.
  caseload.students[1] = student_with("Ben", 35)
  caseload.students[1].regular_sessions = [regular("friday", "10:00-10:05")]
  caseload.students[1].commitments = [period("2027-01-29", "10:00-10:05")]
  caseload.commitments = ["2027-01-25", "2027-01-26"].map(day => period(day, "09:00-09:30"))
  expect outlines(caseload).make_ups
    == ["12 09:00-09:30, 19 09:00-09:30, 20 09:00-09:30", "13 09:00-09:30"]
  expect outlines(caseload).holds == ["", "11 09:00-09:30, 18 09:00-09:30"]
  expect recalculate_caseload(caseload).no_room.is_empty()

  // Now Ana still wants a make-up at the calendar's end.
  caseload.students[0].commitments = [period("2027-01-20", "09:00-09:30")]
  expect outlines(caseload).holds == ["", "11 09:00-09:30, 18 09:00-09:30, 27 09:00-09:30"]
  expect recalculate_caseload(caseload).no_room
    == [NoRoom { week: january(25), student: "Ben", minutes: 5 }]
}
