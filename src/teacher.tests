import ./caseload { Student }
import ./fixtures {
  ana_and_ben, group_reading, individual_reading, january, period, regular, span, student_with,
}
import ../owed { recalculate_caseload }
import ./sessions { Session }

// Each student's held time, by its day in January. The 11th is a Monday.
fn holds(caseload: Caseload) -> List<Text> {
  recalculate_caseload(caseload).students.map(statement => {
    statement.schedule.holds.map(each => "{each.date.day} {each.time}").join(", ")
  })
}

test "nothing is held for a regular session that's in the timetable" {
  var caseload = ana_and_ben()
  caseload.students[1].regular_sessions = [regular("monday", "09:00-09:30")]
  expect holds(caseload) == ["", ""]
}

test "time is held for a student who has no regular session" {
  var caseload = ana_and_ben()
  caseload.students[1].regular_sessions = []
  expect holds(caseload) == ["", "11 09:00-09:30"]
}

test "neither of two students' regular sessions is counted on while they overlap" {
  var caseload = ana_and_ben()
  service = each(individual_reading, group_reading)
  caseload.students[1] = student_with("Ben", 30, service)
  caseload.students[1].regular_sessions = [regular("friday", "09:00-09:30", service)]
  expect holds(caseload) == ["11 09:00-09:30", "12 09:00-09:30"]
}

test "students can be in a group together" {
  var caseload = ana_and_ben(group_reading)
  caseload.students[1].regular_sessions = [regular("friday", "09:00-09:30", group_reading)]
  expect holds(caseload) == ["", ""]
}

test "a week has no room for a student whose time can't be held" {
  var caseload = ana_and_ben()
  caseload.students[1] = Student { ..student_with("Ben", 30), commitments: caseload.free_periods }
  expect holds(caseload) == ["", ""]
  expect recalculate_caseload(caseload).no_room
    == [NoRoom { week: january(11), student: "Ben", minutes: 30 }]
}

test "what's left of an opening may be a short one for the next student, and is then held first" {
  var caseload = ana_and_ben()
  caseload.district.shortest_make_up = 30
  caseload.students = [student_with("Ana", 10), student_with("Ben", 35)]
  caseload.students[0].commitments = [period("monday", "09:00-09:30")]
  expect holds(caseload) == ["12 09:00-09:10", "11 09:00-09:15, 12 09:10-09:30"]
}

test "the week in progress goes by each student's own log, and later weeks don't" {
  var caseload = Caseload { ..ana_and_ben(), as_of: january(11) }
  caseload.calendar.last_day = january(22)
  caseload.students = [student_with("Ana", 30), student_with("Ben", 30)]
  time = span("13:00-13:20")
  caseload.students[1].log = [
    Session { date: january(11), time, service: individual_reading, outcome: :delivered },
  ]
  expect holds(caseload) == ["12 09:00-09:30, 18 09:00-09:30", "13 09:00-09:10, 19 09:00-09:30"]
}
