// Examples of whose turn it is, and of who joins a group make-up.
import ./caseload { Caseload, Student }
import ./fixtures { ana_and_ben, ben_on_fridays, group_reading, period, regular, student_with }
import ./outlines { outlines }
import ../owed { recalculate, recalculate_caseload }
import ./plans { Minutes, Requirement }

test "the turn goes to whoever has the fewest minutes booked, and then to whoever is owed most" {
  var caseload = ana_and_ben()
  expect outlines(caseload).make_ups == ["11 09:00-09:30, 13 09:00-09:30", "12 09:00-09:30"]
  caseload.students.reverse()
  expect outlines(caseload).make_ups == ["12 09:00-09:30", "11 09:00-09:30, 13 09:00-09:30"]
}

test "of two students who are owed the same, the one who's listed first goes first" {
  var caseload = ana_and_ben()
  caseload.students[0].plans = caseload.students[1].plans
  if each(false, true) { caseload.students.reverse() }
  expect outlines(caseload).make_ups == ["11 09:00-09:30", "12 09:00-09:30"]
}

test "a student's commitment binds only that student" {
  var caseload = ana_and_ben()
  caseload.students[1].commitments = [period("tuesday", "09:00-09:30")]
  expect outlines(caseload).make_ups == ["11 09:00-09:30, 12 09:00-09:30", "13 09:00-09:30"]
}

test "the teacher's commitment binds everyone" {
  caseload = Caseload { ..ana_and_ben(), commitments: [period("tuesday", "09:00-09:30")] }
  expect outlines(caseload).make_ups == ["11 09:00-09:30", "13 09:00-09:30"]
}

test "a student who would have to shorten a make-up goes after those who needn't" {
  days = ["monday", "tuesday", "wednesday", "thursday"]
  var caseload = ana_and_ben()
  caseload.free_periods = days.map(day => period(day, "09:00-09:30"))
  caseload.students[1] = ben_on_fridays(35)
  expect outlines(caseload).make_ups
    == ["11 09:00-09:30, 13 09:00-09:30, 14 09:00-09:30", "12 09:00-09:30"]
  expect outlines(caseload).unscheduled == [0, 5]

  caseload.free_periods = days.map(day => period(day, "09:00-10:00"))
  caseload.district.most_make_up_per_day = 30
  expect outlines(caseload).make_ups
    == ["11 09:00-09:30, 12 09:00-09:30, 13 09:00-09:30", "11 09:30-09:50, 12 09:30-09:45"]
}

// Ana and Ben are owed these minutes of group reading, and their regular time is in the timetable.
fn group_of(ana: Minutes, ben: Minutes) -> Caseload {
  var caseload = ana_and_ben()
  caseload.students = [("Ana", ana), ("Ben", ben)].map(((name, minutes)) => Student {
    ..student_with(name, minutes, group_reading),
    regular_sessions: [regular("friday", "08:00-12:00", group_reading)],
  })

  caseload
}

test "a student doesn't join a make-up that's longer than what they have left" {
  expect outlines(group_of(30, 29)).make_ups == ["11 09:00-09:30", "12 09:00-09:29"]
}

test "a student doesn't join a make-up unless they're free throughout" {
  var caseload = group_of(30, 30)
  caseload.students[1].commitments = [period("monday", each("09:00-09:01", "09:29-09:30"))]
  expect outlines(caseload).make_ups == ["11 09:00-09:30", "12 09:00-09:30"]
}

test "a student doesn't join a make-up that would take them over the daily limit" {
  var caseload = Caseload { ..group_of(90, 30), free_periods: [period("monday", "09:00-09:50")] }
  caseload.students[0].commitments = [period("monday", "09:19-09:20")]
  caseload.students[1].commitments = [period("monday", "09:00-09:20")]
  caseload.district.most_make_up_per_day = 48
  expect outlines(caseload).make_ups == ["11 09:00-09:19", "11 09:20-09:50"]
  caseload.district.most_make_up_per_day = 49
  expect outlines(caseload).make_ups == ["11 09:00-09:19, 11 09:20-09:50", "11 09:20-09:50"]
}

test "a shared make-up is shortened for one student alone" {
  expect outlines(group_of(35, 30)).make_ups == ["11 09:00-09:20, 12 09:00-09:15", "11 09:00-09:30"]
}

test "a shared make-up is moved for one student alone" {
  var caseload = group_of(45, 30)
  caseload.district.shortest_make_up = 30
  caseload.free_periods.push(period("thursday", "09:00-10:00"))
  expect outlines(caseload).make_ups == ["14 09:00-09:45", "11 09:00-09:30"]
}

test "minutes that shortening frees still count toward that day's limit, as they do alone" {
  var caseload = ana_and_ben(), ana = student_with("Ana", 35)
  ana.plans.amended.requires.push(Requirement { service: group_reading, minutes_per_week: 31 })
  ana.regular_sessions = [
    regular("friday", "08:00-09:00"),
    regular("friday", "09:00-10:00", group_reading),
  ]
  caseload.students = [ana]
  caseload.free_periods =
    ["09:00-09:30", "10:00-10:30", "11:00-12:00"].map(time => period("monday", time))
  caseload.district.most_make_up_per_day = 80
  expect outlines(caseload).make_ups
    == ["11 09:00-09:20 individual, 11 10:00-10:30 group, 11 11:00-11:15 individual"]
  expect recalculate_caseload(caseload).students == [recalculate(caseload.case_of(ana))]
}
