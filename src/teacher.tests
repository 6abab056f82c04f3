import time { Date }
import ./caseload { Caseload, Student }
import ./fixtures {
  ana_and_ben, ana_on_fridays, ben_on_fridays, group_reading, individual_reading, january,
  january_caseload, period, regular, session, student_with,
}
import ./outlines { outlines }
import ../owed { recalculate, recalculate_caseload }
import ./plans { Minutes, Requirement }

test "one student's regular session takes up the teacher's time, and nothing is held for it" {
  var caseload = ana_and_ben()
  caseload.students[1].regular_sessions = [regular("monday", "09:00-09:30")]
  expect outlines(caseload).holds == ["", ""]
  expect outlines(caseload).make_ups == ["12 09:00-09:30", "13 09:00-09:30"]
}

test "time is held for a student who has no regular session" {
  var caseload = ana_and_ben()
  caseload.students[1].regular_sessions = []
  expect outlines(caseload).holds == ["", "11 09:00-09:30"]
  expect outlines(caseload).make_ups == ["12 09:00-09:30", "13 09:00-09:30"]
}

test "neither of two students' regular sessions is counted on while they overlap" {
  var caseload = ana_and_ben()
  service = each(individual_reading, group_reading)
  caseload.students[1] = student_with("Ben", 30, service)
  caseload.students[1].regular_sessions = [regular("friday", "09:00-09:30", service)]
  expect outlines(caseload).holds == ["11 09:00-09:30", "12 09:00-09:30"]
  expect outlines(caseload).make_ups == ["13 09:00-09:30", ""]
}

test "students can be in a group together" {
  var caseload = ana_and_ben(group_reading)
  caseload.students[1].regular_sessions = [regular("friday", "09:00-09:30", group_reading)]
  expect outlines(caseload).holds == ["", ""]
  expect outlines(caseload).make_ups
    == ["11 09:00-09:30, 12 09:00-09:30, 13 09:00-09:30", "11 09:00-09:30"]
  expect outlines(caseload).unscheduled == [0, 0]
}

test "two groups can meet at once, whatever their subjects" {
  math = Service { setting: :group, subject: "math" }
  var caseload = ana_and_ben(group_reading)
  caseload.students[1] = student_with("Ben", 30, math)
  caseload.students[1].regular_sessions = [regular("friday", "09:00-09:30", math)]
  expect outlines(caseload).holds == ["", ""]
  expect outlines(caseload).make_ups == ["11 09:00-09:30, 13 09:00-09:30", "12 09:00-09:30"]
}

test "nobody has a make-up in a week that has no room for one student's regular time" {
  var caseload = ana_and_ben()
  caseload.students[1] = Student { ..student_with("Ben", 30), commitments: caseload.free_periods }
  expect outlines(caseload).holds == ["", ""]
  expect outlines(caseload).make_ups == ["", ""] and outlines(caseload).unscheduled == [90, 30]
  expect recalculate_caseload(caseload).no_room
    == [NoRoom { week: january(11), student: "Ben", minutes: 30 }]
}

test "what's left of an opening may be a short one for the next student, and is then held first" {
  var caseload = ana_and_ben()
  caseload.district.shortest_make_up = 30
  caseload.students = [student_with("Ana", 10), student_with("Ben", 35)]
  caseload.students[0].commitments = [period("monday", "09:00-09:30")]
  expect outlines(caseload).holds == ["12 09:00-09:10", "11 09:00-09:15, 12 09:10-09:30"]
}

test "the week in progress goes by each student's own log, and later weeks don't" {
  var caseload = Caseload { ..ana_and_ben(), as_of: january(11) }
  caseload.calendar.last_day = january(22)
  caseload.students = [student_with("Ana", 30), student_with("Ben", 30)]
  caseload.students[1].log = [session(january(11), 20, at: "13:00")]
  expect outlines(caseload).holds
    == ["12 09:00-09:30, 18 09:00-09:30", "13 09:00-09:10, 19 09:00-09:30"]
}

test "the turn goes to whoever has the fewest minutes booked, and then to whoever is owed most" {
  var caseload = ana_and_ben()
  expect outlines(caseload).make_ups == ["11 09:00-09:30, 13 09:00-09:30", "12 09:00-09:30"]
  caseload.students.reverse()
  expect outlines(caseload).make_ups == ["12 09:00-09:30", "11 09:00-09:30, 13 09:00-09:30"]
}

test "of two students who are owed the same, the one who's listed first goes first" {
  var caseload = ana_and_ben()
  caseload.students[0].plans = caseload.students[1].plans
  if each(false, true) { caseload.students.reverse() }
  expect outlines(caseload).make_ups == ["11 09:00-09:30", "12 09:00-09:30"]
}

test "a student's commitment binds only that student" {
  var caseload = ana_and_ben()
  caseload.students[1].commitments = [period("tuesday", "09:00-09:30")]
  expect outlines(caseload).make_ups == ["11 09:00-09:30, 12 09:00-09:30", "13 09:00-09:30"]
}

test "the teacher's commitment binds everyone" {
  caseload = Caseload { ..ana_and_ben(), commitments: [period("tuesday", "09:00-09:30")] }
  expect outlines(caseload).make_ups == ["11 09:00-09:30", "13 09:00-09:30"]
}

test "a student who would have to shorten a make-up goes after those who needn't" {
  days = ["monday", "tuesday", "wednesday", "thursday"]
  var caseload = ana_and_ben()
  caseload.free_periods = days.map(day => period(day, "09:00-09:30"))
  caseload.students[1] = ben_on_fridays(35)
  expect outlines(caseload).make_ups
    == ["11 09:00-09:30, 13 09:00-09:30, 14 09:00-09:30", "12 09:00-09:30"]
  expect outlines(caseload).unscheduled == [0, 5]

  caseload.free_periods = days.map(day => period(day, "09:00-10:00"))
  caseload.district.most_make_up_per_day = 30
  expect outlines(caseload).make_ups
    == ["11 09:00-09:30, 12 09:00-09:30, 13 09:00-09:30", "11 09:30-09:50, 12 09:30-09:45"]
}

test "time is held through the week of anyone's last make-up, and no later" {
  var caseload = ana_and_ben()
  caseload.calendar.last_day = january(29)
  caseload.district.shortest_make_up = 30

  // The search for a longer opening for Ben's last 5 minutes finds no room in the last week.
  caseload.students[1] = student_with("Ben", 35)
  caseload.students[1].regular_sessions = [regular("friday", "10:00-10:05")]
  caseload.students[1].commitments = [period("2027-01-29", "10:00-10:05")]
  caseload.commitments = ["2027-01-25", "2027-01-26"].map(day => period(day, "09:00-09:30"))
  expect outlines(caseload).make_ups
    == ["12 09:00-09:30, 19 09:00-09:30, 20 09:00-09:30", "13 09:00-09:30"]
  expect outlines(caseload).holds == ["", "11 09:00-09:30, 18 09:00-09:30"]
  expect recalculate_caseload(caseload).no_room.is_empty()

  // Now Ana still wants a make-up at the calendar's end.
  caseload.students[0].commitments = [period("2027-01-20", "09:00-09:30")]
  expect outlines(caseload).holds == ["", "11 09:00-09:30, 18 09:00-09:30, 27 09:00-09:30"]
  expect recalculate_caseload(caseload).no_room
    == [NoRoom { week: january(25), student: "Ben", minutes: 5 }]
}

// Ana and Ben are owed these minutes of group reading, and their regular time is in the timetable.
fn group_of(ana: Minutes, ben: Minutes) -> Caseload {
  var caseload = ana_and_ben()
  caseload.students = [("Ana", ana), ("Ben", ben)].map(((name, minutes)) => Student {
    ..student_with(name, minutes, group_reading),
    regular_sessions: [regular("friday", "08:00-12:00", group_reading)],
  })

  caseload
}

test "a student doesn't join a make-up that's longer than what they have left" {
  expect outlines(group_of(30, 29)).make_ups == ["11 09:00-09:30", "12 09:00-09:29"]
}

test "a student doesn't join a make-up unless they're free throughout" {
  var caseload = group_of(30, 30)
  caseload.students[1].commitments = [period("monday", each("09:00-09:01", "09:29-09:30"))]
  expect outlines(caseload).make_ups == ["11 09:00-09:30", "12 09:00-09:30"]
}

test "a student doesn't join a make-up that would take them over the daily limit" {
  var caseload = Caseload { ..group_of(90, 30), free_periods: [period("monday", "09:00-09:50")] }
  caseload.students[0].commitments = [period("monday", "09:19-09:20")]
  caseload.students[1].commitments = [period("monday", "09:00-09:20")]
  caseload.district.most_make_up_per_day = 48
  expect outlines(caseload).make_ups == ["11 09:00-09:19", "11 09:20-09:50"]
  caseload.district.most_make_up_per_day = 49
  expect outlines(caseload).make_ups == ["11 09:00-09:19, 11 09:20-09:50", "11 09:20-09:50"]
}

test "a shared make-up is shortened for one student alone" {
  expect outlines(group_of(35, 30)).make_ups == ["11 09:00-09:20, 12 09:00-09:15", "11 09:00-09:30"]
}

test "a shared make-up is moved for one student alone" {
  var caseload = group_of(45, 30)
  caseload.district.shortest_make_up = 30
  caseload.free_periods.push(period("thursday", "09:00-10:00"))
  expect outlines(caseload).make_ups == ["14 09:00-09:45", "11 09:00-09:30"]
}

test "minutes that shortening frees still count toward that day's limit, as they do alone" {
  var caseload = ana_and_ben(), ana = student_with("Ana", 35)
  ana.plans.amended.requires.push(Requirement { service: group_reading, minutes_per_week: 31 })
  ana.regular_sessions = [
    regular("friday", "08:00-09:00"),
    regular("friday", "09:00-10:00", group_reading),
  ]
  caseload.students = [ana]
  caseload.free_periods =
    ["09:00-09:30", "10:00-10:30", "11:00-12:00"].map(time => period("monday", time))
  caseload.district.most_make_up_per_day = 80
  expect outlines(caseload).make_ups
    == ["11 09:00-09:20 individual, 11 10:00-10:30 group, 11 11:00-11:15 individual"]
  expect recalculate_caseload(caseload).students == [recalculate(caseload.case_of(ana))]
}

test "an early date gives no priority" {
  caseload = january_caseload([ana_on_fridays(), ben_on_fridays(make_ups_by: january(11))])
  expect outlines(caseload).make_ups == ["11 09:00-09:30, 12 09:00-09:30, 13 09:00-09:30", ""]
  expect outlines(caseload).holds == ["", ""] and outlines(caseload).unscheduled == [0, 30]
}

test "a student takes no turn after their date" {
  caseload = january_caseload([ana_on_fridays(make_ups_by: january(12)), ben_on_fridays()])
  expect outlines(caseload).make_ups == ["11 09:00-09:30", "12 09:00-09:30"]
  expect outlines(caseload).holds == ["", ""] and outlines(caseload).unscheduled == [60, 0]
}

test "a student joins a group on their date, and not after it" {
  (date, joined) = each((january(11), ""), (january(12), "12 09:00-09:30"))
  var caseload =
    january_caseload([ana_on_fridays(90, group_reading), ben_on_fridays(30, group_reading, date)])
  caseload.students[1].commitments = [period("monday", "09:00-09:30")]
  expect outlines(caseload).make_ups == ["11 09:00-09:30, 12 09:00-09:30, 13 09:00-09:30", joined]
  expect outlines(caseload).holds == ["", ""]
}

test "a student who still wants a make-up has time listed through their date's week" {
  ana = ana_on_fridays(make_ups_by: january(each(12, 15, 17)))
  var caseload = january_caseload([ana, student_with("Ben", 30)])
  expect outlines(caseload).make_ups == ["12 09:00-09:30", "13 09:00-09:30"]
  expect outlines(caseload).holds == ["", "11 09:00-09:30"]
    and outlines(caseload).unscheduled == [60, 0]
  expect recalculate_caseload(caseload).no_room.is_empty()

  caseload.students[0].make_ups_by = january(18)
  expect outlines(caseload).holds == ["", "11 09:00-09:30, 18 09:00-09:30"]
}

test "the lines about no room end with that week too, even if the date is past" {
  ben = student_with("Ben", 30, make_ups_by: january(8))
  var caseload = january_caseload([ana_on_fridays(make_ups_by: january(11)), ben])
  caseload.as_of = january(each(8, 12))
  caseload.students[1].commitments = caseload.free_periods
  expect recalculate_caseload(caseload).no_room
    == [NoRoom { week: january(11), student: "Ben", minutes: 30 }]
}

test "after a student's date, their time is held in every week up to anyone's last make-up" {
  ben = student_with("Ben", 30, make_ups_by: january(8))
  var caseload = january_caseload([ana_on_fridays(), ben])
  caseload.students[0].commitments =
    ["2027-01-19", "2027-01-20"].map(day => period(day, "09:00-09:30"))
  expect outlines(caseload).make_ups == ["12 09:00-09:30, 13 09:00-09:30, 26 09:00-09:30", ""]
  expect outlines(caseload).holds == ["", "11 09:00-09:30, 18 09:00-09:30, 25 09:00-09:30"]
}

test "nobody's make-up takes the regular time of a student whose date is past" {
  ben = student_with("Ben", 30, make_ups_by: january(8))
  var caseload = january_caseload([ana_on_fridays(), ben])
  caseload.free_periods = [period("monday", "09:00-09:30")]
  expect outlines(caseload).make_ups == ["", ""]
  expect outlines(caseload).holds == ["", "11 09:00-09:30, 18 09:00-09:30, 25 09:00-09:30"]
}

test "the periods that Ben needs after his date are listed while Ana still wants a make-up" {
  (date, listed) = each<(Date?, Int)>((none, 9), (january(18), 6))
  ben = student_with("Ben", 90, make_ups_by: january(8))
  caseload = january_caseload([ana_on_fridays(make_ups_by: date), ben])
  periods = [11, 12, 13, 18, 19, 20, 25, 26, 27].map(day => "{day} 09:00-09:30")
  expect outlines(caseload).holds == ["", periods[..listed].join(", ")]
  expect outlines(caseload).make_ups == ["", ""]
    and recalculate_caseload(caseload).no_room.is_empty()
}
