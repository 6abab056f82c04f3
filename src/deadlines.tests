// Examples with a date for the make-ups, first of a case and then of a caseload.
import time { Date }
import ./case { Case }
import ./fixtures {
  ana_on_fridays, ben_on_fridays, date_of, group_reading, january, january_case, january_caseload,
  monday_to_wednesday, period, span, student_with,
}
import ./outlines { Outline, outline, outlines }
import ../owed { recalculate, recalculate_caseload }
import ./schedule { NoRoom }

test "make-ups end with the student's date, and the rest stays unscheduled" {
  case = january_case(ana_on_fridays(make_ups_by: january(12)))
  expect outline(case) == Outline { make_ups: "11 09:00-09:30, 12 09:00-09:30", unscheduled: 30 }
}

test "with a date that's past, nothing is booked and everything is still owed" {
  case = january_case(
    ana_on_fridays(make_ups_by: date_of(each("2027-01-08", "2026-12-01", "0000-01-01")))
  )
  expect outline(case) == Outline { unscheduled: 90 } and recalculate(case).balances[0].owed == 90
}

test "a date may be after the calendar's end" {
  case = january_case(ana_on_fridays(make_ups_by: date_of(each("2027-06-01", "9999-12-31"))))
  expect outline(case) == Outline { make_ups: "11 09:00-09:30, 12 09:00-09:30, 13 09:00-09:30" }
}

test "no make-up is shortened for the sake of one after the date" {
  case = january_case(ana_on_fridays(65, make_ups_by: january(12)))
  expect outline(case) == Outline { make_ups: "11 09:00-09:30, 12 09:00-09:30", unscheduled: 5 }
  expect outline(Case { ..case, make_ups_by: january(13) })
    == Outline { make_ups: "11 09:00-09:30, 12 09:00-09:20, 13 09:00-09:15" }
}

test "no make-up is moved past the date" {
  var case = january_case(ana_on_fridays(25, make_ups_by: january(11)))
  case.timetable.free_periods[0].time = span("09:00-09:20")
  expect outline(case) == Outline { make_ups: "11 09:00-09:20", unscheduled: 5 }
  expect outline(Case { ..case, make_ups_by: january(12) })
    == Outline { make_ups: "12 09:00-09:25" }
}

test "no time is held in the weeks after the date, though a make-up is still wanted" {
  var case = january_case(student_with("Ana", 90, make_ups_by: january(each(13, 15, 17))))
  case.timetable.free_periods = monday_to_wednesday("09:00-09:40")
  expect outline(case) == Outline {
    make_ups: "13 09:10-09:40",
    holds: "11 09:00-09:40, 12 09:00-09:40, 13 09:00-09:10",
    unscheduled: 60,
  }
}

test "held time runs on past the date in a week that has no make-up" {
  var case = january_case(student_with("Ana", 90, make_ups_by: january(12)))
  case.timetable.free_periods = monday_to_wednesday("09:00-09:40")
  first = "11 09:00-09:40, 12 09:00-09:40, 13 09:00-09:10"
  second = "18 09:00-09:40, 19 09:00-09:40, 20 09:00-09:10"
  expect outline(case) == Outline { holds: first, unscheduled: 90 }
  expect outline(Case { ..case, make_ups_by: january(18) })
    == Outline { make_ups: "13 09:10-09:40", holds: "{first}, {second}", unscheduled: 60 }
}

test "a single case's held time is listed through the whole week of its date" {
  ben = january_case(student_with("Ben", 90, make_ups_by: january(8)))
  expect outline(ben) == Outline { unscheduled: 90 }
  expect outline(Case { ..ben, make_ups_by: january(11) })
    == Outline { holds: "11 09:00-09:30, 12 09:00-09:30, 13 09:00-09:30", unscheduled: 90 }
}

test "a week that has a make-up keeps all of its held time, even after the date" {
  var case = january_case(student_with("Ana", 30, make_ups_by: january(11)))
  case.district.shortest_make_up = 30
  case.timetable.free_periods = [period("monday", "09:00-09:40"), period("thursday", "09:00-09:20")]
  expect outline(case)
    == Outline { make_ups: "11 09:10-09:40", holds: "11 09:00-09:10, 14 09:00-09:20" }
}

test "an early date gives no priority" {
  caseload = january_caseload([ana_on_fridays(), ben_on_fridays(make_ups_by: january(11))])
  expect outlines(caseload).make_ups == ["11 09:00-09:30, 12 09:00-09:30, 13 09:00-09:30", ""]
  expect outlines(caseload).holds == ["", ""] and outlines(caseload).unscheduled == [0, 30]
}

test "a student takes no turn after their date" {
  caseload = january_caseload([ana_on_fridays(make_ups_by: january(12)), ben_on_fridays()])
  expect outlines(caseload).make_ups == ["11 09:00-09:30", "12 09:00-09:30"]
  expect outlines(caseload).holds == ["", ""] and outlines(caseload).unscheduled == [60, 0]
}

test "a student joins a group on their date, and not after it" {
  (date, joined) = each((january(11), ""), (january(12), "12 09:00-09:30"))
  var caseload =
    january_caseload([ana_on_fridays(90, group_reading), ben_on_fridays(30, group_reading, date)])
  caseload.students[1].commitments = [period("monday", "09:00-09:30")]
  expect outlines(caseload).make_ups == ["11 09:00-09:30, 12 09:00-09:30, 13 09:00-09:30", joined]
  expect outlines(caseload).holds == ["", ""]
}

test "a student who still wants a make-up has time listed through their date's week" {
  ana = ana_on_fridays(make_ups_by: january(each(12, 15, 17)))
  var caseload = january_caseload([ana, student_with("Ben", 30)])
  expect outlines(caseload).make_ups == ["12 09:00-09:30", "13 09:00-09:30"]
  expect outlines(caseload).holds == ["", "11 09:00-09:30"]
    and outlines(caseload).unscheduled == [60, 0]
  expect recalculate_caseload(caseload).no_room.is_empty()

  caseload.students[0].make_ups_by = january(18)
  expect outlines(caseload).holds == ["", "11 09:00-09:30, 18 09:00-09:30"]
}

test "the lines about no room end with the week of a student's date, even if it's past" {
  ben = student_with("Ben", 30, make_ups_by: january(8))
  var caseload = january_caseload([ana_on_fridays(make_ups_by: january(11)), ben])
  caseload.as_of = january(each(8, 12))
  caseload.students[1].commitments = caseload.free_periods
  expect recalculate_caseload(caseload).no_room
    == [NoRoom { week: january(11), student: "Ben", minutes: 30 }]
}

test "after a student's date, their time is held in every week up to anyone's last make-up" {
  ben = student_with("Ben", 30, make_ups_by: january(8))
  var caseload = january_caseload([ana_on_fridays(), ben])
  caseload.students[0].commitments =
    ["2027-01-19", "2027-01-20"].map(day => period(day, "09:00-09:30"))
  expect outlines(caseload).make_ups == ["12 09:00-09:30, 13 09:00-09:30, 26 09:00-09:30", ""]
  expect outlines(caseload).holds == ["", "11 09:00-09:30, 18 09:00-09:30, 25 09:00-09:30"]
}

test "nobody's make-up takes the regular time of a student whose date is past" {
  ben = student_with("Ben", 30, make_ups_by: january(8))
  var caseload = january_caseload([ana_on_fridays(), ben])
  caseload.free_periods = [period("monday", "09:00-09:30")]
  expect outlines(caseload).make_ups == ["", ""]
  expect outlines(caseload).holds == ["", "11 09:00-09:30, 18 09:00-09:30, 25 09:00-09:30"]
}

test "the periods that Ben needs after his date are listed while Ana still wants a make-up" {
  (date, listed) = each<(Date?, Int)>((none, 9), (january(18), 6))
  ben = student_with("Ben", 90, make_ups_by: january(8))
  caseload = january_caseload([ana_on_fridays(make_ups_by: date), ben])
  periods = [11, 12, 13, 18, 19, 20, 25, 26, 27].map(day => "{day} 09:00-09:30")
  expect outlines(caseload).holds == ["", periods[..listed].join(", ")]
  expect outlines(caseload).make_ups == ["", ""]
    and recalculate_caseload(caseload).no_room.is_empty()
}
