// Answers that may surprise a teacher, and that README.md warns of under "Limits". The other
// examples are beside the modules in src/, and the generated tests are in src/generated.
import ./src/fixtures {
  ana_on_fridays, ben_on_fridays, group_reading, individual_reading, january, january_case,
  january_caseload, monday_to_wednesday, period, session, student_with,
}
import ./src/outlines { Outline, Outlines, outline, outlines }
import ./src/report

// The same times in each of the three weeks to come, with the days counted from Monday.
fn weekly(times: [(Int, Str)]) -> Text {
  [11, 18, 25].flat_map(monday => times.map(((day, time)) => "{monday + day} {time}")).join(", ")
}

fn half_hours(days: [Int]) -> Text { weekly(days.map(day => (day, Str("09:00-09:30")))) }

fn no_room_for(student: Str) -> List<NoRoom> {
  [11, 18, 25].map(day => NoRoom { week: january(day), student, minutes: 30 })
}

test "a holiday lowers its week's requirement, so the usual sessions pay off older debt" {
  var case = Case { ..january_case(student_with("Ana", 60)), as_of: january(15) }
  case.calendar.closed = [Closure { first: january(11), last: january(11) }]
  case.log = [7, 12, 14].map(day => session(january(day), 30))
  case.log.push(session(january(5), 30, outcome: :missed))
  balance = recalculate(case).balances[0]
  expect (balance.required, balance.delivered, balance.missed, balance.owed) == (108, 90, 18, 18)
  expect outline(case)
    == Outline { make_ups: "20 09:00-09:18", holds: "18 09:00-09:30, 19 09:00-09:30" }
}

test "an absence from a misspelled service excuses nothing" {
  var case = january_case(student_with("Ana", 30))
  case.log = [
    session(january(5), 30, Service { ..individual_reading, subject: "Reading" }, :excused),
  ]
  balance = recalculate(case).balances[0]
  expect (balance.excused, balance.not_offered, balance.owed) == (0, 30, 30)
}

test "held time may be as short as a minute" {
  expect outline(january_case(student_with("Ana", 31))) == Outline {
    make_ups: "12 09:01-09:17, 13 09:00-09:15",
    holds: "11 09:00-09:30, 12 09:00-09:01",
  }
}

test "time is held in every week to come, though no opening is long enough for a make-up" {
  var case = january_case(student_with("Ana", 30))
  case.district.shortest_make_up = 30
  case.timetable.free_periods = monday_to_wednesday("09:00-09:20")
  holds = weekly([(0, "09:00-09:20"), (1, "09:00-09:10")])
  expect outline(case) == Outline { holds, unscheduled: 30 }
  expect recalculate(case).no_room.is_empty()
  expect not report.text(case, recalculate(case)).contains("No make-up sessions are scheduled.")
}

test "a student who is owed nothing has time held only while another wants a make-up" {
  ben = Student { ..student_with("Ben", 120), log: [session(january(5), 120, at: "13:00")] }
  expect outline(january_case(ben)) == Outline {}
  expect recalculate(january_case(ben)).no_room.is_empty()

  caseload = january_caseload([ana_on_fridays(30), ben])
  expect outlines(caseload)
    == Outlines { make_ups: ["", ""], holds: ["", half_hours([0, 1, 2])], unscheduled: [30, 0] }
  expect recalculate_caseload(caseload).no_room == no_room_for("Ben")
}

test "the list's order can stop everyone's make-ups" {
  var caseload = january_caseload([student_with("Ana", 30), student_with("Ben", 30)])
  caseload.students[1].commitments = ["tuesday", "wednesday"].map(day => period(day, "09:00-10:00"))
  expect outlines(caseload)
    == Outlines { make_ups: ["", ""], holds: [half_hours([0]), ""], unscheduled: [30, 30] }
  expect recalculate_caseload(caseload).no_room == no_room_for("Ben")

  caseload.students.reverse()
  expect outlines(caseload) == Outlines {
    make_ups: ["", "13 09:00-09:30"],
    holds: [half_hours([0]), half_hours([1])],
    unscheduled: [30, 0],
  }

  expect recalculate_caseload(caseload).no_room.is_empty()
}

test "a group's regular time is held once for each member" {
  names = ["Ana", "Ben", "Cy", "Di"]
  caseload = january_caseload(names.map(name => student_with(name, 30, group_reading)))
  expect outlines(caseload) == Outlines {
    make_ups: ["", "", "", ""],
    holds: [half_hours([0]), half_hours([1]), half_hours([2]), ""],
    unscheduled: [30, 30, 30, 30],
  }

  expect recalculate_caseload(caseload).no_room == no_room_for("Di")
}

test "a period that a move frees isn't offered again" {
  var caseload = january_caseload([ana_on_fridays(35), ben_on_fridays(30)], last_day: 15)
  caseload.district.shortest_make_up = 20
  caseload.free_periods = [period("monday", "09:00-09:30"), period("tuesday", "09:00-09:40")]
  caseload.students[1].commitments = [period("tuesday", "09:00-10:00")]
  expect outlines(caseload)
    == Outlines { make_ups: ["12 09:00-09:35", ""], holds: ["", ""], unscheduled: [0, 30] }
}
