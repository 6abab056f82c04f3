import ./fixtures { ana_and_ben, group_reading, january, session, span, student_with }
import ../owed { recalculate_caseload }
import ./plans { Service }

fn refusal(caseload: Caseload) -> CaseloadProblem? {
  _ = recalculate_caseload(caseload) catch problem { return problem }
  none
}

// Ana's session and Ben's share the minute of 09:29.
fn overlapping() -> Caseload {
  var caseload = ana_and_ben()
  caseload.students[0].log = [session(january(5), 30)]
  caseload.students[1].log = [session(january(5), 31, group_reading, at: "09:29")]
  caseload
}

test "each student has a statement, in the list's order" {
  expect recalculate_caseload(ana_and_ben()).students.map(each => each.balances[0].owed) == [90, 30]
}

test "two students can't have been taught in the same minute" {
  expect refusal(overlapping()) == :taught_at_once(january(5), "Ana", "Ben")
}

test "sessions may touch, or overlap if one wasn't delivered or both were to a group" {
  var caseload = overlapping()
  match each(0..4) {
    0 => caseload.students[1].log[0].time = span("09:30-10:00")
    1 => caseload.students[0].log[0].outcome = :excused
    2 => caseload.students[0].log[0].outcome = :missed
    else => caseload.students[0].log[0].service = Service { setting: :group, subject: "math" }
  }

  expect refusal(caseload) is none
}

test "the earliest clash is named, in the list's order, even behind sessions that may overlap" {
  var caseload = ana_and_ben()
  caseload.students.push(student_with("Cy", 30))
  caseload.students[0].log = [session(january(7), 30), session(january(6), 10, at: "10:30")]
  caseload.students[1].log = [
    session(january(7), 30),
    session(january(6), 10, group_reading, at: "09:10"),
  ]
  caseload.students[2].log = [session(january(6), 120, group_reading)]
  expect refusal(caseload) == :taught_at_once(january(6), "Ana", "Cy")
}

test "the names are checked first, then each student in turn, and then the logs together" {
  var caseload = overlapping()
  ahead = session(january(11), 30)
  caseload.students[1].log.push(ahead)
  expect refusal(caseload) == :student_refused("Ben", :logged_ahead(ahead))
  caseload.students[0].log.push(ahead)
  expect refusal(caseload) == :student_refused("Ana", :logged_ahead(ahead))
  caseload.students.push(student_with("Ana", 30))
  expect refusal(caseload) == :repeated_name("Ana")
  caseload.students = []
  expect refusal(caseload) == :no_students
}
