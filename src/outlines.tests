// Writes a schedule in a short form for the examples to expect, as in "11 09:00-09:30". The number
// is the day of the month.
import ./case { Case }
import ./caseload { Caseload }
import ../owed { recalculate, recalculate_caseload }
import ./schedule { Schedule }

pub data Outline { make_ups: Text = "", holds: Text = "", unscheduled: Int = 0 }

// A make-up's setting is given only if the student is owed more than one service.
pub fn outline_of(schedule: Schedule) -> Outline {
  is_mixed = schedule.owed.count((_, minutes) => minutes > 0) > 1
  make_ups = schedule.make_ups.map(each => {
    "{each.date.day} {each.time}" + if is_mixed { " {each.service.setting.name}" } else { "" }
  })

  Outline {
    make_ups: make_ups.join(", "),
    holds: schedule.holds.map(each => "{each.date.day} {each.time}").join(", "),
    unscheduled: schedule.total_unscheduled(),
  }
}

pub fn outline(case: Case) -> Outline { outline_of(recalculate(case).schedule) }

// Each field has that part of every student's outline, in the list's order.
pub data Outlines { make_ups: List<Text>, holds: List<Text>, unscheduled: List<Int> }

pub fn outlines(caseload: Caseload) -> Outlines {
  all = recalculate_caseload(caseload).students.map(each => outline_of(each.schedule))
  Outlines {
    make_ups: all.map(each => each.make_ups),
    holds: all.map(each => each.holds),
    unscheduled: all.map(each => each.unscheduled),
  }
}
