// Holds a week's free time for the regular sessions that a caseload's timetable lacks.
import json { Json }
import time { Date }
import ./caseload { Caseload }
import ./crediting { settled_this_week }
import ./plans { Plans }
import ./schedule { Hold, ToHold, regular_only_minutes, unbooked_regular_minutes }
import ./sessions { Session, Span }
import ./timetable { Period, Timetable }

// The minutes of a student's regular time that couldn't be held, in the week of the Monday `week`.
pub data NoRoom { week: Date, student: Text, minutes: Int }

pub NoRoom is Json

// What decides a student's regular time in any week, given the rest of the caseload.
pub data Member {
  name: Text,
  plans: Plans,
  settled: List<Session>,
  timetable: Timetable,
  group_timetable: Timetable,  // This leaves out the group sessions of other students.
}

pub fn Member.new(caseload: Caseload, at: Size) -> Member {
  student = caseload.students[at]
  Member {
    name: student.name,
    plans: student.plans,
    settled: settled_this_week(
      student.plans, caseload.calendar, student.log, caseload.district, caseload.as_of,
    ),
    timetable: caseload.timetable_of(at, :individual),
    group_timetable: caseload.timetable_of(at, :group),
  }
}

// The minutes that a week still requires, and has no regular session to count on for.
fn Member.minutes_to_hold(self, days: [Date], as_of: Date) -> Size {
  so_far = @settled.filter(each => each.date.monday() == days[0].monday())
  individual = @plans.services().filter(service => service.setting == :individual)
  group = @plans.services().filter(service => service.setting == :group)
  unbooked_regular_minutes(days, @plans, individual, @timetable, so_far, as_of)
    + unbooked_regular_minutes(days, @plans, group, @group_timetable, so_far, as_of)
}

// The student's openings on each of some days, with held time treated as commitments.
pub fn Member.openings(self, days: [Date], holds: [Hold]) -> List<List<Span>> {
  periods = holds.map(hold => Period { day: :once(hold.date), time: hold.time })
  timetable = Timetable { ..@timetable, commitments: @timetable.commitments + periods }
  days.map(date => timetable.openings(date))
}

pub data HeldWeek {
  holds: List<List<Hold>> = [],  // Each student's, in the list's order.
  taken: List<Hold> = [],        // All of those together.
  no_room: List<NoRoom> = [],
}

// Holds time for each student in turn, in the week that has these school days.
pub fn hold_week(members: [Member], days: [Date], as_of: Date, shortest: Int) -> HeldWeek {
  days_left = days.filter(date => date > as_of)
  var week = HeldWeek {}
  for member in members {
    lacked = member.minutes_to_hold(days, as_of)
    holds = hold_in(days_left, member.openings(days_left, week.taken), lacked, shortest)
    minutes = lacked - holds.sum(hold => hold.time.minutes())
    if minutes > 0 {
      week.no_room.push(NoRoom { week: days[0].monday(), student: member.name, minutes })
    }

    week.taken += holds
    week.holds.push(holds)
  }

  week
}

// Holds up to `lacked` minutes of each day's openings, as a single case does.
fn hold_in(days: [Date], openings: [List<Span>], lacked: Size, shortest: Int) -> List<Hold> {
  regular_only = openings.sum(day => day.sum(opening => regular_only_minutes(opening, shortest)))
  var to_hold = ToHold.new(lacked, regular_only), holds = List<Hold>()
  for at, date in days {
    for opening in openings[at] {
      end = opening.start + to_hold.take_for(opening, shortest)
      if end > opening.start { holds.push(Hold { date, time: Span { ..opening, end } }) }
    }
  }

  holds
}
