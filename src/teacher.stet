// Schedules all of a caseload's students in one teacher's time, a week at a time.
import ./caseload { Caseload }
import ./holding { Member, NoRoom, hold_week }
import ./plans { Service }
import ./schedule { Schedule }
import ./turns { take_turns }

pub data TeacherSchedule { schedules: List<Schedule>, no_room: List<NoRoom> }

// `owed` has each student's minutes, in the list's order.
pub fn fit_caseload(caseload: Caseload, owed: [Map<Service, Int>]) -> TeacherSchedule {
  Caseload { as_of, calendar, district, .. } = caseload
  members = List.filled_by(caseload.students.size, at => Member.new(caseload, at))
  var schedules = owed.map(each => Schedule.new(each)), no_room = List<NoRoom>()
  for days in calendar.school_weeks() {
    days_left = days.filter(date => date > as_of)
    if days_left.is_empty() { continue }
    if schedules.all(schedule => schedule.is_finished(district)) { break }

    week = hold_week(members, days, as_of, district.shortest_make_up)
    for at, holds in week.holds { schedules[at].add_holds(holds) }
    no_room += week.no_room
    if not week.no_room.is_empty() { continue }

    openings = members.map(member => member.openings(days_left, week.taken))
    for at, date in days_left {
      take_turns(edit schedules, date, openings.map(each => each[at]), district)
    }
  }

  if not schedules.any(schedule => schedule.wants_another(district.shortest_make_up))
      and schedules.filter_map(schedule => schedule.last_week()).max() is some(last_week) {
    for edit schedule in schedules { schedule.drop_late_holds(last_week) }
    no_room.retain(each => each.week <= last_week)
  }

  TeacherSchedule { schedules, no_room }
}
