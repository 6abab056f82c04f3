// Shares one day's free time among the make-ups of a caseload's students.
import time { Date }
import ./district { District }
import ./schedule { MakeUp, Schedule }
import ./sessions { ClockTime, Span }

// When a student is free on the day, and how many more minutes the daily limit allows them.
data Availability { openings: List<Span>, allowance: Int }

// All the time that a make-up could take, if it began at `start`. That's at least `shortest`.
fn Availability.room_at(self, start: ClockTime, shortest: Int) -> Span? {
  opening = try @openings.first_where(opening => opening.has(start))
  end = min(opening.end, start + @allowance)
  if end - start < shortest { none } else { Span { start, end } }
}

// `openings` has each student's, in the order of `schedules`.
pub fn take_turns(
  edit schedules: List<Schedule>,
  date: Date,
  openings: [List<Span>],
  district: District,
) {
  shortest = district.shortest_make_up
  allowance = district.most_make_up_per_day
  var available = openings.map(each => Availability { openings: each, allowance })
  var start: ClockTime = 0
  loop {
    make_up = give_turn(edit schedules, edit available, date, start, shortest) else {
      // Rooms only shrink as an opening passes, so nobody can begin until another one does.
      start = next_opening(openings, start) else return
      continue
    }

    start = make_up.time.end
  }
}

fn next_opening(openings: [List<Span>], after: ClockTime) -> ClockTime? {
  openings.filter_map(each => each.first_where(opening => opening.start > after)?.start).min()
}

// Books a make-up for the highest-ranked student who can begin one at `start`.
fn give_turn(
  edit schedules: List<Schedule>,
  edit available: List<Availability>,
  date: Date,
  start: ClockTime,
  shortest: Int,
) -> MakeUp? {
  for at in by_rank(schedules, shortest) {
    room = available[at].room_at(start, shortest) else continue
    make_up = schedules[at].book_next(date, room, shortest) else continue
    available[at].allowance -= make_up.time.minutes()
    if make_up.service.setting == :group { let_join(edit schedules, edit available, at, make_up) }
    return make_up
  }

  none
}

// Books the leader's group make-up for every other student who can use the whole of it.
fn let_join(
  edit schedules: List<Schedule>,
  edit available: List<Availability>,
  leader: Size,
  make_up: MakeUp,
) {
  minutes = make_up.time.minutes()
  for at in 0..schedules.size {
    if at == leader or schedules[at].unscheduled_of(make_up.service) < minutes { continue }
    if available[at].room_at(make_up.time.start, minutes) is none { continue }
    schedules[at].book(make_up)
    available[at].allowance -= minutes
  }
}

// The students' places in the list, in the order of their claims to a turn.
fn by_rank(schedules: [Schedule], shortest: Int) -> List<Size> {
  ranks = schedules.map(schedule => {
    must_shorten_or_move = schedule.unscheduled.all((_, left) => left < shortest)
    booked = schedule.total_owed() - schedule.total_unscheduled()
    (must_shorten_or_move, booked, -schedule.total_owed())
  })

  List.filled_by(schedules.size, at => Size(at)).sorted_by(at => ranks[at])
}
