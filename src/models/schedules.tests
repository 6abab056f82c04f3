// A plain model of a whole schedule, which offers each minute in turn to every student.
import time { Date }
import ../case { Case }
import ../caseload { Caseload }
import ../generated/cases { after }
import ./dates { begins_by_deadline, days_left, meets_deadline, week_of, weeks }
import ../district { District }
import ./held_time { best_minutes, case_around, free_minutes, to_hold_among }
import ../plans { Service }
import ../schedule { Hold, MakeUp, NoRoom }
import ../sessions { Span }

// One student in the model of a caseload. Every total is worked out afresh from the make-ups.
pub data Pupil { owed: Map<Service, Int>, make_ups: List<MakeUp> = [], holds: List<Hold> = [] }

fn Pupil.booked(self, counts: fn(MakeUp) -> Bool) -> Int {
  @make_ups.filter(each => counts(each)).sum(each => each.time.end - each.time.start)
}

fn Pupil.left(self, service: Service) -> Int {
  (@owed.get(service) else 0) - @booked(each => each.service == service)
}

fn Pupil.wanted(self, shortest: Int) -> Service? {
  @owed.keys()
    .filter(service => {
      sessions = @make_ups.count(each => each.service == service)
      @left(service) > 0 and (@owed.get(service) else 0) >= (sessions + 1) * shortest
    })
    .min_by(service => -@left(service))
}

// The student after beginning a make-up at the start of `room`, if they could.
fn Pupil.after_turn(take self, date: Date, room: Span, shortest: Int) -> Pupil? {
  var pupil = self
  service = pupil.wanted(shortest) else {
    moved = try pupil.make_ups.reversed()
      .filter(each => date <= after(each.date, 14))
      .filter(each => pupil.left(each.service) > 0 and each.time.minutes() < room.minutes())
      .min_by(each => each.time.minutes())
    pupil.make_ups.retain(each => each != moved)
    moved.service
  }

  while pupil.left(service) < shortest {
    at = pupil.make_ups.find_last_where(
      each => each.service == service and each.time.minutes() > shortest
    ) else panic("one has a minute to spare")
    pupil.make_ups[at].time.end -= 1
  }

  time = Span { ..room, end: min(room.end, room.start + pupil.left(service)) }
  pupil.make_ups.push(MakeUp { date, time, service })
  pupil
}

// Offers each minute of a day to every student. `free` has each one's free minutes.
fn offer_minutes(edit pupils: List<Pupil>, date: Date, free: [List<Bool>], district: District) {
  shortest = district.shortest_make_up

  // As in a single case, minutes that are freed later in the day still count toward its limit.
  var busy_until = 0, given = List.filled(pupils.size, 0)
  for start in 0..24 * 60 {
    if start < busy_until or not free.any(minutes => minutes[start]) { continue }
    var rooms = List<Int>(), offers = List<((Bool, Int, Int, Int), Pupil)>()
    for at, pupil in pupils {
      run = free[at][start..].find(false) else panic("the day's last minute is never free")
      rooms.push(min(run, district.most_make_up_per_day - given[at]))
      if rooms[at] < shortest { continue }
      next = pupil.after_turn(date, Span { start, end: start + rooms[at] }, shortest) else continue
      disturbs = next.make_ups[..next.make_ups.size - 1] != pupil.make_ups
      offers.push(((disturbs, pupil.booked(_ => true), -pupil.owed.values().sum(), at), next))
    }

    ((_, _, _, chosen), next) = offers.min_by(offer => offer.0) else continue
    pupils[chosen] = next
    make_up = next.make_ups[next.make_ups.size - 1]
    busy_until = make_up.time.end
    given[chosen] += make_up.time.minutes()
    for at in 0..pupils.size {
      can_use = min(rooms[at], pupils[at].left(make_up.service))
      if at != chosen and make_up.service.setting == :group and can_use >= make_up.time.minutes() {
        pupils[at].make_ups.push(make_up)
        given[at] += make_up.time.minutes()
      }
    }
  }
}

pub data ModelSchedule { pupils: List<Pupil>, no_room: List<NoRoom> }

// `owed` has each student's minutes, in the list's order.
pub fn model_schedule(caseload: Caseload, owed: [Map<Service, Int>]) -> ModelSchedule {
  cases = caseload.students.map(student => case_around(caseload, student, []))
  var pupils = owed.map(each => Pupil { owed: each })
  var no_room = List<NoRoom>()
  for week in weeks(cases[0]) {
    days = days_left(cases[0], week)
    if days.is_empty() { continue }
    monday = Date.from_day_number(week * 7 - 3)
    var held = List<Hold>()
    for at, student in caseload.students {
      to_hold = to_hold_among(caseload, student, week)
      holds = best_minutes(case_around(caseload, student, held), days, to_hold)
      held += holds
      pupils[at].holds += holds
      minutes = to_hold - holds.sum(hold => hold.time.end - hold.time.start)
      if minutes > 0 {
        no_room.push(NoRoom { week: monday, student: student.name, minutes })
      }
    }

    if no_room.any(each => each.week == monday) { continue }
    timetables = caseload.students.map(student => case_around(caseload, student, held).timetable)
    for date in days {
      var free = timetables.map(timetable => free_minutes(timetable, date))
      for at, case in cases {
        if not meets_deadline(case, date) { free[at] = List.filled(24 * 60, false) }
      }

      offer_minutes(edit pupils, date, free, caseload.district)
    }
  }

  var wanting = List<Case>()
  for at, pupil in pupils {
    if pupil.wanted(caseload.district.shortest_make_up) is not none { wanting.push(cases[at]) }
  }

  make_ups = pupils.flat_map(pupil => pupil.make_ups)
  listed = weeks(cases[0]).filter(week => {
    wanting.any(case => begins_by_deadline(case, week))
      or make_ups.any(each => week_of(each.date) >= week)
  })

  for edit pupil in pupils { pupil.holds.retain(hold => listed.has(week_of(hold.date))) }

  ModelSchedule { pupils, no_room: no_room.filter(each => listed.has(week_of(each.week))) }
}
