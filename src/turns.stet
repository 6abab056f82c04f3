// Shares one day's free time among the make-ups of the roster's students.
part lemmas/turns

import time { Date }
import ./district { District }
import ./schedule {
  MakeUp, Schedule, are_long_enough, avoids, booked_on, gains, is_behind, is_within,
  make_ups_end_by, was_booked,
}
import ./schedule_rules { is_taken, keeps_limits, make_ups_never_clash }
import ./sessions { ClockTime, Span }
import ./timetable { are_apart }
import ./lemmas/using_room { are_used_until, is_used_up, only_adds }

// All that's new in `after` is make-ups in these openings.
pub spec fn books_in(before: Schedule, after: Schedule, date: Date, openings: [Span]) -> Bool {
  identical(after.owed, before.owed)
    and after.holds == before.holds
    and every each in after.make_ups {
      was_booked(before.make_ups, each)
        or any opening in openings { is_within(each, date, opening) }
    }
}

// When a student is free on the day, and how many more minutes the daily limit allows them.
data Availability { openings: [Span], allowance: Int }

// All the time that a make-up could take, if it began at `start`. That's at least `shortest`.
fn Availability.room_at(self, start: ClockTime, shortest: Int) -> Span? {
  proved require are_apart(@openings) and shortest >= 1
  claim if result is some(room) {
    is_room(room, self, start, shortest)
  } else {
    has_no_room(self, start, shortest)
  }

  opening = try @openings.get(@openings.partition_point(each => each.end <= start))
  end = min(opening.end, start + @allowance)
  if start < opening.start or end - start < shortest { none } else { Span { start, end } }
}

// `openings` has each student's, in the order of `schedules`.
pub fn take_turns(
  edit schedules: List<Schedule>,
  date: Date,
  openings: [[Span]],
  district: District,
) {
  proved require openings.size == schedules.size and make_ups_never_clash(schedules)
  proved require every at, each in schedules {
    keeps_limits(each.make_ups, district) and is_ready(each, date, 0, openings[at])
  }

  claim schedules.size == openings.size and make_ups_never_clash(schedules)
  claim every at, each in schedules {
    keeps_limits(each.make_ups, district)
      and books_in((old schedules)[at], each, date, openings[at])
  }

  // A student who's alone and stays behind has had all that the day can give.
  claim if schedules.size == 1 and is_behind(schedules[0], district.shortest_make_up) {
    only_adds((old schedules)[0], schedules[0], district.shortest_make_up)
      and is_used_up(schedules[0], date, openings[0], district)
  }

  shortest = district.shortest_make_up
  allowance = district.most_make_up_per_day
  var available = openings.map(each => Availability { openings: each, allowance })
  var start: ClockTime = 0
  spec first = schedules

  loop {
    invariant every at, each in schedules {
      is_under_way((old schedules)[at], each, available[at], date, start, district)
    }

    invariant available.size == schedules.size
      and every at, each in available { each.openings == openings[at] }
    invariant lone_day_is_used(old schedules, schedules, available, date, start, district)

    spec before = schedules
    spec had = available
    make_up = give_turn(edit schedules, edit available, date, start, shortest) else {
      // Rooms only shrink as an opening passes, so nobody can begin until another one does.
      next = next_opening(openings, start)
      spec until = if next is some(minute) { minute } else { 24 * 60 }
      prove lone_day_is_used(old schedules, schedules, available, date, until, district)
      start = next else return
      continue
    }

    prove every at, each in schedules {
      is_under_way((old schedules)[at], each, available[at], date, make_up.time.end, district)
    } by {
      day_goes_on((old schedules)[at], before[at], each, had[at], available[at], make_up, district)
    }

    prove if schedules.size == 1 and is_behind(schedules[0], shortest) {
      lone_day_is_used(old schedules, schedules, available, date, make_up.time.end, district)
    } by {
      turn_uses_the_day(first[0], before[0], schedules[0], had[0], available[0], make_up, district)
    }

    start = make_up.time.end
  }
}

fn next_opening(openings: [[Span]], after: ClockTime) -> ClockTime? {
  proved require every spans in openings { are_apart(spans) }
  claim if result is some(start) { start > after }
  claim every spans in openings {
    every each in spans {
      each.start <= after or (result is some(start) and start <= each.start)
    }
  }

  var next: ClockTime? = none
  for spans in openings {
    opening = spans.get(spans.partition_point(each => each.start <= after)) else continue
    next = min(opening.start, next else opening.start)
  }

  next
}

// Books a make-up for the highest-ranked student who can begin one at `start`.
fn give_turn(
  edit schedules: List<Schedule>,
  edit available: List<Availability>,
  date: Date,
  start: ClockTime,
  shortest: Int,
) -> MakeUp? {
  proved require shortest >= 1 and available.size == schedules.size
  proved require make_ups_never_clash(schedules)
  proved require every at, each in schedules {
    are_long_enough(each.make_ups, shortest) and is_ready(each, date, start, available[at].openings)
  }

  claim schedules.size == (old schedules).size and available.size == schedules.size
  claim make_ups_never_clash(schedules)
  claim every each in schedules { are_long_enough(each.make_ups, shortest) }
  claim if result is some(make_up) {
    make_up.date == date and make_up.time.start == start and every at, each in schedules {
      may_attend((old schedules)[at], each, (old available)[at], available[at], make_up)
    }
  } else {
    identical(schedules, old schedules) and available == old available
  }

  claim if schedules.size == 1 and is_behind(schedules[0], shortest) {
    is_behind((old schedules)[0], shortest)
      and if result is some(make_up) {
        joins((old schedules)[0], schedules[0], (old available)[0], available[0], make_up)
      } else {
        has_no_room(available[0], start, shortest)
      }
  }

  for tried, (at, room) in offers_by_rank(schedules, available, start, shortest) {
    invariant identical(schedules, old schedules) and available == old available
    invariant tried == 0 or schedules.size != 1 or not is_behind(schedules[0], shortest)

    make_up = schedules[at].book_next(date, room, shortest) else continue
    available[at].allowance -= make_up.time.minutes()
    if make_up.service.setting == :group { let_join(edit schedules, edit available, at, make_up) }
    proof turn_makes_no_clash(old schedules, schedules, at, make_up)
    return make_up
  }

  none
}

// Books the leader's group make-up for every other student who can use the whole of it.
fn let_join(
  edit schedules: List<Schedule>,
  edit available: List<Availability>,
  leader: Size,
  make_up: MakeUp,
) {
  proved require available.size == schedules.size
  proved require every at, each in schedules {
    at == leader or is_ready(each, make_up.date, make_up.time.start, available[at].openings)
  }

  claim schedules.size == (old schedules).size and available.size == schedules.size
  claim every at, each in schedules {
    (identical(each, (old schedules)[at]) and available[at] == (old available)[at])
      or (at != leader
        and joins((old schedules)[at], each, (old available)[at], available[at], make_up))
  }

  minutes = make_up.time.minutes()
  for at in 0..schedules.size {
    if at == leader or schedules[at].unscheduled_of(make_up.service) < minutes { continue }
    if available[at].room_at(make_up.time.start, minutes) is none { continue }
    schedules[at].book(make_up)
    available[at].allowance -= minutes
  }
}

// The students who have room for a make-up at `start`, by their places in the list and with that
// room, in the order of their claims to a turn.
fn offers_by_rank(
  schedules: [Schedule],
  available: [Availability],
  start: ClockTime,
  shortest: Int,
) -> List<(Size, Span)> {
  proved require shortest >= 1 and every each in available { are_apart(each.openings) }
  claim every offer in result {
    offer.0 < available.size and is_room(offer.1, available[offer.0], start, shortest)
  }

  claim result.size > 0 or every each in available { has_no_room(each, start, shortest) }

  var offers = List<(Size, Span)>()
  for at, each in available {
    if each.room_at(start, shortest) is some(room) { offers.push((at, room)) }
  }

  // Ranking is most of a turn's cost, and a single case never needs it.
  if offers.size < 2 { return offers }
  ranks = schedules.map(schedule => {
    must_shorten_or_move = schedule.unscheduled.all((_, left) => left < shortest)
    booked = schedule.total_owed() - schedule.total_unscheduled()
    (must_shorten_or_move, booked, -schedule.total_owed())
  })

  offers.sorted_by(((at, _)) => ranks[at])
}
