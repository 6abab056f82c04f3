// Fits make-up sessions into the timetable's openings, as early as it can.
part lemmas/schedule

import json { Json }
import time { Date }
import ./calendar { Calendar }
import ./district { District }
import ./plans { Minutes, Service }
import ./sessions { Span }
import ./timetable { Timetable, are_apart, is_all_free, is_free }

// One move puts a make-up off by no more than this many calendar days.
const longest_move = 14

pub data MakeUp { date: Date, time: Span, service: Service }

// Free time that's left alone for regular sessions that the timetable doesn't have yet.
pub data Hold { date: Date, time: Span }

// The minutes of a student's regular time that couldn't be held, in the week of the Monday `week`.
pub data NoRoom { week: Date, student: Text, minutes: Int }

pub MakeUp is Json
pub Hold is Json
pub NoRoom is Json

pub type Schedule {
  pub readonly owed: Map<Service, Int>,
  pub readonly unscheduled: Map<Service, Int>,
  pub readonly make_ups: List<MakeUp> = [],
  pub readonly holds: List<Hold> = [],
}
  // Every owed minute is either in a make-up or listed as unscheduled.
  claim every service: Service {
    booked(@make_ups, service) + (@unscheduled.get(service) else 0) == (@owed.get(service) else 0)
  }

  // No service is given more make-up time than it's owed.
  claim every _, left in @unscheduled { left >= 0 }

  // Each make-up ends before any later one begins.
  claim every j in 0..@make_ups.size {
    every i in 0..j {
      precedes(@make_ups[i].date, @make_ups[i].time.end, @make_ups[j].date, @make_ups[j].time.start)
    }
  }

  // So does each hold, and no make-up takes a minute of one.
  claim every j in 0..@holds.size {
    every i in 0..j {
      precedes(@holds[i].date, @holds[i].time.end, @holds[j].date, @holds[j].time.start)
    }
  }

  claim every hold in @holds {
    every each in @make_ups {
      each.date != hold.date or each.time.end <= hold.time.start or hold.time.end <= each.time.start
    }
  }

pub spec fn booked(make_ups: [MakeUp], service: Service) -> Int {
  make_ups.sum(each => if each.service == service { each.time.end - each.time.start } else { 0 })
}

pub spec fn precedes(date: Date, minute: Int, later_date: Date, later_minute: Int) -> Bool {
  date < later_date or (date == later_date and minute <= later_minute)
}

pub spec fn make_ups_end_by(schedule: Schedule, date: Date, minute: Int) -> Bool {
  every each in schedule.make_ups { precedes(each.date, each.time.end, date, minute) }
}

// No minute of this time is in any of the holds.
pub spec fn avoids(holds: [Hold], date: Date, time: Span) -> Bool {
  every hold in holds {
    date != hold.date or time.end <= hold.time.start or hold.time.end <= time.start
  }
}

pub spec fn holds_are_in_order(holds: [Hold]) -> Bool {
  every j in 0..holds.size {
    every i in 0..j {
      precedes(holds[i].date, holds[i].time.end, holds[j].date, holds[j].time.start)
    }
  }
}

// The make-ups are on school days after `as_of`, in time that's free.
pub spec fn are_allowed(
  make_ups: [MakeUp],
  calendar: Calendar,
  timetable: Timetable,
  as_of: Date,
) -> Bool {
  every each in make_ups {
    each.date > as_of
      and calendar.is_school_day(each.date)
      and is_all_free(timetable, each.date, each.time)
  }
}

// The same is true of the holds.
pub spec fn holds_are_allowed(
  holds: [Hold],
  calendar: Calendar,
  timetable: Timetable,
  as_of: Date,
) -> Bool {
  every each in holds {
    each.date > as_of
      and calendar.is_school_day(each.date)
      and is_all_free(timetable, each.date, each.time)
  }
}

pub spec fn meet_deadline(make_ups: [MakeUp], deadline: Date) -> Bool {
  every each in make_ups { each.date <= deadline }
}

pub spec fn held_in(holds: [Hold], monday: Date) -> Int {
  holds.sum(each => if each.date.monday() == monday { each.time.end - each.time.start } else { 0 })
}

pub spec fn unheld_in(no_room: [NoRoom], student: Str, monday: Date) -> Int {
  no_room.sum(each => if each.week == monday and each.student == student {
    each.minutes
  } else {
    0
  })
}

// The minutes of a student's regular time that a week shows, as held or as having no room.
pub spec fn shown_in(holds: [Hold], no_room: [NoRoom], student: Str, monday: Date) -> Int {
  opaque
  held_in(holds, monday) + unheld_in(no_room, student, monday)
}

// The student has a make-up in this week or a later one, or else has a session's worth unscheduled
// and a date that isn't before this week.
pub spec fn lists_week(schedule: Schedule, monday: Date, shortest: Int, deadline: Date) -> Bool {
  (any each in schedule.make_ups { monday <= each.date.monday() })
    or (monday <= deadline and is_behind(schedule, shortest))
}

pub spec fn booked_on(make_ups: [MakeUp], date: Date) -> Int {
  make_ups.sum(each => if each.date == date { each.time.end - each.time.start } else { 0 })
}

pub spec fn are_long_enough(make_ups: [MakeUp], shortest: Int) -> Bool {
  every each in make_ups { each.time.end - each.time.start >= shortest }
}

// No make-up is under the district's minimum, and no day is over its limit.
pub spec fn keeps_limits(make_ups: [MakeUp], district: District) -> Bool {
  are_long_enough(make_ups, district.shortest_make_up)
    and every date: Date { booked_on(make_ups, date) <= district.most_make_up_per_day }
}

// Some service has enough unscheduled minutes for a session.
pub spec fn is_behind(schedule: Schedule, shortest: Int) -> Bool {
  any service: Service { (schedule.unscheduled.get(service) else 0) >= shortest }
}

spec fn is_taken(schedule: Schedule, date: Date, minute: Int) -> Bool {
  (any each in schedule.make_ups {
    each.date == date and each.time.start <= minute < each.time.end
  })
    or any each in schedule.holds {
      each.date == date and each.time.start <= minute < each.time.end
    }
}

// Another session would go over the day's limit, or else wherever one could begin is taken.
spec fn is_full(schedule: Schedule, date: Date, timetable: Timetable, district: District) -> Bool {
  opaque
  booked_on(schedule.make_ups, date) + district.shortest_make_up > district.most_make_up_per_day
    or every time: Span {
      if time.end - time.start >= district.shortest_make_up and is_all_free(timetable, date, time) {
        is_taken(schedule, date, time.start)
      }
    }
}

// A session's worth of a service stays unscheduled only if each school day through `deadline` is
// full.
pub spec fn uses_all_room(
  schedule: Schedule,
  calendar: Calendar,
  timetable: Timetable,
  district: District,
  as_of: Date,
  deadline: Date,
) -> Bool {
  opaque
  not is_behind(schedule, district.shortest_make_up) or every date: Date {
    if as_of < date <= deadline and calendar.is_school_day(date) {
      is_full(schedule, date, timetable, district)
    }
  }
}

// A schedule with nothing booked or held.
internal fn Schedule.new(owed: Map<Service, Int>) -> Schedule {
  proved require every _, minutes in owed { minutes >= 0 }

  Schedule { owed, unscheduled: owed }
}

// The Monday of the last make-up's week.
internal fn Schedule.last_week(self) -> Date? {
  claim every each in @make_ups { result is some(week) and each.date.monday() <= week }

  @make_ups.last()?.date.monday()
}

// Looking for a longer opening holds time in each week on the way. After the last make-up's week,
// there's nothing to keep that time from.
internal fn Schedule.drop_late_holds(edit self, last_week: Date) {
  claim @owed == old @owed and @unscheduled == old @unscheduled and @make_ups == old @make_ups
  claim every each in @holds {
    (old @holds).has(each)
      and held_in(@holds, each.date.monday()) == held_in(old @holds, each.date.monday())
  }

  claim every week: Date {
    week > last_week or held_in(@holds, week) == held_in(old @holds, week)
  }

  if @holds.last() is some(last) and last.date.monday() > last_week {
    @holds.retain(hold => hold.date.monday() <= last_week)
  }
}

// Books one session at the start of `room`, or else moves one there. Returns it, if there is one.
internal fn Schedule.book_next(edit self, date: Date, room: Span, shortest: Int) -> MakeUp? {
  proved require 1 <= shortest <= room.minutes() and are_long_enough(@make_ups, shortest)
  proved require make_ups_end_by(self, date, room.start) and avoids(@holds, date, room)
  claim are_long_enough(@make_ups, shortest)
  claim if result is some(make_up) {
    gains(old self, self, make_up)
      and make_up.date == date
      and make_up.time.start == room.start
      and room.start + shortest <= make_up.time.end <= room.end
  } else {
    identical(self, old self)
  }

  claim if is_behind(self, shortest) {
    is_behind(old self, shortest)
      and result is some(make_up)
      and @make_ups == old @make_ups + [make_up]
  }

  service = @next_service(shortest) else {
    at = try @worth_moving(date, room.minutes())
    return @move_make_up(at, date, room)
  }

  @top_up(service, shortest)
  end = min(room.end, room.start + @unscheduled_of(service))
  make_up = MakeUp { date, time: Span { ..room, end }, service }
  @book(make_up)
  make_up
}

pub fn Schedule.unscheduled_of(self, service: Service) -> Int { @unscheduled.get(service) else 0 }

pub fn Schedule.total_owed(self) -> Int { @owed.values().sum() }

pub fn Schedule.total_unscheduled(self) -> Int { @unscheduled.values().sum() }

// Some service could have another session, if there were room.
internal fn Schedule.wants_another(self, shortest: Minutes) -> Bool {
  @next_service(shortest) is not none
}

// No opening from this date on, however long, would let another minute be scheduled.
internal fn Schedule.is_finished(self, date: Date, district: District) -> Bool {
  not @wants_another(district.shortest_make_up)
    and @worth_moving(date, district.most_make_up_per_day) is none
}

// Of the services that can have another session, the one with the most minutes left to schedule.
fn Schedule.next_service(self, shortest: Int) -> Service? {
  proved require shortest >= 1
  claim if result is some(service) { @can_add_session(service, shortest) }
  claim if is_behind(self, shortest) {
    result is some(service) and @unscheduled_of(service) >= shortest
  }

  @unscheduled.keys()
    .filter(service => @can_add_session(service, shortest))
    .max_by(service => @unscheduled_of(service))
}

fn Schedule.can_add_session(self, service: Service, shortest: Int) -> Bool {
  left = @unscheduled_of(service)
  if left == 0 { return false }
  if left >= shortest { return true }
  sessions = @make_ups.count(make_up => make_up.service == service)
  (@owed.get(service) else 0) >= (sessions + 1) * shortest
}

// If what's left of a service is too little for a session, takes the difference off the ends of its
// latest ones. So 65 minutes can be 30, 20 and 15, where 30 and 30 would strand five.
fn Schedule.top_up(edit self, service: Service, shortest: Int) {
  proved require shortest >= 1
    and are_long_enough(@make_ups, shortest)
    and @can_add_session(service, shortest)
  claim @owed == old @owed and @make_ups.size == (old @make_ups).size
  claim only_shortened(old @make_ups, @make_ups) and @holds == old @holds
  claim are_long_enough(@make_ups, shortest)
    and @unscheduled_of(service) == max((old self).unscheduled_of(service), shortest)
  claim every other: Service {
    other == service or @unscheduled.get(other) == (old @unscheduled).get(other)
  }

  claim if (old self).unscheduled_of(service) >= shortest { @make_ups == old @make_ups }
  claim every day: Date { booked_on(@make_ups, day) <= booked_on(old @make_ups, day) }

  spec sessions = @make_ups.count(each => each.service == service)
  for at in reverse 0..@make_ups.size {
    invariant are_long_enough(@make_ups, shortest)
    invariant if (old self).unscheduled_of(service) >= shortest {
      identical(self, old self)
    } else {
      @unscheduled_of(service) <= shortest
    }

    invariant every other: Service {
      other == service or @unscheduled.get(other) == (old @unscheduled).get(other)
    }

    invariant @make_ups.count(each => each.service == service) == sessions
    invariant every day: Date { booked_on(@make_ups, day) <= booked_on(old @make_ups, day) }
    invariant @unscheduled_of(service) >= shortest or every each in @make_ups[at..] {
      each.service != service or each.time.end - each.time.start <= shortest
    }

    left = @unscheduled_of(service)
    if left >= shortest { return }
    time = @make_ups[at].time
    if @make_ups[at].service != service or time.minutes() <= shortest { continue }

    minutes = min(shortest - left, time.minutes() - shortest)
    @make_ups[at].time = Span { ..time, end: time.end - minutes }
    @unscheduled[service] = left + minutes
  }

  proof short_sessions_add_up(@make_ups, service, shortest)
}

// Of the make-ups that may move to `date`, the shortest of any service with minutes left, if it's
// shorter than `room`.
fn Schedule.worth_moving(self, date: Date, room: Int) -> Size? {
  claim if result is some(at) { at < @make_ups.size and @make_ups[at].time.minutes() < room }

  List
    .filled_by(@make_ups.size, at => Size(at))
    .filter(at => date.day_number() - @make_ups[at].date.day_number() <= longest_move)
    .filter(
      at => @make_ups[at].time.minutes() < room and @unscheduled_of(@make_ups[at].service) > 0
    )
    .min_by(at => (@make_ups[at].time.minutes(), -at))
}

// Moves a make-up to a longer room, where it takes in minutes that are too few for a session of
// their own. Returns it as it is there.
fn Schedule.move_make_up(edit self, at: Size, date: Date, room: Span) -> MakeUp {
  proved require at < @make_ups.size and @make_ups[at].time.minutes() < room.minutes()
  proved require make_ups_end_by(self, date, room.start) and avoids(@holds, date, room)
  claim gains(old self, self, result) and result.date == date and result.time.start == room.start
  claim room.start + (old @make_ups)[at].time.minutes() <= result.time.end <= room.end
  claim every each in @make_ups { (old @make_ups).has(each) or each == result }
  claim every each: Service { @unscheduled_of(each) <= (old self).unscheduled_of(each) }

  service = @make_ups[at].service
  wanted = @unscheduled_of(service) + @make_ups[at].time.minutes()
  _ = @make_ups.remove(at)
  @unscheduled[service] = wanted
  end = min(room.end, room.start + wanted)
  make_up = MakeUp { date, time: Span { ..room, end }, service }
  @book(make_up)
  make_up
}

internal fn Schedule.book(edit self, take make_up: MakeUp) {
  proved require make_up.time.minutes() <= @unscheduled_of(make_up.service)
  proved require make_ups_end_by(self, make_up.date, make_up.time.start)
  proved require avoids(@holds, make_up.date, make_up.time)

  @unscheduled[make_up.service] = @unscheduled_of(make_up.service) - make_up.time.minutes()
  @make_ups.push(make_up)
}

internal fn Schedule.add_holds(edit self, holds: [Hold]) {
  proved require holds_are_in_order(holds)
  proved require every each in holds { is_before_week(self, each.date.monday()) }

  @holds.extend(holds)
}
