// Fits make-up sessions into the timetable's openings, as early as it can.
import json { Json }
import time { Date }
import ./calendar { Calendar }
import ./district { District }
import ./plans { Plans, Service }
import ./sessions { Span }
import ./timetable { Timetable, is_all_free }

pub data MakeUp { date: Date, time: Span, service: Service }

// Free time that's left alone for regular sessions that the timetable doesn't have yet.
pub data Hold { date: Date, time: Span }

pub MakeUp is Json
pub Hold is Json

pub type Schedule {
  pub readonly owed: Map<Service, Int>,
  pub readonly unscheduled: Map<Service, Int>,
  pub readonly make_ups: List<MakeUp> = [],
  pub readonly holds: List<Hold> = [],
}
  // Every owed minute is either in a make-up or listed as unscheduled.
  claim every service: Service {
    booked(@make_ups, service) + (@unscheduled.get(service) else 0) == (@owed.get(service) else 0)
  }

  // No service is given more make-up time than it's owed.
  claim every _, left in @unscheduled { left >= 0 }

  // Each make-up ends before any later one begins.
  claim every j in 0..@make_ups.size {
    every i in 0..j {
      ends_by(@make_ups[i], @make_ups[j].date, @make_ups[j].time.start)
    }
  }

pub spec fn booked(make_ups: [MakeUp], service: Service) -> Int {
  make_ups.sum(each => if each.service == service { each.time.end - each.time.start } else { 0 })
}

fn ends_by(make_up: MakeUp, date: Date, minute: Int) -> Bool {
  make_up.date < date or (make_up.date == date and make_up.time.end <= minute)
}

// The make-ups are on school days after `as_of`, in time that's free.
pub spec fn are_allowed(
  make_ups: [MakeUp],
  calendar: Calendar,
  timetable: Timetable,
  as_of: Date,
) -> Bool {
  every each in make_ups {
    each.date > as_of
      and calendar.is_school_day(each.date)
      and is_all_free(timetable, each.date, each.time)
  }
}

pub fn fit(
  owed: Map<Service, Int>,
  plans: Plans,
  calendar: Calendar,
  timetable: Timetable,
  district: District,
  as_of: Date,
) -> Schedule {
  proved require every _, minutes in owed { minutes >= 0 }
  claim result.owed == owed
  claim are_allowed(result.make_ups, calendar, timetable, as_of)

  var schedule = Schedule { owed, unscheduled: owed }
  shortest = district.shortest_make_up
  for days in calendar.school_weeks() {
    invariant schedule.owed == owed and are_allowed(schedule.make_ups, calendar, timetable, as_of)

    var to_hold: Size = unbooked_regular_minutes(plans, timetable, days)
    for date in days {
      if date <= as_of { continue }
      var allowance: Int = district.most_make_up_per_day
      for opening in timetable.openings(date) {
        if schedule.next_service(shortest) is none { return schedule }
        if opening.minutes() < shortest { continue }

        held = min(to_hold, opening.minutes())
        start = opening.start + held
        if held > 0 {
          schedule.holds.push(Hold { date, time: Span { ..opening, end: start } })
        }

        to_hold -= held

        end = min(opening.end, start + allowance)
        if start >= end { continue }
        room = Span { start, end }
        spec before = schedule.make_ups
        allowance -= schedule.fill(date, room, shortest)
        proof stays_allowed(before, schedule.make_ups, date, room, calendar, timetable, as_of)
      }
    }
  }

  schedule
}

// The minutes that a week requires and the timetable has no regular session for. If make-ups took
// that time, the student would fall behind as fast as they caught up.
fn unbooked_regular_minutes(plans: Plans, timetable: Timetable, days: [Date]) -> Int {
  plans.services().sum(service => {
    max(plans.required(service, days) - timetable.regular_minutes(service, days), 0)
  })
}

// Books sessions from the start of `room`, and returns how many of its minutes they take.
fn Schedule.fill(edit self, date: Date, room: Span, shortest: Int) -> Int {
  claim @owed == old @owed and only_shortened(old @make_ups, @make_ups)
  claim every at in (old @make_ups).size..@make_ups.size { is_within(@make_ups[at], date, room) }

  var start = room.start
  while room.end - start >= shortest {
    service = @next_service(shortest) else break
    @top_up(service, shortest)
    end = min(room.end, start + @unscheduled_of(service))
    @book(MakeUp { date, time: Span { start, end }, service })
    start = end
  }

  start - room.start
}

pub fn Schedule.unscheduled_of(self, service: Service) -> Int { @unscheduled.get(service) else 0 }

// Of the services that can have another session, the one with the most minutes left to schedule.
fn Schedule.next_service(self, shortest: Int) -> Service? {
  @unscheduled.keys()
    .filter(service => @can_add_session(service, shortest))
    .max_by(service => @unscheduled_of(service))
}

fn Schedule.can_add_session(self, service: Service, shortest: Int) -> Bool {
  left = @unscheduled_of(service)
  if left == 0 { return false }
  if left >= shortest { return true }
  sessions = @make_ups.count(make_up => make_up.service == service)
  (@owed.get(service) else 0) >= (sessions + 1) * shortest
}

// If what's left of a service is too little for a session, takes the difference off the ends of its
// latest ones. So 65 minutes can be 30, 20 and 15, where 30 and 30 would strand five.
fn Schedule.top_up(edit self, service: Service, shortest: Int) {
  claim @owed == old @owed and @make_ups.size == (old @make_ups).size
  claim only_shortened(old @make_ups, @make_ups)

  for at in reverse 0..@make_ups.size {
    left = @unscheduled_of(service)
    if left >= shortest { return }
    time = @make_ups[at].time
    if @make_ups[at].service != service or time.minutes() <= shortest { continue }

    minutes = min(shortest - left, time.minutes() - shortest)
    @make_ups[at].time = Span { ..time, end: time.end - minutes }
    @unscheduled[service] = left + minutes
  }
}

fn Schedule.book(edit self, take make_up: MakeUp) {
  proved require make_up.time.minutes() <= @unscheduled_of(make_up.service)
  require @make_ups.is_empty()
    or ends_by(@make_ups[@make_ups.size - 1], make_up.date, make_up.time.start)

  @unscheduled[make_up.service] = @unscheduled_of(make_up.service) - make_up.time.minutes()
  @make_ups.push(make_up)
}

spec fn is_within(make_up: MakeUp, date: Date, time: Span) -> Bool {
  make_up.date == date and time.start <= make_up.time.start and make_up.time.end <= time.end
}

// The make-ups that were there `before` are still there, though they may be shorter.
spec fn only_shortened(before: [MakeUp], after: [MakeUp]) -> Bool {
  before.size <= after.size
    and every at, each in before { is_within(after[at], each.date, each.time) }
}

proof fn stays_allowed(
  before: [MakeUp],
  after: [MakeUp],
  date: Date,
  room: Span,
  calendar: Calendar,
  timetable: Timetable,
  as_of: Date,
) {
  require are_allowed(before, calendar, timetable, as_of) and only_shortened(before, after)
  require every at in before.size..after.size { is_within(after[at], date, room) }
  require date > as_of and calendar.is_school_day(date) and is_all_free(timetable, date, room)
  claim are_allowed(after, calendar, timetable, as_of)
}
