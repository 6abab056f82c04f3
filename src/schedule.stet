// Fits make-up sessions into the timetable's openings, as early as it can.
import json { Json }
import time { Date }
import ./calendar { Calendar }
import ./district { District }
import ./plans { Plans, Service }
import ./sessions { Span }
import ./timetable { Timetable }

pub data MakeUp { date: Date, time: Span, service: Service }

// Free time that's left alone for regular sessions that the timetable doesn't have yet.
pub data Hold { date: Date, time: Span }

pub MakeUp is Json
pub Hold is Json

pub type Schedule {
  pub readonly owed: Map<Service, Int>,
  pub readonly unscheduled: Map<Service, Int>,
  pub readonly make_ups: List<MakeUp> = [],
  pub readonly holds: List<Hold> = [],
}

pub fn fit(
  owed: Map<Service, Int>,
  plans: Plans,
  calendar: Calendar,
  timetable: Timetable,
  district: District,
  as_of: Date,
) -> Schedule {
  var schedule = Schedule { owed, unscheduled: owed }
  shortest = district.shortest_make_up
  for days in calendar.school_weeks() {
    var to_hold = unbooked_regular_minutes(plans, timetable, days)
    for date in days {
      if date <= as_of { continue }
      var allowance: Int = district.most_make_up_per_day
      for opening in timetable.openings(date) {
        if schedule.next_service(shortest) is none { return schedule }
        if opening.minutes() < shortest { continue }

        held = min(to_hold, opening.minutes())
        start = opening.start + held
        if held > 0 {
          schedule.holds.push(Hold { date, time: Span { ..opening, end: start } })
        }

        to_hold -= held

        end = min(opening.end, start + allowance)
        if start < end {
          allowance -= schedule.fill(date, Span { start, end }, shortest)
        }
      }
    }
  }

  schedule
}

// The minutes that a week requires and the timetable has no regular session for. If make-ups took
// that time, the student would fall behind as fast as they caught up.
fn unbooked_regular_minutes(plans: Plans, timetable: Timetable, days: [Date]) -> Int {
  plans.services().sum(service => {
    max(plans.required(service, days) - timetable.regular_minutes(service, days), 0)
  })
}

// Books sessions from the start of `room`, and returns how many of its minutes they take.
fn Schedule.fill(edit self, date: Date, room: Span, shortest: Int) -> Int {
  var start = room.start
  while room.end - start >= shortest {
    service = @next_service(shortest) else break
    @top_up(service, shortest)
    end = min(room.end, start + @unscheduled_of(service))
    @book(MakeUp { date, time: Span { start, end }, service })
    start = end
  }

  start - room.start
}

pub fn Schedule.unscheduled_of(self, service: Service) -> Int { @unscheduled.get(service) else 0 }

// Of the services that can have another session, the one with the most minutes left to schedule.
fn Schedule.next_service(self, shortest: Int) -> Service? {
  @unscheduled.keys()
    .filter(service => @can_add_session(service, shortest))
    .max_by(service => @unscheduled_of(service))
}

fn Schedule.can_add_session(self, service: Service, shortest: Int) -> Bool {
  left = @unscheduled_of(service)
  if left == 0 { return false }
  if left >= shortest { return true }
  sessions = @make_ups.count(make_up => make_up.service == service)
  (@owed.get(service) else 0) >= (sessions + 1) * shortest
}

// If what's left of a service is too little for a session, takes the difference off the ends of its
// latest ones. So 65 minutes can be 30, 20 and 15, where 30 and 30 would strand five.
fn Schedule.top_up(edit self, service: Service, shortest: Int) {
  for at in reverse 0..@make_ups.size {
    lacking = shortest - @unscheduled_of(service)
    if lacking <= 0 { return }
    time = @make_ups[at].time
    if @make_ups[at].service != service or time.minutes() <= shortest { continue }

    minutes = min(lacking, time.minutes() - shortest)
    @make_ups[at].time = Span { ..time, end: time.end - minutes }
    @unscheduled[service] = @unscheduled_of(service) + minutes
  }
}

fn Schedule.book(edit self, take make_up: MakeUp) {
  @unscheduled[make_up.service] = @unscheduled_of(make_up.service) - make_up.time.minutes()
  @make_ups.push(make_up)
}
