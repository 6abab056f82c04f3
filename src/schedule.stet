// One student's make-ups and held time, and the minutes that are still unscheduled.
part booking, lemmas/schedule

import json { Json }
import time { Date }
import ./district { District }
import ./plans { Minutes, Service }
import ./sessions { Span }

pub data MakeUp { date: Date, time: Span, service: Service }

// Free time that's left alone for regular sessions that the timetable doesn't have yet.
pub data Hold { date: Date, time: Span }

// The minutes of a student's regular time that couldn't be held, in the week of the Monday `week`.
pub data NoRoom { week: Date, student: Text, minutes: Int }

pub MakeUp is Json
pub Hold is Json
pub NoRoom is Json

pub type Schedule {
  pub readonly owed: Map<Service, Int>,
  pub readonly unscheduled: Map<Service, Int>,
  pub readonly make_ups: List<MakeUp> = [],
  pub readonly holds: List<Hold> = [],
}
  // Every owed minute is either in a make-up or listed as unscheduled.
  claim every service: Service {
    booked(@make_ups, service) + (@unscheduled.get(service) else 0) == (@owed.get(service) else 0)
  }

  // No service is given more make-up time than it's owed.
  claim every _, left in @unscheduled { left >= 0 }

  // Each make-up ends before any later one begins.
  claim every j in 0..@make_ups.size {
    every i in 0..j {
      precedes(@make_ups[i].date, @make_ups[i].time.end, @make_ups[j].date, @make_ups[j].time.start)
    }
  }

  // So does each hold, and no make-up takes a minute of one.
  claim every j in 0..@holds.size {
    every i in 0..j {
      precedes(@holds[i].date, @holds[i].time.end, @holds[j].date, @holds[j].time.start)
    }
  }

  claim every hold in @holds {
    every each in @make_ups {
      each.date != hold.date or each.time.end <= hold.time.start or hold.time.end <= each.time.start
    }
  }

pub spec fn booked(make_ups: [MakeUp], service: Service) -> Int {
  make_ups.sum(each => if each.service == service { each.time.end - each.time.start } else { 0 })
}

pub spec fn precedes(date: Date, minute: Int, later_date: Date, later_minute: Int) -> Bool {
  date < later_date or (date == later_date and minute <= later_minute)
}

pub spec fn make_ups_end_by(schedule: Schedule, date: Date, minute: Int) -> Bool {
  every each in schedule.make_ups { precedes(each.date, each.time.end, date, minute) }
}

// No minute of this time is in any of the holds.
pub spec fn avoids(holds: [Hold], date: Date, time: Span) -> Bool {
  every hold in holds {
    date != hold.date or time.end <= hold.time.start or hold.time.end <= time.start
  }
}

pub spec fn holds_are_in_order(holds: [Hold]) -> Bool {
  every j in 0..holds.size {
    every i in 0..j {
      precedes(holds[i].date, holds[i].time.end, holds[j].date, holds[j].time.start)
    }
  }
}

pub spec fn held_in(holds: [Hold], monday: Date) -> Int {
  holds.sum(each => if each.date.monday() == monday { each.time.end - each.time.start } else { 0 })
}

pub spec fn booked_on(make_ups: [MakeUp], date: Date) -> Int {
  make_ups.sum(each => if each.date == date { each.time.end - each.time.start } else { 0 })
}

pub spec fn are_long_enough(make_ups: [MakeUp], shortest: Int) -> Bool {
  every each in make_ups { each.time.end - each.time.start >= shortest }
}

// Some service has enough unscheduled minutes for a session.
pub spec fn is_behind(schedule: Schedule, shortest: Int) -> Bool {
  any service: Service { (schedule.unscheduled.get(service) else 0) >= shortest }
}

// A schedule with nothing booked or held.
internal fn Schedule.new(owed: Map<Service, Int>) -> Schedule {
  proved require every _, minutes in owed { minutes >= 0 }

  Schedule { owed, unscheduled: owed }
}

pub fn Schedule.unscheduled_of(self, service: Service) -> Int { @unscheduled.get(service) else 0 }

pub fn Schedule.total_owed(self) -> Int { @owed.values().sum() }

pub fn Schedule.total_unscheduled(self) -> Int { @unscheduled.values().sum() }

// The Monday of the last make-up's week.
internal fn Schedule.last_week(self) -> Date? {
  claim every each in @make_ups { result is some(week) and each.date.monday() <= week }

  @make_ups.last()?.date.monday()
}

internal fn Schedule.add_holds(edit self, holds: [Hold]) {
  proved require holds_are_in_order(holds)
  proved require every each in holds { is_before_week(self, each.date.monday()) }

  @holds.extend(holds)
}

// Looking for a longer opening holds time in each week on the way. After the last make-up's week,
// there's nothing to keep that time from.
internal fn Schedule.drop_late_holds(edit self, last_week: Date) {
  claim identical(@owed, old @owed)
    and @unscheduled == old @unscheduled
    and @make_ups == old @make_ups
  claim every each in @holds {
    (old @holds).has(each)
      and held_in(@holds, each.date.monday()) == held_in(old @holds, each.date.monday())
  }

  claim every each in old @holds { each.date.monday() > last_week or @holds.has(each) }
  claim every week: Date {
    week > last_week or held_in(@holds, week) == held_in(old @holds, week)
  }

  if @holds.last() is some(last) and last.date.monday() > last_week {
    @holds.retain(hold => hold.date.monday() <= last_week)
  }
}
