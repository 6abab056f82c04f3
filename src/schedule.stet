// Fits make-up sessions into the timetable's openings, as early as it can.
part lemmas/schedule

import json { Json }
import time { Date }
import ./calendar { Calendar, are_in_order, days_of_week }
import ./district { District }
import ./plans { Minutes, Plans, Service, minutes_for }
import ./sessions { ClockTime, Session, Span }
import ./timetable { Timetable, are_apart, are_the_openings, is_all_free, is_free, regular_time }

// An opening that's too short for a make-up can still have a regular session, if it's this long.
const shortest_regular_opening = 15

// One move puts a make-up off by no more than this many calendar days.
const longest_move = 14

pub data MakeUp { date: Date, time: Span, service: Service }

// Free time that's left alone for regular sessions that the timetable doesn't have yet.
pub data Hold { date: Date, time: Span }

// The minutes of a student's regular time that couldn't be held, in the week of the Monday `week`.
pub data NoRoom { week: Date, student: Text, minutes: Int }

pub MakeUp is Json
pub Hold is Json
pub NoRoom is Json

pub type Schedule {
  pub readonly owed: Map<Service, Int>,
  pub readonly unscheduled: Map<Service, Int>,
  pub readonly make_ups: List<MakeUp> = [],
  pub readonly holds: List<Hold> = [],
}
  // Every owed minute is either in a make-up or listed as unscheduled.
  claim every service: Service {
    booked(@make_ups, service) + (@unscheduled.get(service) else 0) == (@owed.get(service) else 0)
  }

  // No service is given more make-up time than it's owed.
  claim every _, left in @unscheduled { left >= 0 }

  // Each make-up ends before any later one begins.
  claim every j in 0..@make_ups.size {
    every i in 0..j {
      precedes(@make_ups[i].date, @make_ups[i].time.end, @make_ups[j].date, @make_ups[j].time.start)
    }
  }

  // So does each hold, and no make-up takes a minute of one.
  claim every j in 0..@holds.size {
    every i in 0..j {
      precedes(@holds[i].date, @holds[i].time.end, @holds[j].date, @holds[j].time.start)
    }
  }

  claim every hold in @holds {
    every each in @make_ups {
      each.date != hold.date or each.time.end <= hold.time.start or hold.time.end <= each.time.start
    }
  }

pub spec fn booked(make_ups: [MakeUp], service: Service) -> Int {
  make_ups.sum(each => if each.service == service { each.time.end - each.time.start } else { 0 })
}

pub spec fn precedes(date: Date, minute: Int, later_date: Date, later_minute: Int) -> Bool {
  date < later_date or (date == later_date and minute <= later_minute)
}

// Every make-up and hold has ended by this minute of this date.
spec fn ends_by(schedule: Schedule, date: Date, minute: Int) -> Bool {
  (every each in schedule.make_ups { precedes(each.date, each.time.end, date, minute) })
    and every each in schedule.holds { precedes(each.date, each.time.end, date, minute) }
}

pub spec fn make_ups_end_by(schedule: Schedule, date: Date, minute: Int) -> Bool {
  every each in schedule.make_ups { precedes(each.date, each.time.end, date, minute) }
}

// No minute of this time is in any of the holds.
pub spec fn avoids(holds: [Hold], date: Date, time: Span) -> Bool {
  every hold in holds {
    date != hold.date or time.end <= hold.time.start or hold.time.end <= time.start
  }
}

pub spec fn holds_are_in_order(holds: [Hold]) -> Bool {
  every j in 0..holds.size {
    every i in 0..j {
      precedes(holds[i].date, holds[i].time.end, holds[j].date, holds[j].time.start)
    }
  }
}

// The make-ups are on school days after `as_of`, in time that's free.
pub spec fn are_allowed(
  make_ups: [MakeUp],
  calendar: Calendar,
  timetable: Timetable,
  as_of: Date,
) -> Bool {
  every each in make_ups {
    each.date > as_of
      and calendar.is_school_day(each.date)
      and is_all_free(timetable, each.date, each.time)
  }
}

// The same is true of the holds.
pub spec fn holds_are_allowed(
  holds: [Hold],
  calendar: Calendar,
  timetable: Timetable,
  as_of: Date,
) -> Bool {
  every each in holds {
    each.date > as_of
      and calendar.is_school_day(each.date)
      and is_all_free(timetable, each.date, each.time)
  }
}

pub spec fn meet_deadline(make_ups: [MakeUp], deadline: Date) -> Bool {
  every each in make_ups { each.date <= deadline }
}

// The minutes that some days require, less their `had` sessions and the regular ones to come.
pub spec fn lacking(
  days: [Date],
  plans: Plans,
  services: [Service],
  timetable: Timetable,
  had: [Session],
  as_of: Date,
) -> Int {
  opaque
  services.sum(service => {
    past =
      had.sum(each => if each.service == service { each.time.end - each.time.start } else { 0 })
    to_come = days.filter(date => date > as_of).sum(date => regular_time(timetable, service, date))
    max(minutes_for(plans, service, days) - past - to_come, 0)
  })
}

pub spec fn in_week(sessions: [Session], monday: Date) -> [Session] {
  sessions.filter(each => each.date.monday() == monday)
}

pub spec fn held_in(holds: [Hold], monday: Date) -> Int {
  holds.sum(each => if each.date.monday() == monday { each.time.end - each.time.start } else { 0 })
}

// No week has more held than its regular sessions lack, and one that has a make-up has all of it.
pub spec fn leaves_room(
  schedule: Schedule,
  plans: Plans,
  services: [Service],
  calendar: Calendar,
  timetable: Timetable,
  had: [Session],
  as_of: Date,
) -> Bool {
  opaque
  (every hold in schedule.holds {
    week = hold.date.monday()
    days = days_of_week(calendar, week)
    held_in(schedule.holds, week)
      <= lacking(days, plans, services, timetable, in_week(had, week), as_of)
  })
    and every each in schedule.make_ups {
      week = each.date.monday()
      days = days_of_week(calendar, week)
      held_in(schedule.holds, week)
        == lacking(days, plans, services, timetable, in_week(had, week), as_of)
    }
}

pub spec fn unheld_in(no_room: [NoRoom], student: Str, monday: Date) -> Int {
  no_room.sum(each => if each.week == monday and each.student == student {
    each.minutes
  } else {
    0
  })
}

// The minutes of a student's regular time that a week shows, as held or as having no room.
pub spec fn shown_in(holds: [Hold], no_room: [NoRoom], student: Str, monday: Date) -> Int {
  opaque
  held_in(holds, monday) + unheld_in(no_room, student, monday)
}

// The student has a make-up in this week or a later one, or else has a session's worth unscheduled
// and a date that isn't before this week.
pub spec fn lists_week(schedule: Schedule, monday: Date, shortest: Int, deadline: Date) -> Bool {
  (any each in schedule.make_ups { monday <= each.date.monday() })
    or (monday <= deadline and is_behind(schedule, shortest))
}

// Each listed week with a school day to come has just what it lacks either held or in `no_room`.
pub spec fn shows_regular_time(
  schedule: Schedule,
  no_room: [NoRoom],
  student: Str,
  plans: Plans,
  services: [Service],
  calendar: Calendar,
  timetable: Timetable,
  had: [Session],
  shortest: Int,
  as_of: Date,
  deadline: Date,
) -> Bool {
  opaque
  every date: Date {
    week = date.monday()
    if date > as_of
        and calendar.is_school_day(date)
        and lists_week(schedule, week, shortest, deadline) {
      days = days_of_week(calendar, week)
      shown_in(schedule.holds, no_room, student, week)
        == lacking(days, plans, services, timetable, in_week(had, week), as_of)
    }
  }
}

pub spec fn booked_on(make_ups: [MakeUp], date: Date) -> Int {
  make_ups.sum(each => if each.date == date { each.time.end - each.time.start } else { 0 })
}

pub spec fn are_long_enough(make_ups: [MakeUp], shortest: Int) -> Bool {
  every each in make_ups { each.time.end - each.time.start >= shortest }
}

// No make-up is under the district's minimum, and no day is over its limit.
pub spec fn keeps_limits(make_ups: [MakeUp], district: District) -> Bool {
  are_long_enough(make_ups, district.shortest_make_up)
    and every date: Date { booked_on(make_ups, date) <= district.most_make_up_per_day }
}

// Some service has enough unscheduled minutes for a session.
pub spec fn is_behind(schedule: Schedule, shortest: Int) -> Bool {
  any service: Service { (schedule.unscheduled.get(service) else 0) >= shortest }
}

spec fn is_taken(schedule: Schedule, date: Date, minute: Int) -> Bool {
  (any each in schedule.make_ups {
    each.date == date and each.time.start <= minute < each.time.end
  })
    or any each in schedule.holds {
      each.date == date and each.time.start <= minute < each.time.end
    }
}

// Another session would go over the day's limit, or else wherever one could begin is taken.
spec fn is_full(schedule: Schedule, date: Date, timetable: Timetable, district: District) -> Bool {
  opaque
  booked_on(schedule.make_ups, date) + district.shortest_make_up > district.most_make_up_per_day
    or every time: Span {
      if time.end - time.start >= district.shortest_make_up and is_all_free(timetable, date, time) {
        is_taken(schedule, date, time.start)
      }
    }
}

// A session's worth of a service stays unscheduled only if each school day through `deadline` is
// full.
pub spec fn uses_all_room(
  schedule: Schedule,
  calendar: Calendar,
  timetable: Timetable,
  district: District,
  as_of: Date,
  deadline: Date,
) -> Bool {
  opaque
  not is_behind(schedule, district.shortest_make_up) or every date: Date {
    if as_of < date <= deadline and calendar.is_school_day(date) {
      is_full(schedule, date, timetable, district)
    }
  }
}

// A schedule with nothing booked or held.
internal fn Schedule.new(owed: Map<Service, Int>) -> Schedule {
  proved require every _, minutes in owed { minutes >= 0 }

  Schedule { owed, unscheduled: owed }
}

pub data CaseSchedule { schedule: Schedule, no_room: List<NoRoom> }

// `had` is the sessions that already count toward the week in progress, and `deadline` is the last
// day that may have a make-up.
pub fn fit(
  student: Str,
  owed: Map<Service, Int>,
  had: [Session],
  plans: Plans,
  calendar: Calendar,
  timetable: Timetable,
  district: District,
  as_of: Date,
  deadline: Date,
) -> CaseSchedule {
  proved require every _, minutes in owed { minutes >= 0 }
  claim result.schedule.owed == owed
  claim are_allowed(result.schedule.make_ups, calendar, timetable, as_of)
  claim holds_are_allowed(result.schedule.holds, calendar, timetable, as_of)
  claim keeps_limits(result.schedule.make_ups, district)
  claim meet_deadline(result.schedule.make_ups, deadline)
  claim every hold in result.schedule.holds { hold.date.monday() <= deadline }
  claim uses_all_room(result.schedule, calendar, timetable, district, as_of, deadline)
  claim leaves_room(result.schedule, plans, plans.services(), calendar, timetable, had, as_of)
  claim shows_regular_time(
    result.schedule,
    result.no_room,
    student,
    plans,
    plans.services(),
    calendar,
    timetable,
    had,
    district.shortest_make_up,
    as_of,
    deadline,
  )

  var schedule = Schedule.new(owed), no_room = List<NoRoom>()
  weeks = calendar.school_weeks()
  services = plans.services()
  for at, days in weeks {
    invariant if is_behind(schedule, district.shortest_make_up) {
      every week in weeks[..at] {
        are_full(schedule, week, timetable, district, as_of, deadline)
      }
    }

    invariant at == weeks.size or is_before_week(schedule, weeks[at][0].monday())
    invariant at == weeks.size or every each in no_room { each.week < weeks[at][0].monday() }
    invariant every done in weeks[..at] {
      week = done[0].monday()
      (every date in done { date <= as_of })
        or shown_in(schedule.holds, no_room, student, week)
          == lacking(done, plans, services, timetable, in_week(had, week), as_of)
    }

    if days.all(date => date <= as_of) { continue }
    monday = days[0].monday()
    if monday > deadline or schedule.is_finished(monday, district) { break }

    so_far = had.filter(each => each.date.monday() == monday)
    to_hold = unbooked_regular_minutes(days, plans, services, timetable, so_far, as_of)
    first_hold = schedule.holds.size
    spec before = schedule
    proof ends_before_week(schedule, days[0])
    schedule.fill_week(days, to_hold, timetable, district, as_of, deadline)
    proof week_leaves_room(before, schedule, days, plans, services, calendar, timetable, had, as_of)
    prove every week in weeks[..at] {
      if is_behind(schedule, district.shortest_make_up) {
        are_full(schedule, week, timetable, district, as_of, deadline)
      }
    } by {
      stay_full(before, schedule, week, timetable, district, as_of, deadline)
    }

    spec earlier = no_room
    minutes = to_hold - schedule.holds[first_hold..].sum(hold => hold.time.minutes())
    if minutes > 0 { no_room.push(NoRoom { week: monday, student, minutes }) }
    proof week_is_shown(before.holds, schedule.holds, earlier, no_room, student, monday)
    prove shown_in(schedule.holds, no_room, student, monday) == to_hold
  }

  prove every date: Date {
    if calendar.is_school_day(date) {
      any week in weeks { week.has(date) }
    }
  }

  prove shows_regular_time(
    schedule, no_room, student, plans, services, calendar, timetable, had,
    district.shortest_make_up, as_of, deadline,
  )

  if not schedule.wants_another(district.shortest_make_up) and schedule.last_week() is some(week) {
    spec before = schedule
    spec earlier = no_room
    schedule.drop_late_holds(week)
    no_room.retain(each => each.week <= week)
    proof early_weeks_stay_shown(before.holds, schedule.holds, earlier, no_room, student, week)
  }

  CaseSchedule { schedule, no_room }
}

// The Monday of the last make-up's week.
internal fn Schedule.last_week(self) -> Date? {
  claim every each in @make_ups { result is some(week) and each.date.monday() <= week }

  @make_ups.last()?.date.monday()
}

// Looking for a longer opening holds time in each week on the way. After the last make-up's week,
// there's nothing to keep that time from.
internal fn Schedule.drop_late_holds(edit self, last_week: Date) {
  claim @owed == old @owed and @unscheduled == old @unscheduled and @make_ups == old @make_ups
  claim every each in @holds {
    (old @holds).has(each)
      and held_in(@holds, each.date.monday()) == held_in(old @holds, each.date.monday())
  }

  claim every week: Date {
    week > last_week or held_in(@holds, week) == held_in(old @holds, week)
  }

  @holds.retain(hold => hold.date.monday() <= last_week)
}

// What a week has yet to hold in openings that are too short for a make-up, and in the others.
pub data ToHold { in_short: Size, in_long: Size }

// The short openings have `regular_only` minutes, which are used first.
pub fn ToHold.new(lacked: Size, regular_only: Int) -> ToHold {
  in_short = min(lacked, regular_only)
  ToHold { in_short, in_long: lacked - in_short }
}

// The minutes of an opening that a regular session can use and a make-up can't.
pub fn regular_only_minutes(opening: Span, shortest: Int) -> Size {
  if shortest_regular_opening <= opening.minutes() < shortest { opening.minutes() } else { 0 }
}

// Takes off as many minutes as are to be held in this opening, and returns them.
pub fn ToHold.take_for(edit self, opening: Span, shortest: Int) -> Size {
  in_short = min(@in_short, regular_only_minutes(opening, shortest))
  in_long = if opening.minutes() >= shortest { min(@in_long, opening.minutes()) } else { 0 }
  @in_short -= in_short
  @in_long -= in_long
  in_short + in_long
}

// Holds `lacked` minutes of a week, as far as it can in openings that no make-up could use, and
// books make-ups in the rest, through `deadline`.
fn Schedule.fill_week(
  edit self,
  days: [Date],
  lacked: Size,
  timetable: Timetable,
  district: District,
  as_of: Date,
  deadline: Date,
) {
  proved require days.size > 0 and are_in_order(days) and ends_by(self, days[0], 0)
  proved require keeps_limits(@make_ups, district)
  claim keeps_limits(@make_ups, district)
  claim if is_behind(self, district.shortest_make_up) {
    only_adds(old self, self, district.shortest_make_up)
      and are_full(self, days, timetable, district, as_of, deadline)
  }

  claim adds_to(old self, self, days, timetable, as_of)
  claim if meet_deadline(old @make_ups, deadline) { meet_deadline(@make_ups, deadline) }
  claim held(@holds) - held(old @holds) <= lacked
  claim @make_ups == old @make_ups or held(@holds) - held(old @holds) == lacked

  openings = days.map(date => if date > as_of { timetable.openings(date) } else { List<Span>() })
  if openings.all(day => day.is_empty()) { return }

  shortest = district.shortest_make_up
  regular_only = openings.map(day => day.sum(opening => regular_only_minutes(opening, shortest)))
  var to_hold = ToHold.new(lacked, regular_only.sum())
  spec in_short = to_hold.in_short
  for at, date in days {
    invariant if is_behind(self, district.shortest_make_up) {
      only_adds(old self, self, district.shortest_make_up)
        and are_full(self, days[..at], timetable, district, as_of, deadline)
    }

    invariant at == days.size or ends_by(self, days[at], 0)
    invariant held(@holds) - held(old @holds) == lacked - to_hold.total()
    invariant @make_ups == old @make_ups or to_hold.in_long == 0
    invariant to_hold.in_short == max(in_short - regular_only[..at].sum(), 0)

    if date <= as_of { continue }
    spec before = self
    @fill_day(date, openings[at], edit to_hold, timetable, district, deadline)
    proof day_adds_to_week(old self, before, self, date, days, timetable, as_of)
    prove if is_behind(self, district.shortest_make_up) {
      are_full(self, days[..at], timetable, district, as_of, deadline)
    } by {
      stay_full(before, self, days[..at], timetable, district, as_of, deadline)
    }
  }
}

// Does the same for one day's openings, and takes the minutes that it holds off `to_hold`.
fn Schedule.fill_day(
  edit self,
  date: Date,
  openings: [Span],
  edit to_hold: ToHold,
  timetable: Timetable,
  district: District,
  deadline: Date,
) {
  proved require are_the_openings(openings, timetable, date)
  proved require ends_by(self, date, 0)
  proved require keeps_limits(@make_ups, district)
  claim keeps_limits(@make_ups, district)
  claim if is_behind(self, district.shortest_make_up) {
    only_adds(old self, self, district.shortest_make_up)
      and (date > deadline or is_full(self, date, timetable, district))
  }

  claim adds_on(old self, self, date, timetable) and ends_by(self, date, 24 * 60)
  claim held(@holds) - held(old @holds) == (old to_hold).total() - to_hold.total()
  claim date <= deadline or @make_ups == old @make_ups
  claim to_hold.in_long <= (old to_hold).in_long
  claim @make_ups == old @make_ups or to_hold.in_long == 0
  claim to_hold.in_short == left_after(openings, (old to_hold).in_short, district.shortest_make_up)

  shortest = district.shortest_make_up
  var allowance: Int = if date <= deadline { district.most_make_up_per_day } else { 0 }
  for at, opening in openings {
    invariant booked_on(@make_ups, date) + allowance <= district.most_make_up_per_day
    invariant if is_behind(self, shortest) {
      only_adds(old self, self, shortest)
        and (date > deadline
          or booked_on(@make_ups, date) + allowance == district.most_make_up_per_day)
        and (allowance < shortest or are_used_up(self, date, openings[..at], shortest))
    }

    invariant ends_by(self, date, if at == 0 { 0 } else { openings[at - 1].end })
    invariant to_hold.in_short == left_after(openings[..at], (old to_hold).in_short, shortest)

    spec at_start = self
    start = opening.start + to_hold.take_for(opening, shortest)
    if start > opening.start {
      @holds.push(Hold { date, time: Span { ..opening, end: start } })
    }

    prove adds_on(old self, self, date, timetable) and ends_by(self, date, start)

    proof stay_taken(at_start, self, date)
    end = min(opening.end, start + allowance)
    if end - start < shortest { continue }
    room = Span { start, end }
    spec before = self
    allowance -= @fill(date, room, shortest)
    proof room_adds_to_day(old self, before, self, date, room, timetable)
  }

  prove if is_behind(self, shortest) and allowance >= shortest {
    is_full(self, date, timetable, district)
  } by {
    used_up_day_is_full(self, date, openings, timetable, district)
  }
}

// The minutes that a week still requires and has no regular session left for. If make-ups took that
// time, the student would fall behind as fast as they caught up. Only the log can say what the days
// that are past have had.
pub fn unbooked_regular_minutes(
  days: [Date],
  plans: Plans,
  services: [Service],
  timetable: Timetable,
  had: [Session],
  as_of: Date,
) -> Size {
  claim result == lacking(days, plans, services, timetable, had, as_of)

  days_left = days.filter(date => date > as_of)
  services.sum(service => {
    past = had.sum(each => if each.service == service { each.time.minutes() } else { 0 })
    max(plans.required(service, days) - past - timetable.regular_minutes(service, days_left), 0)
  })
}

// Books sessions from the start of `room`, and returns how many of its minutes they take.
fn Schedule.fill(edit self, date: Date, room: Span, shortest: Int) -> Int {
  proved require shortest >= 1 and ends_by(self, date, room.start)
  proved require are_long_enough(@make_ups, shortest)
  claim @owed == old @owed and @holds == old @holds
  claim ends_by(self, date, room.end) and are_long_enough(@make_ups, shortest)
  claim 0 <= result <= room.end - room.start
  claim if is_behind(self, shortest) {
    room.end - room.start - result < shortest
      and only_adds(old self, self, shortest)
      and booked_on(@make_ups, date) == booked_on(old @make_ups, date) + result
      and every minute in room.start..room.start + result { is_taken(self, date, minute) }
  }

  claim every day: Date {
    booked_on(@make_ups, day)
      <= booked_on(old @make_ups, day) + if day == date { result } else { 0 }
  }

  claim adds_within(old @make_ups, @make_ups, date, room)

  var start = room.start
  while room.end - start >= shortest {
    invariant ends_by(self, date, start) and @holds == old @holds
    invariant if is_behind(self, shortest) {
      only_adds(old self, self, shortest)
        and booked_on(@make_ups, date) == booked_on(old @make_ups, date) + start - room.start
        and every minute in room.start..start { is_taken(self, date, minute) }
    }

    end = @book_next(date, Span { ..room, start }, shortest)?.time.end else break

    start = end
  }

  start - room.start
}

// Books one session at the start of `room`, or else moves one there. Returns it, if there is one.
internal fn Schedule.book_next(edit self, date: Date, room: Span, shortest: Int) -> MakeUp? {
  proved require 1 <= shortest <= room.minutes() and are_long_enough(@make_ups, shortest)
  proved require make_ups_end_by(self, date, room.start) and avoids(@holds, date, room)
  claim are_long_enough(@make_ups, shortest)
  claim if result is some(make_up) {
    gains(old self, self, make_up)
      and make_up.date == date
      and make_up.time.start == room.start
      and room.start + shortest <= make_up.time.end <= room.end
  } else {
    identical(self, old self)
  }

  claim if is_behind(self, shortest) {
    is_behind(old self, shortest)
      and result is some(make_up)
      and @make_ups == old @make_ups + [make_up]
  }

  service = @next_service(shortest) else {
    at = try @worth_moving(date, room.minutes())
    return @move_make_up(at, date, room)
  }

  @top_up(service, shortest)
  end = min(room.end, room.start + @unscheduled_of(service))
  make_up = MakeUp { date, time: Span { ..room, end }, service }
  @book(make_up)
  make_up
}

pub fn Schedule.unscheduled_of(self, service: Service) -> Int { @unscheduled.get(service) else 0 }

pub fn Schedule.total_owed(self) -> Int { @owed.values().sum() }

pub fn Schedule.total_unscheduled(self) -> Int { @unscheduled.values().sum() }

// Some service could have another session, if there were room.
internal fn Schedule.wants_another(self, shortest: Minutes) -> Bool {
  @next_service(shortest) is not none
}

// No opening from this date on, however long, would let another minute be scheduled.
internal fn Schedule.is_finished(self, date: Date, district: District) -> Bool {
  not @wants_another(district.shortest_make_up)
    and @worth_moving(date, district.most_make_up_per_day) is none
}

// Of the services that can have another session, the one with the most minutes left to schedule.
fn Schedule.next_service(self, shortest: Int) -> Service? {
  proved require shortest >= 1
  claim if result is some(service) { @can_add_session(service, shortest) }
  claim if is_behind(self, shortest) {
    result is some(service) and @unscheduled_of(service) >= shortest
  }

  @unscheduled.keys()
    .filter(service => @can_add_session(service, shortest))
    .max_by(service => @unscheduled_of(service))
}

fn Schedule.can_add_session(self, service: Service, shortest: Int) -> Bool {
  left = @unscheduled_of(service)
  if left == 0 { return false }
  if left >= shortest { return true }
  sessions = @make_ups.count(make_up => make_up.service == service)
  (@owed.get(service) else 0) >= (sessions + 1) * shortest
}

// If what's left of a service is too little for a session, takes the difference off the ends of its
// latest ones. So 65 minutes can be 30, 20 and 15, where 30 and 30 would strand five.
fn Schedule.top_up(edit self, service: Service, shortest: Int) {
  proved require shortest >= 1
    and are_long_enough(@make_ups, shortest)
    and @can_add_session(service, shortest)
  claim @owed == old @owed and @make_ups.size == (old @make_ups).size
  claim only_shortened(old @make_ups, @make_ups) and @holds == old @holds
  claim are_long_enough(@make_ups, shortest)
    and @unscheduled_of(service) == max((old self).unscheduled_of(service), shortest)
  claim every other: Service {
    other == service or @unscheduled.get(other) == (old @unscheduled).get(other)
  }

  claim if (old self).unscheduled_of(service) >= shortest { @make_ups == old @make_ups }
  claim every day: Date { booked_on(@make_ups, day) <= booked_on(old @make_ups, day) }

  spec sessions = @make_ups.count(each => each.service == service)
  for at in reverse 0..@make_ups.size {
    invariant are_long_enough(@make_ups, shortest)
    invariant if (old self).unscheduled_of(service) >= shortest {
      identical(self, old self)
    } else {
      @unscheduled_of(service) <= shortest
    }

    invariant every other: Service {
      other == service or @unscheduled.get(other) == (old @unscheduled).get(other)
    }

    invariant @make_ups.count(each => each.service == service) == sessions
    invariant every day: Date { booked_on(@make_ups, day) <= booked_on(old @make_ups, day) }
    invariant @unscheduled_of(service) >= shortest or every each in @make_ups[at..] {
      each.service != service or each.time.end - each.time.start <= shortest
    }

    left = @unscheduled_of(service)
    if left >= shortest { return }
    time = @make_ups[at].time
    if @make_ups[at].service != service or time.minutes() <= shortest { continue }

    minutes = min(shortest - left, time.minutes() - shortest)
    @make_ups[at].time = Span { ..time, end: time.end - minutes }
    @unscheduled[service] = left + minutes
  }

  proof short_sessions_add_up(@make_ups, service, shortest)
}

// Of the make-ups that may move to `date`, the shortest of any service with minutes left, if it's
// shorter than `room`.
fn Schedule.worth_moving(self, date: Date, room: Int) -> Size? {
  claim if result is some(at) { at < @make_ups.size and @make_ups[at].time.minutes() < room }

  List
    .filled_by(@make_ups.size, at => Size(at))
    .filter(at => date.day_number() - @make_ups[at].date.day_number() <= longest_move)
    .filter(
      at => @make_ups[at].time.minutes() < room and @unscheduled_of(@make_ups[at].service) > 0
    )
    .min_by(at => (@make_ups[at].time.minutes(), -at))
}

// Moves a make-up to a longer room, where it takes in minutes that are too few for a session of
// their own. Returns it as it is there.
fn Schedule.move_make_up(edit self, at: Size, date: Date, room: Span) -> MakeUp {
  proved require at < @make_ups.size and @make_ups[at].time.minutes() < room.minutes()
  proved require make_ups_end_by(self, date, room.start) and avoids(@holds, date, room)
  claim gains(old self, self, result) and result.date == date and result.time.start == room.start
  claim room.start + (old @make_ups)[at].time.minutes() <= result.time.end <= room.end
  claim every each in @make_ups { (old @make_ups).has(each) or each == result }
  claim every each: Service { @unscheduled_of(each) <= (old self).unscheduled_of(each) }

  service = @make_ups[at].service
  wanted = @unscheduled_of(service) + @make_ups[at].time.minutes()
  _ = @make_ups.remove(at)
  @unscheduled[service] = wanted
  end = min(room.end, room.start + wanted)
  make_up = MakeUp { date, time: Span { ..room, end }, service }
  @book(make_up)
  make_up
}

internal fn Schedule.book(edit self, take make_up: MakeUp) {
  proved require make_up.time.minutes() <= @unscheduled_of(make_up.service)
  proved require make_ups_end_by(self, make_up.date, make_up.time.start)
  proved require avoids(@holds, make_up.date, make_up.time)

  @unscheduled[make_up.service] = @unscheduled_of(make_up.service) - make_up.time.minutes()
  @make_ups.push(make_up)
}

internal fn Schedule.add_holds(edit self, holds: [Hold]) {
  proved require holds_are_in_order(holds)
  proved require every each in holds { is_before_week(self, each.date.monday()) }

  @holds.extend(holds)
}
