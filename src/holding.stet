// Holds a week's free time for the regular sessions that the timetable doesn't have.
part lemmas/holding

import time { Date }
import ./calendar { are_in_order }
import ./roster { Member, Roster }
import ./schedule { Hold, NoRoom, avoids, held, holds_are_in_order, precedes }
import ./schedule_rules { time_to_hold, unheld_in }
import ./sessions { Span }
import ./timetable { Timetable, are_apart, is_all_free, is_free, uncovered }
import ./lemmas/using_room {
  are_left_by, begin_openings, is_held, long_openings_are_all_room, opening_begins, take_all_room,
}

// An opening that's too short for a make-up can still have a regular session, if it's this long.
const shortest_regular_opening = 15

// The minutes that a week still requires and has no regular session left for. If make-ups took that
// time, the student would fall behind as fast as they caught up. Only the log can say what the days
// that are past have had.
fn minutes_to_hold(member: Member, days: [Date], monday: Date, as_of: Date) -> Size {
  claim result == time_to_hold(member, days, monday, as_of)

  so_far = member.had.filter(each => each.date.monday() == monday)
  days_left = days.filter(date => date > as_of)
  member.services.sum(service => {
    past = so_far.sum(each => if each.service == service { each.time.minutes() } else { 0 })
    to_come = if service.setting == :group {
      member.group_timetable.regular_minutes(service, days_left)
    } else {
      member.timetable.regular_minutes(service, days_left)
    }

    max(member.plans.required(service, days) - past - to_come, 0)
  })
}

// A student's openings on each of a week's days to come.
pub type Openings = List<List<Span>>

// Takes held time out of the openings on these days.
fn cut_out(edit openings: Openings, days: [Date], holds: [Hold]) {
  proved require openings.size == days.size and every day in openings { are_apart(day) }
  claim are_cut(old openings, openings, days, holds)

  if holds.is_empty() { return }
  for at, date in days {
    invariant openings.size == days.size and every day in 0..days.size {
      if day < at {
        is_cut((old openings)[day], openings[day], days[day], holds)
      } else {
        openings[day] == (old openings)[day]
      }
    }

    times = holds.filter_map(hold => if hold.date == date { hold.time } else { none })
    prove every minute in 0..24 * 60 {
      is_held(holds, date, minute) == any time in times { time.start <= minute < time.end }
    }

    if not times.is_empty() { openings[at] = uncovered(openings[at], times) }
  }
}

fn cut_out_of_all(edit everyone: List<Openings>, days: [Date], holds: [Hold]) {
  proved require every openings in everyone {
    openings.size == days.size and every day in openings { are_apart(day) }
  }

  claim everyone.size == (old everyone).size
  claim every at, openings in everyone { are_cut((old everyone)[at], openings, days, holds) }

  for at in 0..everyone.size { cut_out(edit everyone[at], days, holds) }
}

pub data HeldWeek {
  holds: List<List<Hold>> = [],  // Each student's, in the list's order.
  taken: List<Hold> = [],        // All of those together.
  no_room: List<NoRoom> = [],
  openings: List<Openings> = [],  // What's left for each student's make-ups, if all was held.
}

// Holds time for each student in turn, in the week that has these school days.
pub fn hold_week(roster: Roster, days: [Date]) -> HeldWeek {
  proved require days.size > 0 and are_in_order(days)
  proved require roster.members.all_distinct(member => member.name)
  claim is_held_or_reported(result, roster, days, days[0].monday())
  claim result.holds.size == roster.members.size and holds_each_minute_once(result)
  claim every at, holds in result.holds {
    are_holds_for(holds, roster.members[at], days, days[0].monday(), roster.as_of)
  }

  claim result.no_room.is_empty() == every at, holds in result.holds {
    held(holds) == time_to_hold(roster.members[at], days, days[0].monday(), roster.as_of)
  }

  spec to_come = days.filter(date => date > roster.as_of)
  claim if result.no_room.is_empty() {
    result.openings.size == roster.members.size and every at, member in roster.members {
      are_around(result.openings[at], member, to_come, result.taken)
    }
  }

  claim if roster.members.size == 1 {
    result.taken == result.holds[0]
      and is_held_alone(
        result.taken,
        result.no_room.is_empty(),
        roster.members[0],
        to_come,
        roster.district.shortest_make_up,
      )
  }

  shortest = roster.district.shortest_make_up
  monday = days[0].monday()
  days_left = days.filter(date => date > roster.as_of)
  var week = HeldWeek {}
  for done, member in roster.members {
    invariant week.holds.size == done and holds_each_minute_once(week)
    invariant every at, each in week.holds {
      are_holds_for(each, roster.members[at], days, monday, roster.as_of)
    }

    invariant week.no_room.is_empty() == every at, each in week.holds {
      held(each) == time_to_hold(roster.members[at], days, monday, roster.as_of)
    }

    invariant every each in week.no_room { each.week == monday }
    invariant every at, each in roster.members {
      unheld_in(week.no_room, each.name, monday)
        == if at < done {
          time_to_hold(each, days, monday, roster.as_of) - held(week.holds[at])
        } else {
          0
        }
    }

    invariant week.openings.size == done and every at, each in week.openings {
      are_openings_for(each, roster.members[at], days_left, week.taken)
    }

    invariant done != 0 or week.taken.is_empty()
    invariant done != 1
      or (week.taken == week.holds[0]
        and is_held_alone(
          week.taken,
          week.no_room.is_empty(),
          roster.members[0],
          days_left,
          shortest,
        ))

    needed = minutes_to_hold(member, days, monday, roster.as_of)
    var openings = days_left.map(date => member.timetable.openings(date))
    spec free = openings
    cut_out(edit openings, days_left, week.taken)
    proof week_is_cut(free, openings, member, days_left, week.taken)
    holds = hold_in(days_left, openings, needed, shortest)
    minutes = needed - holds.sum(hold => hold.time.minutes())
    prove if done == 0 {
      is_held_alone(holds, minutes == 0, member, days_left, shortest)
    } by {
      first_is_held_alone(holds, minutes == 0, openings, member, days_left, shortest)
    }

    prove are_holds_for(holds, member, days, monday, roster.as_of)
    prove every each in holds { avoids(week.taken, each.date, each.time) }
    proof more_is_taken(openings, member, days_left, week.taken, holds)
    prove every at, each in week.openings {
      are_openings_for(each, roster.members[at], days_left, week.taken + holds)
    } by {
      more_is_taken(each, roster.members[at], days_left, week.taken, holds)
    }

    if minutes > 0 {
      week.no_room.push(NoRoom { week: monday, student: member.name, minutes })
    }

    week.taken += holds
    week.holds.push(holds)
    week.openings.push(openings)
  }

  if week.no_room.is_empty() {
    spec uncut = week.openings
    cut_out_of_all(edit week.openings, days_left, week.taken)
    prove every at, member in roster.members {
      are_around(week.openings[at], member, days_left, week.taken)
    } by {
      week_is_cut(uncut[at], week.openings[at], member, days_left, week.taken)
    }
  }

  week
}

// What a week has yet to hold in openings that are too short for a make-up, and in the others.
data ToHold { in_short: Size, in_long: Size }

// The short openings have `regular_only` minutes, which are used first.
fn ToHold.new(needed: Size, regular_only: Int) -> ToHold {
  in_short = min(needed, regular_only)
  ToHold { in_short, in_long: needed - in_short }
}

// The minutes of an opening that a regular session can use and a make-up can't.
fn regular_only_minutes(opening: Span, shortest: Int) -> Size {
  if shortest_regular_opening <= opening.minutes() < shortest { opening.minutes() } else { 0 }
}

// Takes off as many minutes as are to be held in this opening, and returns them.
fn ToHold.take_for(edit self, opening: Span, shortest: Int) -> Size {
  in_short = min(@in_short, regular_only_minutes(opening, shortest))
  in_long = if opening.minutes() >= shortest { min(@in_long, opening.minutes()) } else { 0 }
  @in_short -= in_short
  @in_long -= in_long
  in_short + in_long
}

// Holds up to `needed` minutes of the days' openings, each from its start.
fn hold_in(days: [Date], openings: [List<Span>], needed: Size, shortest: Int) -> List<Hold> {
  proved require openings.size == days.size and are_in_order(days)
  proved require every day in openings { are_apart(day) }
  claim holds_are_in_order(result) and held(result) <= needed
  claim every each in result { starts_an_opening(each, days, openings) }
  claim held(result) == needed
    or every at, date in days { has_long_openings(result, date, openings[at], shortest) }

  regular_only = openings.sum(day => day.sum(opening => regular_only_minutes(opening, shortest)))
  var to_hold = ToHold.new(needed, regular_only), holds = List<Hold>()
  spec in_short = to_hold.in_short
  for at, date in days {
    invariant holds_are_in_order(holds) and held(holds) + total(to_hold) == needed
    invariant every each in holds { starts_an_opening(each, days, openings) }
    invariant at == days.size or every each in holds { each.date < days[at] }
    invariant to_hold.in_short == max(
      in_short
        - openings[..at].sum(day => day.sum(opening => regular_only_minutes(opening, shortest))),
      0,
    )
    invariant to_hold.in_long == 0 or every done in 0..at {
      has_long_openings(holds, days[done], openings[done], shortest)
    }

    hold_day(edit holds, date, openings[at], edit to_hold, shortest)
  }

  holds
}

// Adds one day's holds, and takes their minutes off `to_hold`.
fn hold_day(
  edit holds: List<Hold>,
  date: Date,
  openings: [Span],
  edit to_hold: ToHold,
  shortest: Int,
) {
  proved require are_apart(openings) and holds_are_in_order(holds)
  proved require every each in holds { each.date < date }
  claim holds_are_in_order(holds) and (old holds).is_prefix_of(holds)
  claim every each in holds { (old holds).has(each) or starts_one_of(each, date, openings) }
  claim held(holds) + total(to_hold) == held(old holds) + total(old to_hold)
  claim to_hold.in_short == max(
    (old to_hold).in_short - openings.sum(opening => regular_only_minutes(opening, shortest)),
    0,
  )
  claim to_hold.in_long <= (old to_hold).in_long
  claim to_hold.in_long == 0 or has_long_openings(holds, date, openings, shortest)

  for at, opening in openings {
    invariant every each in holds {
      precedes(each.date, each.time.end, date, if at == 0 { 0 } else { openings[at - 1].end })
    }

    end = opening.start + to_hold.take_for(opening, shortest)
    if end > opening.start { holds.push(Hold { date, time: Span { ..opening, end } }) }
  }
}
