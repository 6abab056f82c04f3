// Holds a week's free time for the regular sessions that the timetable doesn't have.
import time { Date }
import ./calendar { are_in_order }
import ./roster { Member, Roster }
import ./schedule { Hold, NoRoom, avoids, held, holds_are_in_order, precedes }
import ./schedule_rules { time_to_hold, unheld_in }
import ./sessions { Span }
import ./timetable { are_apart, is_all_free, uncovered }

// An opening that's too short for a make-up can still have a regular session, if it's this long.
const shortest_regular_opening = 15

// The minutes that a week still requires and has no regular session left for. If make-ups took that
// time, the student would fall behind as fast as they caught up. Only the log can say what the days
// that are past have had.
fn minutes_to_hold(member: Member, days: [Date], monday: Date, as_of: Date) -> Size {
  claim result == time_to_hold(member, days, monday, as_of)

  so_far = member.had.filter(each => each.date.monday() == monday)
  days_left = days.filter(date => date > as_of)
  member.services.sum(service => {
    past = so_far.sum(each => if each.service == service { each.time.minutes() } else { 0 })
    to_come = if service.setting == :group {
      member.group_timetable.regular_minutes(service, days_left)
    } else {
      member.timetable.regular_minutes(service, days_left)
    }

    max(member.plans.required(service, days) - past - to_come, 0)
  })
}

// A student's openings on each of a week's days to come.
pub type Openings = List<List<Span>>

// Takes held time out of the openings on these days.
fn cut_out(edit openings: Openings, days: [Date], holds: [Hold]) {
  if holds.is_empty() { return }
  for at, date in days {
    times = holds.filter_map(hold => if hold.date == date { hold.time } else { none })
    if not times.is_empty() { openings[at] = uncovered(openings[at], times) }
  }
}

pub data HeldWeek {
  holds: List<List<Hold>> = [],  // Each student's, in the list's order.
  taken: List<Hold> = [],        // All of those together.
  no_room: List<NoRoom> = [],
  openings: List<Openings> = [],  // What's left for each student's make-ups, if all was held.
}

// The holds are in the student's free time on days that are to come, and no more than they lack.
pub spec fn are_holds_for(
  holds: [Hold],
  member: Member,
  days: [Date],
  monday: Date,
  as_of: Date,
) -> Bool {
  holds_are_in_order(holds)
    and held(holds) <= time_to_hold(member, days, monday, as_of)
    and every each in holds {
      days.has(each.date)
        and each.date > as_of
        and is_all_free(member.timetable, each.date, each.time)
    }
}

// Everyone's holds are among those that are taken, and no two students hold the same minute.
pub spec fn holds_each_minute_once(week: HeldWeek) -> Bool {
  every j, holds in week.holds {
    every each in holds {
      week.taken.has(each) and every i in 0..j { avoids(week.holds[i], each.date, each.time) }
    }
  }
}

// Just what each student lacks is either held or in a line about no room, which goes by their name.
pub spec fn is_held_or_reported(
  week: HeldWeek,
  roster: Roster,
  days: [Date],
  monday: Date,
) -> Bool {
  opaque
  week.holds.size == roster.members.size
    and (every each in week.no_room { each.week == monday })
    and every at, member in roster.members {
      held(week.holds[at]) + unheld_in(week.no_room, member.name, monday)
        == time_to_hold(member, days, monday, roster.as_of)
    }
}

// Holds time for each student in turn, in the week that has these school days.
pub fn hold_week(roster: Roster, days: [Date]) -> HeldWeek {
  proved require days.size > 0 and are_in_order(days)
  proved require roster.members.all_distinct(member => member.name)
  claim is_held_or_reported(result, roster, days, days[0].monday())
  claim result.holds.size == roster.members.size and holds_each_minute_once(result)
  claim every at, holds in result.holds {
    are_holds_for(holds, roster.members[at], days, days[0].monday(), roster.as_of)
  }

  claim result.no_room.is_empty() == every at, holds in result.holds {
    held(holds) == time_to_hold(roster.members[at], days, days[0].monday(), roster.as_of)
  }

  monday = days[0].monday()
  days_left = days.filter(date => date > roster.as_of)
  var week = HeldWeek {}
  for done, member in roster.members {
    invariant week.holds.size == done and holds_each_minute_once(week)
    invariant every at, each in week.holds {
      are_holds_for(each, roster.members[at], days, monday, roster.as_of)
    }

    invariant week.no_room.is_empty() == every at, each in week.holds {
      held(each) == time_to_hold(roster.members[at], days, monday, roster.as_of)
    }

    invariant every each in week.no_room { each.week == monday }
    invariant every at, each in roster.members {
      unheld_in(week.no_room, each.name, monday)
        == if at < done {
          time_to_hold(each, days, monday, roster.as_of) - held(week.holds[at])
        } else {
          0
        }
    }

    needed = minutes_to_hold(member, days, monday, roster.as_of)
    var openings = days_left.map(date => member.timetable.openings(date))
    cut_out(edit openings, days_left, week.taken)
    holds = hold_in(days_left, openings, needed, roster.district.shortest_make_up)
    minutes = needed - holds.sum(hold => hold.time.minutes())
    if minutes > 0 {
      week.no_room.push(NoRoom { week: monday, student: member.name, minutes })
    }

    week.taken += holds
    week.holds.push(holds)
    week.openings.push(openings)
  }

  if week.no_room.is_empty() {
    for at in 0..roster.members.size { cut_out(edit week.openings[at], days_left, week.taken) }
  }

  week
}

// What a week has yet to hold in openings that are too short for a make-up, and in the others.
data ToHold { in_short: Size, in_long: Size }

// The short openings have `regular_only` minutes, which are used first.
fn ToHold.new(needed: Size, regular_only: Int) -> ToHold {
  in_short = min(needed, regular_only)
  ToHold { in_short, in_long: needed - in_short }
}

// The minutes of an opening that a regular session can use and a make-up can't.
fn regular_only_minutes(opening: Span, shortest: Int) -> Size {
  if shortest_regular_opening <= opening.minutes() < shortest { opening.minutes() } else { 0 }
}

// Takes off as many minutes as are to be held in this opening, and returns them.
fn ToHold.take_for(edit self, opening: Span, shortest: Int) -> Size {
  in_short = min(@in_short, regular_only_minutes(opening, shortest))
  in_long = if opening.minutes() >= shortest { min(@in_long, opening.minutes()) } else { 0 }
  @in_short -= in_short
  @in_long -= in_long
  in_short + in_long
}

spec fn is_in_an_opening(hold: Hold, days: [Date], openings: [List<Span>]) -> Bool {
  any at in 0..min(days.size, openings.size) {
    hold.date == days[at]
      and any span in openings[at] { span.start <= hold.time.start and hold.time.end <= span.end }
  }
}

// Holds up to `needed` minutes of each day's openings.
fn hold_in(days: [Date], openings: [List<Span>], needed: Size, shortest: Int) -> List<Hold> {
  proved require openings.size == days.size and are_in_order(days)
  proved require every day in openings { are_apart(day) }
  claim holds_are_in_order(result) and held(result) <= needed
  claim every each in result { is_in_an_opening(each, days, openings) }

  regular_only = openings.sum(day => day.sum(opening => regular_only_minutes(opening, shortest)))
  var to_hold = ToHold.new(needed, regular_only), holds = List<Hold>()
  for at, date in days {
    invariant holds_are_in_order(holds)
      and held(holds) + to_hold.in_short + to_hold.in_long == needed
    invariant every each in holds { is_in_an_opening(each, days, openings) }
    invariant at == days.size or every each in holds { each.date < days[at] }

    for position, opening in openings[at] {
      invariant holds_are_in_order(holds)
        and held(holds) + to_hold.in_short + to_hold.in_long == needed
      invariant every each in holds {
        precedes(
          each.date,
          each.time.end,
          date,
          if position == 0 { 0 } else { openings[at][position - 1].end },
        )
      }

      end = opening.start + to_hold.take_for(opening, shortest)
      if end > opening.start { holds.push(Hold { date, time: Span { ..opening, end } }) }
    }
  }

  holds
}
