// Schedules students in one teacher's time, a week at a time. A case is a list of one.
part lemmas/scheduler

import time { Date }
import ./calendar { are_in_order, days_of_week, mondays_keep_order }
import ./district { District }
import ./holding {
  HeldWeek, are_around, are_holds_for, are_openings_for, hold_week, holds_each_minute_once,
  is_held_alone, is_held_or_reported,
}
import ./plans { Service }
import ./roster { Member, Roster }
import ./schedule {
  Hold, NoRoom, Schedule, avoids, held, held_in, is_before_week, is_behind, make_ups_end_by,
  was_booked,
}
import ./schedule_rules {
  all_are_allowed, all_meet_deadlines, holds_end_with_deadlines, holds_never_clash,
  holds_no_more_than_needed, is_full, is_taken, keeps_limits, keeps_out_of, keeps_the_rules,
  leaves_room_for_all, make_ups_never_clash, shown_in, shows_all_regular_time, shows_week,
  time_to_hold, unheld_in, uses_all_room,
}
import ./sessions { Span }
import ./timetable { is_all_free }
import ./turns { books_in, take_turns }
import ./lemmas/using_room {
  are_full, held_day_is_full, is_used_up, only_adds, stay_full, stays_used_up, used_up_day_is_full,
}

pub data Fitted { schedules: List<Schedule>, no_room: List<NoRoom> }

// `owed` has each student's minutes, in the roster's order.
pub fn fit(owed: [Map<Service, Int>], roster: Roster) -> Fitted {
  proved require owed.size == roster.members.size
    and roster.members.all_distinct(member => member.name)
  proved require every each in owed {
    every _, minutes in each { minutes >= 0 }
  }

  claim result.schedules.size == owed.size
  claim every at, each in result.schedules { identical(each.owed, owed[at]) }
  claim keeps_the_rules(result.schedules, result.no_room, roster)
  claim if owed.size == 1 {
    uses_all_room(result.schedules[0], roster.members[0], roster)
  }

  var schedules = owed.map(each => Schedule.new(each)), no_room = List<NoRoom>()
  weeks = roster.calendar.school_weeks()
  for done, days in weeks {
    invariant done == weeks.size or are_before_week(schedules, weeks[done][0].monday())
    invariant schedules.size == roster.members.size and every at, each in schedules {
      identical(each.owed, owed[at]) and keeps_limits(each.make_ups, roster.district)
    }

    invariant done == weeks.size or every each in no_room { each.week < weeks[done][0].monday() }
    invariant every week in weeks[..done] {
      (every date in week { date <= roster.as_of })
        or shows_week(schedules, no_room, roster, week[0].monday())
    }

    invariant if is_alone_and_behind(schedules, roster) {
      every week in weeks[..done] { are_full(schedules[0], week, roster.members[0], roster) }
    }

    if days.all(date => date <= roster.as_of) { continue }
    if are_finished(schedules, roster, days[0].monday()) {
      prove every later in weeks[done..] {
        every date in later { days[0].monday() <= date }
      }

      break
    }

    spec before = schedules
    week = fit_week(edit schedules, roster, days)
    proof week_is_shown_for_all(before, schedules, no_room, week, roster, days)
    no_room += week.no_room
    proof week_is_allowed(before, schedules, week, roster, days)
    proof week_meets_deadlines(before, schedules, week, roster, days)
    proof week_makes_no_clash(before, schedules, week, roster, days)
    proof week_leaves_room_for_all(before, schedules, week, roster, days)
    prove every earlier in weeks[..done] {
      if is_alone_and_behind(schedules, roster) {
        are_full(schedules[0], earlier, roster.members[0], roster)
      }
    } by {
      stay_full(before[0], schedules[0], earlier, roster.members[0], roster)
    }
  }

  prove every date: Date {
    if roster.calendar.is_school_day(date) {
      any week in weeks { week.has(date) }
    }
  }

  prove shows_all_regular_time(schedules, no_room, roster)
  prove if is_alone_and_behind(schedules, roster) {
    every week in weeks { are_full(schedules[0], week, roster.members[0], roster) }
  }

  prove if owed.size == 1 { uses_all_room(schedules[0], roster.members[0], roster) }

  if last_listed_week(schedules, roster) is some(last_week) {
    spec before = schedules
    spec earlier = no_room
    drop_all_late_holds(edit schedules, last_week)
    proof dropping_keeps_the_rules(before, schedules, roster)
    prove if owed.size == 1 { uses_all_room(schedules[0], roster.members[0], roster) } by {
      dropping_keeps_days_full(before[0], schedules[0], roster.members[0], roster, last_week)
    }

    no_room.retain(each => each.week <= last_week)
    proof listed_weeks_stay_shown(before, schedules, earlier, no_room, roster, last_week)
  }

  Fitted { schedules, no_room }
}

// Each student has nothing more to book, or else a date that's before the week of this Monday.
fn are_finished(schedules: [Schedule], roster: Roster, monday: Date) -> Bool {
  claim result or any member in roster.members { monday <= member.deadline }
  claim if result {
    every at, each in schedules {
      at >= roster.members.size
        or roster.members[at].deadline < monday
        or not is_behind(each, roster.district.shortest_make_up)
    }
  }

  for at, schedule in schedules {
    if monday <= roster.members[at].deadline and not schedule.is_finished(monday, roster.district) {
      return false
    }
  }

  true
}

// Holds everyone's regular time in a week, and books make-ups if there was room for all of it.
fn fit_week(edit schedules: List<Schedule>, roster: Roster, days: [Date]) -> HeldWeek {
  proved require schedules.size == roster.members.size and make_ups_never_clash(schedules)
  proved require is_one_week(days)
    and are_in_order(days)
    and are_before_week(schedules, days[0].monday())
  proved require every each in schedules { keeps_limits(each.make_ups, roster.district) }
  proved require roster.members.all_distinct(member => member.name)
  claim make_ups_never_clash(schedules) and schedules.size == roster.members.size
  claim every at, each in schedules {
    identical(each.owed, (old schedules)[at].owed) and keeps_limits(each.make_ups, roster.district)
  }

  claim adds_week(old schedules, schedules, result, roster, days)
  claim is_held_or_reported(result, roster, days, days[0].monday())
  claim if is_alone_and_behind(schedules, roster) {
    only_adds((old schedules)[0], schedules[0], roster.district.shortest_make_up)
      and are_full(schedules[0], days, roster.members[0], roster)
  }

  week = hold_week(roster, days)
  for at, holds in week.holds {
    invariant schedules.size == roster.members.size and every i, each in schedules {
      identical(each.owed, (old schedules)[i].owed)
        and each.make_ups == (old schedules)[i].make_ups
        and identical(each.unscheduled, (old schedules)[i].unscheduled)
        and each.holds
          == if i < at {
            (old schedules)[i].holds + week.holds[i]
          } else {
            (old schedules)[i].holds
          }
    }

    schedules[at].add_holds(holds)
  }

  days_left = days.filter(date => date > roster.as_of)
  prove every at, each in schedules { has_only_holds_on(each, days_left, week.taken) } by {
    new_week_has_only_its_holds(
      (old schedules)[at],
      each,
      week.holds[at],
      week.taken,
      days_left,
      days[0].monday(),
    )
  }

  if week.no_room.is_empty() { book_days(edit schedules, roster, days_left, week) }
  prove if is_alone_and_behind(schedules, roster) {
    are_full(schedules[0], days, roster.members[0], roster)
  } by {
    week_is_full(schedules[0], week, roster.members[0], roster, days, days_left)
  }

  week
}

// Books make-ups on some days, in what the week's held time leaves.
fn book_days(edit schedules: List<Schedule>, roster: Roster, days: [Date], week: HeldWeek) {
  proved require schedules.size == roster.members.size and make_ups_never_clash(schedules)
  proved require are_in_order(days) and every each in schedules {
    keeps_limits(each.make_ups, roster.district) and has_only_holds_on(each, days, week.taken)
  }

  proved require week.openings.size == roster.members.size and every at, member in roster.members {
    are_around(week.openings[at], member, days, week.taken)
  }

  claim if is_alone_and_behind(schedules, roster) {
    only_adds((old schedules)[0], schedules[0], roster.district.shortest_make_up)
      and are_used_up(schedules[0], days, week.openings[0], roster.members[0], roster.district)
  }

  claim schedules.size == roster.members.size and make_ups_never_clash(schedules)
  claim every at, each in schedules {
    keeps_limits(each.make_ups, roster.district)
      and books_around((old schedules)[at], each, days, roster.members[at], week.taken)
  }

  for day, date in days {
    invariant every at, each in schedules {
      keeps_limits(each.make_ups, roster.district)
        and books_around((old schedules)[at], each, days, roster.members[at], week.taken)
    }

    invariant day == days.size or every each in schedules { make_ups_end_by(each, days[day], 0) }
    invariant if is_alone_and_behind(schedules, roster) {
      only_adds((old schedules)[0], schedules[0], roster.district.shortest_make_up)
        and are_used_up(
          schedules[0],
          days[..day],
          week.openings[0],
          roster.members[0],
          roster.district,
        )
    }

    shortest = roster.district.shortest_make_up
    if week.openings.all(each => each[day].all(opening => opening.minutes() < shortest)) {
      continue
    }

    // A student with no opening neither takes a turn nor joins a group.
    today = List.filled_by(roster.members.size, at => if date <= roster.members[at].deadline {
      week.openings[at][day][..]
    } else {
      []
    })

    spec before = schedules
    take_turns(edit schedules, date, today, roster.district)
    prove every at, each in schedules {
      books_around((old schedules)[at], each, days, roster.members[at], week.taken)
        and make_ups_end_by(each, date, 24 * 60)
    } by {
      day_books_around(
        (old schedules)[at],
        before[at],
        each,
        date,
        today[at],
        days,
        roster.members[at],
        week.taken,
      )
    }

    prove if is_alone_and_behind(schedules, roster) {
      are_used_up(schedules[0], days[..day], week.openings[0], roster.members[0], roster.district)
    } by {
      days_stay_used_up(
        before[0],
        schedules[0],
        days[..day],
        week.openings[0],
        roster.members[0],
        roster.district,
      )
    }
  }
}

// The Monday of the last week in which anyone has a make-up, or still wants one and may have it.
fn last_listed_week(schedules: [Schedule], roster: Roster) -> Date? {
  claim if result is some(week) {
    every schedule in schedules {
      every each in schedule.make_ups { each.date.monday() <= week }
    }
  }

  claim if result is some(week) {
    every at, each in schedules {
      at >= roster.members.size
        or roster.members[at].deadline.monday() <= week
        or not is_behind(each, roster.district.shortest_make_up)
    }
  }

  var weeks = schedules.filter_map(schedule => schedule.last_week())
  for at, schedule in schedules {
    invariant every i, each in schedules[..at] {
      i >= roster.members.size
        or weeks.has(roster.members[i].deadline.monday())
        or not is_behind(each, roster.district.shortest_make_up)
    }

    if schedule.wants_another(roster.district.shortest_make_up) {
      weeks.push(roster.members[at].deadline.monday())
    }
  }

  weeks.max()
}

fn drop_all_late_holds(edit schedules: List<Schedule>, last_week: Date) {
  proved require every schedule in schedules {
    every each in schedule.make_ups { each.date.monday() <= last_week }
  }

  claim schedules.size == (old schedules).size
  claim every at, each in schedules { only_drops_holds((old schedules)[at], each, old schedules) }
  claim every at, each in schedules { keeps_early_weeks((old schedules)[at], each, last_week) }

  for at in 0..schedules.size { schedules[at].drop_late_holds(last_week) }
}
