// Decides the order in which the log is counted against the plans.
part lemmas/crediting

import time { Date }
import ./calendar { Calendar, days_of_week, mondays_keep_order, school_days_are_in_their_weeks }
import ./district { District, Rate }
import ./ledger {
  Ledger, at_hand, could_count, follows, is_exhausted, leaves_owed, stays_exhausted, unmet,
}
import ./plans { Need, Plans, Service, are_the_needs }
import ./sessions { Outcome, Session }

// The weeks that a session may count toward in one pass.
type Reach = own_week | earlier_weeks_too

// Delivered time may count unless it's a regular session of a week that isn't over. An absence may
// if it's from a regular session, on a day that requires something.
spec fn may_count(session: Session, plans: Plans, calendar: Calendar, as_of: Date) -> Bool {
  opaque
  if session.outcome == :delivered {
    session.is_make_up
      or every date in days_of_week(calendar, session.date.monday()) { date <= as_of }
  } else {
    not session.is_make_up
      and calendar.is_school_day(session.date)
      and session.date >= plans.original.effective
  }
}

// The minutes of a service that could have counted toward a need, and count toward nothing.
spec fn left_over(
  ledger: Ledger,
  need: Need,
  outcome: Outcome,
  service: Service,
  plans: Plans,
  calendar: Calendar,
  as_of: Date,
) -> Int {
  opaque
  range_list(0, ledger.log.size).sum(at => {
    if could_count(ledger.log[at], need, outcome, service)
        and may_count(ledger.log[at], plans, calendar, as_of) {
      ledger.unused[at]
    } else {
      0
    }
  })
}

// None of the need's own service is left over, and too little of any substitute to give a minute.
spec fn has_all_it_can(
  ledger: Ledger,
  need: Need,
  outcome: Outcome,
  plans: Plans,
  calendar: Calendar,
  as_of: Date,
) -> Bool {
  opaque
  left_over(ledger, need, outcome, need.service, plans, calendar, as_of) <= 0
    and every rate in ledger.district.substitutions {
      rate.to != need.service
        or left_over(ledger, need, outcome, rate.from, plans, calendar, as_of) * rate.count_as
          < rate.minutes
    }
}

// No minute is owed while time that would settle it is left over, and none is "not offered" while
// an absence that would explain it is. But an absence that isn't owed may stop at `if_attended`,
// which is what each need would have open had the student come.
pub spec fn is_fully_credited(
  ledger: Ledger,
  if_attended: List<Int>?,
  plans: Plans,
  calendar: Calendar,
  as_of: Date,
) -> Bool {
  opaque
  every at, need in ledger.needs {
    every outcome: Outcome {
      short = if leaves_owed(outcome, ledger.district) {
        ledger.open[at]
      } else {
        unmet(ledger, at)
      }

      is_let_off = outcome == :excused and not ledger.district.excused_time_is_owed
      short == 0
        or (is_let_off and if_attended is some(open) and at < open.size and short <= open[at])
        or has_all_it_can(ledger, need, outcome, plans, calendar, as_of)
    }
  }
}

pub fn credit(
  plans: Plans,
  calendar: Calendar,
  log: [Session],
  district: District,
  as_of: Date,
) -> Ledger {
  claim result.log == log and result.district == district
  claim are_the_needs(result.needs, plans, calendar, as_of)
  claim is_fully_credited(
    result,
    open_if_attended(result.needs, plans, calendar, log, district),
    plans,
    calendar,
    as_of,
  )

  var ledger = Ledger.new(district, copy log, plans.needs(calendar, as_of))
  rates = district.rates(plans.services())
  keep_none_open = List.filled(ledger.needs.size, 0)
  in_order = by_time(log)
  regular = in_order.filter(at => not log[at].is_make_up)
  on_required_days = regular.filter(at => is_required_day(log[at].date, plans, calendar))

  // The regular sessions of a week that isn't over are kept for that week.
  this_week = week_in_progress(calendar, as_of)
  spare = in_order.filter(at => log[at].is_make_up or log[at].date.monday() != this_week)

  proof school_days_are_in_their_weeks(calendar)
  prove every at in 0..log.size { in_order.has(at) }
  prove every at, session in log {
    if session.outcome != :delivered and may_count(session, plans, calendar, as_of) {
      on_required_days.has(at)
    }
  }

  prove every at, session in log {
    if session.outcome == :delivered and may_count(session, plans, calendar, as_of) {
      spare.has(at)
    }
  }

  prove has_every_rate(rates, ledger.district, ledger.needs)
  prove every at in 0..ledger.needs.size { unmet(ledger, at) == ledger.open[at] }

  count_pass(edit ledger, rates, regular, :delivered, :own_week, keep_none_open)

  // Absences that aren't owed go before spare time, so that it isn't wasted on them.
  if_attended = open_if_attended(ledger.needs, plans, calendar, log, district)
  if if_attended is some(keep_open) {
    count_pass(edit ledger, rates, on_required_days, :excused, :own_week, keep_open)
  }

  spec after_excused = ledger
  count_pass(edit ledger, rates, spare, :delivered, :earlier_weeks_too, keep_none_open)
  spec after_spare = ledger
  prove every at in 0..ledger.needs.size { unmet(ledger, at) == ledger.open[at] }

  // All that's open now is owed, and the remaining passes only say why.
  if district.excused_time_is_owed {
    count_pass(edit ledger, rates, on_required_days, :excused, :own_week, keep_none_open)
  }

  spec before_missed = ledger
  count_pass(edit ledger, rates, on_required_days, :missed, :own_week, keep_none_open)
  prove every at in 0..ledger.needs.size { unmet(ledger, at) == after_spare.open[at] }
  spec excused = if district.excused_time_is_owed { before_missed } else { after_excused }
  proof nothing_is_left(
    after_spare, ledger, :delivered, rates, spare, keep_none_open, plans, calendar, as_of,
  )
  proof nothing_is_left(
    excused,
    ledger,
    :excused,
    rates,
    on_required_days,
    if_attended else keep_none_open,
    plans,
    calendar,
    as_of,
  )
  proof nothing_is_left(
    ledger, ledger, :missed, rates, on_required_days, keep_none_open, plans, calendar, as_of,
  )
  ledger
}

// The minutes of each need that excused absences may not cancel. That's what it would lack had the
// student come to them all, counting just its own week's regular sessions. There's no such limit
// where absences are owed anyway, since they cancel nothing.
pub fn open_if_attended(
  needs: [Need],
  plans: Plans,
  calendar: Calendar,
  log: [Session],
  district: District,
) -> List<Int>? {
  claim (result is none) == district.excused_time_is_owed
  claim if result is some(open) {
    open.size == needs.size and every minutes in open { minutes >= 0 }
  }

  if district.excused_time_is_owed { return none }
  attended = log
    .filter(session => is_had_or_let_off(session, plans, calendar, district))
    .map(session => Session { ..session, outcome: :delivered })
  in_order = by_time(attended)
  rates = district.rates(plans.services())
  var ledger = Ledger.new(district, attended, copy needs)
  count_pass(edit ledger, rates, in_order, :delivered, :own_week, List.filled(needs.size, 0))
  ledger.open
}

// The positions of the sessions, from the earliest to the latest.
fn by_time(log: [Session]) -> List<Size> {
  List.filled_by(log.size, at => Size(at)).sorted_by(at => (log[at].date, log[at].time.start))
}

// A day that requires nothing has no time to excuse or to miss.
fn is_required_day(date: Date, plans: Plans, calendar: Calendar) -> Bool {
  calendar.is_school_day(date) and date >= plans.original.effective
}

// The Monday of the first week that isn't over.
pub fn week_in_progress(calendar: Calendar, as_of: Date) -> Date? {
  first_school_day_after(calendar, as_of)?.monday()
}

// A calendar may run for centuries, so this doesn't list its days.
fn first_school_day_after(calendar: Calendar, as_of: Date) -> Date? {
  claim if result is some(first) { first > as_of and calendar.is_school_day(first) }
  claim every date: Date {
    if date > as_of and calendar.is_school_day(date) { result is some(first) and first <= date }
  }

  start = max(as_of.day_number() + 1, calendar.first_day.day_number())
  for number in start..calendar.last_day.day_number() + 1 {
    invariant every day: Date {
      day <= as_of or day.day_number() >= number or not calendar.is_school_day(day)
    }

    date = Date.from_day_number(number)
    if calendar.is_school_day(date) { return date }
  }

  none
}

// The regular sessions that the week in progress has had, or that the district lets it off.
pub fn had_this_week(
  plans: Plans,
  calendar: Calendar,
  log: [Session],
  district: District,
  as_of: Date,
) -> List<Session> {
  week = week_in_progress(calendar, as_of)
  log.filter(
    session => session.date.monday() == week
      and is_had_or_let_off(session, plans, calendar, district)
  )
}

// It's a regular session that the student has had, or that the district lets off.
fn is_had_or_let_off(
  session: Session,
  plans: Plans,
  calendar: Calendar,
  district: District,
) -> Bool {
  not session.is_make_up and match session.outcome {
    :delivered => true
    :excused => not district.excused_time_is_owed and is_required_day(session.date, plans, calendar)
    :missed => false
  }
}

// Counts toward each need until only its minutes in `keep_open` are open. The latest go first,
// since fewer sessions can count toward them.
fn count_pass(
  edit ledger: Ledger,
  rates: [Rate],
  sessions: [Size],
  outcome: Outcome,
  reach: Reach,
  keep_open: [Int],
) {
  proved require keep_open.size == ledger.needs.size and every minutes in keep_open { minutes >= 0 }
  proved require every rate in rates { ledger.district.allows(rate) }
  proved require are_by_date(ledger.log, sessions)
  claim ledger.log == old ledger.log and ledger.district == old ledger.district

  // The first pass leaves later weeks' sessions for the pass that spends spare time.
  spec is_thorough = outcome != :delivered or reach == :earlier_weeks_too
  claim follows(ledger, old ledger, outcome)
  claim if is_thorough { are_exhausted(ledger, outcome, rates, sessions, keep_open) }

  for done, rate in rates {
    // Counting only uses minutes up, so a rate that has given all it can never has more to give.
    invariant if is_thorough {
      are_exhausted(ledger, outcome, rates[..done], sessions, keep_open)
    }

    spec start = ledger
    pool = sessions.filter(at => ledger.log[at].service == rate.from and ledger.unused[at] > 0)
    for need in reverse 0..ledger.needs.size {
      invariant follows(ledger, start, outcome)
      invariant if is_thorough {
        every at in need..ledger.needs.size {
          ledger.needs[at].service != rate.to
            or is_exhausted(ledger, at, outcome, rate, sessions, keep_open[at])
        }
      }

      if ledger.needs[need].service != rate.to or ledger.open[need] <= keep_open[need] { continue }
      week = ledger.needs[need].week
      first = pool.partition_point(at => ledger.log[at].date < week)
      end = match reach {
        :own_week => pool.partition_point(at => ledger.log[at].date.monday() <= week)
        :earlier_weeks_too => pool.size
      }

      spec before = ledger
      prove if is_thorough {
        every at in pool {
          if could_count(ledger.log[at], ledger.needs[need], outcome, rate.from) {
            pool[first..end].has(at)
          }
        }
      } by {
        pool_is_partitioned(ledger.log, pool, week)
      }

      ledger.count(need, outcome, rate, pool[first..end], keep_open[need])
      prove if is_thorough {
        is_exhausted(ledger, need, outcome, rate, sessions, keep_open[need])
      } by {
        stays_exhausted(
          ledger,
          ledger,
          need,
          outcome,
          rate,
          pool[first..end],
          sessions,
          keep_open[need],
        )
      }

      prove every at in need + 1..ledger.needs.size {
        if is_thorough and ledger.needs[at].service == rate.to {
          is_exhausted(ledger, at, outcome, rate, sessions, keep_open[at])
        }
      } by {
        stays_exhausted(before, ledger, at, outcome, rate, sessions, sessions, keep_open[at])
      }
    }

    prove if is_thorough {
      are_exhausted(ledger, outcome, rates[..done], sessions, keep_open)
    } by {
      all_stay_exhausted(start, ledger, outcome, outcome, rates[..done], sessions, keep_open)
    }
  }
}
