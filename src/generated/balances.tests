// Generated cases, whose balances and ledgers are checked against the rules and the models.
import random
import ../case { Case }
import ./cases { services, some_case, some_week }
import ../models/credits { credited, with_absences_as }
import ../models/dates { is_over, required, school_days, week_of, weeks }
import ../district { Rate }
import ../../owed { recalculate }

test "no minute is used twice, too early or above the district's rate" (seed: Int) {
  case = some_case(seed)
  ledger = recalculate(case).ledger
  var used = List.filled(case.log.size, 0)
  for entry in ledger.entries {
    need = ledger.needs[entry.need]
    session = case.log[entry.draws[0].session]
    given = entry.draws.sum(draw => draw.minutes)
    if session.service == need.service {
      expect entry.minutes == given
    } else {
      rate = case.district.substitutions.first_where(
        rate => rate.from == session.service and rate.to == need.service
      ) else panic("no rate allows this entry")
      expect entry.minutes * rate.minutes <= given * rate.count_as
      expect entry.minutes * rate.minutes > (given - 1) * rate.count_as
    }

    for draw in entry.draws {
      drawn = case.log[draw.session]
      expect draw.minutes > 0
        and drawn.service == session.service
        and drawn.outcome == entry.outcome
      expect week_of(drawn.date) >= week_of(need.week)
      if drawn.outcome != :delivered {
        expect not drawn.is_make_up and school_days(case, week_of(need.week)).has(drawn.date)
      }

      used[draw.session] += draw.minutes
    }
  }

  for at, session in case.log { expect used[at] <= session.time.end - session.time.start }
}

// With no substitutions, each service is a running debt that can't go below zero.
test "without substitutions, what's owed matches a week-by-week model" (seed: Int) {
  var case = some_case(seed)
  case.district.substitutions = []
  for balance in recalculate(case).balances {
    var debt = 0
    for week in weeks(case) {
      var regular = 0, made_up = 0, excused = 0
      for session in case.log {
        if session.service != balance.service or week_of(session.date) != week { continue }
        minutes = session.time.end - session.time.start
        was_required = school_days(case, week).has(session.date)
          and session.date >= case.plans.original.effective
        match (session.outcome, session.is_make_up) {
          (:delivered, true) => made_up += minutes
          (:delivered, false) => regular += minutes
          (:excused, false) if was_required and not case.district.excused_time_is_owed =>
            excused += minutes
          else => {}
        }
      }

      if is_over(case, week) {
        short = required(case, balance.service, week) - regular
        debt += if short > 0 { max(short - excused, 0) } else { short }
      }

      debt = max(debt - made_up, 0)
    }

    expect balance.owed == debt
  }
}

test "with substitutions, each balance matches a minute-by-minute model" (seed: Int) {
  var rng = random.new(seed)
  case = each(some_case(seed), some_week(edit rng))
  model = credited(case)
  for b in recalculate(case).balances {
    expect b.delivered == model.total(b.service, :delivered, [false])
    expect b.substituted == model.total(b.service, :delivered, [true])
    expect b.excused == model.total(b.service, :excused)
    expect b.missed == model.total(b.service, :missed)
    expect b.not_offered == weeks(case).sum(week => model.open.get((b.service, week)) else 0)
  }
}

test "every required minute is accounted for, and no usable minute is left out" (seed: Int) {
  case = some_case(seed)
  statement = recalculate(case)
  for service in services {
    total =
      weeks(case).filter(week => is_over(case, week)).sum(week => required(case, service, week))
    b = statement.balances.first_where(balance => balance.service == service) else {
      expect total == 0
      continue
    }

    parts = [b.delivered, b.substituted, b.excused, b.missed, b.not_offered]
    expect b.required == total and parts.sum() == total and parts.all(part => part >= 0)
    waived = if case.district.excused_time_is_owed { 0 } else { b.excused }
    expect b.owed == total - b.delivered - b.substituted - waived
  }

  ledger = statement.ledger
  for at, need in ledger.needs {
    if ledger.open[at] == 0 { continue }
    for rate in case.district.substitutions
        + [Rate { from: need.service, to: need.service, minutes: 1, count_as: 1 }] {
      var spare = 0
      for position, session in case.log {
        is_usable = session.outcome == :delivered
          and week_of(session.date) >= week_of(need.week)
          and (session.is_make_up or is_over(case, week_of(session.date)))
        if is_usable and session.service == rate.from { spare += ledger.unused[position] }
      }

      expect rate.to != need.service or spare * rate.count_as < rate.minutes
    }
  }
}

test "being excused leaves no less owed than attending, and no more than missing" (seed: Int) {
  var rng = random.new(seed)
  for _ in 0..20 {
    case = some_week(edit rng)
    attended = recalculate(with_absences_as(:delivered, case)).balances
    missed = recalculate(with_absences_as(:missed, case)).balances
    for at, excused in recalculate(case).balances {
      expect attended[at].owed <= excused.owed <= missed[at].owed
    }
  }
}

test "the log's order doesn't change what's owed" (seed: Int) {
  case = some_case(seed)
  expect recalculate(Case { ..case, log: case.log.reversed() }).balances
    == recalculate(case).balances
}
