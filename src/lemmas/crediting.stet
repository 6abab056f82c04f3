part of crediting

spec fn are_exhausted(
  ledger: Ledger,
  outcome: Outcome,
  rates: [Rate],
  sessions: [Size],
  keep_open: [Int],
) -> Bool {
  keep_open.size == ledger.needs.size and every rate in rates {
    every at, need in ledger.needs {
      need.service != rate.to or is_exhausted(ledger, at, outcome, rate, sessions, keep_open[at])
    }
  }
}

proof fn all_stay_exhausted(
  earlier: Ledger,
  later: Ledger,
  counted: Outcome,
  outcome: Outcome,
  rates: [Rate],
  sessions: [Size],
  keep_open: [Int],
) {
  require are_exhausted(earlier, outcome, rates, sessions, keep_open)
    and follows(later, earlier, counted)
  claim are_exhausted(later, outcome, rates, sessions, keep_open)

  prove every rate in rates {
    every at, need in later.needs {
      if need.service == rate.to {
        is_exhausted(later, at, outcome, rate, sessions, keep_open[at])
      }
    }
  } by {
    stays_exhausted(earlier, later, at, outcome, rate, sessions, sessions, keep_open[at])
  }
}

spec fn has_every_rate(rates: [Rate], district: District, needs: [Need]) -> Bool {
  (every rate in district.substitutions { rates.has(rate) }) and every need in needs {
    any rate in rates {
      rate.from == need.service and rate.to == need.service and rate.minutes == rate.count_as
    }
  }
}

// A need that a pass left with more open than it had to has had all that its sessions can give.
proof fn nothing_is_left(
  after_pass: Ledger,
  final: Ledger,
  outcome: Outcome,
  rates: [Rate],
  sessions: [Size],
  keep_open: [Int],
  plans: Plans,
  calendar: Calendar,
  as_of: Date,
) {
  require are_exhausted(after_pass, outcome, rates, sessions, keep_open)
    and has_every_rate(rates, final.district, final.needs)
  require final.log == after_pass.log and final.needs == after_pass.needs
  require every at in 0..final.log.size { final.unused[at] <= after_pass.unused[at] }
  require every at, session in final.log {
    if session.outcome == outcome and may_count(session, plans, calendar, as_of) {
      sessions.has(at)
    }
  }

  claim every at, need in final.needs {
    after_pass.open[at] <= keep_open[at]
      or has_all_it_can(final, need, outcome, plans, calendar, as_of)
  }

  log = final.log
  prove every at, need in final.needs {
    every rate in rates {
      if after_pass.open[at] > keep_open[at] and rate.to == need.service {
        left_over(final, need, outcome, rate.from, plans, calendar, as_of) * rate.count_as
          < rate.minutes
      }
    }
  } by {
    sum_le(
      range_list(0, log.size),
      i => if could_count(log[i], need, outcome, rate.from)
          and may_count(log[i], plans, calendar, as_of) {
        final.unused[i]
      } else {
        0
      },
      i => if (any each in sessions { each == i })
          and could_count(log[i], need, outcome, rate.from) {
        after_pass.unused.get(i) else 0
      } else {
        0
      },
    )
    prove left_over(final, need, outcome, rate.from, plans, calendar, as_of)
      <= at_hand(log, after_pass.unused, need, outcome, rate.from, sessions)
  }
}

spec fn are_by_date(log: [Session], sessions: [Size]) -> Bool {
  (every at in sessions { at < log.size }) and every j in 0..sessions.size {
    every i in 0..j { log[sessions[i]].date <= log[sessions[j]].date }
  }
}

// Both binary searches of a pool find the edge of the week.
proof fn pool_is_partitioned(log: [Session], pool: [Size], week: Date) {
  require are_by_date(log, pool)
  claim pool.is_partitioned(at => log[at].date < week)
  claim pool.is_partitioned(at => log[at].date.monday() <= week)
  claim every at in pool { log[at].date.monday() <= log[at].date }
}
