// Decides the order in which the log is counted against the plans.
import time { Date }
import ./calendar { Calendar }
import ./district { District, Rate }
import ./ledger { Ledger }
import ./plans { Plans, are_the_needs }
import ./sessions { Outcome, Session }

// The weeks that a session may count toward in one pass.
type Reach = own_week | earlier_weeks_too

pub fn credit(
  plans: Plans,
  calendar: Calendar,
  log: [Session],
  district: District,
  as_of: Date,
) -> Ledger {
  claim result.log == log and result.district == district
  claim are_the_needs(result.needs, plans, calendar, as_of)

  var ledger = Ledger.new(district, copy log, plans.needs(calendar, as_of))
  rates = district.rates(plans.services())
  in_order =
    List.filled_by(log.size, at => Size(at)).sorted_by(at => (log[at].date, log[at].time.start))
  regular = in_order.filter(at => not log[at].is_make_up)

  // A day that requires nothing has no time to excuse or to miss.
  on_required_days = regular.filter(at => {
    calendar.is_school_day(log[at].date) and log[at].date >= plans.original.effective
  })

  // The regular sessions of a week that isn't due yet are kept for that week.
  week_in_progress = calendar.school_days().first_where(date => date > as_of)?.monday()
  spare = in_order.filter(at => log[at].is_make_up or log[at].date.monday() != week_in_progress)

  count_pass(edit ledger, rates, regular, :delivered, :own_week)

  // Absences that aren't owed go before spare time, so that it isn't wasted on them.
  if not district.excused_time_is_owed {
    count_pass(edit ledger, rates, on_required_days, :excused, :own_week)
  }

  count_pass(edit ledger, rates, spare, :delivered, :earlier_weeks_too)

  // All that's open now is owed, and the remaining passes only say why.
  if district.excused_time_is_owed {
    count_pass(edit ledger, rates, on_required_days, :excused, :own_week)
  }

  count_pass(edit ledger, rates, on_required_days, :missed, :own_week)
  ledger
}

// The sessions have to be in order of date. The latest needs go first, since fewer sessions can
// count toward them.
fn count_pass(
  edit ledger: Ledger,
  rates: [Rate],
  sessions: [Size],
  outcome: Outcome,
  reach: Reach,
) {
  proved require every rate in rates { ledger.district.allows(rate) }
  claim ledger.log == old ledger.log and ledger.district == old ledger.district
  claim ledger.needs == old ledger.needs

  for rate in rates {
    pool = sessions.filter(at => ledger.log[at].service == rate.from and ledger.unused[at] > 0)
    for need in reverse 0..ledger.needs.size {
      if ledger.needs[need].service != rate.to or ledger.open[need] == 0 { continue }
      week = ledger.needs[need].week
      first = pool.partition_point(at => ledger.log[at].date < week)
      end = match reach {
        :own_week => pool.partition_point(at => ledger.log[at].date.monday() <= week)
        :earlier_weeks_too => pool.size
      }

      ledger.count(need, outcome, rate, pool[first..end])
    }
  }
}
