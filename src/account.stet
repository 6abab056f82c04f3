// What a student has been credited and is owed, before anything is scheduled.
import time { Date }
import ./balances { Balance, adds_up, balance, still_owed }
import ./calendar { days_of_week, school_days_are_in_their_weeks }
import ./case { Case, is_acceptable, is_under_a_plan }
import ./crediting { credit, is_fully_credited, open_if_attended }
import ./ledger { Ledger }
import ./plans { Plans, Service, are_the_needs, is_in_a_plan }

pub data Account { balances: List<Balance>, ledger: Ledger, owed: Map<Service, Int> }

// The ledger is of this case's log and rules, so its own claims are about them. Its needs count all
// the weekdays under a plan, but for any that are closed.
pub spec fn is_ledger_of(ledger: Ledger, case: Case) -> Bool {
  ledger.log == case.log
    and ledger.district == case.district
    and are_the_needs(ledger.needs, case.plans, case.calendar, case.as_of)
    and every date: Date {
      if is_under_a_plan(case, date) {
        days_of_week(case.calendar, date.monday()).has(date)
          or any closure in case.calendar.closed { closure.first <= date <= closure.last }
      }
    }
}

// Each service of either plan has one balance, so no need is left out of them or is in two. Its
// parts add up, and it owes just what the ledger leaves.
pub spec fn are_the_balances(balances: [Balance], ledger: Ledger, plans: Plans) -> Bool {
  balances.all_distinct(each => each.service)
    and (every service: Service {
      is_in_a_plan(plans, service) == any each in balances { each.service == service }
    })
    and (every need in ledger.needs { is_in_a_plan(plans, need.service) })
    and every each in balances {
      adds_up(each, ledger) and each.owed == still_owed(ledger, each.service) and each.owed >= 0
    }
}

// `owed` has each balance's minutes, and those of no other service.
pub spec fn has_the_debts(owed: Map<Service, Int>, balances: [Balance]) -> Bool {
  (every each in balances { owed.get(each.service) == each.owed }) and every service, _ in owed {
    any each in balances { each.service == service }
  }
}

pub fn account_of(case: Case) -> Account {
  claim if is_acceptable(case) { is_ledger_of(result.ledger, case) }
  claim is_fully_credited(
    result.ledger,
    open_if_attended(result.ledger.needs, case.plans, case.calendar, case.log, case.district),
    case.plans,
    case.calendar,
    case.as_of,
  )

  claim are_the_balances(result.balances, result.ledger, case.plans)
  claim has_the_debts(result.owed, result.balances)
  claim every _, minutes in result.owed { minutes >= 0 }

  proof school_days_are_in_their_weeks(case.calendar)
  ledger = credit(case.plans, case.calendar, case.log, case.district, case.as_of)
  balances = case.plans.services().map(service => balance(ledger, service))
  owed = Map.of(balances, each => (each.service, each.owed))
  Account { balances, ledger, owed }
}
