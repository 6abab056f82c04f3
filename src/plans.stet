// Support plans, and the minutes that they require in each school week.
part lemmas/plans

import json { Json }
import time { Date }
import ./calendar { Calendar, days_in_school_week, days_of_week, mondays_keep_order }

// No requirement or session can be longer than a week.
pub type Minutes = Int where 1 <= it <= 7 * 24 * 60

pub type Setting = group | individual

// It's written with the setting first, as in "group reading".
pub data Service { setting: Setting, subject: Text }

pub Service is Shown {
  fn text(self) -> Text { "{@setting.name} {@subject}" }
}

pub Service is FromText {
  misfit = `must be "group" or "individual" and a subject, as in "group reading"`

  fn read(text: Str) -> Service? {
    (setting, rest) = text.trim().cut(' ')
    Service { setting: try Setting.from_name(setting), subject: (try rest).trim() }
  }
}

pub data Requirement { service: Service, minutes_per_week: Minutes }

pub data Plan { effective: Date, requires: List<Requirement> }
  where Set.of(requires.map(each => each.service)).size == requires.size, "lists a service twice"

// The amended plan replaces the whole of the original from its effective date.
pub data Plans { original: Plan, amended: Plan }
  where original.effective <= amended.effective, "the amended plan begins before the original"

pub Requirement is Json
pub Plan is Json
pub Plans is Json

// What the plans require of one service, in the week that begins on the Monday `week`.
pub data Need { week: Date, service: Service, minutes: Minutes }

pub Need is Json

spec fn listed_minutes(plan: Plan, service: Service) -> Int {
  plan.requires.sum(each => if each.service == service { Int(each.minutes_per_week) } else { 0 })
}

// The weekly minutes in the plan that's in force on a date.
pub spec fn minutes_in_force(plans: Plans, service: Service, date: Date) -> Int {
  opaque
  if date >= plans.amended.effective {
    listed_minutes(plans.amended, service)
  } else if date >= plans.original.effective {
    listed_minutes(plans.original, service)
  } else {
    0
  }
}

// A fifth of the weekly minutes for each school day, rounded up.
pub spec fn minutes_for(plans: Plans, service: Service, days: [Date]) -> Int {
  (days.sum(date => minutes_in_force(plans, service, date)) + 4) / 5
}

// What the week that begins on `monday` needs of a service. That's nothing until the week is over.
pub spec fn minutes_needed(
  plans: Plans,
  calendar: Calendar,
  as_of: Date,
  service: Service,
  monday: Date,
) -> Int {
  days = days_of_week(calendar, monday)
  if every date in days { date <= as_of } { minutes_for(plans, service, days) } else { 0 }
}

// There's one need for each week and service that needs any minutes, and it asks for just those.
pub spec fn are_the_needs(needs: [Need], plans: Plans, calendar: Calendar, as_of: Date) -> Bool {
  opaque
  (every need in needs {
    is_in_a_plan(plans, need.service)
      and need.minutes == minutes_needed(plans, calendar, as_of, need.service, need.week)
  })
    and needs.all_distinct(need => (need.week, need.service))
    and every monday: Date {
      every service: Service {
        if minutes_needed(plans, calendar, as_of, service, monday) > 0 {
          any need in needs { need.week == monday and need.service == service }
        }
      }
    }
}

pub spec fn is_in_a_plan(plans: Plans, service: Service) -> Bool {
  opaque
  (any each in plans.original.requires { each.service == service })
    or any each in plans.amended.requires { each.service == service }
}

// Every service in either plan, with the amended plan's first.
pub fn Plans.services(self) -> List<Service> {
  claim every service: Service { result.has(service) == is_in_a_plan(self, service) }
  claim result.all_distinct(service => service)

  Set.of((@amended.requires + @original.requires).map(each => each.service)).keys()
}

fn Plans.minutes_per_week(self, service: Service, date: Date) -> Int {
  claim result == minutes_in_force(self, service, date)

  if date < @original.effective { return 0 }
  plan = if date < @amended.effective { @original } else { @amended }
  plan.requires.first_where(each => each.service == service)?.minutes_per_week else 0
}

// What a week with these school days requires. Each carries a fifth of its plan's weekly minutes,
// and rounding up favors the student.
pub fn Plans.required(self, service: Service, days: [Date]) -> Int {
  claim result == minutes_for(self, service, days)

  days.sum(date => @minutes_per_week(service, date)).ceil_div(days_in_school_week)
}

// Lists the needs in order of their weeks. A week that has school days after `as_of` has none yet,
// since its regular sessions may be still to come.
pub fn Plans.needs(self, calendar: Calendar, as_of: Date) -> List<Need> {
  claim are_the_needs(result, self, calendar, as_of)

  services = @services()
  var needs = List<Need>()
  weeks = calendar.school_weeks()
  for at, days in weeks {
    invariant every need in needs {
      is_in_a_plan(self, need.service)
        and need.minutes == minutes_needed(self, calendar, as_of, need.service, need.week)
    }

    invariant needs.all_distinct(need => (need.week, need.service))
    invariant every done in weeks[..at] {
      every service in services {
        if minutes_needed(self, calendar, as_of, service, done[0].monday()) > 0 {
          any need in needs { need.week == done[0].monday() and need.service == service }
        }
      }
    }

    if days.any(date => date > as_of) {
      prove every later in weeks[at + 1..] { later[0] > as_of } by {
        prove every date in days { date < later[0] } by { mondays_keep_order(later[0], date) }
      }

      break
    }

    for position, service in services {
      invariant every need in needs {
        need.week < days[0].monday()
          or (need.week == days[0].monday() and services[..position].has(need.service))
      }

      // So a new need repeats none of them. Without this step, the proof takes a long search.
      invariant needs.all_distinct(need => (need.week, need.service))

      minutes = @required(service, days)
      if minutes > 0 {
        needs.push(Need { week: days[0].monday(), service, minutes })
      }
    }
  }

  prove every monday: Date {
    every service: Service {
      if minutes_needed(self, calendar, as_of, service, monday) > 0 {
        any need in needs { need.week == monday and need.service == service }
      }
    }
  } by {
    needed_week_is_listed(self, calendar, as_of, service, monday)
  }

  needs
}

// Whatever the rounding, a full week after the amendment requires just what the amended plan says.
pub proof fn full_week_is_as_planned(plans: Plans, requirement: Requirement, days: [Date]) {
  require days.size == 5 and plans.amended.requires.has(requirement)
  require every date in days { date >= plans.amended.effective }
  claim minutes_for(plans, requirement.service, days) == requirement.minutes_per_week

  sum_bounds(
    days,
    date => minutes_in_force(plans, requirement.service, date),
    requirement.minutes_per_week,
    requirement.minutes_per_week,
  )
}
