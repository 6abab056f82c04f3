// Support plans, and the minutes that they require in each school week.
import json { Json }
import time { Date }
import ./calendar { Calendar, days_in_school_week }

// No requirement or session can be longer than a week.
pub type Minutes = Int where 1 <= it <= 7 * 24 * 60

pub type Setting = group | individual

// It's written with the setting first, as in "group reading".
pub data Service { setting: Setting, subject: Text }

pub Service is Shown {
  fn text(self) -> Text { "{@setting.name} {@subject}" }
}

pub Service is FromText {
  misfit = `must be "group" or "individual" and a subject, as in "group reading"`

  fn read(text: Str) -> Service? {
    (setting, rest) = text.trim().cut(' ')
    Service { setting: try Setting.from_name(setting), subject: (try rest).trim() }
  }
}

pub data Requirement { service: Service, minutes_per_week: Minutes }

pub data Plan { effective: Date, requires: List<Requirement> }
  where Set.of(requires.map(each => each.service)).size == requires.size, "lists a service twice"

// The amended plan replaces the whole of the original from its effective date.
pub data Plans { original: Plan, amended: Plan }
  where original.effective <= amended.effective, "the amended plan begins before the original"

pub Requirement is Json
pub Plan is Json
pub Plans is Json

// What the plans require of one service, in the week that begins on the Monday `week`.
pub data Need { week: Date, service: Service, minutes: Minutes }

pub Need is Json

// Every service in either plan, with the amended plan's first.
pub fn Plans.services(self) -> List<Service> {
  Set.of((@amended.requires + @original.requires).map(each => each.service)).keys()
}

fn Plans.minutes_per_week(self, service: Service, date: Date) -> Int {
  if date < @original.effective { return 0 }
  plan = if date < @amended.effective { @original } else { @amended }
  plan.requires.first_where(each => each.service == service)?.minutes_per_week else 0
}

// What a week with these school days requires. Each carries a fifth of its plan's weekly minutes,
// and rounding up favors the student.
pub fn Plans.required(self, service: Service, days: [Date]) -> Int {
  days.sum(date => @minutes_per_week(service, date)).ceil_div(days_in_school_week)
}

// Lists the needs in order of their weeks. A week that has school days after `as_of` isn't due yet,
// since its regular sessions may be still to come.
pub fn Plans.needs(self, calendar: Calendar, as_of: Date) -> List<Need> {
  services = @services()
  var needs = List<Need>()
  for days in calendar.school_weeks() {
    if days.any(date => date > as_of) { break }
    for service in services {
      minutes = @required(service, days)
      if minutes > 0 {
        needs.push(Need { week: days[0].monday(), service, minutes })
      }
    }
  }

  needs
}
