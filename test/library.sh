#!/bin/sh
# Adds the library to a new project, as its users would, and calls it with a case made of records.
set -eu

library=$(cd "$(dirname "$0")/.." && pwd)
scratch=$(mktemp -d)
trap 'rm -rf "$scratch"' EXIT
cd "$scratch"

stet new caller tool empty
cd caller
stet add "$library" school/owed
cat > src/main.stet <<'END'
import time { Date }
import school/owed { Calendar, Case, Plan, Plans, Requirement, Service, Session, Span }

fn november(day: Int) -> Date { Date.of(2026, 11, day) else panic("that's a day in November") }

fn main() {
  service = Service { setting: :individual, subject: "reading" }
  plan = Plan { effective: november(2), requires: [Requirement { service, minutes_per_week: 60 }] }
  span = Span { start: 540, end: 560 }
  case = Case {
    student: "Sam",
    as_of: november(6),
    plans: Plans { original: plan, amended: plan },
    calendar: Calendar { first_day: november(2), last_day: november(27) },
    log: [Session { date: november(3), time: span, service, outcome: :delivered }],
  }

  statement = owed.recalculate(case)
  left = statement.schedule.unscheduled_of(service)
  Console.print("{service}: {statement.balances[0].owed} owed, {left} unscheduled")
  Console.print("no room: {statement.no_room.map(each => each.minutes)}")

  students = ["Ana", "Ben"].map(name => owed.Student { name, plans: case.plans, log: [] })
  caseload = owed.Caseload { as_of: case.as_of, calendar: case.calendar, students }
  together = owed.recalculate_caseload(caseload)
  Console.print("caseload: {together.students.sum(each => each.schedule.total_owed())} owed")
}
END

stet run src/main.stet > printed
printf '%s\n' "individual reading: 40 owed, 40 unscheduled" "no room: [60, 60, 60]" \
  "caseload: 120 owed" | diff - printed
