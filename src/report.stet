// Writes a statement for a person to read, or as JSON.
import json { Json }
import printf
import time { Date }
import unicode
import ./balances { Balance }
import ./caseload { Caseload, Student }
import ./crediting { week_in_progress }
import ./ledger { Entry, Ledger }
import ../owed { Case, CaseloadStatement, Statement }
import ./plans { Need, Service }
import ./schedule { Hold, MakeUp, NoRoom, Schedule }
import ./sessions { Span }

// The report's last line. It says that nothing is left only if that's true of every service.
spec fn last_line_for(schedule: Schedule) -> [u8] {
  if every _, left in schedule.unscheduled { left == 0 } { return "Nothing is left to schedule.\n" }
  still_owed_line(schedule.unscheduled.values().sum())
}

// The same, of every student in a caseload.
spec fn last_line_for_all(statements: [Statement]) -> [u8] {
  if every each in statements {
    every _, left in each.schedule.unscheduled { left == 0 }
  } {
    return "Nothing is left to schedule.\n"
  }

  still_owed_line(statements.sum(each => each.schedule.unscheduled.values().sum()))
}

spec fn still_owed_line(total: Int) -> [u8] {
  "STILL OWED, with no session scheduled: "
    + decimal_with_commas(total)
    + if total == 1 { " minute.\n" } else { " minutes.\n" }
}

// Whether a student's report stands alone. In a caseload, everyone's "no room" lines are listed
// together, and not with each student.
type Placing = alone | in_caseload

fn own_no_room(statement: Statement, placing: Placing) -> [NoRoom]? {
  match placing {
    :alone => statement.no_room[..]
    :in_caseload => none
  }
}

pub fn text(case: Case, statement: Statement, has_ledger: Bool = false) -> Text {
  claim has_ledger or result.ends_with(last_line_for(statement.schedule))

  student_text(case, statement, :alone, has_ledger)
}

// Each student's report, and then the teacher's part.
pub fn caseload_text(
  caseload: Caseload,
  statement: CaseloadStatement,
  has_ledger: Bool = false,
) -> Text {
  claim result.ends_with(last_line_for_all(statement.students))

  var parts = List<Text>(), bookings = List<Booking>()
  for at, each in statement.students {
    student = caseload.students[at]
    parts.push(student_text(caseload.case_of(student), each, :in_caseload, has_ledger))
    bookings += bookings_of(student.name, each.schedule)
  }

  schedule = schedule_table(bookings, has_names: true) + no_room_lines(statement.no_room)
  parts.push("The teacher's schedule\n" + schedule)
  parts.push(student_totals(caseload.students, statement.students))
  parts.join("\n")
}

fn student_text(case: Case, statement: Statement, placing: Placing, has_ledger: Bool) -> Text {
  claim has_ledger or result.ends_with(last_line_for(statement.schedule))

  schedule = statement.schedule
  var parts: List<Text> = [
    heading(case, statement),
    balance_table(case, statement) + uncredited_notes(case, statement.ledger),
    schedule_table(bookings_of(case.student, schedule), has_names: false)
      + no_room_lines(own_no_room(statement, placing) else []),
    service_totals(schedule),
  ]
  if has_ledger { parts.push(ledger_text(statement.ledger)) }
  parts.join("\n")
}

fn heading(case: Case, statement: Statement) -> Text {
  needs = statement.ledger.needs
  weeks = if needs.is_empty() {
    "No week is due yet."
  } else {
    "It covers the weeks of {needs[0].week} to {needs[needs.size - 1].week}."
  }

  deadline = case.make_ups_by.map(date => "Make-ups are due by {date}.\n") else ""
  "Minutes owed to {printf.replace_control_chars(case.student)} as of {case.as_of}\n"
    + "The amended plan took effect on {case.plans.amended.effective}. {weeks}\n"
    + deadline
}

// A table with its headings above it, which are separated by commas in `headings`.
fn table_of(headings: Str, rows: [List<Text>], alignments: [unicode.Align]) -> Text {
  var lines: List<List<Text>> = [headings.split(',').map(heading => Text(heading))]
  lines.extend(rows)
  unicode.format_table(lines, alignments)
}

fn balance_table(case: Case, statement: Statement) -> Text {
  rows = statement.balances.map(b => {
    minutes = [b.required, b.delivered, b.substituted, b.excused, b.missed, b.not_offered, b.owed]
    ["{b.service}"] + minutes.map(n => "{n}")
  })

  headings = "Service,Required,Delivered,Substituted,Excused,Missed,Not offered,Owed"
  sum = if case.district.excused_time_is_owed { "excused + missed" } else { "missed" }
  table_of(headings, rows, [:left, :right, :right, :right, :right, :right, :right, :right])
    + "Owed = {sum} + not offered\n"
}

// The delivered minutes of each service that aren't credited.
data Uncredited {
  // A misspelled service or a missing rate shows up here, and not just as a larger debt.
  unneeded: Map<Service, Int>,
  waiting: Map<Service, Int>,  // These may yet count, once their week is over.
}

// The delivered minutes of a service that no entry draws on, in the log's first sessions.
spec fn unused_in(ledger: Ledger, sessions: Int, service: Service) -> Int {
  range_list(0, min(sessions, ledger.log.size)).sum(at => {
    session = ledger.log[at]
    if session.outcome == :delivered and session.service == service { ledger.unused[at] } else { 0 }
  })
}

fn uncredited(case: Case, ledger: Ledger) -> Uncredited {
  // Each minute is in exactly one of the two, and neither lists a service that has none.
  claim every service: Service {
    (result.unneeded.get(service) else 0) + (result.waiting.get(service) else 0)
      == unused_in(ledger, ledger.log.size, service)
  }

  claim (every _, minutes in result.unneeded { minutes > 0 })
    and every _, minutes in result.waiting { minutes > 0 }

  this_week = week_in_progress(case.calendar, case.as_of)
  planned = case.plans.services()
  substitutes =
    case.district.substitutions.filter(rate => planned.has(rate.to)).map(rate => rate.from)
  var unneeded = Map<Service, Int>(), waiting = Map<Service, Int>()
  for at, session in ledger.log {
    invariant every service: Service {
      (unneeded.get(service) else 0) + (waiting.get(service) else 0)
        == unused_in(ledger, at, service)
    }

    if session.outcome != :delivered or ledger.unused[at] == 0 { continue }
    is_waiting = session.date.monday() == this_week
      and not session.is_make_up
      and (planned.has(session.service) or substitutes.has(session.service))
    if is_waiting {
      waiting.get_or_insert(session.service, 0) += ledger.unused[at]
    } else {
      unneeded.get_or_insert(session.service, 0) += ledger.unused[at]
    }
  }

  Uncredited { unneeded, waiting }
}

fn uncredited_notes(case: Case, ledger: Ledger) -> Text {
  Uncredited { unneeded, waiting } = uncredited(case, ledger)
  notes("Delivered but not credited", unneeded) + notes("Waiting for this week to end", waiting)
}

fn notes(label: Str, totals: Map<Service, Int>) -> Text {
  totals
    .map((service, minutes) => {
      name = printf.replace_control_chars("{service}")
      "{label}: {minutes.with_noun("minute", "minutes")} of {name}\n"
    })
    .join("")
}

const weekday_names = ["Mon", "Tue", "Wed", "Thu", "Fri", "Sat", "Sun"]

fn day_text(date: Date) -> Text { "{weekday_names[date.weekday() - 1]} {date}" }

// A row of a schedule, which is a make-up or some held time.
data Booking { date: Date, time: Span, student: Str, what: Text }

fn bookings_of(student: Str, schedule: Schedule) -> List<Booking> {
  kept = "(none: kept for regular sessions)"
  schedule.make_ups.map(each => Booking {
    date: each.date,
    time: each.time,
    student,
    what: "{each.service}",
  }) + schedule.holds.map(each => Booking { date: each.date, time: each.time, student, what: kept })
}

fn schedule_table(take bookings: List<Booking>, has_names: Bool) -> Text {
  if bookings.is_empty() { return "No make-up sessions are scheduled.\n" }

  // The sort is stable, so students who share a make-up stay in the list's order.
  bookings.sort_by(each => (each.date, each.time.start))
  var rows = List<List<Text>>()
  for each in take bookings {
    Booking { date, time, student, what } = take each
    var row: List<Text> = [day_text(date), "{time}", "{time.minutes()}", what]
    if has_names { row.insert(3, student) }
    rows.push(row)
  }

  name = if has_names { "Student," } else { "" }
  table_of("Day,Time,Minutes,{name}Make-up session", rows, [:left, :left, :right])
}

fn no_room_lines(no_room: [NoRoom]) -> Text { no_room.map(each => no_room_line(each)).join("") }

fn no_room_line(no_room: NoRoom) -> Text {
  minutes = no_room.minutes.with_noun("minute", "minutes")
  name = printf.replace_control_chars(no_room.student)
  "No make-ups in the week of {no_room.week}: no room for {minutes} of regular time for {name}\n"
}

// The minutes that a service or a student is owed, and how many of them are left unscheduled.
data Total { name: Text, owed: Int, left: Int }

fn service_totals(schedule: Schedule) -> Text {
  claim result.ends_with(last_line_for(schedule))

  totals = schedule.owed.map((service, owed) => {
    Total { name: "{service}", owed, left: schedule.unscheduled_of(service) }
  })

  totals_table("Service", totals) + verdict(schedule.total_unscheduled())
}

fn student_totals(students: [Student], statements: [Statement]) -> Text {
  claim result.ends_with(last_line_for_all(statements))

  totals = List.filled_by(statements.size, at => {
    schedule = statements[at].schedule
    Total {
      name: students[at].name,
      owed: schedule.total_owed(),
      left: schedule.total_unscheduled(),
    }
  })

  totals_table("Student", totals)
    + verdict(statements.sum(each => each.schedule.total_unscheduled()))
}

fn totals_table(label: Str, totals: [Total]) -> Text {
  var rows = List<List<Text>>()
  for each in totals {
    rows.push([each.name, "{each.owed}", "{each.owed - each.left}", "{each.left}"])
  }

  table_of("{label},Owed,Scheduled,Unscheduled", rows, [:left, :right, :right, :right])
}

fn verdict(left: Int) -> Text {
  if left == 0 { return "Nothing is left to schedule.\n" }
  "STILL OWED, with no session scheduled: {left.with_noun("minute", "minutes")}.\n"
}

// Shows how each week's minutes were accounted for, and from which sessions.
fn ledger_text(ledger: Ledger) -> Text {
  var entries = List.filled(ledger.needs.size, List<Entry>())
  for entry in ledger.entries { entries[entry.need].push(entry) }

  var rows = List<List<Text>>()
  for at, need in ledger.needs {
    rows.push(["{need.week}", "{need.service}", "{need.minutes}", "required"])
    for entry in entries[at] {
      rows.push(["", "", "{entry.minutes}", entry.outcome.name, sources(ledger, entry)])
    }

    if ledger.open[at] > 0 { rows.push(["", "", "{ledger.open[at]}", "not offered"]) }
  }

  table_of("Week of,Service,Minutes,As,From", rows, [:left, :left, :right])
}

fn sources(ledger: Ledger, entry: Entry) -> Text {
  draws = entry.draws.map(draw => "{draw.minutes} on {ledger.log[draw.session].date}").join(", ")
  rate = entry.rate
  if rate.from == rate.to { return draws }
  "{draws} ({rate.from}, {rate.minutes} for {rate.count_as})"
}

data Document {
  student: Text,
  as_of: Date,
  balances: List<Balance>,
  make_ups: List<MakeUp>,
  holds: List<Hold>,
  unscheduled: Map<Service, Int>,
  needs: List<Need>,
  entries: List<Entry>,
  unused: List<Int>,
  no_room: List<NoRoom>?,  // If it's none, the JSON leaves it out.
}

data CaseloadDocument { students: List<Document>, no_room: List<NoRoom> }

Document is Json
CaseloadDocument is Json

pub fn json_text(case: Case, statement: Statement) -> Text {
  json.pretty(json.encode(document_of(case, statement, :alone))) + "\n"
}

pub fn caseload_json_text(caseload: Caseload, statement: CaseloadStatement) -> Text {
  students = List.filled_by(statement.students.size, at => {
    document_of(caseload.case_of(caseload.students[at]), statement.students[at], :in_caseload)
  })

  json.pretty(json.encode(CaseloadDocument { students, no_room: statement.no_room })) + "\n"
}

fn document_of(case: Case, statement: Statement, placing: Placing) -> Document {
  Statement { balances, schedule, ledger, .. } = statement
  Document {
    student: case.student,
    as_of: case.as_of,
    balances,
    make_ups: schedule.make_ups,
    holds: schedule.holds,
    unscheduled: schedule.unscheduled,
    needs: ledger.needs,
    entries: ledger.entries,
    unused: ledger.unused,
    no_room: own_no_room(statement, placing),
  }
}
