// Reads each generated case's report back, and compares what it shows with the statement.
import ./calendar { Closure }
import ./generated/cases { some_case, some_caseload }
import ./district { Rate }
import ./fixtures {
  ana_and_ben, ana_on_fridays, caseload_of, group_rate, group_reading, individual_reading,
  individual_writing, january, january_case, january_caseload, make_up, november, period, plan,
  session, student_with, term,
}
import ../owed { recalculate, recalculate_caseload }
import ./plans { Plans }
import ./sessions { Session }
import ./timetable { Timetable }

// The lines of one of the report's paragraphs, with single spaces between their words.
fn paragraph(report: Str, at: Int) -> List<Text> {
  report.split_text("\n\n").list()[at].lines().map(line => line.words().list().join(" "))
}

fn minutes_text(minutes: Int) -> Text {
  if minutes == 1 { "1 minute" } else { "{minutes.with_commas()} minutes" }
}

fn warning_for(no_room: NoRoom) -> Text {
  "No make-ups in the week of {no_room.week}: no room for {minutes_text(no_room.minutes)} "
    + "of regular time for {no_room.student}"
}

test "the heading names the first and last weeks that are due, or says that none is" (seed: Int) {
  case = some_case(seed)
  statement = recalculate(case)
  weeks = statement.ledger.needs.map(need => need.week)
  covered = match (weeks.min(), weeks.max()) {
    (some(first), some(last)) => "It covers the weeks of {first} to {last}."
    else => "No week is due yet."
  }

  var expected: List<Text> = [
    "Minutes owed to Sam as of {case.as_of}",
    "The amended plan took effect on {case.plans.amended.effective}. {covered}",
  ]
  if case.make_ups_by is some(date) { expected.push("Make-ups are due by {date}.") }
  expect paragraph(text(case, statement), 0) == expected
}

test "the heading's third line is the date that the make-ups are due by" {
  case = january_case(ana_on_fridays(make_ups_by: january(12)))
  expect paragraph(text(case, recalculate(case)), 0) == [
    "Minutes owed to Ana as of 2027-01-08",
    "The amended plan took effect on 2027-01-04. It covers the weeks of 2027-01-04 to 2027-01-04.",
    "Make-ups are due by 2027-01-12.",
  ]
}

test "the report ends with all that's owed and has no make-up" (seed: Int) {
  case = some_case(seed)
  statement = recalculate(case)
  var expected: List<Text> = ["Service Owed Scheduled Unscheduled"], total = 0
  for b in statement.balances {
    booked = statement.schedule.make_ups
      .filter(each => each.service == b.service)
      .sum(each => each.time.end - each.time.start)
    expected.push("{b.service} {b.owed} {booked} {b.owed - booked}")
    total += b.owed - booked
  }

  expected.push(
    if total == 0 {
      "Nothing is left to schedule."
    } else {
      "STILL OWED, with no session scheduled: {minutes_text(total)}."
    }
  )

  expect paragraph(text(case, statement), 3) == expected
}

test "the report lists make-ups and held time in order, and then any lack of room" (seed: Int) {
  case = some_case(seed)
  statement = recalculate(case)
  schedule = statement.schedule
  rows = schedule.holds.map(
    each => (each.date, each.time, Text("(none: kept for regular sessions)"))
  ) + schedule.make_ups.map(each => (each.date, each.time, "{each.service}"))
  lines = rows.map(((date, time, what)) => "{date} {time} {time.end - time.start} {what}").sorted()

  var shown = paragraph(text(case, statement), 2)
  warnings = shown.split_off(shown.size - statement.no_room.size)
  expect warnings == statement.no_room.map(each => warning_for(each))
  if lines.is_empty() {
    expect shown == ["No make-up sessions are scheduled."]
    return
  }

  expect shown[0] == "Day Time Minutes Make-up session"
  expect shown[1..].map(line => Text(line[4..])) == lines
  for line in shown[1..] {
    date = Date.parse(line[4..14]) else panic("that's a date")
    expect line[..3]
      == ["Thu", "Fri", "Sat", "Sun", "Mon", "Tue", "Wed"][date.day_number().floor_mod(7)]
  }
}

test "each balance is shown, and adds up as the line below it says" (seed: Int) {
  case = some_case(seed)
  statement = recalculate(case)
  shown = paragraph(text(case, statement), 1)
  expect shown[0] == "Service Required Delivered Substituted Excused Missed Not offered Owed"

  formula = shown[statement.balances.size + 1]
  expect formula
    == if case.district.excused_time_is_owed {
      "Owed = excused + missed + not offered"
    } else {
      "Owed = missed + not offered"
    }

  for at, b in statement.balances {
    owed = b.missed + b.not_offered + if formula.contains("excused") { b.excused } else { 0 }
    credited = "{b.required} {b.delivered} {b.substituted}"
    expect shown[at + 1] == "{b.service} {credited} {b.excused} {b.missed} {b.not_offered} {owed}"
  }
}

// The lines under "Owed = missed + not offered".
fn notes_of(case: Case) -> List<Text> {
  statement = recalculate(case)
  copy paragraph(text(case, statement), 1)[statement.balances.size + 2..]
}

// It's a regular session that a plan could use, and school meets again by that week's Friday.
fn may_yet_count(case: Case, session: Session) -> Bool {
  friday = cases.after(session.date, 5 - session.date.weekday())
  counts_as = case.district.substitutions
      .filter(rate => rate.from == session.service)
      .map(rate => rate.to)
    + [session.service]
  not session.is_make_up
    and cases.after(case.as_of, 1).through(friday).any(date => case.calendar.is_school_day(date))
    and (case.plans.original.requires + case.plans.amended.requires).any(
      each => counts_as.has(each.service)
    )
}

test "each delivered minute that no entry draws on is in one line, of the right kind" (seed: Int) {
  case = some_case(seed)
  draws = recalculate(case).ledger.entries.flat_map(entry => entry.draws)
  var expected = List<Text>()
  for (label, is_waiting) in [
    ("Delivered but not credited", false),
    ("Waiting for this week to end", true),
  ] {
    var minutes = List<Service>()  // The service of each minute, in the log's order.
    for at, each in case.log {
      if each.outcome != :delivered or may_yet_count(case, each) != is_waiting { continue }
      drawn = draws.filter(draw => draw.session == at).sum(draw => draw.minutes)
      minutes.grow_by(each.time.end - each.time.start - drawn, each.service)
    }

    for service in Set.of(minutes) {
      expected.push("{label}: {minutes_text(minutes.count(each => each == service))} of {service}")
    }
  }

  expect notes_of(case) == expected
}

// The first week has 10 minutes to spare. The second has half an hour, and a misspelled session.
fn second_week(as_of: Int) -> Case {
  misspelled = Service { ..individual_reading, subject: "raeding" }
  log: List<Session> = [
    session(january(4), 70),
    session(january(12), 30),
    session(january(13), 20, misspelled),
  ]
  Case { ..january_case(student_with("Sam", 60)), as_of: january(as_of), log }
}

test "on a Wednesday, Tuesday's session is waiting, and a misspelled one is still pointed out" {
  expect recalculate(second_week(13)).balances[0].owed == 0
  expect notes_of(second_week(13)) == [
    "Delivered but not credited: 10 minutes of individual reading",
    "Delivered but not credited: 20 minutes of individual raeding",
    "Waiting for this week to end: 30 minutes of individual reading",
  ]
}

test "on Friday, nothing is waiting" {
  balance = recalculate(second_week(15)).balances[0]
  expect balance.required == 120 and balance.owed == 30
  expect notes_of(second_week(15)) == [
    "Delivered but not credited: 10 minutes of individual reading",
    "Delivered but not credited: 20 minutes of individual raeding",
  ]
}

test "nothing is waiting on a Wednesday that's the week's last school day" {
  var case = second_week(13)
  if each(false, true) {
    case.calendar.closed = [Closure { first: january(14), last: january(15) }]
  } else {
    case.calendar.last_day = january(13)
  }

  expect notes_of(case) == notes_of(second_week(15))
}

test "a substitute waits, in the log's order, but not a make-up or a substitute's substitute" {
  var case = Case { ..january_case(student_with("Sam", 60)), as_of: january(6) }
  onward = Rate { from: individual_writing, to: group_reading, minutes: 1, count_as: 1 }
  case.district.substitutions = [onward, group_rate(2, 1)]
  case.log = [
    make_up(session(january(6), 5)),
    session(january(5), 1, group_reading),
    session(january(4), 30),
    session(january(4), 20, individual_writing, at: "13:00"),
  ]
  expect notes_of(case) == [
    "Delivered but not credited: 5 minutes of individual reading",
    "Delivered but not credited: 20 minutes of individual writing",
    "Waiting for this week to end: 1 minute of group reading",
    "Waiting for this week to end: 30 minutes of individual reading",
  ]
}

test "in the printed ledger, the lines under a need add up to it" (seed: Int) {
  ledger = recalculate(some_case(seed)).ledger
  var needs = List<Text>(), left = 0
  for line in paragraph(ledger_text(ledger), 0)[1..] {
    words = line.words().list()
    if line.ends_with("required") {
      expect left == 0
      needs.push(line)
      left = words[3].to_int() else panic("that's the need's minutes")
    } else {
      left -= words[0].to_int() else panic("that's the line's minutes")
    }
  }

  expect left == 0
  expect needs == ledger.needs.map(need => "{need.week} {need.service} {need.minutes} required")
}

test "the JSON reads back as the statement" (seed: Int) {
  case = some_case(seed)
  Statement { balances, schedule, ledger, no_room } = recalculate(case)
  read = json.decode_strict<Document>(json_text(case, recalculate(case)))
  expect read.student == case.student and read.as_of == case.as_of and read.balances == balances
  expect read.make_ups == schedule.make_ups and read.holds == schedule.holds
  expect read.unscheduled == schedule.unscheduled
  expect read.needs == ledger.needs and read.entries == ledger.entries
  expect read.unused == ledger.unused and read.no_room == no_room
}

// One week's half hour is owed, and the only free time is on the calendar's last day.
fn last_line(free_time: Str) -> Text {
  plans = Plans {
    original: plan(november(16), [(individual_reading, 30)]),
    amended: plan(november(23), []),
  }

  timetable = Timetable { free_periods: [period("2026-11-27", free_time)] }
  case = Case { student: "Sam", as_of: november(23), plans, calendar: term(), log: [], timetable }
  text(case, recalculate(case)).lines().last() else ""
}

test last_line {
  "09:00-09:01" => "STILL OWED, with no session scheduled: 29 minutes."
  "09:00-09:29" => "STILL OWED, with no session scheduled: 1 minute."
  "09:00-09:30" => "Nothing is left to schedule."
}

test "a name can't add a line of its own to the report" {
  forged = "x\nNothing is left to schedule."
  service = Service { setting: :group, subject: forged }
  case = Case {
    student: forged,
    as_of: november(6),
    plans: Plans { original: plan(november(2), []), amended: plan(november(2), [(service, 30)]) },
    calendar: term(),
    log: [session(november(2), 10, Service { ..service, setting: :individual })],
  }

  expect not text(case, recalculate(case)).lines().any(line => line.starts_with("Nothing"))
}

fn caseload_report(caseload: Caseload) -> Text {
  caseload_text(caseload, recalculate_caseload(caseload))
}

test "a caseload's report ends with the teacher's part" {
  expect caseload_report(ana_and_ben()).ends_with("""
    Nothing is left to schedule.

    The teacher's schedule
    Day             Time         Minutes  Student  Make-up session
    Mon 2027-01-11  09:00-09:30       30  Ana      individual reading
    Tue 2027-01-12  09:00-09:30       30  Ben      individual reading
    Wed 2027-01-13  09:00-09:30       30  Ana      individual reading

    Student  Owed  Scheduled  Unscheduled
    Ana        90         60           30
    Ben        30         30            0
    STILL OWED, with no session scheduled: 30 minutes.

    """)
}

test "the report and the JSON say whose time there was no room for" {
  var caseload = ana_and_ben()
  caseload.students[1].regular_sessions = []
  caseload.students[1].commitments = caseload.free_periods
  expect caseload_report(caseload).ends_with("""
    The teacher's schedule
    No make-up sessions are scheduled.
    No make-ups in the week of 2027-01-11: no room for 30 minutes of regular time for Ben

    Student  Owed  Scheduled  Unscheduled
    Ana        90          0           90
    Ben        30          0           30
    STILL OWED, with no session scheduled: 120 minutes.

    """)
  document = json.parse(caseload_json_text(caseload, recalculate_caseload(caseload)))
  expect json.equals(
    document.at("no_room").json(),
    `[{"week": "2027-01-11", "student": "Ben", "minutes": 30}]`,
  )
}

test "time that's held after a student's date is in their report, and in the teacher's" {
  caseload = january_caseload([ana_on_fridays(), student_with("Ben", 90, make_ups_by: january(8))])
  report = caseload_report(caseload)
  days = [11, 12, 13, 18, 19, 20, 25, 26, 27].map(day => day_text(january(day)))
  kept = "(none: kept for regular sessions)"
  expect paragraph(report, 6)[1..] == days.map(day => "{day} 09:00-09:30 30 {kept}")
  expect paragraph(report, 8)[2..] == days.map(day => "{day} 09:00-09:30 30 Ben {kept}")
}

expect no_room_line(NoRoom { week: january(11), student: "B\nen", minutes: 1 })
  == "No make-ups in the week of 2027-01-11: no room for 1 minute of regular time for B\u{fffd}en\n"

test "the teacher's part lists everyone's time by date, start and the list's order" (seed: Int) {
  caseload = some_caseload(seed)
  statement = recalculate_caseload(caseload)
  var rows = List<(Date, Int, Int, Span, Text)>()
  for at, student in statement.students {
    for each in student.schedule.make_ups {
      rows.push((each.date, each.time.start, at, each.time, "{each.service}"))
    }

    for each in student.schedule.holds {
      rows.push((each.date, each.time.start, at, each.time, "(none: kept for regular sessions)"))
    }
  }

  var expected: List<Text> = [
    "The teacher's schedule",
    if rows.is_empty() {
      "No make-up sessions are scheduled."
    } else {
      "Day Time Minutes Student Make-up session"
    },
  ]
  for (date, start, at, time, what) in rows.sorted_by(row => (row.0, row.1, row.2)) {
    expected.push("{day_text(date)} {time} {time.end - start} {caseload.students[at].name} {what}")
  }

  expected += statement.no_room.map(each => warning_for(each))
  expect paragraph(caseload_report(caseload), 4 * caseload.students.size) == expected
}

test "a single case shows all that its caseload of one does" (seed: Int) {
  case = some_case(seed)
  caseload = caseload_of(case)
  alone = text(case, recalculate(case))
  together = caseload_report(caseload)
  for at in [0, 1, 3] { expect paragraph(alone, at) == paragraph(together, at) }

  // The teacher's part has a title, and a line for each of the student's. Any more are its own.
  rows = paragraph(together, 2)
  expect paragraph(alone, 2) == rows + paragraph(together, 4)[1 + rows.size..]

  document = json.parse(caseload_json_text(caseload, recalculate_caseload(caseload)))
  var expected = document.at("students").item(0).tree()
  _ = expected.put("no_room", document.at("no_room").tree())
  expect json.equals(json_text(case, recalculate(case)), expected.root().json())
}
