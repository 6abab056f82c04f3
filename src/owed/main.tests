// These tests run the real main on a simulated machine.
import json
import tasks
import server/scenarios { CommandResult, run_command }
import ../calendar { Closure }
import ../fixtures {
  ana_on_fridays, caseload_of, date_of, individual_reading, january, january_case, session,
  student_with,
}
import ../plans { Service }

const example_bytes: [u8] = embed "../../examples/maya.json"
const expected_report: [u8] = embed "../../examples/maya.txt"
const expected_ledger: [u8] = embed "../../examples/maya-ledger.txt"
const caseload_bytes: [u8] = embed "../../examples/caseload.json"
const expected_caseload: [u8] = embed "../../examples/caseload.txt"

fn example() -> Text { example_bytes.utf8_lossy() }

fn with_tool(scene: fn()) {
  scenarios.run(main, autostart: false, files: [("maya.json", example())], scene)
}

// What the command says about the example once `from` has been changed to `to`.
fn refusal(from: Str, to: Str) -> Text {
  ran = run_command("", input: example().replace(from, to))
  expect ran.exit_code == 1 and ran.stdout == ""
  ran.stderr
}

test "the example is read from a file or from standard input" with scenarios {
  with_tool(() => {
    expected = CommandResult { stdout: expected_report.utf8_lossy() }
    expect run_command("maya.json") == expected
    expect run_command("", input: example()) == expected
  })
}

test "the ledger follows the report" with scenarios {
  with_tool(() => {
    expect run_command("maya.json --ledger").stdout
      == "{expected_report.utf8_lossy()}\n{expected_ledger.utf8_lossy()}"
  })
}

test "JSON has the balances, the schedule and the ledger" with scenarios {
  with_tool(() => {
    document = json.parse(run_command("maya.json --json").stdout)
    expect document.at("balances").item(0).at("owed").int() == 156
    expect document.at("make_ups").item(1).at("time").text() == "09:30-09:50"
    expect document.at("unscheduled").at("group reading").int() == 30
    expect document.at("entries").item(0).at("draws").item(0).at("session").int() == 15
  })
}

test "delivered time that counts for nothing is pointed out" with scenarios {
  with_tool(() => {
    misspelled = example().replace(
      `reading", "outcome": "delivered", "make_up"`,
      `raeding", "outcome": "delivered", "make_up"`,
    )
    expect run_command("", input: misspelled).stdout
      .contains("Delivered but not credited: 30 minutes of individual raeding\n")
  })
}

test "a file that can't be read is named, with exit code 2" with scenarios {
  with_tool(() => {
    expect run_command("x")
      == CommandResult { exit_code: 2, stderr: "owed: \"x\": no such file or folder\n" }
  })
}

test "a case that contradicts itself is refused" with scenarios {
  with_tool(() => {
    expect refusal("2026-11-09", "2027-11-09")
      == "owed: the amended plan takes effect after as_of\n"
    expect refusal("2026-11-09", "2025-11-09")
      .contains("the amended plan begins before the original")
    expect refusal("2027-01-07", "2027-01-09")
      == "owed: the log has a session on 2027-01-09, which is after as_of\n"
    expect refusal("2026-11-05", "2026-11-03").contains("the log overlaps on 2026-11-03")
    expect refusal("2026-11-27", "2026-11-25").contains("ends before it begins")
    expect refusal(`"from": "group`, `"from": "individual`).contains("can't substitute for itself")
    second_rate =
      `{"from": "group reading", "to": "individual reading", "minutes": 1, "count_as": 1}`
    expect refusal(`"substitutions": [`, `"substitutions": [` + second_rate + ",")
      .contains("gives two rates for one pair")
    expect refusal(`"count_as": 1`, `"count_as": 0`).contains("count_as")
    expect refusal(`per_day": 45`, `per_day": 10`).contains("over the daily limit")
    expect refusal("excused_time_is_owed", "excused_is_owed").contains("excused_is_owed")
  })
}

// The example, with other dates for its original plan, its calendar and `as_of`.
fn redated(
  began: Str = "2026-10-26",
  first_day: Str = "2026-08-31",
  last_day: Str = "2027-01-22",
  as_of: Str = "2027-01-08",
) -> Text {
  example()
    .replace(`"effective": "2026-10-26`, `"effective": "` + began)
    .replace(`"first_day": "2026-08-31`, `"first_day": "` + first_day)
    .replace(`"last_day": "2027-01-22`, `"last_day": "` + last_day)
    .replace(`"as_of": "2027-01-08`, `"as_of": "` + as_of)
}

fn refused_for(date: Str) -> CommandResult {
  advice = "extend the calendar and list days without school as closed"
  CommandResult { exit_code: 1, stderr: "owed: the calendar doesn't cover {date}: {advice}\n" }
}

test "a calendar that's too short is refused, with the first weekday that it lacks" with scenarios {
  with_tool(() => {
    expect run_command("", input: redated(first_day: "2027-01-04")) == refused_for("2026-10-26")
    expect run_command("", input: redated(first_day: "2025-08-25", last_day: "2026-06-12"))
      == refused_for("2026-10-26")
    expect run_command("", input: redated(last_day: "2027-01-07")) == refused_for("2027-01-08")
  })
}

test "a calendar needn't cover the weekend at either end" with scenarios {
  with_tool(() => {
    input = redated(
      began: "2026-10-24",
      first_day: "2026-10-26",
      last_day: "2027-01-08",
      as_of: "2027-01-10",
    )
    document = json.parse(run_command("--json", input: input).stdout)
    expect document.at("balances").item(0).at("owed").int() == 156
    expect document.at("balances").item(1).at("owed").int() == 30
    expect document.at("unscheduled").at("individual reading").int() == 156
    expect document.at("unscheduled").at("group reading").int() == 30
  })
}

fn with_summer_closed(input: Str) -> Text {
  input.replace(`"closed": [`, `"closed": [{"first": "2026-07-01", "last": "2026-10-25"},`)
}

test "a plan that began in the summer needs the summer in the calendar" with scenarios {
  with_tool(() => {
    short = redated(began: "2026-07-01")
    expect run_command("", input: short) == refused_for("2026-07-01")
    expect run_command("", input: with_summer_closed(short)) == refused_for("2026-07-01")

    extended = redated(began: "2026-07-01", first_day: "2026-07-01")
    expect run_command("", input: with_summer_closed(extended))
      == CommandResult { stdout: expected_report.utf8_lossy() }
  })
}

test "a missed session may overlap what took its place" with scenarios {
  with_tool(() => {
    expect run_command("", input: example().replace("2026-10-29", "2026-10-27")).exit_code == 0
  })
}

// The example, with a date for its make-ups.
fn example_by(date: Str) -> Text {
  example().replace(`"as_of"`, `"make_ups_by": "` + date + `", "as_of"`)
}

test "a date for the make-ups adds a third line to the report, and nothing to the JSON"
    with scenarios {
  with_tool(() => {
    expect run_command("", input: example_by("2027-06-01")).stdout
      == expected_report.utf8_lossy()
        .replace("2027-01-04.\n", "2027-01-04.\nMake-ups are due by 2027-06-01.\n")
    expect run_command("--json", input: example_by("2027-06-01")) == run_command("maya.json --json")
  })
}

test "a date for the make-ups has to be a real one" with scenarios {
  with_tool(() => {
    ran = run_command("", input: example_by("2027-02-30"))
    expect ran.exit_code == 1 and ran.stdout == "" and ran.stderr.starts_with("owed: make_ups_by: ")
  })
}

test "a null for the make-ups' date is the same as none" with scenarios {
  with_tool(() => {
    case = example().replace(`"as_of"`, `"make_ups_by": null, "as_of"`)
    expect run_command("", input: case) == CommandResult { stdout: expected_report.utf8_lossy() }

    caseload = caseload_bytes.utf8_lossy().replace(`"Ben",`, `"Ben", "make_ups_by": null,`)
    expect run_command("--caseload", input: caseload)
      == CommandResult { stdout: expected_caseload.utf8_lossy() }
  })
}

// Changes one byte of the example, or truncates it there.
test "damaged input doesn't crash or hang the library" (position: u16, new_byte: u8?) {
  var input = copy example_bytes
  index = Int(position) % input.size
  if new_byte is some(byte) { input[index] = byte } else { input.truncate(index) }
  case = json.decode_strict<owed.Case>(input) catch _ { return }
  _ = tasks.isolated(limits: tasks.Limits { cpu: :total(10s), memory: 1 << 30 }, () => {
    report.text(case, owed.recalculate(case) catch _ { return 0 }).size
  })
}

test "a caseload's report has each student's, and then the teacher's part" with scenarios {
  with_tool(() => {
    expect run_command("--caseload", input: caseload_bytes.utf8_lossy())
      == CommandResult { stdout: expected_caseload.utf8_lossy() }
  })
}

test "in a caseload, each student's ledger follows their report" with scenarios {
  with_tool(() => {
    var expected = expected_caseload.utf8_lossy()
    for (minutes, next) in [(90, "Minutes owed to Ben"), (30, "The teacher's schedule")] {
      ledger = """
        Week of     Service             Minutes  As           From
        2027-01-04  individual reading       {minutes}  required
                                             {minutes}  not offered
        """
      expected = expected.replace(next, "{ledger}\n\n{next}")
    }

    expect run_command("--caseload --ledger", input: caseload_bytes.utf8_lossy()).stdout == expected
  })
}

test "a caseload's JSON has each student's, and what there was no room for" with scenarios {
  with_tool(() => {
    ran = run_command("--caseload --json", input: caseload_bytes.utf8_lossy())
    document = json.parse(ran.stdout)
    expect document.root().entries().map(each => Text(each.name)) == ["students", "no_room"]
    ben = document.at("students").item(1)
    expect ben.at("student").text() == "Ben"
    expect ben.at("make_ups").item(0).at("date").text() == "2027-01-12"
    expect document.at("no_room").json() == "[]"
  })
}

test "in a caseload, only a student who has a date has the line about it" with scenarios {
  with_tool(() => {
    input = caseload_bytes.utf8_lossy().replace(`"Ben",`, `"Ben", "make_ups_by": "2027-01-12",`)
    var expected = expected_caseload.utf8_lossy().lines().map(line => Text(line))
    heading = expected.find("Minutes owed to Ben as of 2027-01-08") else panic("Ben has a report")
    expected.insert(heading + 2, "Make-ups are due by 2027-01-12.")
    expect run_command("--caseload", input: input).stdout == expected.join("\n") + "\n"
  })
}

// What the command says about the example caseload after these replacements.
fn caseload_refusal(changes: [(Str, Str)]) -> Text {
  var input = caseload_bytes.utf8_lossy()
  for (from, to) in changes { input = input.replace(from, to) }
  ran = run_command("--caseload", input: input)
  expect ran.exit_code == 1 and ran.stdout == ""
  ran.stderr
}

test "a caseload is refused with the names of the students" with scenarios {
  with_tool(() => {
    expect caseload_refusal([("Ben", "Ana")]) == "owed: the caseload lists Ana twice\n"
    expect caseload_refusal([("2027-01-08", "2027-01-01")])
      == "owed: Ana: the amended plan takes effect after as_of\n"

    log = `"log": [{"date": "2027-01-05", "outcome": "delivered", `
    ana = log + `"time": "09:00-09:30", "service": "individual reading"}],`
    ben = log + `"time": "09:29-10:00", "service": "group reading"}]`
    expect caseload_refusal([(`"log": [],`, ana), (`"log": []`, ben)])
      == "owed: the logs of Ana and Ben overlap on 2027-01-05: "
        + "only group sessions can be delivered at once\n"
  })
}

test "a fault in a student's JSON has their name, and waits for earlier refusals" with scenarios {
  with_tool(() => {
    twice: (Str, Str) = ("30}]", `30}, {"service": "individual reading", "minutes_per_week": 5}]`)
    expect caseload_refusal([twice]) == "owed: Ben: plans.original: lists a service twice\n"
    expect caseload_refusal([twice, ("2027-01-08", "2027-01-01")]).starts_with("owed: Ana: ")
    expect caseload_refusal([twice, ("Ben", "Ana")]) == "owed: the caseload lists Ana twice\n"
    expect caseload_refusal([(`"Ben",`, `"Ben", "make_ups_by": "2027-02-30",`)])
      .starts_with("owed: Ben: make_ups_by: ")
  })
}

test "a caseload's unknown fields are refused, and it isn't taken for a case" with scenarios {
  with_tool(() => {
    expect caseload_refusal([("free_periods", "free")]).starts_with("owed: free: ")
    expect caseload_refusal([("regular_sessions", "regular")]).starts_with("owed: Ana: regular: ")
    expect run_command("--caseload maya.json").exit_code == 1
    expect run_command("", input: caseload_bytes.utf8_lossy()).exit_code == 1
  })
}

// Runs the command on a case, or with --caseload on its caseload of one.
fn run_on(case: owed.Case, options: Str = "") -> CommandResult {
  run_command(options, input: json_of(case, options))
}

fn json_of(case: owed.Case, options: Str) -> Text {
  if options.contains("--caseload") { json.encode(caseload_of(case)) } else { json.encode(case) }
}

fn closure(first: Str, last: Str) -> Closure {
  Closure { first: date_of(first), last: date_of(last) }
}

test "a holiday with a mistyped year is refused" with scenarios {
  with_tool(() => {
    var case = january_case(ana_on_fridays())
    case.calendar.closed = [closure("2027-01-18", "2027-01-18")]
    reason = "lasts more than 365 days: check its years, or list it in parts"
    for options in ["", "--caseload"] {
      mistyped = json_of(case, options).replace(`"first":"2027`, `"first":"2026`)
      expect run_command(options, input: mistyped)
        == CommandResult { exit_code: 1, stderr: "owed: calendar.closed[0]: {reason}\n" }
    }
  })
}

test "a closure of 365 days is accepted, even beside another that it touches" with scenarios {
  with_tool(() => {
    var case = january_case(ana_on_fridays())
    for added in [closure("2026-01-19", "2027-01-18"), closure("2026-01-18", "2026-01-18")] {
      case.calendar.closed.push(added)
      document = json.parse(run_on(case, "--json").stdout)
      expect document.at("balances").item(0).at("owed").int() == 0
    }
  })
}

fn no_room_on(day: Int) -> Text {
  "No make-ups in the week of 2027-01-{day}: no room for 30 minutes of regular time for Ana\n"
}

const kept = "09:00-09:30       30  (none: kept for regular sessions)\n"

test "a single case says when its regular time won't fit" with scenarios {
  with_tool(() => {
    case = january_case(student_with("Ana", 120))
    printed = run_on(case).stdout
    lines = [11, 18, 25].map(day => no_room_on(day)).join("")
    expect printed.count(kept) == 9 and printed.contains("2027-01-27  {kept}{lines}\nService")

    document = json.parse(run_on(case, "--json").stdout)
    expect document.at("no_room").items().count() == 3
    expect json.equals(
      document.at("no_room").item(0).json(),
      `{"week": "2027-01-11", "student": "Ana", "minutes": 30}`,
    )
  })
}

test "a single case's lines about no room end with the week of its date" with scenarios {
  with_tool(() => {
    printed = run_on(january_case(student_with("Ana", 120, make_ups_by: january(12)))).stdout
    expect printed.count(kept) == 3
      and printed.contains("2027-01-13  {kept}{no_room_on(11)}\nService")
  })
}

test "a case whose regular time just fits has no line about no room, and an empty list"
    with scenarios {
  with_tool(() => {
    case = january_case(student_with("Ana", 90))
    printed = run_on(case).stdout
    expect printed.count(kept) == 9 and not printed.contains("no room")
    expect json.parse(run_on(case, "--json").stdout).at("no_room").json() == "[]"
  })
}

test "a caseload doesn't repeat what there was no room for with each student" with scenarios {
  with_tool(() => {
    case = january_case(student_with("Ana", 120))
    for options in ["--caseload", "--caseload --ledger"] {
      expect run_on(case, options).stdout.count("no room") == 3
    }

    expect run_on(case, "--caseload --json").stdout.count("no_room") == 1
  })
}

test "an absence from a misspelled service is in neither the report nor the ledger" with scenarios {
  with_tool(() => {
    case = january_case(student_with("Ana", 30))
    misspelled = Service { ..individual_reading, subject: "Reading" }
    logged = owed.Case { ..case, log: [session(january(5), 30, misspelled, :excused)] }
    for options in ["", "--ledger"] { expect run_on(logged, options) == run_on(case, options) }

    printed = run_on(logged, "--json")
    expect printed.exit_code == 0 and run_on(logged, "--json --ledger") == printed
  })
}
