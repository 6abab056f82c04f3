// Reads a case or a caseload as JSON, passes it to the library, and prints the statement.
import cli
import io
import system
import ../../owed
import ../reading
import ../report

// Works out the service minutes that a student is still owed, and schedules make-up sessions.
data Options {
  file: cli.File?,  // the case or caseload, as JSON. Without it, standard input is read
  caseload: Bool,   // read all of a teacher's students, and schedule them together
  ledger: Bool,     // also show which sessions counted toward each week
  json: Bool,       // print everything as JSON
}

Options is cli.Cli { file as "FILE" }

fn stop(exit_code: u8, message: Str) -> u8 {
  io.report(exit_code, "owed: {system.unquoted_line(message)}")
}

fn run_case(input: [u8], options: Options) -> Text {
  case = reading.read_case(input)
  statement = owed.recalculate(case)
  if options.json {
    report.json_text(case, statement)
  } else {
    report.text(case, statement, has_ledger: options.ledger)
  }
}

fn run_caseload(input: [u8], options: Options) -> Text {
  caseload = reading.read_caseload(input)
  statement = owed.recalculate_caseload(caseload)
  if options.json {
    report.caseload_json_text(caseload, statement)
  } else {
    report.caseload_text(caseload, statement, has_ledger: options.ledger)
  }
}

fn main() -> u8 {
  options = cli.read<Options>("owed") catch e { return cli.report(e) }
  input = io.reader_or_stdin(options.file?.path()).read_all() catch e { return stop(2, "{e}") }

  output = (if options.caseload {
    run_caseload(input, options)
  } else {
    run_case(input, options)
  }) catch e {
    return stop(1, "{e}")
  }

  io.with_stdout(add => add(output)) catch e { return stop(3, "the output is incomplete: {e}") }

  0
}
