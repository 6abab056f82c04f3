// Reads a case as JSON, passes it to the library, and prints the statement.
import cli
import io
import json
import system
import ../../owed
import ../report

// Works out the service minutes that a student is still owed, and schedules make-up sessions.
data Options {
  file: cli.File?,  // the case, as JSON. Without it, standard input is read
  ledger: Bool,     // also show which sessions counted toward each week
  json: Bool,       // print everything as JSON
}

Options is cli.Cli { file as "FILE" }

fn stop(exit_code: u8, message: Str) -> u8 {
  io.report(exit_code, "owed: {system.unquoted_line(message)}")
}

fn main() -> u8 {
  options = cli.read<Options>("owed") catch e { return cli.report(e) }
  input = io.reader_or_stdin(options.file?.path()).read_all() catch e { return stop(2, "{e}") }

  // Unknown fields are refused, or a misspelled rule would silently take its default.
  case = json.decode_strict<owed.Case>(input) catch e {
    return stop(1, if e.path.is_empty() { "{e.reason}" } else { "{e.path}: {e.reason}" })
  }

  statement = owed.recalculate(case) catch e { return stop(1, "{e}") }

  output = if options.json {
    report.json_text(case, statement)
  } else if options.ledger {
    report.text_with_ledger(case, statement)
  } else {
    report.text(case, statement)
  }

  io.with_stdout(add => add(output)) catch e { return stop(3, "the output is incomplete: {e}") }

  0
}
