// Writes a statement for a person to read.
import printf
import unicode
import ./owed { Case, Statement }

pub fn text(case: Case, statement: Statement) -> Text {
  [heading(case, statement), balance_table(case, statement)].join("\n")
}

fn heading(case: Case, statement: Statement) -> Text {
  needs = statement.ledger.needs
  weeks = if needs.is_empty() {
    "No week is due yet."
  } else {
    "It covers the weeks of {needs[0].week} to {needs[needs.size - 1].week}."
  }

  "Minutes owed to {printf.replace_control_chars(case.student)} as of {case.as_of}\n"
    + "The amended plan took effect on {case.plans.amended.effective}. {weeks}\n"
}

// A table with its headings above it, which are separated by commas in `headings`.
fn table_of(headings: Str, rows: [List<Text>], alignments: [unicode.Align]) -> Text {
  var lines: List<List<Text>> = [headings.split(',').map(heading => Text(heading))]
  lines.extend(rows)
  unicode.format_table(lines, alignments)
}

fn balance_table(case: Case, statement: Statement) -> Text {
  rows = statement.balances.map(b => {
    minutes = [b.required, b.delivered, b.substituted, b.excused, b.missed, b.not_offered, b.owed]
    ["{b.service}"] + minutes.map(n => "{n}")
  })

  headings = "Service,Required,Delivered,Substituted,Excused,Missed,Not offered,Owed"
  sum = if case.district.excused_time_is_owed { "excused + missed" } else { "missed" }
  table_of(headings, rows, [:left, :right, :right, :right, :right, :right, :right, :right])
    + "Owed = {sum} + not offered\n"
}
