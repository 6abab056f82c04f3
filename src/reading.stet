// Reads JSON for the command. Unknown fields are refused, or a misspelled rule would silently take
// its default.
import json
import ./case { Case }
import ./caseload { Caseload, Student, check_names, check_student }
import ./report { text }

pub data Refusal { reason: Text }

pub Refusal is Shown {
  fn text(self) -> Text { @reason }
}

fn explain(e: json.Error) -> Text {
  if e.path.is_empty() { "{e.reason}" } else { "{e.path}: {e.reason}" }
}

pub fn read_case(input: [u8]) -> Case {
  json.decode_strict<Case>(input) catch e { fail Refusal { reason: explain(e) } }
}

pub fn read_caseload(input: [u8]) -> Caseload {
  json.decode_strict<Caseload>(input) catch e {
    check_in_order(input) catch json.Error(first) { fail Refusal { reason: explain(first) } }
    fail Refusal { reason: explain(e) }
  }
}

// Some reasons to refuse a student, such as plans that are out of order, are found as the JSON is
// read. Reading a student at a time gives those a name, and their place in the order of refusals.
fn check_in_order(input: [u8]) {
  document = json.parse(input)
  var without_students = document.tree()
  _ = without_students.put("students", :list([]))
  caseload = without_students.root().decode_strict<Caseload>()

  students = document.at("students").items().list()
  names = students.map(each => Text(each.at("student").text()))
  check_names(names)
  for at, each in students {
    student = json.decode_strict<Student>(each.json()) catch e {
      fail Refusal { reason: "{names[at]}: {explain(e)}" }
    }

    check_student(caseload, student)
  }
}
