import random
import ./generated/cases { after, pick }
import ./fixtures { january }

// Any day of the eight years from 2027, of which two are leap years.
fn some_day(edit rng: random.Rng) -> Date { after(january(1), rng.below(8 * 365)) }

fn is_accepted(first: Date, last: Date) -> Bool {
  json.try_decode<Closure>("\{\"first\": \"{first}\", \"last\": \"{last}\"}") is not none
}

test "a break is refused if either of its years is mistyped" (seed: Int) {
  var rng = random.new(seed)
  first = some_day(edit rng)
  last = after(first, rng.below(100))
  expect is_accepted(first, last)
  for years in [-1000, -10, -1, 1, 10, 1000] {
    expect not is_accepted(first.plus_months(12 * years) else panic("that's a date"), last)
    expect not is_accepted(first, last.plus_months(12 * years) else panic("that's a date"))
  }
}

test "a closure is accepted exactly when it has from 1 to 365 days" (seed: Int) {
  var rng = random.new(seed)
  first = some_day(edit rng)
  last = after(first, pick(edit rng, [-1, 0, 180, 363, 364, 365, 366]))
  expect is_accepted(first, last) == (1 <= first.through(last).size <= 365)
}
