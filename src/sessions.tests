test "a span reads back from its text" (span: Span) { expect Span.read("{span}") == span }

test "a span has to be whole minutes of one day, in order" {
  expect Span.read("09:00 - 09:45") == Span { start: 540, end: 585 }
  expect Span.read(each("", "09:00", "09:00-09:00", "10:00-09:00", "09:00-25:00", "09:00:30-10:00"))
    is none
}

test "spans that only touch don't overlap" {
  expect not Span { start: 0, end: 30 }.overlaps(Span { start: 30, end: 60 })
  expect Span { start: 0, end: 31 }.overlaps(Span { start: 30, end: 60 })
}
