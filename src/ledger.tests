import ./fixtures {
  group_rate, group_reading, individual_reading, individual_writing, november, session,
}

// A ledger with two needs for individual reading, in the weeks of November 2 and 9.
fn two_weeks(rate: Rate, take log: List<Session>) -> Ledger {
  needs = [2, 9].map(day => Need { week: november(day), service: individual_reading, minutes: 30 })
  Ledger.new(District { substitutions: [rate] }, log, needs)
}

test "minutes that one need has used are gone for the next" {
  rate = group_rate(2, 1)
  var ledger = two_weeks(rate, [session(november(9), 100, group_reading)])
  ledger.count(1, :delivered, rate, [0])
  expect ledger.open == [30, 0] and ledger.unused == [40]
  ledger.count(0, :delivered, rate, [0])
  expect ledger.open == [10, 0] and ledger.unused == [0]
}

test "sessions are pooled before rounding, and the odd minute stays unused" {
  rate = group_rate(3, 1)
  var ledger = two_weeks(rate, [
    session(november(2), 20, group_reading),
    session(november(3), 20, group_reading),
  ])
  ledger.count(0, :delivered, rate, [0, 1])
  draws: List<Draw> = [Draw { session: 0, minutes: 20 }, Draw { session: 1, minutes: 19 }]
  expect ledger.entries == [Entry { need: 0, outcome: :delivered, rate, draws, minutes: 13 }]
  expect ledger.unused == [0, 1]
}

test "naming a session twice doesn't count it twice" {
  rate = group_rate(2, 1)
  var ledger = two_weeks(rate, [session(november(2), 20, group_reading)])
  ledger.count(0, :delivered, rate, [0, 0])
  expect ledger.open == [20, 30]
}

test "a generous rate doesn't count more than is needed" {
  rate = group_rate(1, 4)
  var ledger = two_weeks(rate, [session(november(2), 20, group_reading)])
  ledger.count(0, :delivered, rate, [0])
  expect ledger.open == [0, 30] and ledger.unused == [12]
}

test "the wrong service, the wrong outcome and the wrong week count for nothing" {
  rate = group_rate(1, 1)
  var ledger = two_weeks(rate, [
    session(november(9), 30, individual_writing),
    session(november(10), 30, group_reading, :excused),
    session(november(6), 30, group_reading),
  ])
  ledger.count(1, :delivered, rate, [0, 1, 2])
  ledger.count(0, :excused, rate, [0, 1, 2])
  expect ledger.entries.is_empty()
}
