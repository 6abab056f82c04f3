import ./balances { Balance, balance }
import ./fixtures {
  group_phonics, group_rate, group_reading, individual_reading, individual_writing, make_up,
  november, plan, session, term,
}

import ./plans { Minutes, Service }

const half_rate = District { substitutions: [group_rate(2, 1)] }

// An hour a week of group reading, which becomes an hour of individual reading on November 9.
fn credited(log: [Session], as_of: Int, district: District = half_rate) -> Ledger {
  plans = Plans {
    original: plan(november(2), [(group_reading, 60)]),
    amended: plan(november(9), [(individual_reading, 60)]),
  }

  credit(plans, term(closed: [27]), log, district, november(as_of))
}

fn owed(ledger: Ledger) -> (Int, Int) {
  (balance(ledger, group_reading).owed, balance(ledger, individual_reading).owed)
}

test "group time counts in full before the amendment, and at the district's rate after it" {
  log = [session(november(2), 60, group_reading), session(november(9), 60, group_reading)]
  expect owed(credited(log, 13)) == (0, 30)
  expect owed(credited(log, 13, District {})) == (0, 60)
}

test "missed time, excused time and time that was never offered are kept apart" {
  log = [
    session(november(9), 10, individual_reading),
    session(november(10), 10, group_reading),
    session(november(11), 30, group_reading, :excused),
    session(november(12), 20, group_reading, :missed),
  ]
  expected = Balance {
    service: individual_reading,
    required: 60,
    delivered: 10,
    substituted: 5,
    excused: 15,
    missed: 10,
    not_offered: 20,
    owed: 30,
  }

  expect balance(credited(log, 13), individual_reading) == expected

  strict = District { ..half_rate, excused_time_is_owed: true }
  expect balance(credited(log, 13, strict), individual_reading) == Balance { ..expected, owed: 45 }
}

test "extra time makes up an earlier week, and never pays for a later one" {
  expect owed(credited([session(november(16), 120, individual_reading)], 20)) == (60, 0)
  expect owed(credited([session(november(9), 120, individual_reading)], 20)) == (60, 60)
}

test "a make-up isn't spent on an excused absence" {
  log = [
    session(november(16), 60, individual_reading, :excused),
    make_up(session(november(17), 60, individual_reading)),
  ]
  expect owed(credited(log, 20)) == (60, 0)
}

test "a make-up does pay for an absence that the district says is owed" {
  log = [
    session(november(9), 60, individual_reading, :excused),
    make_up(session(november(10), 60, individual_reading)),
  ]
  expect owed(credited(log, 13, District { excused_time_is_owed: true })) == (60, 0)
}

test "an absence cancels nothing from another week, a closed day or a make-up" {
  absence = each(
    session(november(16), 60, individual_reading, :excused),
    session(november(27), 60, individual_reading, :excused),
    make_up(session(november(24), 60, individual_reading, :excused)),
  )
  expect owed(credited([session(november(17), 60, individual_reading), absence], 27))
    == (60, 60 + 48)
}

test "in a week that isn't over, only a make-up counts toward the past" {
  expect owed(credited([session(november(16), 60, individual_reading)], 17)) == (60, 60)
  expect owed(credited([make_up(session(november(16), 60, individual_reading))], 17)) == (60, 0)
}

test "a session that could count toward two services goes to its own, and then to the best rate" {
  requires: List<(Service, Minutes)> = [
    (individual_reading, 60),
    (individual_writing, 60),
    (group_reading, 20),
  ]
  plans = Plans { original: plan(november(2), []), amended: plan(november(2), requires) }
  district = District {
    substitutions: [group_rate(3, 1), Rate { ..group_rate(2, 1), to: individual_writing }],
  }

  ledger = credit(plans, term(), [session(november(2), 60, group_reading)], district, november(6))
  expect plans.services().map(service => balance(ledger, service).owed) == [60, 40, 0]
}

test "substitutions don't chain" {
  plans = Plans {
    original: plan(november(2), []),
    amended: plan(november(2), [(individual_writing, 60)]),
  }

  onward = Rate { from: individual_reading, to: individual_writing, minutes: 1, count_as: 1 }
  district = District { substitutions: [group_rate(1, 1), onward] }
  expect credit(
    plans,
    term(),
    [session(november(2), 60, group_reading)],
    district,
    november(6),
  ).open == [60]
}

test "equal rates go in the district's order, even if another order would leave less owed" {
  amended = plan(november(2), [(individual_reading, 30), (individual_writing, 30)])
  plans = Plans { original: plan(november(2), []), amended }
  log = [session(november(2), 60, group_reading), session(november(3), 60, group_phonics)]
  reading = group_rate(2, 1)
  writing = Rate { ..reading, to: individual_writing }
  for (first, second, left) in [(reading, writing, 30), (writing, reading, 0)] {
    district = District { substitutions: [first, second, Rate { ..reading, from: group_phonics }] }
    expect credit(plans, term(), log, district, november(6)).open == [0, left]
  }
}

test "two weeks' half minutes don't add up to a minute" {
  log = [
    session(november(2), 60, group_reading),
    session(november(9), 30, group_reading),
    session(november(16), 30, group_reading),
  ]
  ledger = credited(log, 20, District { substitutions: [group_rate(4, 3)] })
  expect balance(ledger, individual_reading).substituted == 44
}

test "two weeks' odd logged minutes do add up" {
  log = [
    session(november(2), 60, group_reading),
    session(november(9), 45, group_reading),
    session(november(16), 45, group_reading),
  ]
  expect balance(credited(log, 20), individual_reading).substituted == 45
}

// Phonics counts as individual reading, and a minute of that as so many of group reading.
fn two_rates(count_as: Minutes = 2) -> District {
  District {
    substitutions: [
      Rate { from: group_phonics, to: individual_reading, minutes: 2, count_as: 1 },
      Rate { from: individual_reading, to: group_reading, minutes: 1, count_as },
    ],
  }
}

fn phonics_and_absence() -> List<Session> {
  [session(november(2), 60, group_phonics), session(november(3), 30, individual_reading, :excused)]
}

// The balances of a week that requires 30 minutes of individual reading and 60 of group reading.
fn one_week(log: [Session], district: District) -> (Balance, Balance) {
  both = plan(november(2), [(individual_reading, 30), (group_reading, 60)])
  ledger = credit(Plans { original: both, amended: both }, term(), log, district, november(6))
  (balance(ledger, individual_reading), balance(ledger, group_reading))
}

test "an absence cancels none of a service that attending would have added nothing to" {
  (individual, group) = one_week(phonics_and_absence(), two_rates(each(2, 1)))
  expect (individual.substituted, individual.owed) == (30, 0)
  expect (group.excused, group.not_offered, group.owed) == (0, 60, 60)
}

test "an absence cancels as much as attending would have freed a substitute to give" {
  var district = two_rates()
  district.substitutions.push(Rate {
    from: group_phonics,
    to: group_reading,
    minutes: 3,
    count_as: 1,
  })

  (individual, group) = one_week(phonics_and_absence(), district)
  expect (individual.substituted, group.excused, group.owed) == (30, 20, 40)
}

test "an absence goes to its own service if no substitute has covered that" {
  (individual, group) =
    one_week([session(november(3), 30, individual_reading, :excused)], two_rates())
  expect (individual.excused, group.owed) == (30, 60)
}

test "an absence that's owed anyway isn't limited by what attending would have earned" {
  (_, group) =
    one_week(phonics_and_absence(), District { ..two_rates(), excused_time_is_owed: true })
  expect (group.excused, group.owed) == (60, 60)
}

test "a session that can't be excused doesn't let another absence cancel more" {
  other = each(
    session(november(7), 30, individual_reading, :excused),
    make_up(session(november(4), 30, individual_reading, :excused)),
    session(november(4), 30, individual_reading, :missed),
  )
  (_, group) = one_week(phonics_and_absence() + [other], two_rates())
  expect (group.excused, group.owed) == (0, 60)
}

test "what an absence doesn't cancel can be made up like any other shortfall" {
  log = phonics_and_absence() + [make_up(session(november(4), 25, group_reading))]
  (_, group) = one_week(log, two_rates())
  expect (group.delivered, group.excused, group.owed) == (25, 0, 35)
}
