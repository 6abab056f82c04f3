// Examples of the cases that are refused, and of some that only look as if they should be.
import ./fixtures { group_reading, individual_reading, november, plan, session, span, term }
import ../owed { recalculate }
import ./sessions { Outcome }

fn case_with(take log: List<Session>) -> Case {
  plans = Plans {
    original: plan(november(2), []),
    amended: plan(november(2), [(individual_reading, 60)]),
  }

  Case { student: "Sam", as_of: november(6), plans, calendar: term(), log }
}

test "an overlap is refused whatever the two services are, and if either was excused" {
  first = session(november(2), 30, individual_reading, each(Outcome.delivered, :excused))
  second = Session {
    ..first,
    time: span(each("09:00-09:30", "09:10-09:20", "09:29-10:00")),
    service: each(individual_reading, group_reading),
    outcome: each(Outcome.delivered, :excused),
    is_make_up: each(false, true),
  }

  expect recalculate(case_with([first, second])) fails :logged_twice(_, _)
}

test "an overlap is found with another session logged between the two" {
  between = each(
    session(november(2), 30, individual_reading, at: "13:00"),
    session(november(3), 30, individual_reading),
    Session { ..session(november(2), 30, individual_reading, :missed), time: span("09:05-09:10") },
  )
  first = session(november(2), 30, individual_reading)
  log = [first, between, Session { ..first, time: span("09:15-09:45") }]
  expect recalculate(case_with(log)) fails :logged_twice(_, _)
}

test "one absence can't be logged twice, or as both missed and excused" {
  missed = session(november(2), 30, individual_reading, :missed)
  again = Session { ..missed, outcome: each(Outcome.missed, :excused) }
  expect recalculate(case_with([missed, again])) fails :logged_twice(_, _)
}

test "sessions that only touch are both credited, and one on the last day isn't ahead" {
  log = [
    session(november(6), 60, group_reading),
    session(november(6), 20, individual_reading, at: "10:00"),
  ]
  expect recalculate(case_with(log)).balances[0].owed == 40
}

test "a case with another fault is refused for that, and not for its calendar" {
  logged = session(november(3), 30, individual_reading)
  case = Case { ..case_with([]), calendar: Calendar { ..term(), first_day: november(4) } }
  expect recalculate(case) fails :calendar_too_short(_)
  expect recalculate(Case { ..case, log: [logged, logged] }) fails :logged_twice(_, _)
  expect recalculate(Case { ..case, log: [logged], as_of: november(2) }) fails :logged_ahead(_)
  expect recalculate(Case {
    ..case,
    plans: Plans { ..case.plans, amended: plan(november(9), []) },
  }) fails :not_retroactive
}
