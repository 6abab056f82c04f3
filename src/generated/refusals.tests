// Generated cases, which have to be refused just when there's a reason to.
import random
import time { Date }
import ./cases { after, days_left_out, pick, services, some_case, some_draft }
import ../../owed { recalculate }
import ../plans { Service }
import ../sessions { Outcome, Session, Span }

test "a crowded log is refused exactly when a minute is in it twice" (seed: Int) {
  var rng = random.new(seed), case = some_case(seed)
  var taken = Map<(Date, Int), Int>(), absent = Map<(Date, Int, Service), Int>()
  case.log = []
  for _ in 0..rng.below(9) {
    date = after(case.as_of, -rng.below(2))
    start = 9 * 60 + rng.below(20)
    time = Span { start, end: start + 1 + rng.below(5) }
    outcome = pick(edit rng, Outcome.all)
    service = pick(edit rng, services)
    case.log.push(Session { date, time, service, outcome })
    for minute in time.start..time.end {
      if outcome != :missed { taken.increment((date, minute)) }
      if outcome != :delivered { absent.increment((date, minute, service)) }
    }
  }

  if (taken.values() + absent.values()).any(times => times > 1) {
    expect recalculate(case) fails :logged_twice(_, _)
  } else {
    expect recalculate(case) succeeds
  }
}

test "a calendar is refused exactly when it leaves out a weekday, and for the first" (seed: Int) {
  case = some_draft(seed)
  if days_left_out(case).first() is some(first) {
    expect recalculate(case) fails :calendar_too_short(named) and named == first
  } else {
    expect recalculate(case) succeeds
  }
}
