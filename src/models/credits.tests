// A plain model of the crediting rules in NOTES.md, which follows them a minute at a time.
import ../case { Case }
import ../generated/cases { services }
import ./dates { is_over, required, school_days, week_of, weeks }
import ../district { Rate }
import ../plans { Service }
import ../sessions { Outcome, Session }

pub type Model {
  case: Case,
  pub open: Map<(Service, Int), Int>,  // For a service and a week.
  unused: List<Int>,
  counted: Map<(Service, Outcome, Bool), Int> = Map(),  // The Bool is true of substitutes.
}

fn Model.new(take case: Case) -> Model {
  var open = Map<(Service, Int), Int>()
  for service in services {
    for week in weeks(case) {
      open[(service, week)] = if is_over(case, week) { required(case, service, week) } else { 0 }
    }
  }

  case.log.sort_by(session => (session.date, session.time.start))
  unused = case.log.map(session => session.time.end - session.time.start)
  Model { case, open, unused }
}

// Counts the sessions that `may_count` toward a week, at each rate in turn, while more is open than
// `keep_open` has. Every generated rate is a whole number of twelfths.
fn Model.step(
  edit self,
  outcome: Outcome,
  may_count: fn(Session, Int) -> Bool,
  keep_open: Map<(Service, Int), Int> = Map(),
) {
  own = services.map(service => Rate { from: service, to: service, minutes: 1, count_as: 1 })
  substitutes = @case.district.substitutions.sorted_by(rate => -12 * rate.count_as / rate.minutes)
  for rate in own + substitutes {
    for week in weeks(@case).reversed() {
      var pool = List<Int>()  // The session of each minute that's at hand.
      for at, session in @case.log {
        if session.service == rate.from
            and session.outcome == outcome
            and may_count(session, week) {
          pool.grow_by(@unused[at], at)
        }
      }

      edit open = @open.get_or_insert((rate.to, week), 0)
      var gained = 0, taken = 0
      kept = keep_open.get((rate.to, week)) else 0
      while open - gained > kept and (gained + 1) * rate.minutes <= pool.size * rate.count_as {
        gained += 1
        while taken * rate.count_as < gained * rate.minutes { taken += 1 }
      }

      open -= gained
      for at in pool[..taken] { @unused[at] -= 1 }
      @counted.get_or_insert((rate.to, outcome, rate.from != rate.to), 0) += gained
    }
  }
}

pub fn Model.total(self, service: Service, outcome: Outcome, kinds: [Bool] = [false, true]) -> Int {
  kinds.sum(is_substitute => @counted.get((service, outcome, is_substitute)) else 0)
}

pub fn is_absence_from(case: Case, session: Session, week: Int) -> Bool {
  not session.is_make_up
    and school_days(case, week).has(session.date)
    and session.date >= case.plans.original.effective
}

pub fn with_absences_as(outcome: Outcome, take case: Case) -> Case {
  log = case.log.map(each => if each.outcome == :excused {
    Session { ..each, outcome }
  } else {
    each
  })

  Case { ..case, log }
}

// What each service would lack in each week, had the student come to that week's excused sessions.
fn open_had_they_come(take case: Case) -> Map<(Service, Int), Int> {
  log = case.log.filter(
    each => each.outcome != :excused or is_absence_from(case, each, week_of(each.date))
  )
  var model = Model(with_absences_as(:delivered, Case { ..case, log }))
  model.step(:delivered, (each, week) => not each.is_make_up and week_of(each.date) == week)
  model.open
}

pub fn credited(case: Case) -> Model {
  is_owed = case.district.excused_time_is_owed
  var model = Model(case)
  model.step(:delivered, (each, week) => not each.is_make_up and week_of(each.date) == week)
  if not is_owed {
    model.step(
      :excused,
      (each, week) => is_absence_from(case, each, week),
      open_had_they_come(case),
    )
  }

  model.step(:delivered, (each, week) => {
    week_of(each.date) >= week and (each.is_make_up or is_over(case, week_of(each.date)))
  })

  if is_owed {
    model.step(:excused, (each, week) => is_absence_from(case, each, week))
  }

  model.step(:missed, (each, week) => is_absence_from(case, each, week))
  model
}
