// The record of which logged minutes were counted toward which need. Only `Ledger.count` adds to
// it, so its claims hold in whatever order the counting is done.
part lemmas/ledger

import json { Json }
import ./district { District, Rate }
import ./plans { Need, Service }
import ./sessions { Outcome, Session }

// Some minutes of one session, which is named by its position in the log.
pub data Draw { session: Size, minutes: Int }

// Says that the `draws` account for `minutes` of a need, which is named by its position.
pub data Entry { need: Size, outcome: Outcome, rate: Rate, draws: List<Draw>, minutes: Int }

pub Entry is Json

pub type Ledger {
  pub readonly district: District,
  pub readonly log: List<Session>,
  pub readonly needs: List<Need>,
  pub readonly entries: List<Entry>,
  pub readonly unused: List<Int>,  // For each session, the minutes that no entry draws on.
  pub readonly open: List<Int>,    // For each need, the minutes that no entry accounts for.
}
  claim @unused.size == @log.size and @open.size == @needs.size

  // No minute is used twice: what's drawn from a session and what's left add up to its length.
  claim every at, session in @log {
    @unused[at] >= 0 and drawn(@entries, at) + @unused[at] == session.time.end - session.time.start
  }

  // No need is given more than it requires, and the rest of it stays open.
  claim every at, need in @needs {
    @open[at] >= 0 and counted(@entries, at) + @open[at] == need.minutes
  }

  claim every entry in @entries { is_justified(entry, @district, @log, @needs) }
  claim every entry in @entries { wastes_nothing(entry) }

spec fn drawn_by(draws: [Draw], session: Int) -> Int {
  draws.sum(draw => if draw.session == session { draw.minutes } else { 0 })
}

pub spec fn drawn(entries: [Entry], session: Int) -> Int {
  entries.sum(entry => drawn_by(entry.draws, session))
}

pub spec fn counted(entries: [Entry], need: Int) -> Int {
  entries.sum(entry => if entry.need == need { entry.minutes } else { 0 })
}

// An entry is worth no more than its draws are at a rate that the district allows between their
// service and the need's. It never draws on an earlier week, and an absence stays in its own.
pub spec fn is_justified(entry: Entry, district: District, log: [Session], needs: [Need]) -> Bool {
  rate = entry.rate
  entry.need < needs.size
    and rate.to == needs[entry.need].service
    and (if rate.from == rate.to {
      rate.minutes == rate.count_as
    } else {
      district.substitutions.has(rate)
    })
    and 0 <= entry.minutes
    and entry.minutes * rate.minutes <= entry.draws.sum(draw => draw.minutes) * rate.count_as
    and every draw in entry.draws {
      draw.minutes > 0
        and draw.session < log.size
        and log[draw.session].service == rate.from
        and log[draw.session].outcome == entry.outcome
        and log[draw.session].date.monday() >= needs[entry.need].week
        and (entry.outcome == :delivered
          or log[draw.session].date.monday() == needs[entry.need].week)
    }
}

// An entry gives all that its draws are worth, or else it couldn't have drawn a minute less.
pub spec fn wastes_nothing(entry: Entry) -> Bool {
  opaque
  Rate { minutes, count_as, .. } = entry.rate
  given = entry.draws.sum(draw => draw.minutes)
  (entry.minutes + 1) * minutes > given * count_as
    or entry.minutes * minutes > (given - 1) * count_as
}

// Time that's logged with this outcome leaves the requirement owed.
pub spec fn leaves_owed(outcome: Outcome, district: District) -> Bool {
  outcome == :missed or (outcome == :excused and district.excused_time_is_owed)
}

// The minutes of a need that are still owed.
pub spec fn unmet(ledger: Ledger, need: Int) -> Int {
  (ledger.open.get(need) else 0) + ledger.entries.sum(entry => {
    if entry.need == need and leaves_owed(entry.outcome, ledger.district) {
      entry.minutes
    } else {
      0
    }
  })
}

// The session has this outcome and service, and is in the need's week or can make it up.
pub spec fn could_count(session: Session, need: Need, outcome: Outcome, service: Service) -> Bool {
  opaque
  session.service == service
    and session.outcome == outcome
    and (session.date.monday() == need.week
      or (outcome == :delivered and session.date.monday() > need.week))
}

// The unused minutes of those candidates that could count toward a need.
pub spec fn at_hand(
  log: [Session],
  unused: [Int],
  need: Need,
  outcome: Outcome,
  service: Service,
  candidates: [Size],
) -> Int {
  opaque
  range_list(0, log.size).sum(at => {
    if (any each in candidates { each == at }) and could_count(log[at], need, outcome, service) {
      unused.get(at) else 0
    } else {
      0
    }
  })
}

// Either the need is down to its floor, or what's left of the candidates isn't worth a minute at
// this rate.
pub spec fn is_exhausted(
  ledger: Ledger,
  need: Int,
  outcome: Outcome,
  rate: Rate,
  candidates: [Size],
  floor: Int,
) -> Bool {
  opaque
  0 <= need < ledger.needs.size
    and (ledger.open[need] <= floor
      or at_hand(ledger.log, ledger.unused, ledger.needs[need], outcome, rate.from, candidates)
          * rate.count_as
        < rate.minutes)
}

// `later` is `earlier` with more time of this outcome counted. That settles a debt, or explains it.
pub spec fn follows(later: Ledger, earlier: Ledger, outcome: Outcome) -> Bool {
  later.district == earlier.district
    and later.log == earlier.log
    and later.needs == earlier.needs
    and (every at in 0..later.log.size { later.unused[at] <= earlier.unused[at] })
    and every at in 0..later.needs.size {
      settled = if leaves_owed(outcome, later.district) {
        0
      } else {
        earlier.open[at] - later.open[at]
      }

      later.open[at] <= earlier.open[at] and unmet(later, at) == unmet(earlier, at) - settled
    }
}

pub fn Ledger.new(
  take district: District,
  take log: List<Session>,
  take needs: List<Need>,
) -> Ledger {
  unused = log.map(session => session.time.minutes())
  open = needs.map(need => Int(need.minutes))
  Ledger { district, log, needs, entries: [], unused, open }
}

// Delivered time can make up an earlier week, but an absence belongs to its own.
fn is_in_reach(session: Session, need: Need) -> Bool {
  week = session.date.monday()
  if session.outcome == :delivered { week >= need.week } else { week == need.week }
}

// Counts as much as it can toward a need, from those candidates that have this outcome and the
// rate's service. It takes them in order, and pools them so that an odd minute isn't lost from
// each. It stops once no more than `floor` of the need's minutes are open.
pub fn Ledger.count(
  edit self,
  need: Size,
  outcome: Outcome,
  rate: Rate,
  candidates: [Size],
  floor: Int = 0,
) {
  require need < @needs.size and rate.to == @needs[need].service
  proved require @district.allows(rate) and floor >= 0
  claim @district == old @district and @log == old @log and @needs == old @needs
  claim follows(self, old self, outcome)
  claim is_exhausted(self, need, outcome, rate, candidates, floor)

  usable = candidates.filter(at => {
    session = @log[at]
    session.service == rate.from
      and session.outcome == outcome
      and is_in_reach(session, @needs[need])
  })

  affordable = min(max(@open[need] - floor, 0), rate.worth(usable.sum(at => @unused[at])))
  prove every at in candidates {
    at < @log.size and could_count(@log[at], @needs[need], outcome, rate.from) == usable.has(at)
  }

  proof at_hand_is_listed(@log, @unused, @needs[need], outcome, rate.from, candidates, usable)
  if affordable == 0 { return }

  spec total = usable.sum(at => @unused[at])
  draws = draw(edit @unused, usable, rate.cost(affordable))
  minutes = min(affordable, rate.worth(draws.sum(each => each.minutes)))
  prove minutes * rate.minutes <= draws.sum(draw => draw.minutes) * rate.count_as
  prove every each in draws { usable.has(each.session) }
  entry = Entry { need, outcome, rate, draws, minutes }
  prove is_justified(entry, @district, @log, @needs)
  prove wastes_nothing(entry)
  proof at_hand_is_listed(@log, @unused, @needs[need], outcome, rate.from, candidates, usable)
  proof remainder_is_worthless(
    rate,
    total,
    affordable,
    entry.draws.sum(each => each.minutes),
    usable.sum(at => @unused[at]),
    minutes,
  )
  @open[need] -= minutes
  @entries.push(entry)
}

// Takes up to `wanted` unused minutes from the sessions, in order.
fn draw(edit unused: List<Int>, sessions: [Size], wanted: Int) -> List<Draw> {
  proved require every at in sessions { at < unused.size }
  claim unused.size == (old unused).size
  claim every at in 0..unused.size {
    drawn_by(result, at) + unused[at] == (old unused)[at] and unused[at] >= min((old unused)[at], 0)
  }

  claim every each in result { each.minutes > 0 and sessions.has(each.session) }
  claim result.sum(each => each.minutes) <= max(wanted, 0)
  claim every at in 0..unused.size { unused[at] <= (old unused)[at] }
  claim result.sum(each => each.minutes) >= wanted or every at in sessions { unused[at] <= 0 }
  claim sessions.sum(at => unused[at]) + result.sum(each => each.minutes)
    <= sessions.sum(at => (old unused)[at])

  var draws = List<Draw>(), left = wanted
  for position, session in sessions {
    invariant draws.sum(each => each.minutes) == wanted - left
    invariant left <= 0 or every at in sessions[..position] { unused[at] <= 0 }
    invariant sessions.sum(at => unused[at]) + wanted - left <= sessions.sum(at => (old unused)[at])

    minutes = min(left, unused[session])
    if minutes <= 0 { continue }
    unused[session] -= minutes
    left -= minutes
    draws.push(Draw { session, minutes })
  }

  draws
}
