// The record of which logged minutes were counted toward which need. Only `Ledger.count` adds to
// it, so its claims hold in whatever order the counting is done.
import json { Json }
import ./district { District, Rate }
import ./plans { Need }
import ./sessions { Outcome, Session }

// Some minutes of one session, which is named by its position in the log.
pub data Draw { session: Size, minutes: Int }

// Says that the `draws` account for `minutes` of a need, which is named by its position.
pub data Entry { need: Size, outcome: Outcome, rate: Rate, draws: List<Draw>, minutes: Int }

pub Entry is Json

pub type Ledger {
  pub readonly district: District,
  pub readonly log: List<Session>,
  pub readonly needs: List<Need>,
  pub readonly entries: List<Entry>,
  pub readonly unused: List<Int>,  // For each session, the minutes that no entry draws on.
  pub readonly open: List<Int>,    // For each need, the minutes that no entry accounts for.
}

pub fn Ledger.new(
  take district: District,
  take log: List<Session>,
  take needs: List<Need>,
) -> Ledger {
  unused = log.map(session => session.time.minutes())
  open = needs.map(need => Int(need.minutes))
  Ledger { district, log, needs, entries: [], unused, open }
}

// Delivered time can make up an earlier week, but an absence belongs to its own.
fn is_in_time(session: Session, need: Need) -> Bool {
  week = session.date.monday()
  if session.outcome == :delivered { week >= need.week } else { week == need.week }
}

// Counts as much as it can toward a need, from those candidates that have this outcome and the
// rate's service. It takes them in order, and pools them so that an odd minute isn't lost from
// each.
pub fn Ledger.count(edit self, need: Size, outcome: Outcome, rate: Rate, candidates: [Size]) {
  require need < @needs.size and rate.to == @needs[need].service and @district.allows(rate)

  usable = candidates.filter(at => {
    session = @log[at]
    session.service == rate.from
      and session.outcome == outcome
      and is_in_time(session, @needs[need])
  })

  affordable = min(@open[need], rate.worth(usable.sum(at => @unused[at])))
  if affordable == 0 { return }

  draws = draw(edit @unused, usable, rate.cost(affordable))
  minutes = min(affordable, rate.worth(draws.sum(each => each.minutes)))
  @open[need] -= minutes
  @entries.push(Entry { need, outcome, rate, draws, minutes })
}

// Takes up to `wanted` unused minutes from the sessions, in order.
fn draw(edit unused: List<Int>, sessions: [Size], wanted: Int) -> List<Draw> {
  var draws = List<Draw>(), left = wanted
  for session in sessions {
    minutes = min(left, unused[session])
    if minutes <= 0 { continue }
    unused[session] -= minutes
    left -= minutes
    draws.push(Draw { session, minutes })
  }

  draws
}
