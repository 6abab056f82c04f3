// The district's rules.
import json { Json }
import ./plans { Minutes, Service }

// Every `minutes` of the service `from` count as `count_as` minutes of the service `to`.
pub data Rate { from: Service, to: Service, minutes: Minutes, count_as: Minutes }

pub type Substitutions = List<Rate>
  where it.all(rate => rate.from != rate.to), "a service can't substitute for itself",
    Set.of(it.map(rate => (rate.from, rate.to))).size == it.size, "gives two rates for one pair"

pub data District {
  substitutions: Substitutions = [],
  excused_time_is_owed: Bool = false,
  shortest_make_up: Minutes = 1,
  most_make_up_per_day: Minutes = 24 * 60,
} where shortest_make_up <= most_make_up_per_day, "the shortest make-up is over the daily limit"

pub Rate is Json
pub District is Json

// A service counts for itself minute for minute, and otherwise only at a rate that's listed.
pub fn District.allows(self, rate: Rate) -> Bool {
  (rate.from == rate.to and rate.minutes == rate.count_as) or @substitutions.has(rate)
}

// A minute is worth more at rate `a` than at rate `b`.
spec fn is_better(a: Rate, b: Rate) -> Bool { a.count_as * b.minutes > b.count_as * a.minutes }

// The rates in the order that they're applied: each service for itself, and then the substitutions
// from the most generous down. Equal ones stay in the district's order.
pub fn District.rates(self, services: [Service]) -> List<Rate> {
  claim every rate in result { @allows(rate) }
  claim result.size == services.size + @substitutions.size
  claim every at, service in services { result[at].from == service and result[at].to == service }
  claim is_permutation(result[services.size..], @substitutions)
  claim every later in services.size..result.size {
    every earlier in services.size..later { not is_better(result[later], result[earlier]) }
  }

  claim keeps_ties(result[services.size..], @substitutions, (a, b) => is_better(a, b))

  var substitutions: List<Rate> = copy @substitutions
  substitutions.sort_with((a, b) => a.count_as * b.minutes > b.count_as * a.minutes)
  services.map(service => Rate { from: service, to: service, minutes: 1, count_as: 1 })
    + substitutions
}

// What some minutes of `from` are worth as `to`. Rounding down favors the student.
pub fn Rate.worth(self, given: Int) -> Int {
  require given >= 0
  claim result >= 0 and result * @minutes <= given * @count_as < (result + 1) * @minutes

  given * @count_as / @minutes
}

// The fewest minutes of `from` that are worth `wanted` minutes of `to`.
pub fn Rate.cost(self, wanted: Int) -> Int {
  claim (result - 1) * @count_as < wanted * @minutes <= result * @count_as

  (wanted * @minutes).ceil_div(@count_as)
}
