// The district's rules.
import json { Json }
import ./plans { Minutes, Service }

// Every `minutes` of the service `from` count as `count_as` minutes of the service `to`.
pub data Rate { from: Service, to: Service, minutes: Minutes, count_as: Minutes }

pub type Substitutions = List<Rate>
  where it.all(rate => rate.from != rate.to), "a service can't substitute for itself",
    Set.of(it.map(rate => (rate.from, rate.to))).size == it.size, "gives two rates for one pair"

pub data District { substitutions: Substitutions = [] }

pub Rate is Json
pub District is Json

// A service counts for itself minute for minute, and otherwise only at a rate that's listed.
pub fn District.allows(self, rate: Rate) -> Bool {
  (rate.from == rate.to and rate.minutes == rate.count_as) or @substitutions.has(rate)
}

// What some minutes of `from` are worth as `to`. Rounding down favors the student.
pub fn Rate.worth(self, given: Int) -> Int { given * @count_as / @minutes }

// The fewest minutes of `from` that are worth `wanted` minutes of `to`.
pub fn Rate.cost(self, wanted: Int) -> Int { (wanted * @minutes).ceil_div(@count_as) }
