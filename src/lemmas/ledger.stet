part of ledger

// Once `affordable` has been paid for out of `total`, it's all counted. If it was all that `total`
// is worth, or the minutes ran out first, then what's left isn't worth a minute.
proof fn remainder_is_worthless(
  rate: Rate,
  total: Int,
  affordable: Int,
  paid: Int,
  left: Int,
  counted: Int,
) {
  require left + paid <= total and (affordable * rate.minutes <= paid * rate.count_as or left <= 0)
  require counted == affordable or paid * rate.count_as < affordable * rate.minutes
  claim left * rate.count_as < rate.minutes
    or (counted == affordable and (affordable + 1) * rate.minutes <= total * rate.count_as)
}

// A list may name a session twice, and its sum is then only larger.
proof fn listed_sum_is_no_less(unused: [Int], listed: [Size]) {
  require (every minutes in unused { minutes >= 0 }) and every at in listed { at < unused.size }
  claim range_list(0, unused.size)
      .sum(at => if any each in listed { each == at } { unused[at] } else { 0 })
    <= listed.sum(at => unused[at])

  last = listed.last() else return
  earlier = listed[..listed.size - 1]
  listed_sum_is_no_less(unused, earlier)
  sum_differs_at(
    range_list(0, unused.size),
    last,
    at => if any each in listed { each == at } { unused[at] } else { 0 },
    at => if any each in earlier { each == at } { unused[at] } else { 0 },
  )
}

proof fn at_hand_is_listed(
  log: [Session],
  unused: [Int],
  need: Need,
  outcome: Outcome,
  service: Service,
  candidates: [Size],
  usable: [Size],
) {
  require unused.size == log.size
    and (every minutes in unused { minutes >= 0 })
    and every at in usable { at < log.size }
  require every at in candidates {
    at < log.size and could_count(log[at], need, outcome, service) == usable.has(at)
  }

  claim at_hand(log, unused, need, outcome, service, candidates) <= usable.sum(at => unused[at])

  listed_sum_is_no_less(unused, usable)
  sum_le(
    range_list(0, log.size),
    at => if (any each in candidates { each == at })
        and could_count(log[at], need, outcome, service) {
      unused.get(at) else 0
    } else {
      0
    },
    at => if any each in usable { each == at } { unused[at] } else { 0 },
  )
}

// Counting more never frees a minute, and the candidates with nothing to give make no difference.
pub proof fn stays_exhausted(
  earlier: Ledger,
  later: Ledger,
  need: Int,
  outcome: Outcome,
  rate: Rate,
  tried: [Size],
  candidates: [Size],
  floor: Int,
) {
  require is_exhausted(earlier, need, outcome, rate, tried, floor)
  require later.log == earlier.log and later.needs == earlier.needs and 0 <= need < later.needs.size
  require later.open[need] <= earlier.open[need]
    and every at in 0..later.log.size { later.unused[at] <= earlier.unused[at] }
  require every at in candidates {
    tried.has(at)
      or at >= later.log.size
      or later.unused[at] == 0
      or not could_count(later.log[at], later.needs[need], outcome, rate.from)
  }

  claim is_exhausted(later, need, outcome, rate, candidates, floor)

  log = later.log
  wanted = later.needs[need]
  prove at_hand(log, later.unused, wanted, outcome, rate.from, candidates)
    <= at_hand(log, earlier.unused, wanted, outcome, rate.from, tried)
}
