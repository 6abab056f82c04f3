part of balances

// No need is given more than it asks, and so no service is.
proof fn entries_fit_needs(ledger: Ledger, service: Service) {
  spec needs = ledger.needs
  claim ledger.entries.sum(entry => if entry.rate.to == service { entry.minutes } else { 0 })
    <= needs.filter(need => need.service == service).sum(need => Int(need.minutes))

  adds_up_by_need(ledger.entries, needs, service)
  positions = range_list(0, needs.size)
  sum_le(
    positions,
    at => if needs[at].service == service { counted(ledger.entries, at) } else { 0 },
    at => if needs[at].service == service { Int(needs[at].minutes) } else { 0 },
  )
  prove positions.sum(at => if needs[at].service == service { Int(needs[at].minutes) } else { 0 })
    == needs.sum(need => if need.service == service { Int(need.minutes) } else { 0 })
}

proof fn adds_up_by_need(entries: [Entry], needs: [Need], service: Service) {
  require every entry in entries {
    entry.need < needs.size and entry.rate.to == needs[entry.need].service
  }

  claim entries.sum(entry => if entry.rate.to == service { entry.minutes } else { 0 })
    == range_list(0, needs.size)
      .sum(at => if needs[at].service == service { counted(entries, at) } else { 0 })

  last = entries.last() else return
  earlier = entries[..entries.size - 1]
  adds_up_by_need(earlier, needs, service)
  sum_differs_at(
    range_list(0, needs.size),
    last.need,
    at => if needs[at].service == service { counted(entries, at) } else { 0 },
    at => if needs[at].service == service { counted(earlier, at) } else { 0 },
  )
}
