// Adds the ledger up by service.
part lemmas/balances

import json { Json }
import ./district { District }
import ./ledger { Entry, Ledger, counted }
import ./plans { Need, Service }
import ./sessions { Outcome }

// Where one service's required minutes went. Each is in exactly one of the five fields that follow
// `required`.
pub data Balance {
  service: Service,
  required: Int,
  delivered: Int,    // Credited from sessions of this service.
  substituted: Int,  // Credited from sessions of other services, at the district's rates.
  excused: Int,
  missed: Int,
  not_offered: Int,  // No session covers these, often because the amendment added them.
  owed: Int,
}

pub Balance is Json

// What a service's needs add up to, less what was delivered toward them or let off by the district.
pub spec fn still_owed(ledger: Ledger, service: Service) -> Int {
  ledger.needs.filter(need => need.service == service).sum(need => Int(need.minutes))
    - ledger.entries.sum(entry => if settles(entry, service, ledger.district) {
      entry.minutes
    } else {
      0
    })
}

spec fn settles(entry: Entry, service: Service, district: District) -> Bool {
  entry.rate.to == service
    and (entry.outcome == :delivered
      or (entry.outcome == :excused and not district.excused_time_is_owed))
}

// The minutes of a service's needs that sessions with this outcome account for.
spec fn accounted(entries: [Entry], service: Service, outcome: Outcome) -> Int {
  entries.sum(entry => if entry.rate.to == service and entry.outcome == outcome {
    entry.minutes
  } else {
    0
  })
}

// Every required minute is in one part of the balance, and each part is what the ledger has for it.
pub spec fn adds_up(b: Balance, ledger: Ledger) -> Bool {
  opaque
  b.required
      == ledger.needs.filter(need => need.service == b.service).sum(need => Int(need.minutes))
    and b.required == b.delivered + b.substituted + b.excused + b.missed + b.not_offered
    and b.delivered == accounted(
      ledger.entries.filter(entry => entry.rate.from == b.service),
      b.service,
      :delivered,
    )
    and b.substituted == accounted(
      ledger.entries.filter(entry => entry.rate.from != b.service),
      b.service,
      :delivered,
    )
    and b.excused == accounted(ledger.entries, b.service, :excused)
    and b.missed == accounted(ledger.entries, b.service, :missed)
    and b.delivered >= 0
    and b.substituted >= 0
    and b.excused >= 0
    and b.missed >= 0
    and b.not_offered >= 0
}

pub fn balance(ledger: Ledger, service: Service) -> Balance {
  claim result.service == service and result.owed == still_owed(ledger, service)
  claim adds_up(result, ledger) and result.owed >= 0

  required = ledger.needs.filter(need => need.service == service).sum(need => Int(need.minutes))
  var delivered = 0, substituted = 0, excused = 0, missed = 0
  for at, entry in ledger.entries {
    invariant ledger.entries[..at].sum(entry => if settles(entry, service, ledger.district) {
      entry.minutes
    } else {
      0
    }) == delivered + substituted + if ledger.district.excused_time_is_owed { 0 } else { excused }

    invariant delivered == accounted(
      ledger.entries[..at].filter(entry => entry.rate.from == service),
      service,
      :delivered,
    )
    invariant substituted == accounted(
      ledger.entries[..at].filter(entry => entry.rate.from != service),
      service,
      :delivered,
    )
    invariant excused == accounted(ledger.entries[..at], service, :excused)
    invariant missed == accounted(ledger.entries[..at], service, :missed)
    invariant delivered >= 0 and substituted >= 0 and excused >= 0 and missed >= 0
    invariant delivered + substituted + excused + missed
      == ledger.entries[..at].sum(entry => if entry.rate.to == service { entry.minutes } else { 0 })

    if entry.rate.to != service { continue }
    match entry.outcome {
      :delivered if entry.rate.from == service => delivered += entry.minutes
      :delivered => substituted += entry.minutes
      :excused => excused += entry.minutes
      :missed => missed += entry.minutes
    }
  }

  proof entries_fit_needs(ledger, service)
  not_offered = required - delivered - substituted - excused - missed
  owed = missed + not_offered + if ledger.district.excused_time_is_owed { excused } else { 0 }
  Balance { service, required, delivered, substituted, excused, missed, not_offered, owed }
}
