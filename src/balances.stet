// Adds the ledger up by service.
import json { Json }
import ./district { District }
import ./ledger { Entry, Ledger }
import ./plans { Service }

// Where one service's required minutes went. Each is in exactly one of the five fields that follow
// `required`.
pub data Balance {
  service: Service,
  required: Int,
  delivered: Int,    // Credited from sessions of this service.
  substituted: Int,  // Credited from sessions of other services, at the district's rates.
  excused: Int,
  missed: Int,
  not_offered: Int,  // No session covers these, often because the amendment added them.
  owed: Int,
}

pub Balance is Json

// What a service's needs add up to, less what was delivered toward them or let off by the district.
pub spec fn still_owed(ledger: Ledger, service: Service) -> Int {
  ledger.needs.filter(need => need.service == service).sum(need => Int(need.minutes))
    - ledger.entries.sum(entry => if settles(entry, service, ledger.district) {
      entry.minutes
    } else {
      0
    })
}

spec fn settles(entry: Entry, service: Service, district: District) -> Bool {
  entry.rate.to == service
    and (entry.outcome == :delivered
      or (entry.outcome == :excused and not district.excused_time_is_owed))
}

pub fn balance(ledger: Ledger, service: Service) -> Balance {
  claim result.service == service and result.owed == still_owed(ledger, service)

  required = ledger.needs.filter(need => need.service == service).sum(need => Int(need.minutes))
  var delivered = 0, substituted = 0, excused = 0, missed = 0
  for at, entry in ledger.entries {
    invariant ledger.entries[..at].sum(entry => if settles(entry, service, ledger.district) {
      entry.minutes
    } else {
      0
    }) == delivered + substituted + if ledger.district.excused_time_is_owed { 0 } else { excused }

    if entry.rate.to != service { continue }
    match entry.outcome {
      :delivered if entry.rate.from == service => delivered += entry.minutes
      :delivered => substituted += entry.minutes
      :excused => excused += entry.minutes
      :missed => missed += entry.minutes
    }
  }

  not_offered = required - delivered - substituted - excused - missed
  owed = missed + not_offered + if ledger.district.excused_time_is_owed { excused } else { 0 }
  Balance { service, required, delivered, substituted, excused, missed, not_offered, owed }
}
