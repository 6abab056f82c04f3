// Adds the ledger up by service.
import json { Json }
import ./ledger { Ledger }
import ./plans { Service }

// Where one service's required minutes went. Each is in exactly one of the five fields that follow
// `required`.
pub data Balance {
  service: Service,
  required: Int,
  delivered: Int,    // Credited from sessions of this service.
  substituted: Int,  // Credited from sessions of other services, at the district's rates.
  excused: Int,
  missed: Int,
  not_offered: Int,  // No session covers these, often because the amendment added them.
  owed: Int,
}

pub Balance is Json

pub fn balance(ledger: Ledger, service: Service) -> Balance {
  required = ledger.needs.filter(need => need.service == service).sum(need => Int(need.minutes))
  var delivered = 0, substituted = 0, excused = 0, missed = 0
  for entry in ledger.entries {
    if entry.rate.to != service { continue }
    match entry.outcome {
      :delivered if entry.rate.from == service => delivered += entry.minutes
      :delivered => substituted += entry.minutes
      :excused => excused += entry.minutes
      :missed => missed += entry.minutes
    }
  }

  not_offered = required - delivered - substituted - excused - missed
  owed = missed + not_offered + if ledger.district.excused_time_is_owed { excused } else { 0 }
  Balance { service, required, delivered, substituted, excused, missed, not_offered, owed }
}
