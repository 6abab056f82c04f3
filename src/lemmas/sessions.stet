part of sessions

pub proof fn no_absence_is_repeated(log: [Session]) {
  require has_no_clash(log)
  claim has_each_absence_once(log)
}

// Sessions that clash are both among those that weren't missed, or among one service's absences.
pub proof fn clash_is_found(log: [Session]) {
  require none_overlap(log.filter(session => session.outcome != :missed))
  require every each in log {
    none_overlap(
      log.filter(session => session.outcome != :delivered and session.service == each.service)
    )
  }

  claim has_no_clash(log)

  prove every j in 0..log.size {
    every i in 0..j { not clash(log[i], log[j]) }
  } by {
    service = log[j].service
    kept_pair_is_apart(log, session => session.outcome != :missed, i, j)
    kept_pair_is_apart(
      log,
      session => session.outcome != :delivered and session.service == service,
      i,
      j,
    )
  }
}

proof fn kept_pair_is_apart(log: [Session], keeps: fn(Session) -> Bool, i: Int, j: Int) {
  require 0 <= i < j < log.size and none_overlap(log.filter(keeps))
  claim not (keeps(log[i]) and keeps(log[j]) and share_a_minute(log[i], log[j]))
}
