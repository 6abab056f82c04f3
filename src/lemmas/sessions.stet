part of sessions

pub proof fn no_minute_is_repeated(log: [Session]) {
  require has_no_clash(log)
  claim has_each_minute_once(log)

  prove every date: Date {
    every minute in 0..24 * 60 {
      sessions_at(log, date, minute) <= 1
        and every service: Service { absences_at(log, service, date, minute) <= 1 }
    }
  }
}

// Sessions that clash are both among those that weren't missed, or among one service's absences.
proof fn clash_is_found(log: [Session]) {
  require none_overlap(log.filter(session => session.outcome != :missed))
  require every each in log {
    none_overlap(
      log.filter(session => session.outcome != :delivered and session.service == each.service)
    )
  }

  claim has_no_clash(log)
}
