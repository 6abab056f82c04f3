part of sessions

pub proof fn no_absence_is_repeated(log: [Session]) {
  require has_no_clash(log)
  claim has_each_absence_once(log)
}

// Sessions that clash are both among those that weren't missed, or among one service's absences.
pub proof fn clash_is_found(log: [Session]) {
  require none_overlap(log.filter(session => session.outcome != :missed))
  require every each in log {
    none_overlap(
      log.filter(session => session.outcome != :delivered and session.service == each.service)
    )
  }

  claim has_no_clash(log)
}
