// When the teacher is free, and what's already booked.
import json { Json }
import time { Date }
import ./plans { Service }
import ./sessions { Span }

pub table Weekday | number: Int {
  monday          | 1
  tuesday         | 2
  wednesday       | 3
  thursday        | 4
  friday          | 5
}

// It's written as "monday" for every Monday, or as a date.
pub type Day = weekly(Weekday) | once(Date)

pub Day is Shown {
  fn text(self) -> Text {
    match self {
      :weekly(weekday) => weekday.name
      :once(date) => "{date}"
    }
  }
}

pub Day is FromText {
  misfit = `must be a date, or a day from "monday" to "friday"`

  fn read(text: Str) -> Day? {
    if Weekday.from_name(text.lower_ascii()) is some(weekday) { return :weekly(weekday) }
    :once(try Date.parse(text))
  }
}

pub fn Day.includes(self, date: Date) -> Bool {
  match self {
    :weekly(weekday) => weekday.number == date.weekday()
    :once(only) => only == date
  }
}

// The note is only for whoever keeps the timetable.
pub data Period { day: Day, time: Span, note: Text = "" }

// One of the student's sessions under the amended plan.
pub data RegularSession { day: Day, time: Span, service: Service }

pub data Timetable {
  free_periods: List<Period> = [],
  regular_sessions: List<RegularSession> = [],
  commitments: List<Period> = [],  // Anything else that the teacher or the student has to attend.
}

pub Timetable is Json

// The minute is in a free period, and in no regular session or other commitment.
pub spec fn is_free(timetable: Timetable, date: Date, minute: Int) -> Bool {
  opaque
  (any each in timetable.free_periods {
    each.day.includes(date) and each.time.start <= minute < each.time.end
  })
    and (every each in timetable.regular_sessions {
      not (each.day.includes(date) and each.time.start <= minute < each.time.end)
    })
    and (every each in timetable.commitments {
      not (each.day.includes(date) and each.time.start <= minute < each.time.end)
    })
}

pub spec fn is_all_free(timetable: Timetable, date: Date, time: Span) -> Bool {
  every minute in time.start..time.end { is_free(timetable, date, minute) }
}

// Each span ends before the next begins.
pub spec fn are_apart(spans: [Span]) -> Bool {
  every j in 0..spans.size {
    every i in 0..j { spans[i].end < spans[j].start }
  }
}

// A regular session of this service has the minute to itself.
pub spec fn is_regular(timetable: Timetable, service: Service, date: Date, minute: Int) -> Bool {
  opaque
  (any each in timetable.regular_sessions {
    each.day.includes(date) and each.time.start <= minute < each.time.end
  })
    and (every each in timetable.regular_sessions {
      each.service == service
        or not (each.day.includes(date) and each.time.start <= minute < each.time.end)
    })
    and (every each in timetable.commitments {
      not (each.day.includes(date) and each.time.start <= minute < each.time.end)
    })
}

pub spec fn regular_time(timetable: Timetable, service: Service, date: Date) -> Int {
  opaque
  range_list(0, 24 * 60).count(minute => is_regular(timetable, service, date, minute))
}

// The spans have every free minute of the day and no other, and don't touch.
pub spec fn are_the_openings(spans: [Span], timetable: Timetable, date: Date) -> Bool {
  (every span in spans { is_all_free(timetable, date, span) })
    and (every minute in 0..24 * 60 {
      if is_free(timetable, date, minute) {
        any span in spans { span.start <= minute < span.end }
      }
    })
    and are_apart(spans)
}

// The stretches of a day that a free period covers and nothing else claims, in order.
pub fn Timetable.openings(self, date: Date) -> List<Span> {
  claim are_the_openings(result, self, date)

  free = times_on(@free_periods, date)
  regular = @regular_sessions.filter(each => each.day.includes(date)).map(each => each.time)
  uncovered(free, regular + times_on(@commitments, date))
}

fn times_on(periods: [Period], date: Date) -> List<Span> {
  periods.filter_map(each => if each.day.includes(date) { each.time } else { none })
}

// The minutes of a service's regular sessions on some days. A minute that's listed twice counts
// once. One that a commitment or another service also claims doesn't count, since it may be lost.
pub fn Timetable.regular_minutes(self, service: Service, days: [Date]) -> Int {
  claim result == days.sum(date => regular_time(self, service, date))

  days.sum(date => @regular_minutes_on(service, date))
}

fn Timetable.regular_minutes_on(self, service: Service, date: Date) -> Int {
  claim result == regular_time(self, service, date)

  own = @regular_sessions
    .filter(each => each.service == service and each.day.includes(date))
    .map(each => each.time)
  prove if own.is_empty() {
    every minute in 0..24 * 60 { not is_regular(self, service, date, minute) }
  }

  if own.is_empty() { return 0 }
  others = @regular_sessions
    .filter(each => each.service != service and each.day.includes(date))
    .map(each => each.time)
  covers = others + times_on(@commitments, date)
  prove every minute in 0..24 * 60 {
    is_regular(self, service, date, minute) == is_exposed(minute, own, covers)
  }

  uncovered(own, covers).sum(span => span.minutes())
}

spec fn is_exposed(minute: Int, spans: [Span], covers: [Span]) -> Bool {
  (any span in spans { span.start <= minute < span.end })
    and not any span in covers { span.start <= minute < span.end }
}

spec fn is_uncovered(run: Span, spans: [Span], covers: [Span]) -> Bool {
  every minute in run.start..run.end {
    spans.any(span => span.has(minute)) and not covers.any(span => span.has(minute))
  }
}

// For each minute of the day, whether it's in one of `spans` and in none of `covers`.
fn exposed_minutes(spans: [Span], covers: [Span]) -> [Bool; 24 * 60] {
  claim every minute in 0..24 * 60 { result[minute] == is_exposed(minute, spans, covers) }

  var exposed = [false; 24 * 60]
  for span in spans { exposed[span.start..span.end].fill(true) }

  for cover in covers { exposed[cover.start..cover.end].fill(false) }

  exposed
}

// The longest runs of minutes that are in one of `spans` and in none of `covers`.
pub fn uncovered(spans: [Span], covers: [Span]) -> List<Span> {
  claim every run in result { is_uncovered(run, spans, covers) }
  claim every minute in 0..24 * 60 {
    if is_exposed(minute, spans, covers) {
      any run in result { run.start <= minute < run.end }
    }
  }

  claim are_apart(result)
  claim result.sum(run => run.end - run.start)
    == range_list(0, 24 * 60).count(minute => is_exposed(minute, spans, covers))

  var runs = List<Span>()
  first = spans.min_by(span => span.start)?.start else return runs
  end = spans.max_by(span => span.end)?.end else return runs
  exposed = exposed_minutes(spans, covers)
  prove every minute in 0..24 * 60 {
    if is_exposed(minute, spans, covers) { first <= minute < end }
  }

  for minute in first..end {
    invariant are_apart(runs)
      and every run in runs { run.end <= minute and is_uncovered(run, spans, covers) }

    invariant runs.sum(run => run.end - run.start)
      == range_list(0, minute).count(done => is_exposed(done, spans, covers))

    if not exposed[minute] { continue }
    if runs.last() is some(run) and run.end == minute {
      runs[runs.size - 1] = Span { start: run.start, end: minute + 1 }
    } else {
      runs.push(Span { start: minute, end: minute + 1 })
    }
  }

  runs
}
