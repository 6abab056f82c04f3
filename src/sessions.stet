// The session log, and the times of day that it's written in.
part lemmas/sessions

import json { Json }
import time { Date, TimeOfDay }
import ./plans { Service }

// Minutes since midnight, by the school's clock.
pub type ClockTime = Int where 0 <= it < 24 * 60

// A part of a day, written as "09:00-09:30". The minute at `end` isn't part of it.
pub data Span { start: ClockTime, end: ClockTime } where start < end

pub fn Span.minutes(self) -> Int { @end - @start }

pub fn Span.has(self, minute: Int) -> Bool { @start <= minute < @end }

pub fn Span.overlaps(self, other: Span) -> Bool { @start < other.end and other.start < @end }

fn clock_text(at: ClockTime) -> Text { "{(at / 60).zero_pad(2)}:{(at % 60).zero_pad(2)}" }

fn read_clock(text: Str) -> ClockTime? {
  clock = try TimeOfDay.parse(text.trim())
  if clock.second > 0 or clock.ms > 0 { return none }
  clock.hour * 60 + clock.minute
}

pub Span is Shown {
  fn text(self) -> Text { "{clock_text(@start)}-{clock_text(@end)}" }
}

pub Span is FromText {
  misfit = `must be a start and a later end, as in "09:00-09:30"`

  fn read(text: Str) -> Span? {
    (before, after) = text.cut('-')
    start = try read_clock(before)
    end = try read_clock(try after)
    if start < end { Span { start, end } } else { none }
  }
}

pub type Outcome =
  | delivered
  | excused  // The student had an excused absence.
  | missed   // It didn't happen for any other reason.

// A session that was cut short is logged as two: the part that was delivered, and the rest.
pub data Session {
  date: Date,
  time: Span,
  service: Service,
  outcome: Outcome,
  is_make_up: Bool = false,
}

pub Session is Json { is_make_up as "make_up" }

spec fn share_a_minute(a: Session, b: Session) -> Bool {
  a.date == b.date and max(a.time.start, b.time.start) < min(a.time.end, b.time.end)
}

spec fn none_overlap(log: [Session]) -> Bool {
  every j in 0..log.size {
    every i in 0..j { not share_a_minute(log[i], log[j]) }
  }
}

// The two sessions share a minute, and neither was missed or both are absences from one service.
spec fn clash(a: Session, b: Session) -> Bool {
  share_a_minute(a, b)
    and ((a.outcome != :missed and b.outcome != :missed)
      or (a.outcome != :delivered and b.outcome != :delivered and a.service == b.service))
}

pub spec fn has_no_clash(log: [Session]) -> Bool {
  every j in 0..log.size {
    every i in 0..j { not clash(log[i], log[j]) }
  }
}

// How many sessions of the log could be credited, or excused, for one minute of one day.
spec fn sessions_at(log: [Session], date: Date, minute: Int) -> Int {
  log.count(each => {
    each.outcome != :missed and each.date == date and each.time.start <= minute < each.time.end
  })
}

// How many sessions of the log say that a service wasn't given in one minute of one day.
spec fn absences_at(log: [Session], service: Service, date: Date, minute: Int) -> Int {
  log.count(each => {
    each.outcome != :delivered
      and each.service == service
      and each.date == date
      and each.time.start <= minute < each.time.end
  })
}

// No minute of a day is delivered or excused twice. Nor is a minute of a service missed twice, or
// both missed and excused.
pub spec fn has_each_minute_once(log: [Session]) -> Bool {
  opaque
  every date: Date {
    every minute in 0..24 * 60 {
      sessions_at(log, date, minute) <= 1
        and every service: Service { absences_at(log, service, date, minute) <= 1 }
    }
  }
}

// A minute that's in the log twice would be counted twice. A missed session may overlap whatever
// took its place, since it cancels nothing, but not another absence from the same service.
pub fn find_clash(log: [Session]) -> (Session, Session)? {
  claim (result is none) == has_no_clash(log)

  if find_overlap(log.filter(session => session.outcome != :missed)) is some(pair) { return pair }
  for service in Set.of(log.map(session => session.service)).keys() {
    absences = log.filter(session => session.outcome != :delivered and session.service == service)
    if find_overlap(absences) is some(pair) { return pair }
  }

  proof clash_is_found(log)
  none
}

fn find_overlap(log: [Session]) -> (Session, Session)? {
  claim (result is none) == none_overlap(log)

  sorted = log.sorted_by(session => (session.date, session.time.start))
  for at in 1..sorted.size {
    // It's enough to compare neighbors, since each session so far ends before all the later ones.
    invariant every j in 0..min(at, sorted.size) {
      every i in 0..j {
        sorted[i].date < sorted[j].date
          or (sorted[i].date == sorted[j].date and sorted[i].time.end <= sorted[j].time.start)
      }
    }

    earlier = sorted[at - 1]
    later = sorted[at]
    if earlier.date == later.date and earlier.time.overlaps(later.time) { return (earlier, later) }
  }

  none
}
