part of turns

// A make-up could be added from this minute on, in any of the openings.
spec fn is_ready(schedule: Schedule, date: Date, minute: Int, openings: [Span]) -> Bool {
  make_ups_end_by(schedule, date, minute)
    and are_apart(openings)
    and every opening in openings { avoids(schedule.holds, date, opening) }
}

// The make-up fits in what the student `had`, and leaves what they have now.
spec fn spends(had: Availability, now: Availability, make_up: MakeUp) -> Bool {
  now.openings == had.openings
    and now.allowance == had.allowance - make_up.time.minutes()
    and now.allowance >= 0
    and any opening in had.openings { is_within(make_up, make_up.date, opening) }
}

spec fn joins(
  before: Schedule,
  after: Schedule,
  had: Availability,
  now: Availability,
  make_up: MakeUp,
) -> Bool {
  identical(after.owed, before.owed)
    and after.holds == before.holds
    and after.make_ups == before.make_ups + [make_up]
    and spends(had, now, make_up)
}

// What a turn can do to any one student.
spec fn may_attend(
  before: Schedule,
  after: Schedule,
  had: Availability,
  now: Availability,
  make_up: MakeUp,
) -> Bool {
  (identical(after, before) and now == had)
    or (gains(before, after, make_up) and spends(had, now, make_up))
}

// What's true of each student between turns. The day began with the schedule `first`.
spec fn is_under_way(
  first: Schedule,
  schedule: Schedule,
  available: Availability,
  date: Date,
  minute: Int,
  district: District,
) -> Bool {
  books_in(first, schedule, date, available.openings)
    and is_ready(schedule, date, minute, available.openings)
    and keeps_limits(schedule.make_ups, district)
    and booked_on(schedule.make_ups, date) + available.allowance <= district.most_make_up_per_day
}

proof fn day_goes_on(
  first: Schedule,
  before: Schedule,
  after: Schedule,
  had: Availability,
  now: Availability,
  make_up: MakeUp,
  district: District,
) {
  require is_under_way(first, before, had, make_up.date, make_up.time.start, district)
  require may_attend(before, after, had, now, make_up)
  require are_long_enough(after.make_ups, district.shortest_make_up)
  claim is_under_way(first, after, now, make_up.date, make_up.time.end, district)
}

// The new make-up follows all the others, and only the leader has it unless it's for a group.
proof fn turn_makes_no_clash(before: [Schedule], after: [Schedule], leader: Int, make_up: MakeUp) {
  require before.size == after.size and make_ups_never_clash(before)
  require every each in before { make_ups_end_by(each, make_up.date, make_up.time.start) }
  require every at, schedule in after {
    every each in schedule.make_ups {
      was_booked(before[at].make_ups, each)
        or (each == make_up and (at == leader or make_up.service.setting == :group))
    }
  }

  claim make_ups_never_clash(after)
}

// No make-up could begin at this minute.
spec fn has_no_room(available: Availability, start: Int, shortest: Int) -> Bool {
  available.allowance < shortest
    or every each in available.openings { start < each.start or each.end - start < shortest }
}

// The room begins at `start`, is within one opening and the allowance, and is long enough.
spec fn is_room(room: Span, available: Availability, start: Int, shortest: Int) -> Bool {
  room.start == start
    and shortest <= room.end - room.start <= available.allowance
    and any each in available.openings { each.start <= start and room.end <= each.end }
}

// What's true between turns of a student who's alone and still behind.
spec fn has_used_the_day(
  first: Schedule,
  schedule: Schedule,
  available: Availability,
  date: Date,
  minute: Int,
  district: District,
) -> Bool {
  opaque
  shortest = district.shortest_make_up
  only_adds(first, schedule, shortest)
    and booked_on(schedule.make_ups, date) + available.allowance == district.most_make_up_per_day
    and (available.allowance < shortest
      or are_used_until(schedule, date, available.openings, shortest, minute))
}

spec fn lone_day_is_used(
  first: [Schedule],
  schedules: [Schedule],
  available: [Availability],
  date: Date,
  minute: Int,
  district: District,
) -> Bool {
  if schedules.size == 1 and is_behind(schedules[0], district.shortest_make_up) {
    first.size == 1
      and available.size == 1
      and has_used_the_day(first[0], schedules[0], available[0], date, minute, district)
  } else {
    true
  }
}

proof fn turn_uses_the_day(
  first: Schedule,
  before: Schedule,
  after: Schedule,
  had: Availability,
  now: Availability,
  make_up: MakeUp,
  district: District,
) {
  require has_used_the_day(first, before, had, make_up.date, make_up.time.start, district)
  require joins(before, after, had, now, make_up)
  claim has_used_the_day(first, after, now, make_up.date, make_up.time.end, district)
}
