// Books a schedule's next make-up, shortening or moving an earlier one if it has to.
part of schedule

// One move puts a make-up off by no more than this many calendar days.
const longest_move = 14

// Books one session at the start of `room`, or else moves one there. Returns it, if there is one.
internal fn Schedule.book_next(edit self, date: Date, room: Span, shortest: Int) -> MakeUp? {
  proved require 1 <= shortest <= room.minutes() and are_long_enough(@make_ups, shortest)
  proved require make_ups_end_by(self, date, room.start) and avoids(@holds, date, room)
  claim are_long_enough(@make_ups, shortest)
  claim if result is some(make_up) {
    gains(old self, self, make_up)
      and make_up.date == date
      and make_up.time.start == room.start
      and room.start + shortest <= make_up.time.end <= room.end
  } else {
    identical(self, old self)
  }

  claim if is_behind(self, shortest) {
    is_behind(old self, shortest)
      and result is some(make_up)
      and @make_ups == old @make_ups + [make_up]
  }

  service = @next_service(shortest) else {
    at = try @worth_moving(date, room.minutes())
    return @move_make_up(at, date, room)
  }

  @top_up(service, shortest)
  end = min(room.end, room.start + @unscheduled_of(service))
  make_up = MakeUp { date, time: Span { ..room, end }, service }
  @book(make_up)
  make_up
}

// Some service could have another session, if there were room.
internal fn Schedule.wants_another(self, shortest: Minutes) -> Bool {
  @next_service(shortest) is not none
}

// No opening from this date on, however long, would let another minute be scheduled.
internal fn Schedule.is_finished(self, date: Date, district: District) -> Bool {
  not @wants_another(district.shortest_make_up)
    and @worth_moving(date, district.most_make_up_per_day) is none
}

// Of the services that can have another session, the one with the most minutes left to schedule.
fn Schedule.next_service(self, shortest: Int) -> Service? {
  proved require shortest >= 1
  claim if result is some(service) { @can_add_session(service, shortest) }
  claim if is_behind(self, shortest) {
    result is some(service) and @unscheduled_of(service) >= shortest
  }

  @unscheduled.keys()
    .filter(service => @can_add_session(service, shortest))
    .max_by(service => @unscheduled_of(service))
}

fn Schedule.can_add_session(self, service: Service, shortest: Int) -> Bool {
  left = @unscheduled_of(service)
  if left == 0 { return false }
  if left >= shortest { return true }
  sessions = @make_ups.count(make_up => make_up.service == service)
  (@owed.get(service) else 0) >= (sessions + 1) * shortest
}

// If what's left of a service is too little for a session, takes the difference off the ends of its
// latest ones. So 65 minutes can be 30, 20 and 15, where 30 and 30 would strand five.
fn Schedule.top_up(edit self, service: Service, shortest: Int) {
  proved require shortest >= 1
    and are_long_enough(@make_ups, shortest)
    and @can_add_session(service, shortest)
  claim identical(@owed, old @owed) and @make_ups.size == (old @make_ups).size
  claim only_shortened(old @make_ups, @make_ups) and @holds == old @holds
  claim are_long_enough(@make_ups, shortest)
    and @unscheduled_of(service) == max((old self).unscheduled_of(service), shortest)
  claim every other: Service {
    other == service or @unscheduled.get(other) == (old @unscheduled).get(other)
  }

  claim if (old self).unscheduled_of(service) >= shortest { @make_ups == old @make_ups }
  claim every day: Date { booked_on(@make_ups, day) <= booked_on(old @make_ups, day) }

  spec sessions = @make_ups.count(each => each.service == service)
  for at in reverse 0..@make_ups.size {
    invariant are_long_enough(@make_ups, shortest)
    invariant if (old self).unscheduled_of(service) >= shortest {
      identical(self, old self)
    } else {
      @unscheduled_of(service) <= shortest
    }

    invariant every other: Service {
      other == service or @unscheduled.get(other) == (old @unscheduled).get(other)
    }

    invariant @make_ups.count(each => each.service == service) == sessions
    invariant every day: Date { booked_on(@make_ups, day) <= booked_on(old @make_ups, day) }
    invariant @unscheduled_of(service) >= shortest or every each in @make_ups[at..] {
      each.service != service or each.time.end - each.time.start <= shortest
    }

    left = @unscheduled_of(service)
    if left >= shortest { return }
    time = @make_ups[at].time
    if @make_ups[at].service != service or time.minutes() <= shortest { continue }

    minutes = min(shortest - left, time.minutes() - shortest)
    @make_ups[at].time = Span { ..time, end: time.end - minutes }
    @unscheduled[service] = left + minutes
  }

  proof short_sessions_add_up(@make_ups, service, shortest)
}

// Of the make-ups that may move to `date`, the shortest of any service with minutes left, if it's
// shorter than `room`.
fn Schedule.worth_moving(self, date: Date, room: Int) -> Size? {
  claim if result is some(at) { at < @make_ups.size and @make_ups[at].time.minutes() < room }

  List
    .filled_by(@make_ups.size, at => Size(at))
    .filter(at => date.day_number() - @make_ups[at].date.day_number() <= longest_move)
    .filter(
      at => @make_ups[at].time.minutes() < room and @unscheduled_of(@make_ups[at].service) > 0
    )
    .min_by(at => (@make_ups[at].time.minutes(), -at))
}

// Moves a make-up to a longer room, where it takes in minutes that are too few for a session of
// their own. Returns it as it is there.
fn Schedule.move_make_up(edit self, at: Size, date: Date, room: Span) -> MakeUp {
  proved require at < @make_ups.size and @make_ups[at].time.minutes() < room.minutes()
  proved require make_ups_end_by(self, date, room.start) and avoids(@holds, date, room)
  claim gains(old self, self, result) and result.date == date and result.time.start == room.start
  claim room.start + (old @make_ups)[at].time.minutes() <= result.time.end <= room.end
  claim every each in @make_ups { (old @make_ups).has(each) or each == result }
  claim every each: Service { @unscheduled_of(each) <= (old self).unscheduled_of(each) }

  service = @make_ups[at].service
  wanted = @unscheduled_of(service) + @make_ups[at].time.minutes()
  _ = @make_ups.remove(at)
  @unscheduled[service] = wanted
  end = min(room.end, room.start + wanted)
  make_up = MakeUp { date, time: Span { ..room, end }, service }
  @book(make_up)
  make_up
}

internal fn Schedule.book(edit self, take make_up: MakeUp) {
  proved require make_up.time.minutes() <= @unscheduled_of(make_up.service)
  proved require make_ups_end_by(self, make_up.date, make_up.time.start)
  proved require avoids(@holds, make_up.date, make_up.time)

  @unscheduled[make_up.service] = @unscheduled_of(make_up.service) - make_up.time.minutes()
  @make_ups.push(make_up)
}
