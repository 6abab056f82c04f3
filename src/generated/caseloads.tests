// Generated caseloads, whose schedules are checked against the rules and the models.
import random
import ../caseload { Caseload, Student }
import ./cases { after, some_case_with_any_limits, some_caseload, some_sparse_caseload }
import ../models/dates { week_of }
import ../fixtures { caseload_of }
import ../models/held_time { case_around, free_minutes, to_hold_among, occupy, weeks_listed_for }
import ../../owed { CaseloadStatement, Statement, recalculate, recalculate_caseload }
import ../plans { Service }
import ../schedule { Hold, MakeUp }
import ../models/schedules { model_schedule }
import ../sessions { Span }

test "a caseload of one has the statement of its single case" (seed: Int) {
  var rng = random.new(seed)
  case = some_case_with_any_limits(rng.below(1 << 40))
  caseload = caseload_of(case, own: rng.below(case.timetable.commitments.size + 1))
  alone = recalculate(case)
  expect recalculate_caseload(caseload)
    == CaseloadStatement { students: [alone], no_room: alone.no_room }
}

// Each student's make-ups, and then those that the first would have as a single case.
fn all_make_ups(caseload: Caseload) -> List<List<MakeUp>> {
  alone = recalculate(caseload.case_of(caseload.students[0]))
  (recalculate_caseload(caseload).students + [alone]).map(each => each.schedule.make_ups)
}

test "a later free period takes away no make-up that's more than 14 days before it" (seed: Int) {
  whole = some_sparse_caseload(seed)
  var caseload = Caseload { ..whole, free_periods: [] }, before = all_make_ups(caseload)
  for added in whole.free_periods {
    :once(date) = added.day else panic("each period has a date")
    caseload.free_periods.push(added)
    now = all_make_ups(caseload)
    for at, make_ups in before {
      for early in make_ups.filter(each => after(each.date, 14) < date) {
        expect now[at].any(each => each.date == early.date and each.time.start == early.time.start)
      }
    }

    before = now
  }
}

test "a caseload's teacher is never booked twice, and its balances are as they are alone" (
  seed: Int,
) {
  caseload = some_caseload(seed)
  var taken = List<Hold>(), groups = List<MakeUp>()
  for at, statement in recalculate_caseload(caseload).students {
    case = case_around(caseload, caseload.students[at], [])
    expect statement.balances == recalculate(case).balances
    make_ups = statement.schedule.make_ups
    groups += make_ups.filter(each => each.service.setting == :group)
    taken += statement.schedule.holds
      + make_ups
        .filter(each => each.service.setting == :individual)
        .map(each => Hold { date: each.date, time: each.time })
  }

  teacher = case_around(caseload, Student { ..caseload.students[0], commitments: [] }, [])
  for date in caseload.as_of.through(caseload.calendar.last_day) {
    var free = free_minutes(teacher.timetable, date), shared = Set<(Service, Int)>()
    for each in taken.filter(each => each.date == date) { occupy(edit free, each.time) }
    for each in groups.filter(each => each.date == date) {
      for minute in each.time.start..each.time.end { shared.add((each.service, minute)) }
    }

    for (_, minute) in shared.keys() { occupy(edit free, Span { start: minute, end: minute + 1 }) }
  }
}

test "every listed week shows all the regular time that each student still needs" (seed: Int) {
  caseload = some_caseload(seed)
  CaseloadStatement { students, no_room } = recalculate_caseload(caseload)
  var listed = Set<Int>()
  for at, student in caseload.students {
    listed.extend(weeks_listed_for(case_around(caseload, student, []), students[at].schedule))
  }

  for week in listed {
    for at, student in caseload.students {
      held = students[at].schedule.holds
        .filter(hold => week_of(hold.date) == week)
        .sum(hold => hold.time.end - hold.time.start)
      unheld = no_room
        .filter(each => week_of(each.week) == week and each.student == student.name)
        .sum(each => each.minutes)
      expect held + unheld == to_hold_among(caseload, student, week)
    }
  }
}

fn expect_model_schedule(caseload: Caseload) {
  cases = caseload.students.map(student => case_around(caseload, student, []))
  model = model_schedule(caseload, cases.map(case => recalculate(case).schedule.owed))
  statement = recalculate_caseload(caseload)
  expect statement.no_room == model.no_room
  for at, pupil in model.pupils {
    Statement { schedule, no_room, .. } = statement.students[at]
    expect no_room == model.no_room.filter(each => each.student == cases[at].student)
    expect schedule.make_ups == pupil.make_ups and schedule.holds == pupil.holds
  }
}

test "a caseload's schedule matches a minute-by-minute model" (seed: Int) {
  expect_model_schedule(some_caseload(seed))
}

test "a caseload whose free periods are weeks apart matches the minute-by-minute model" (
  seed: Int,
) {
  expect_model_schedule(some_sparse_caseload(seed))
}
