import ./fixtures { group_reading, individual_reading, individual_writing, november, plan, term }

fn amended_on(day: Int) -> Plans {
  Plans {
    original: plan(november(2), [(group_reading, 60)]),
    amended: plan(november(day), [(individual_reading, 90)]),
  }
}

fn lines(needs: [Need]) -> List<Text> {
  needs.map(need => "{need.week.day}: {need.minutes} {need.service}")
}

test "the amended plan replaces the original from its effective date" {
  expect lines(amended_on(9).needs(term(), november(20)))
    == ["2: 60 group reading", "9: 90 individual reading", "16: 90 individual reading"]
  expect lines(amended_on(2).needs(term(), november(6))) == ["2: 90 individual reading"]
}

test "an amendment in midweek shares the week by its days" {
  expect lines(amended_on(4).needs(term(), november(6)))
    == ["2: 54 individual reading", "2: 24 group reading"]
}

test "a service that the amendment leaves alone has one need in that week" {
  writing = [(individual_writing, Minutes(32))]
  plans = Plans { original: plan(november(2), writing), amended: plan(november(4), writing) }
  expect lines(plans.needs(term(), november(6))) == ["2: 32 individual writing"]
}

test "nothing is required on a closed day, or before the original plan" {
  plans = Plans {
    original: plan(november(4), [(group_reading, 32)]),
    amended: plan(november(23), []),
  }

  expect lines(plans.needs(term(closed: [9, 10, 11, 12, 13, 16]), november(30)))
    == ["2: 20 group reading", "16: 26 group reading"]
}

test "a week is over once its last school day has come" {
  expect amended_on(2).needs(term(), november(5)).is_empty()
  expect lines(amended_on(2).needs(term(closed: [6]), november(5))) == ["2: 72 individual reading"]
}

test "a service is read from its setting and subject" {
  expect json.decode<Service>(`"group reading"`) == group_reading
  expect json.decode<Service>(`" individual  reading "`) == individual_reading
  expect json.decode<Service>(each(`"reading"`, `"group "`, `"pair reading"`)) fails json.Error {
    ..,
  }
}

test "a plan can't list a service twice" {
  line = `{"service":"group reading","minutes_per_week":30}`
  expect json.decode<Plan>(
    "\{\"effective\":\"2026-11-02\",\"requires\":[{line},{line}]}"
  ) fails json.Error { .. }
}
