import ./fixtures { group_rate, individual_reading }

// The terms of the rates in the order that they're applied. Each is for a subject of its own.
fn applied(terms: [(Minutes, Minutes)]) -> List<Text> {
  var substitutions = List<Rate>()
  for at, (minutes, count_as) in terms {
    from = Service { setting: :group, subject: "subject {at}" }
    substitutions.push(Rate { ..group_rate(minutes, count_as), from })
  }

  District { substitutions }.rates([individual_reading])
    .map(each => "{each.minutes}:{each.count_as}")
}

test "rates go by what a minute is worth, and not by either of their numbers" {
  expect applied([(2, 1), (60, 15), (4, 3), (1, 2)]) == ["1:1", "1:2", "4:3", "2:1", "60:15"]
}

test "equal rates stay in the district's order" {
  expect applied([(4, 2), (2, 1), (6, 3)]) == ["1:1", "4:2", "2:1", "6:3"]
}
