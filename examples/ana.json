{
  "student": "Ana",
  "as_of": "2027-01-08",
  "plans": {
    "original": {
      "effective": "2027-01-04",
      "requires": [{"service": "group reading", "minutes_per_week": 60}]
    },
    "amended": {
      "effective": "2027-01-04",
      "requires": [{"service": "individual reading", "minutes_per_week": 60}]
    }
  },
  "calendar": {"first_day": "2027-01-04", "last_day": "2027-01-29"},
  "log": [
    {"date": "2027-01-05", "time": "09:00-09:30", "service": "group reading", "outcome": "delivered"},
    {"date": "2027-01-07", "time": "09:00-09:30", "service": "group reading", "outcome": "missed"}
  ],
  "district": {
    "substitutions": [
      {"from": "group reading", "to": "individual reading", "minutes": 2, "count_as": 1}
    ]
  },
  "timetable": {
    "free_periods": [{"day": "monday", "time": "09:00-10:00"}],
    "regular_sessions": [{"day": "friday", "time": "09:00-09:30", "service": "individual reading"}]
  }
}
