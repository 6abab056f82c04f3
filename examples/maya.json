{
  "student": "Maya",
  "as_of": "2027-01-08",
  "plans": {
    "original": {
      "effective": "2026-10-26",
      "requires": [{"service": "group reading", "minutes_per_week": 60}]
    },
    "amended": {
      "effective": "2026-11-09",
      "requires": [{"service": "individual reading", "minutes_per_week": 60}]
    }
  },
  "calendar": {
    "first_day": "2026-08-31",
    "last_day": "2027-01-22",
    "closed": [
      {"first": "2026-11-26", "last": "2026-11-27"},
      {"first": "2026-12-21", "last": "2027-01-01"},
      {"first": "2027-01-18", "last": "2027-01-18"}
    ]
  },
  "district": {
    "substitutions": [
      {"from": "group reading", "to": "individual reading", "minutes": 2, "count_as": 1}
    ],
    "excused_time_is_owed": false,
    "shortest_make_up": 15,
    "most_make_up_per_day": 45
  },
  "timetable": {
    "free_periods": [
      {"day": "monday", "time": "13:00-13:40"},
      {"day": "tuesday", "time": "09:00-09:50"},
      {"day": "wednesday", "time": "13:00-14:00"},
      {"day": "thursday", "time": "09:00-09:30"}
    ],
    "regular_sessions": [
      {"day": "tuesday", "time": "09:00-09:30", "service": "individual reading"},
      {"day": "thursday", "time": "09:00-09:30", "service": "individual reading"}
    ],
    "commitments": [
      {"day": "2027-01-20", "time": "13:30-15:00", "note": "staff meeting"}
    ]
  },
  "log": [
    {"date": "2026-10-27", "time": "09:00-09:30", "service": "group reading", "outcome": "delivered"},
    {"date": "2026-10-29", "time": "09:00-09:30", "service": "group reading", "outcome": "missed"},
    {"date": "2026-11-03", "time": "09:00-09:30", "service": "group reading", "outcome": "delivered"},
    {"date": "2026-11-05", "time": "09:00-09:30", "service": "group reading", "outcome": "delivered"},
    {"date": "2026-11-10", "time": "09:00-09:30", "service": "group reading", "outcome": "delivered"},
    {"date": "2026-11-12", "time": "09:00-09:30", "service": "group reading", "outcome": "delivered"},
    {"date": "2026-11-17", "time": "09:00-09:30", "service": "group reading", "outcome": "excused"},
    {"date": "2026-11-19", "time": "09:00-09:30", "service": "group reading", "outcome": "delivered"},
    {"date": "2026-11-24", "time": "09:00-09:30", "service": "group reading", "outcome": "delivered"},
    {"date": "2026-12-01", "time": "09:00-09:30", "service": "group reading", "outcome": "delivered"},
    {"date": "2026-12-03", "time": "09:00-09:30", "service": "group reading", "outcome": "delivered"},
    {"date": "2026-12-08", "time": "09:00-09:30", "service": "group reading", "outcome": "delivered"},
    {"date": "2026-12-10", "time": "09:00-09:30", "service": "group reading", "outcome": "missed"},
    {"date": "2026-12-15", "time": "09:00-09:30", "service": "group reading", "outcome": "delivered"},
    {"date": "2026-12-17", "time": "09:00-09:30", "service": "group reading", "outcome": "delivered"},
    {"date": "2027-01-05", "time": "09:00-09:30", "service": "individual reading", "outcome": "delivered"},
    {"date": "2027-01-06", "time": "13:00-13:30", "service": "individual reading", "outcome": "delivered", "make_up": true},
    {"date": "2027-01-07", "time": "09:00-09:30", "service": "individual reading", "outcome": "delivered"}
  ]
}
