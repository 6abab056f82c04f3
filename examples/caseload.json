{
  "as_of": "2027-01-08",
  "calendar": {"first_day": "2027-01-04", "last_day": "2027-01-15"},
  "district": {"shortest_make_up": 15},
  "free_periods": [
    {"day": "monday", "time": "09:00-09:30"},
    {"day": "tuesday", "time": "09:00-09:30"},
    {"day": "wednesday", "time": "09:00-09:30"}
  ],
  "commitments": [],
  "students": [
    {
      "student": "Ana",
      "plans": {
        "original": {
          "effective": "2027-01-04",
          "requires": [{"service": "individual reading", "minutes_per_week": 90}]
        },
        "amended": {
          "effective": "2027-01-04",
          "requires": [{"service": "individual reading", "minutes_per_week": 90}]
        }
      },
      "log": [],
      "regular_sessions": [
        {"day": "friday", "time": "08:00-09:30", "service": "individual reading"}
      ]
    },
    {
      "student": "Ben",
      "plans": {
        "original": {
          "effective": "2027-01-04",
          "requires": [{"service": "individual reading", "minutes_per_week": 30}]
        },
        "amended": {
          "effective": "2027-01-04",
          "requires": [{"service": "individual reading", "minutes_per_week": 30}]
        }
      },
      "regular_sessions": [
        {"day": "friday", "time": "10:00-10:30", "service": "individual reading"}
      ],
      "commitments": [],
      "log": []
    }
  ]
}
