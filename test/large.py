#!/usr/bin/env python3
# Runs the built program on far more than one student ever has: thirteen years with twenty
# services and twelve sessions a day, and then a calendar that runs to the last date there is.
# Last comes a caseload of a hundred students, who are each owed a year's minutes. Both are also
# run with dates for the make-ups.
import datetime
import json
import os
import subprocess

DAY = datetime.timedelta(days=1)
WEEKDAYS = ["monday", "tuesday", "wednesday", "thursday", "friday"]
SUBJECTS = [f"subject {number}" for number in range(10)]


def run(case, *options):
    done = subprocess.run(
        [os.environ["PROGRAM"], "--json", *options],
        input=json.dumps(case).encode(),
        stdout=subprocess.PIPE,
        check=True,
    )
    return json.loads(done.stdout)


def minutes(time):
    start, end = (int(clock[:2]) * 60 + int(clock[3:]) for clock in time.split("-"))
    return end - start


def plan(effective, setting):
    requires = [{"service": f"{setting} {subject}", "minutes_per_week": 150} for subject in SUBJECTS]
    return {"effective": str(effective), "requires": requires}


first = datetime.date(2014, 1, 6)
weeks = 13 * 52
dates = [first + DAY * (7 * week + day) for week in range(weeks) for day in range(5)]
log = [
    {
        "date": str(date),
        "time": f"{hour:02}:00-{hour:02}:30",
        "service": f"group {SUBJECTS[hour % 10]}",
        "outcome": "delivered" if hour < 10 else "missed",
    }
    for date in dates
    for hour in range(12)
]
rates = [{"from": f"group {s}", "to": f"individual {s}", "minutes": 2, "count_as": 1} for s in SUBJECTS]
case = {
    "student": "Sam",
    "as_of": str(dates[-1]),
    "plans": {"original": plan(first, "group"), "amended": plan(first + DAY * 7, "individual")},
    "calendar": {"first_day": str(first), "last_day": "2060-12-31"},
    "district": {"substitutions": rates, "shortest_make_up": 15},
    "timetable": {"free_periods": [{"day": day, "time": "08:00-15:00"} for day in WEEKDAYS]},
    "log": log,
}

owed = (weeks - 1) * 75
statement = run(case)
assert [balance["owed"] for balance in statement["balances"]] == [owed] * 10 + [0] * 10
assert sum(statement["unscheduled"].values()) == 0

# A year has 52 weeks of 35 free hours, of which 25 are held.
case["calendar"]["last_day"] = "9999-12-31"
due = str(dates[-1] + DAY * 7 * 52)
statement = run({**case, "make_ups_by": due})
assert sum(statement["unscheduled"].values()) == owed * 10 - 52 * 10 * 60
assert max(each["date"] for each in statement["make_ups"] + statement["holds"]) == due

# With no free time, no week to come has room for its regular time.
case["timetable"] = {}
statement = run(case)
assert sum(statement["unscheduled"].values()) == owed * 10
weeks_to_come = (datetime.date.max - dates[-1]).days // 7
assert [each["minutes"] for each in statement["no_room"]] == [10 * 150] * weeks_to_come


# Half the students have their three individual minutes in the timetable, and half need them held.
def student(number):
    requires = [
        {"service": "individual reading", "minutes_per_week": 3},
        {"service": f"group {SUBJECTS[number % 10]}", "minutes_per_week": 30},
    ]
    weekly = {"effective": str(first), "requires": requires}
    regular = [{"day": "friday", "time": "15:00-15:30", "service": requires[1]["service"]}]
    if number % 2:
        start = number // 10 * 3
        time = f"08:{start:02}-08:{start + 3:02}"
        regular.append({"day": WEEKDAYS[number % 5], "time": time, "service": "individual reading"})
    return {
        "student": f"Student {number}",
        "plans": {"original": weekly, "amended": weekly},
        "log": [],
        "regular_sessions": regular,
        "commitments": [{"day": WEEKDAYS[number % 3], "time": "10:00-11:00"}],
    }


caseload = {
    "as_of": str(dates[52 * 5 - 1]),
    "calendar": {"first_day": str(first), "last_day": "2060-12-31"},
    "district": {"shortest_make_up": 15, "most_make_up_per_day": 45},
    "free_periods": [{"day": day, "time": "08:00-15:00"} for day in WEEKDAYS],
    "students": [student(number) for number in range(100)],
}

statement = run(caseload, "--caseload")
assert len(statement["students"]) == 100 and statement["no_room"] == []
for each in statement["students"]:
    assert [balance["owed"] for balance in each["balances"]] == [52 * 3, 52 * 30]
    assert sum(each["unscheduled"].values()) == 0

# Each student's date is a day later than the last one's, which is too soon for most of them.
for number, each in enumerate(caseload["students"]):
    each["make_ups_by"] = str(dates[52 * 5 - 1] + DAY * number)

statement = run(caseload, "--caseload")
for given, each in zip(caseload["students"], statement["students"], strict=True):
    assert [balance["owed"] for balance in each["balances"]] == [52 * 3, 52 * 30]
    assert all(make_up["date"] <= given["make_ups_by"] for make_up in each["make_ups"])
    booked = sum(minutes(make_up["time"]) for make_up in each["make_ups"])
    assert booked + sum(each["unscheduled"].values()) == 52 * 33
    assert (booked > 0) == (given["make_ups_by"] >= str(dates[52 * 5]))
