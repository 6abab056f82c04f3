part of plans

// Minutes are only needed of a service that's in a plan, and for a week that's over.
proof fn needed_week_is_listed(
  plans: Plans,
  calendar: Calendar,
  as_of: Date,
  service: Service,
  monday: Date,
) {
  require minutes_needed(plans, calendar, as_of, service, monday) > 0
  claim is_in_a_plan(plans, service)

  spec days = days_of_week(calendar, monday)
  claim days.size > 0
    and calendar.is_school_day(days[0])
    and days[0].monday() == monday
    and days[0] <= as_of

  prove if not is_in_a_plan(plans, service) {
    every date in days { minutes_in_force(plans, service, date) == 0 }
  }
}
