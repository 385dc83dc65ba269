// Whether a plan's daily limits have room for its stock.

import giveaway { Day, Plan }
import ./helpers { Few, date, entry_by, four_weeks, period, sample_plan, start, two_wins_plan }

// The four weeks have 280 mugs, 20 weekdays with a traffic of 1, and 8 days at weekends.
fn with_limits(weekday_limit: Size, weekend_limit: Size?, weekend_traffic: u32 = 0) -> Plan {
  var plan = four_weeks()
  for edit day in plan.days {
    is_weekend = day.date.weekday() > 5
    day.max_wins = if is_weekend { weekend_limit } else { some(weekday_limit) }
    if is_weekend { day.periods[0].traffic = weekend_traffic }
  }

  plan
}

test "a day that expects no traffic adds no room, even if it has no limit" {
  plan = each(with_limits(10, 10), with_limits(13, 13), with_limits(10, none))
  expect start(plan) fails :daily_limits_below_stock
  _ = start(plan) catch reason {
    expect "{reason}".ends_with("counting only the days that expect traffic")
  }
}

test "a plan starts if the days that expect traffic have just enough room" {
  plan = each(with_limits(14, 14), with_limits(10, 10, weekend_traffic: 1))
  expect start(plan).tally().waiting == 280
}

// It has four mugs, and all of the second day is in the last call.
fn two_days(first_traffic: u32, second_traffic: u32, max_wins: Size = 2) -> Plan {
  days: List<Day> = [
    Day { date: date(0), periods: [period(0, 9, 17, first_traffic)], max_wins },
    Day { date: date(1), periods: [period(1, 9, 17, second_traffic)], max_wins },
  ]
  Plan { ..two_wins_plan(), days, last_call: 8h }
}

test "a day adds room even if it only expects traffic in the last call" {
  expect start(two_days(1, 1)).tally().waiting == 4
  expect start(two_days(1, 0)) fails :daily_limits_below_stock
}

test "a plan that has another fault as well is refused for that" {
  expect start(two_days(0, each(0, 1))) fails :no_traffic
  expect start(Plan { ..two_days(1, 0), stale_after: 0s }) fails :stale_after_not_positive
  expect start(two_days(1, 0), "short") fails :short_secret
}

test "limits that are too low even with every day counted are named ahead of a lack of traffic" {
  expect start(two_days(0, 0, max_wins: 1)) fails :daily_limits_below_stock
}

data DayShape { max_wins: Few?, has_morning_traffic: Bool, has_evening_traffic: Bool }

fn plan_of(shapes: [DayShape], mugs: u32) -> Plan {
  days = List.filled_by(shapes.size, day => Day {
    date: date(day),
    periods: [
      period(day, 9, 12, if shapes[day].has_morning_traffic { 1 } else { 0 }),
      period(day, 14, 17, if shapes[day].has_evening_traffic { 1 } else { 0 }),
    ],
    max_wins: shapes[day].max_wins,
  })

  Plan { ..sample_plan(mugs, 0), days }
}

// Nothing goes stale, and a crowd comes at the very end of each period that expects traffic.
test "a plan that starts can hand out its whole stock" (shapes: [DayShape; 3]) {
  plan = Plan { ..plan_of(shapes, u32(each(1..=7))), last_call: each(0h, 8h, 30h) }
  var campaign = start(plan) catch _ { return }
  for busy in plan.days.flat_map(day => day.periods.filter(part => part.traffic > 0)) {
    for person in 0..plan.stock() { _ = campaign.enter(entry_by("{person}", busy.closes - 1us)) }
  }

  expect campaign.tally().awarded == plan.stock()
}
