import ../tests/helpers { at, date, period, sample_plan }

test "a day is open from the start of each period until just before its end" {
  var plan = sample_plan(1, 2)
  plan.days[1].periods = [period(1, 9, 12), period(1, 13, 17)]
  check_plan(plan)

  expect plan.open_day(each(at(0, 9), at(0, 17) - 1us)) == 0
  expect plan.open_day(each(at(1, 9), at(1, 13))) == 1
  expect plan.open_day(each(at(0, 9) - 1us, at(0, 17), at(1, 12), at(1, 17))) is none
}

test "midnight belongs to the day that it starts" {
  var plan = sample_plan(1, 2)
  for day in 0..2 { plan.days[day].periods = [period(day, 0, 24)] }
  check_plan(plan)

  expect plan.open_day(at(1, 0) - 1us) == 0
  expect plan.open_day(at(1, 0)) == 1
}

fn check_second_day(periods: [Period]) {
  var plan = sample_plan(1, 2)
  plan.days[1].periods = copy periods
  check_plan(plan)
}

test "hours that are missing, empty, unsorted or overlapping are refused" {
  expect check_plan(sample_plan(1, 0)) fails :no_days
  expect check_second_day([]) fails :no_periods(_)
  expect check_second_day([period(1, 9, each(8, 9))]) fails :empty_period(_)
  expect check_second_day([period(1, 13, 17), period(1, 9, 12)]) fails :out_of_order(_)
  expect check_second_day([period(1, 9, 13), period(1, 12, 17)]) fails :out_of_order(_)
  expect check_second_day([period(0, 16, 20)]) fails :out_of_order(_)
}

test "a date can't be listed twice, which would double its limit" {
  var plan = sample_plan(1, 2)
  plan.days[1].date = date(0)
  expect check_plan(plan) fails :out_of_order(_)
}

test "durations that make no sense are refused" {
  plan = sample_plan(1, 1)
  expect check_plan(Plan { ..plan, stale_after: each(0s, -1s) }) fails :stale_after_not_positive
  expect check_plan(Plan { ..plan, last_call: -1s }) fails :negative_last_call
}

test "the daily limits must have room for the stock" {
  var plan = sample_plan(5, 2)
  plan.days[0].max_wins = 2
  check_plan(plan)
  plan.days[1].max_wins = 3
  check_plan(plan)
  plan.days[1].max_wins = 2
  expect check_plan(plan) fails :daily_limits_below_stock
}

test "a plan is read from JSON, unless a limit is misspelled" {
  plan = Plan {
    ..sample_plan(3, 2),
    max_wins_per_person: 1,
    time_to_collect: each(none, some(72h)),
  }

  text = json.encode(plan)
  expect json.decode_strict<Plan>(text) == plan
  expect json.decode_strict<Plan>(text.replace("per_person", "each")) fails json.Error { .. }
}

// The README warns of this, and saved plans rely on it.
test "a JSON plan that leaves out the personal limit has none, even when it's read strictly" {
  text = json.encode(sample_plan(3, 2))
  expect not text.contains("max_wins_per_person")
  expect json.decode_strict<Plan>(text).max_wins_per_person is none
}
