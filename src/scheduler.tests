import time
import ../tests/helpers { at, date, period, sample_plan, secret_for }

fn scheduler_for(plan: Plan, seed: Int = 0) -> Scheduler {
  Scheduler.new(plan, Dice.new(secret_for(seed)))
}

fn count_on(moments: [Moment], day: Int) -> Int {
  moments.count(moment => time.date(moment) == date(day))
}

test "moments follow the expected traffic" {
  var plan = sample_plan(4000, 2)
  plan.days[0].periods = [period(0, 9, 11, traffic: 10), period(0, 11, 12, traffic: 0)]
  plan.days[1].periods = [period(1, 9, 10, traffic: 60)]
  var scheduler = scheduler_for(plan)

  moments = scheduler.scatter(4000, at(0, 0))
  expect 900 < count_on(moments, 0) < 1100
  expect 430 < moments.count(moment => moment < at(0, 10)) < 570
  expect moments.all(moment => plan.open_day(moment) is not none)
  expect not moments.any(moment => at(0, 11) <= moment < at(0, 12))
}

test "a day gets no more moments than its limit, and the last prize has no usual day" {
  var plan = sample_plan(10, 2), on_quiet_day = 0
  plan.days[0].periods[0].traffic = 1000
  for edit day in plan.days { day.max_wins = 5 }
  for seed in 0..200 {
    var scheduler = scheduler_for(plan, seed)
    moments = scheduler.scatter(10, at(0, 0))
    expect count_on(moments, 0) == 5
    on_quiet_day += count_on(moments[9..], 1)
  }

  expect 75 < on_quiet_day < 125
}

test "a place that's released can be drawn again" {
  var plan = sample_plan(20, 20)
  for edit day in plan.days { day.max_wins = 1 }
  var scheduler = scheduler_for(plan)
  for moment in scheduler.scatter(20, at(0, 0)) {
    scheduler.release(moment)
    expect time.date(scheduler.draw(at(0, 0))) == time.date(moment)
  }
}

test "when every day is full, moments are still spread over the time that's left" {
  var plan = sample_plan(2, 2)
  for edit day in plan.days { day.max_wins = 1 }
  var scheduler = scheduler_for(plan)

  moments = scheduler.scatter(300, at(0, 13))
  expect moments.all(moment => moment >= at(0, 13))
  expect 75 < count_on(moments, 0) < 125
}

test "in the last call, a prize is due at once" {
  var scheduler = scheduler_for(Plan { ..sample_plan(1, 1), last_call: 2h })
  last = at(0, 15) - 1us
  expect scheduler.can_draw(last) and scheduler.draw(last) == last
  expect not scheduler.can_draw(at(0, 15))
  expect scheduler.draw(at(0, 16)) == at(0, 16)
}
