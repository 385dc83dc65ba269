import ../tests/helpers { Few, at, period, sample_plan }

test "tickets match a list of every microsecond" (shapes: List<(Few, Few, Few)>, cut: Few) {
  var plan = sample_plan(1, 1), clock = at(0, 0), expected = List<Moment>()
  plan.last_call = 1us * cut
  plan.days[0].periods = [period(0, -1, 0, traffic: 0)]
  for (gap, length, rate) in shapes {
    opens = clock + 1us * gap
    clock = opens + 1us * (length + 1)
    plan.days[0].periods.push(Period { opens, closes: clock, traffic: u32(rate) })
    for offset in 0..=length { expected.grow_by(rate, opens + 1us * offset) }
  }

  expected.retain(moment => moment < clock - plan.last_call)

  traffic = Traffic.new(plan)
  expect traffic.tickets == expected.size
  for ticket, moment in expected { expect traffic.moment_of(ticket) == moment }
  for offset in -1..=(clock - at(0, 0)).micros() + 1 {
    now = at(0, 0) + 1us * offset
    expect traffic.tickets_before(now) == expected.count(moment => moment < now)
  }
}

test "a day that allows no wins has no tickets" {
  var plan = sample_plan(1, 2)
  plan.days[0].max_wins = 0
  expect Traffic.new(plan).moment_of(0) == at(1, 9)
}

test "the longest and busiest period doesn't overflow" {
  forever = Duration.from_seconds(Int.max_value())
  opens = Moment.epoch() - forever
  closes = Moment.epoch() + forever
  var plan = sample_plan(1, 1)
  plan.days[0].periods = [Period { opens, closes, traffic: u32.max_value() }]

  traffic = Traffic.new(plan)
  expect traffic.moment_of(0) == opens
  expect traffic.moment_of(traffic.tickets - 1) == closes - 1us
}
