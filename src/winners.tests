import ../tests/helpers { at, sample_plan }

fn Winners.add_sample(edit self, person: Str, day: Size) {
  entry = Entry { id: "{@wins.size}", person, at: at(day, 10) }
  @add(Win { entry, prize: Prize { number: @wins.size, name: "mug" }, moment: at(day, 9), day })
}

test "a personal limit lasts the whole campaign, and stops nobody else" {
  plan = Plan { ..sample_plan(9, 3), max_wins_per_person: 2 }
  var winners = Winners.new()
  winners.add_sample("ann", 0)
  expect winners.limit_reached(plan, "ann", 1) is none
  winners.add_sample("ann", 1)
  expect winners.limit_reached(plan, "ann", 2) == :per_person
  expect winners.limit_reached(plan, "bob", 2) is none
}

test "daily limits start again each day" {
  var plan = Plan { ..sample_plan(9, 2), max_wins_per_person_per_day: 1 }
  for edit day in plan.days { day.max_wins = 2 }
  var winners = Winners.new()
  winners.add_sample("ann", 0)
  expect winners.limit_reached(plan, "ann", 0) == :per_person_per_day
  expect winners.limit_reached(plan, "bob", 0) is none
  winners.add_sample("bob", 0)
  expect winners.limit_reached(plan, "cy", 0) == :per_day
  expect winners.limit_reached(plan, "ann", 1) is none
}

test "a limit of zero allows no wins" {
  plan = Plan { ..sample_plan(9, 1), max_wins_per_person: 0 }
  expect Winners.new().limit_reached(plan, "ann", 0) == :per_person
}
