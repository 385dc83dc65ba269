import ./plan { Day, Lot }
import ../tests/helpers { at, date, entry_by, four_mugs, period, sample_plan, start }

fn Campaign.first_moment(self) -> Moment { @secret_schedule()[0].moment }

// Every moment falls between 9 and 10 on the first of two days.
fn early_plan(mugs: u32) -> Plan { Plan { ..sample_plan(mugs, 2), last_call: 31h } }

test "a campaign needs a sound plan, a long secret and a time to draw from" {
  expect start(sample_plan(1, 0)) fails :no_days
  expect start(sample_plan(1, 1), "fifteen bytes..") fails :short_secret
  expect start(Plan { ..sample_plan(1, 1), last_call: 8h }) fails :no_traffic
}

fn refusal_of(plan: Plan) -> Text? {
  _ = start(plan) catch reason { return "{reason}" }
  none
}

test "a personal limit of 0 is refused, with its name and the way to ask for no limit" {
  expect refusal_of(Plan { ..four_mugs(), max_wins_per_person: 0 })
    == "max_wins_per_person can't be 0; for no limit, set it to none"
  expect refusal_of(Plan { ..four_mugs(), max_wins_per_person_per_day: 0 })
    == "max_wins_per_person_per_day can't be 0; for no limit, set it to none"
}

test "a time to collect of 0 or less is refused, with the way to ask for no deadline" {
  expect refusal_of(Plan { ..four_mugs(), time_to_collect: each(0s, -1us) })
    == "time_to_collect must be more than zero; for no deadline, set it to none"
}

test "a campaign starts with no personal limits, or with a day that allows no wins" {
  var plan = Plan { ..four_mugs(), max_wins_per_person: none, max_wins_per_person_per_day: none }
  expect refusal_of(plan) is none
  plan.days.insert(0, Day { date: date(-1), periods: [period(-1, 9, 17)], max_wins: 0 })
  expect refusal_of(plan) is none
}

test "each prize of each lot gets a moment, which depends on the secret" {
  var plan = sample_plan(2, 5)
  plan.lots.extend([Lot { name: "hat", quantity: 0 }, Lot { name: "bike", quantity: 1 }])
  schedule = start(plan).secret_schedule()

  in_order = schedule.sorted_by(slot => slot.prize.number)
  expect in_order.map(slot => slot.prize.name) == ["mug", "mug", "bike"]
  expect schedule == start(plan).secret_schedule()
  expect schedule != start(plan, "a different secret").secret_schedule()
}

test "the first entry from a prize's moment on takes it" {
  var campaign = start(sample_plan(1, 1))
  moment = campaign.first_moment()
  expect campaign.enter(entry_by("ann", moment - 1us)) == :nothing_due
  expect campaign.enter(entry_by("bob", moment)) == :won(Prize { number: 0, name: "mug" })
  expect campaign.enter(entry_by("cy", moment)) == :nothing_due
  expect campaign.tally() == Tally { awarded: 1, waiting: 0, expired: 0 }
}

test "an entry that isn't eligible leaves the prize for the next" {
  var plan = Plan { ..early_plan(3), max_wins_per_person: 1 }
  plan.days[0].max_wins = 2
  var campaign = start(plan)
  expect campaign.enter(entry_by("ann", at(0, 8))) == :closed
  expect campaign.enter(entry_by("ann", at(0, 10))) is :won(_)
  expect campaign.enter(entry_by("ann", at(0, 11))) == :over_limit(:per_person)
  expect campaign.enter(entry_by("bob", at(0, 11))) is :won(_)
  expect campaign.enter(entry_by("cy", at(0, 12))) == :over_limit(:per_day)
  expect campaign.enter(entry_by("cy", at(1, 8))) == :closed
  expect campaign.enter(entry_by("cy", at(1, 9))) is :won(_)

  // The answer is the same now that nothing is due.
  expect campaign.enter(entry_by("ann", at(1, 9))) == :over_limit(:per_person)
}

test "hours that run past midnight count toward the limits of the day that they're listed for" {
  var plan = Plan {
    ..sample_plan(4, 2),
    max_wins_per_person_per_day: 1,
    stale_after: 24h * 7,
    last_call: 27h,
  }

  for day in 0..2 {
    plan.days[day] = Day { date: date(day), periods: [period(day, 22, 26)], max_wins: 2 }
  }

  var campaign = start(plan)
  expect campaign.enter(entry_by("ann", at(0, 23) + 30m)) is :won(_)
  expect campaign.enter(entry_by("ann", at(1, 0) + 30m)) == :over_limit(:per_person_per_day)
  expect campaign.enter(entry_by("bob", at(1, 1))) is :won(_)
  expect campaign.enter(entry_by("cy", at(1, 1) + 30m)) == :over_limit(:per_day)
  expect campaign.enter(entry_by("cy", at(1, 2))) == :closed
  expect campaign.enter(entry_by("ann", at(1, 22))) is :won(_)
  expect campaign.tally() == Tally { awarded: 3, waiting: 1, expired: 0 }
}

test "a repeated entry gets its first answer, even with another time" {
  var campaign = start(early_plan(2))
  loser = entry_by("ann", at(0, 9))
  winner = entry_by("bob", at(0, 10))
  expect campaign.enter(loser) == :nothing_due
  won = campaign.enter(winner)

  retried_at = each(at(0, 9), at(0, 11), at(9, 0))
  expect campaign.enter(Entry { ..loser, at: retried_at }) == :nothing_due
  expect campaign.enter(Entry { ..winner, at: retried_at }) == won
  expect campaign.enter(Entry { ..winner, person: "eve" }) fails :id_reused
  expect campaign.tally() == Tally { awarded: 1, waiting: 1, expired: 0 }
}

test "time can't go back, and an entry that's refused can be sent again" {
  var campaign = start(early_plan(1))
  campaign.advance(at(0, 12))
  late = entry_by("ann", at(0, 11))
  expect campaign.advance(late.at) fails :earlier_than(_)
  expect campaign.enter(late) fails :earlier_than(_)
  expect campaign.enter(Entry { ..late, at: at(0, 12) }) is :won(_)
}

test "prizes that are still waiting expire at closing" {
  var campaign = start(early_plan(3))
  expect campaign.enter(entry_by("ann", at(1, 17) - 1us)) is :won(_)
  expect campaign.enter(entry_by("bob", at(1, 17))) == :closed
  campaign.advance(at(1, 17))
  expect campaign.tally() == Tally { awarded: 1, waiting: 0, expired: 2 }
}

test "a prize can be taken until it goes stale, and then waits for a new moment" {
  var campaign = start(Plan { ..sample_plan(1, 30), stale_after: 1s })
  stale_at = campaign.first_moment() + 1s

  var in_time = copy campaign
  expect in_time.enter(entry_by("ann", stale_at - 1us)) is :won(_)

  expect campaign.enter(entry_by("ann", stale_at)) == :nothing_due
  expect campaign.first_moment() > stale_at
  expect campaign.enter(entry_by("bob", campaign.first_moment())) is :won(_)
}

test "a win is listed with its prize's latest moment, and not with the entry's time" {
  var campaign = start(Plan { ..sample_plan(1, 30), stale_after: 1s })
  var ahead = copy campaign
  ahead.advance(campaign.first_moment() + 1s)
  slot = ahead.secret_schedule()[0]

  // One call both redraws the prize and awards it.
  entry = entry_by("ann", slot.moment + 1ms)
  expect campaign.enter(entry) == :won(slot.prize)
  expect campaign.wins().map(win => (win.entry, win.moment)) == [(entry, slot.moment)]
}

test "a quiet day's prizes are spread out, and don't go to the next morning's first entries" {
  var campaign = start(Plan { ..sample_plan(400, 4), stale_after: 30m })
  expect campaign.enter(entry_by("ann", at(1, 9))) == :nothing_due

  schedule = campaign.secret_schedule()
  for day in 1..4 {
    expect 100 < schedule.count(slot => campaign.plan.open_day(slot.moment) == day) < 166
  }
}

test "how often a campaign is advanced doesn't change its moments" {
  var often = start(Plan { ..sample_plan(50, 4), stale_after: 30m })
  var once = copy often
  for hour in 0..=60 { often.advance(at(0, hour)) }
  once.advance(at(0, 60))
  expect often.secret_schedule() == once.secret_schedule()
}

test "in the last call every waiting prize is due, however quickly prizes go stale" {
  var campaign = start(Plan { ..sample_plan(20, 3), stale_after: each(1us, 30m), last_call: 1h })
  arrival = each(at(2, 16), at(2, 17) - 1us)
  for person in 0..20 {
    expect campaign.enter(entry_by("{person}", arrival)) is :won(_)
  }

  expect campaign.tally() == Tally { awarded: 20, waiting: 0, expired: 0 }
}

// Ann has won the only prize, at 10 on the first day, with the entry "first".
fn after_anns_win(plan: Plan) -> Campaign {
  var weighted = copy plan
  weighted.days[0].periods = [period(0, 9, 10, traffic: 1_000_000), period(0, 10, 17)]
  var campaign = start(weighted)
  outcome = campaign.enter(Entry { id: "first", person: "ann", at: at(0, 10) })
  if outcome is not :won(_) { panic("the moment is in the busy hour") }
  campaign
}

test "a forfeited prize gets a new moment, and goes to someone else" {
  var campaign = after_anns_win(Plan { ..sample_plan(1, 3), max_wins_per_person: 1 })
  mug = Prize { number: 0, name: "mug" }
  campaign.forfeit("first", at(1, 12))
  moment = campaign.first_moment()
  expect moment > at(1, 12)
  expect campaign.enter(entry_by("bob", moment - 1us)) == :nothing_due
  expect campaign.enter(entry_by("ann", moment)) == :over_limit(:per_person)

  // Ann's entry still gets its first answer, but not the prize.
  expect campaign.enter(Entry { id: "first", person: "ann", at: moment }) == :won(mug)
  expect campaign.prize_held_by("first") is none

  // Forfeiting it again doesn't take the prize from its new holder.
  expect campaign.enter(Entry { id: "second", person: "bob", at: moment }) == :won(mug)
  campaign.forfeit("first", moment)
  expect campaign.prize_held_by("second") == mug
}

test "a forfeited win still counts toward its day's limit" {
  var plan = sample_plan(1, 2)
  plan.days[0].max_wins = 1
  var campaign = after_anns_win(plan)
  campaign.forfeit("first", at(0, 10))
  expect campaign.first_moment() >= at(1, 9)
  expect campaign.enter(entry_by("bob", at(0, 16))) == :over_limit(:per_day)
}

test "a prize that's forfeited in the last call is due at once" {
  var campaign = after_anns_win(Plan { ..sample_plan(1, 1), last_call: 2h })
  campaign.forfeit("first", at(0, 16))
  expect campaign.enter(entry_by("bob", at(0, 16))) is :won(_)
}

test "a prize that's forfeited when no more traffic is expected is due at once" {
  var plan = Plan { ..four_mugs(), max_wins_per_person: 2 }
  plan.days[0].periods = [period(0, 9, 12), period(0, 12, 17, traffic: 0)]
  var campaign = start(plan)
  for person in ["ann", "bob", "cy", "di"] {
    expect campaign.enter(entry_by(person, at(0, 12))) is :won(_)
  }

  anns = copy campaign.wins()[0]
  campaign.forfeit(anns.entry.id, at(0, 13))
  expect campaign.first_moment() == at(0, 13)
  expect campaign.enter(entry_by("ed", at(0, 13))) == :won(anns.prize)
  expect campaign.tally() == Tally { awarded: 4, waiting: 0, expired: 0 }
}

test "a prize that's forfeited from closing on expires" {
  var campaign = after_anns_win(sample_plan(1, 1))
  campaign.forfeit("first", each(at(0, 17), at(90, 0)))
  expect campaign.tally() == Tally { awarded: 0, waiting: 0, expired: 1 }
}

test "only a winning entry can forfeit, and not in the past" {
  var campaign = after_anns_win(sample_plan(1, 1))
  expect campaign.enter(Entry { id: "loser", person: "bob", at: at(0, 11) }) == :nothing_due
  expect campaign.forfeit(each("loser", "unknown"), at(0, 12)) fails :not_a_winner
  expect campaign.forfeit("first", at(0, 10)) fails :earlier_than(_)
  expect campaign.tally().awarded == 1
}

test "the record tells a prize's whole story, and leaves out calls that changed nothing" {
  plan = Plan { ..sample_plan(1, 30), stale_after: 1s }
  var campaign = start(plan)
  first = campaign.secret_schedule()[0]
  for _ in 0..2 { campaign.advance(first.moment + 1s) }
  second = campaign.secret_schedule()[0]
  entry = entry_by("ann", second.moment)
  for _ in 0..2 { _ = campaign.enter(entry) }
  for _ in 0..2 { campaign.forfeit(entry.id, entry.at) }
  third = campaign.secret_schedule()[0]
  expect campaign.advance(at(0, 0)) fails :earlier_than(_)

  expect campaign.record == [
    Step { position: 0, action: :started(plan), changes: [:drawn(first)] },
    Step { position: 1, action: :advanced(first.moment + 1s), changes: [:redrawn_stale(second)] },
    Step { position: 2, action: :entered(entry, :won(first.prize)), changes: [] },
    Step {
      position: 3,
      action: :forfeited(entry.id, entry.at),
      changes: [:redrawn_forfeited(third)],
    },
  ]

  campaign.advance(plan.closes())
  expect campaign.record[4].changes.last() == :expired(first.prize)
}

test "where the other days are full, a stale prize keeps its place in its own" {
  var plan = Plan { ..sample_plan(60, 30), stale_after: 1s }
  for edit day in plan.days { day.max_wins = 2 }
  var campaign = start(plan)
  expect campaign.enter(entry_by("ann", campaign.first_moment())) is :won(_)
  moment = campaign.first_moment()
  campaign.advance(moment + 1s)
  expect moment < campaign.first_moment() < at(0, 17)
}

test "a prize that's won a day late uses up the room of the day it's won" {
  var plan = sample_plan(1, 3)
  plan.days[0].periods[0].traffic = 1_000_000
  plan.days[1].periods[0].traffic = 1000
  plan.days[1].max_wins = 1
  var campaign = start(plan)
  entry = entry_by("ann", at(1, 9))
  expect campaign.enter(entry) is :won(_)
  campaign.forfeit(entry.id, entry.at)
  expect campaign.first_moment() >= at(2, 9)
}

test "a win at exactly midnight uses up the room of the day that it starts" {
  var plan = sample_plan(1, 3)
  for day, traffic in [1_000_000, 1000, 1] {
    plan.days[day].periods = [period(day, 0, 24, u32(traffic))]
  }

  plan.days[1].max_wins = 1
  (won_at, next_day) = each((at(1, 0) - 1us, 1), (at(1, 0), 2))
  var campaign = start(plan)
  entry = entry_by("ann", won_at)
  expect campaign.enter(entry) is :won(_)
  campaign.forfeit(entry.id, won_at)
  expect plan.days[next_day].is_open(campaign.first_moment())
}
