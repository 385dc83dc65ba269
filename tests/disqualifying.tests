// Putting a person out: what goes back, what their later entries are told, and the draws after it.

import giveaway { Campaign, Disqualification, Entry, Miss, Plan, Slot, TakenBack }
import ./helpers {
  clock, collect, drawn_ids, enter, entry_by, owner_of, restarted, sample_plan, secret_for, start,
  tally, two_wins_plan, win,
}

fn after_three_wins() -> Campaign {
  var campaign = start(two_wins_plan())
  _ = win(edit campaign, "a1", clock(16, 0))
  _ = win(edit campaign, "a2", clock(16, 5))
  _ = win(edit campaign, "b1", clock(16, 6))
  campaign
}

pub fn after_ann_is_out() -> Campaign {
  var campaign = after_three_wins()
  _ = campaign.disqualify("ann", clock(16, 10))
  campaign
}

test "a disqualification takes back that person's prizes in the order won, in one step" {
  var campaign = after_three_wins()
  steps = campaign.record.size
  expect campaign.disqualify("ann", clock(16, 10)) == [
    TakenBack { entry_id: "a1", prize: campaign.wins()[0].prize },
    TakenBack { entry_id: "a2", prize: campaign.wins()[1].prize },
  ]
  expect campaign.record.size == steps + 1 and campaign.tally() == tally(1, 3, 0)
  expect campaign.uncollected().map(award => award.entry_id) == ["b1"]
  expect campaign.collect("a1", "ann", clock(16, 11)) fails :was_forfeited
  expect campaign.wins().map(each => each.entry.id) == ["a1", "a2", "b1"]
}

test "a disqualified person's entries are told so ahead of any limit, unless it's closed" {
  var campaign = after_ann_is_out()
  steps = campaign.record.size
  expect enter(edit campaign, "a3", clock(16, 12)) == :disqualified
  expect campaign.tally() == tally(1, 3, 0)
  expect campaign.record.size == steps + 1 and campaign.latest == clock(16, 12)
  expect campaign.enter(Entry { id: "a3", person: "bob", at: clock(16, 12) }) fails :id_reused

  // "Ann" is another person than "ann".
  expect campaign.enter(entry_by("Ann", clock(16, 13))) is :won(_)
  expect enter(edit campaign, "a4", clock(17, 5)) == :closed
}

test "someone can be disqualified before they enter, and only the first time counts" {
  var campaign = start(two_wins_plan())
  expect campaign.disqualify("cy", clock(8, 0)).is_empty()
  expect enter(edit campaign, "c1", clock(8, 30)) == :closed
  expect enter(edit campaign, "c2", clock(16, 0)) == :disqualified

  steps = campaign.record.size
  for hour in [7, 18] { expect campaign.disqualify("cy", clock(hour, 0)).is_empty() }
  expect campaign.record.size == steps and campaign.tally() == tally(0, 4, 0)

  expect campaign.disqualify("bob", clock(15, 59)) fails :earlier_than(latest)
    and latest == clock(16, 0)
  expect enter(edit campaign, "b1", clock(16, 1)) is :won(_)
  expect campaign.disqualifications() == [Disqualification { person: "cy", at: clock(8, 0) }]
}

test "a prize whose deadline has come is missed, and isn't listed as taken back" {
  var campaign = start(two_wins_plan())
  first = win(edit campaign, "a1", clock(16, 0))
  second = win(edit campaign, "a2", clock(16, 20))
  now = clock(16, 30)
  expect campaign.disqualify("ann", now) == [TakenBack { entry_id: "a2", prize: second }]
  expect campaign.record.last()?.changes == [
    :missed_deadline(Miss { entry_id: "a1", prize: first, deadline: now, new_moment: now }),
    :redrawn_forfeited(Slot { prize: second, moment: now }),
  ]
  expect campaign.tally() == tally(0, 4, 0)
}

test "a disqualified person's wins still count toward the day's limit" {
  var plan = two_wins_plan()
  plan.days[0].max_wins = 4
  var campaign = start(plan)
  for id in ["a1", "a2"] { _ = win(edit campaign, id, clock(16, 0)) }
  _ = campaign.disqualify("ann", clock(16, 5))
  for id in ["b1", "b2"] { _ = win(edit campaign, id, clock(16, 10)) }
  expect enter(edit campaign, "c1", clock(16, 15)) == :over_limit(:per_day)
  expect campaign.tally() == tally(2, 2, 0)
}

test "a prize that was collected stays with a person who is then disqualified" {
  var campaign = after_three_wins()
  mug = campaign.wins()[0].prize
  expect campaign.collect("a1", "ann", clock(16, 8)) == :collected(mug)
  expect campaign.disqualify("ann", clock(16, 10)).map(taken => taken.entry_id) == ["a2"]
  expect campaign.prize_held_by("a1") == mug and campaign.tally() == tally(2, 2, 0)
  expect campaign.collect("a1", "ann", clock(16, 11)) == :already_collected(mug, clock(16, 8))
}

test "an entry from before a disqualification repeats its first answer, and gets nothing more" {
  var campaign = restarted(after_ann_is_out())
  expect enter(edit campaign, "a1", clock(16, 12)) == :won(campaign.wins()[0].prize)
  campaign.forfeit("a1", clock(16, 12))
  expect campaign.prize_held_by("a1") is none and campaign.record == after_ann_is_out().record
}

// Ann wins several prizes on the first day, so they have time left to get new moments in.
fn after_anns_day(secret: Str) -> Campaign {
  var campaign = start(Plan { ..sample_plan(40, 4), stale_after: 3h }, secret)
  for hour in 9..17 {
    for id in ["a{hour}", "b{hour}"] { _ = enter(edit campaign, id, clock(hour, 59)) }
  }

  campaign
}

test "the prizes get the same new moments as if they were forfeited one by one" (seed: u8) {
  secret = secret_for(seed)
  var disqualified = after_anns_day(secret), by_hand = after_anns_day(secret)
  now = clock(each(17, 40, 24 * 4), 0)
  anns = by_hand.uncollected().filter(award => award.person == "ann")
  by_hand.advance(now)
  for award in anns { by_hand.forfeit(award.entry_id, now) }

  expect disqualified.disqualify("ann", now).size == anns.size
  expect disqualified.record.flat_map(step => copy step.changes)
    == by_hand.record.flat_map(step => copy step.changes)
  expect disqualified.uncollected() == by_hand.uncollected()
}

// At 16:40 all four mugs are won, and at 16:50 Ed, Flo and Gus lose.
fn after_three_losses(seed: Int, winners: [Str], collected: [Str]) -> Campaign {
  var campaign = start(two_wins_plan(), secret_for(seed))
  for id in winners { _ = win(edit campaign, id, clock(16, 40)) }
  for id in collected { _ = collect(edit campaign, id, clock(16, 45)) }
  for id in ["e1", "f1", "g1"] {
    expect enter(edit campaign, id, clock(16, 50)) == :nothing_due
  }

  campaign
}

test "a draw gives a disqualified winner's prizes to the losers who aren't disqualified" {
  var campaign = after_three_losses(each(0..50), ["a1", "a2", "b1", "b2"], ["b1", "b2"])
  _ = campaign.disqualify("ed", clock(16, 55))
  _ = campaign.disqualify("ann", clock(17, 5))
  expect campaign.tally() == tally(2, 0, 2)
  expect drawn_ids(edit campaign, clock(17, 6)).sorted() == ["f1", "g1"]
}

test "people can be disqualified between draws, and the record replays" {
  seed = each(0..50)
  var campaign = after_three_losses(seed, ["a1", "a2", "b1", "c1"], ["a1", "a2", "b1"])
  mug = campaign.wins()[3].prize
  [entry_id] = drawn_ids(edit campaign, clock(17, 10)) else panic("only Cy's mug is left over")
  winner = owner_of(entry_id)
  expect campaign.disqualify(winner, clock(17, 15)) == [TakenBack { entry_id, prize: mug }]
  expect campaign.tally() == tally(3, 0, 1)

  var others: List<Text> = ["e1", "f1", "g1"]
  others.retain(id => id != entry_id)
  second = owner_of(others.remove(each(0, 1)))
  _ = campaign.disqualify(second, clock(17, 16))
  expect drawn_ids(edit campaign, clock(17, 20)) == others

  restored = restarted(campaign, secret_for(seed))
  expect restored.disqualifications() == [
    Disqualification { person: winner, at: clock(17, 15) },
    Disqualification { person: second, at: clock(17, 16) },
  ]
  expect restored.second_chance_wins() == campaign.second_chance_wins()
  expect restored.second_chance_wins().size == 2
}

// Such a draw is recorded as time passing, so a replay doesn't hold it.
test "a draw with nothing to give has no say in who wins after a disqualification" {
  seed = each(0..50)
  var drawn = after_three_losses(seed, ["a1", "a2", "b1", "c1"], ["a1", "a2", "b1"])
  var advanced = restarted(drawn, secret_for(seed))
  expect drawn.draw_second_chance(clock(17, 0)).is_empty()
  advanced.advance(clock(17, 0))

  person = each("ed", "flo", "gus")
  _ = drawn.disqualify(person, clock(17, 5))
  _ = advanced.disqualify(person, clock(17, 5))
  expect drawn_ids(edit drawn, clock(17, 10)) == drawn_ids(edit advanced, clock(17, 10))
  expect drawn.record == advanced.record
}

test "the others have equal chances, whether someone is put out before the draws or between them" {
  is_between = each(false, true)
  var wins = Map<Text, Int>()
  for seed in 0..900 {
    var campaign = after_three_losses(seed, ["a1", "a2", "b1", "c1"], ["a1", "a2", "b1"])
    _ = enter(edit campaign, "h1", clock(16, 50))
    if is_between { _ = campaign.draw_second_chance(clock(17, 10)) }
    _ = campaign.disqualify("flo", clock(17, 15))
    for id in drawn_ids(edit campaign, clock(17, 40)) { wins.increment(id) }
  }

  expect wins.keys().sorted() == ["e1", "g1", "h1"] and wins.values().sum() == 900
  expect wins.all((_, count) => 250 <= count <= 350)
}
