// Prizes that are taken back because nobody collected them in time.

import giveaway { Award, Miss, Plan }
import ./helpers { at, clock, collect, enter, half_hour_plan, restarted, start, tally, win }

test "a prize that's collected just in time stays its winner's" {
  var campaign = start(half_hour_plan())
  mug = win(edit campaign, "a1", clock(16, 0))
  expect campaign.uncollected() == [
    Award {
      entry_id: "a1",
      person: "ann",
      prize: mug,
      won_at: clock(16, 0),
      deadline: clock(16, 30),
    },
  ]
  expect campaign.collect("a1", "ann", clock(15, 59)) fails :earlier_than(_)
  just_in_time = clock(16, 30) - 1s
  expect campaign.collect("a1", "ann", just_in_time) == :collected(mug)
  expect campaign.uncollected().is_empty()
  expect enter(edit campaign, "b1", clock(16, 10)) is :won(_)

  steps = campaign.record.size
  expect campaign.collect("a1", "ann", clock(16, 45)) == :already_collected(mug, just_in_time)
  expect campaign.forfeit("a1", clock(16, 50)) fails :was_collected(_)
  expect campaign.record.size == steps

  campaign.advance(clock(18, 0))
  expect campaign.tally() == tally(1, 0, 3)
  expect campaign.prize_held_by("a1") == mug and campaign.prize_held_by("b1") is none
}

test "a prize that misses its deadline is won by someone else" {
  var campaign = start(half_hour_plan())
  mug = win(edit campaign, "a1", clock(16, 0))
  for id in ["b1", "c1", "d1"] { _ = win(edit campaign, id, clock(16, 10)) }
  for id in ["b1", "c1", "d1"] {
    expect collect(edit campaign, id, clock(16, 15)) is :collected(_)
  }

  expect enter(edit campaign, "e1", clock(16, 29)) == :nothing_due
  expect campaign.collect("e1", "ed", clock(16, 29)) fails :not_a_winner
  expect campaign.collect("a1", "ann", clock(16, 30)) fails :too_late(given)
    and given == clock(16, 30)
  expect campaign.tally() == tally(4, 0, 0)

  expect enter(edit campaign, "a2", clock(16, 30)) == :over_limit(:per_person)
  expect campaign.tally() == tally(3, 1, 0)
  miss = Miss { entry_id: "a1", prize: mug, deadline: clock(16, 30), new_moment: clock(16, 30) }
  expect campaign.record.last()?.changes == [:missed_deadline(miss)]

  expect enter(edit campaign, "e2", clock(16, 31)) == :won(mug)
  expect enter(edit campaign, "a1", clock(16, 32)) == :won(mug)
  expect campaign.prize_held_by("a1") is none
  expect campaign.collect("a1", "ann", each(clock(16, 20), clock(16, 40))) fails :too_late(_)
}

test "deadlines run on after closing, and an entry from then on doesn't bring them" {
  var campaign = start(half_hour_plan())
  bobs = win(edit campaign, "b1", clock(16, 50))
  cys = win(edit campaign, "c1", clock(16, 50))
  expect enter(edit campaign, "g1", at(366, 10)) == :closed
  expect campaign.prize_held_by("b1") == bobs and campaign.prize_held_by("c1") == cys
  expect campaign.collect("b1", "bob", clock(17, 10)) == :collected(bobs)
  expect campaign.tally() == tally(2, 2, 0)
  campaign.advance(clock(17, 19))
  expect campaign.tally() == tally(2, 0, 2)
  campaign.advance(clock(17, 20))
  expect campaign.tally() == tally(1, 0, 3)
}

test "equal deadlines go in the order won" {
  var campaign = start(half_hour_plan())
  ids: List<Text> = ["c1", "a1", "d1", "b1"]
  for id in ids { _ = win(edit campaign, id, clock(16, 0)) }
  campaign.advance(clock(16, 30))
  changes = campaign.record[5].changes
  expect changes.size == ids.size
  for position, id in ids {
    expect changes[position] is :missed_deadline(miss) and miss.entry_id == id
  }
}

test "a forfeit from the deadline on only lets time pass, and after that it changes nothing" {
  var forfeited = start(half_hour_plan()), advanced = start(half_hour_plan())
  _ = win(edit forfeited, "a1", clock(16, 0))
  _ = win(edit advanced, "a1", clock(16, 0))
  now = each(clock(16, 30), clock(16, 45), clock(18, 0))
  forfeited.forfeit("a1", now)
  forfeited.forfeit("a1", now + 1m)
  advanced.advance(now)
  expect forfeited.record == advanced.record and forfeited.prize_held_by("a1") is none
}

test "a time to collect that's as good as forever takes nothing back, and can be saved" {
  forever = Duration.from_ms(Int.max_value())
  plan = Plan { ..half_hour_plan(), time_to_collect: each(forever, 24h * 366 * 9000) }
  var campaign = start(plan)
  mug = win(edit campaign, "a1", clock(16, 0))
  campaign.advance(at(366 * 7000, 0))
  var restored = restarted(campaign)
  expect restored.collect("a1", "ann", at(366 * 7000, 0)) == :collected(mug)
}
