// Collecting prizes, and who may do it. tests/deadlines.tests has more on deadlines.

import giveaway { Award, Entry, Step }
import ./helpers {
  at, clock, collect, enter, four_mugs, restarted, start, tally, two_wins_plan, win,
}

test "collecting names the prize and adds a step, but doesn't move time, even after closing" {
  var campaign = start(four_mugs())
  mug = win(edit campaign, "a1", clock(16, 0))
  dated = each(clock(16, 0), clock(17, 0), at(366, 10))
  expect campaign.collect("a1", "ann", dated) == :collected(mug)
  expect campaign.record[2..]
    == [Step { position: 2, action: :collected("a1", dated, mug), changes: [] }]
  expect campaign.latest == clock(16, 0) and campaign.tally() == tally(1, 3, 0)
  expect enter(edit campaign, "b1", clock(16, 10)) is :won(_)
}

test "collecting again says when it was first collected, whatever the date, also after a restart" {
  var campaign = start(four_mugs())
  mug = win(edit campaign, "a1", clock(16, 0))
  _ = campaign.collect("a1", "ann", clock(16, 20))

  var restored = restarted(campaign)
  dated = each(at(-9, 0), clock(16, 20), at(366, 10))
  expect restored.collect("a1", "ann", dated) == :already_collected(mug, clock(16, 20))
  expect restored.forfeit("a1", dated) fails :was_collected(when) and when == clock(16, 20)
  expect restored.record == campaign.record and restored.prize_held_by("a1") == mug
}

test "only a prize's holder can collect it, and not in the past" {
  var campaign = start(four_mugs())
  mug = win(edit campaign, "a1", clock(16, 0))
  for id in ["b1", "c1", "d1"] { _ = win(edit campaign, id, clock(16, 0)) }
  expect enter(edit campaign, "e1", clock(16, 5)) == :nothing_due
  campaign.forfeit("a1", clock(16, 10))
  expect win(edit campaign, "e2", clock(16, 20)) == mug

  steps = campaign.record.size
  expect campaign.collect(each("e1", "unknown"), "ed", clock(16, 30)) fails :not_a_winner
  expect campaign.collect("a1", "ann", each(clock(16, 5), clock(16, 30))) fails :was_forfeited
  expect campaign.collect("e2", "ed", clock(16, 19)) fails :earlier_than(latest)
    and latest == clock(16, 20)
  expect campaign.record.size == steps
  expect campaign.collect("e2", "ed", clock(16, 20)) == :collected(mug)
}

test "anyone but the winner is told that the entry never won, whatever became of its prize" {
  var campaign = start(two_wins_plan())
  anns = Entry { id: "receipt 1041", person: "Ann", at: clock(16, 0) }
  :won(mug) = campaign.enter(anns) else panic("a prize is due")
  for stranger in ["Eve", "ann"] {
    expect campaign.collect(anns.id, stranger, clock(16, 1)) fails :not_a_winner
  }

  expect campaign.record.size == 2
  expect campaign.collect(anns.id, "Ann", clock(16, 2)) == :collected(mug)
  expect campaign.collect(anns.id, "Eve", clock(16, 3)) fails :not_a_winner
  expect campaign.collect(anns.id, "Ann", clock(16, 4)) == :already_collected(mug, clock(16, 2))

  _ = win(edit campaign, "b1", clock(16, 5))
  campaign.forfeit("b1", clock(16, 6))
  expect campaign.collect("b1", "Eve", clock(16, 7)) fails :not_a_winner
  expect campaign.collect("b1", "bob", clock(16, 7)) fails :was_forfeited
  expect campaign.tally() == tally(1, 3, 0)
}

test "a second chance is collected by the person who drew it, and not by the prize's first winner" {
  var campaign = start(two_wins_plan())
  for id in ["a1", "a2", "b1", "b2"] { _ = win(edit campaign, id, clock(16, 40)) }
  for id in ["b1", "b2", "a1"] { _ = collect(edit campaign, id, clock(16, 45)) }
  expect enter(edit campaign, "e1", clock(16, 50)) == :nothing_due
  mug = campaign.wins()[1].prize
  expect campaign.draw_second_chance(clock(17, 10)).map(each => each.prize) == [mug]

  expect campaign.collect("e1", "ann", clock(17, 11)) fails :not_a_winner
  expect campaign.collect("e1", "ed", clock(17, 12)) == :collected(mug)
  expect restarted(campaign).tally() == tally(4, 0, 0)
}

test "the prizes still to be collected are listed in the order won" {
  var campaign = start(four_mugs())
  for id in ["d1", "c1", "b1"] { _ = win(edit campaign, id, clock(16, 0)) }
  mug = win(edit campaign, "a1", clock(16, 5))
  campaign.forfeit("d1", clock(16, 10))
  expect campaign.uncollected().map(award => award.entry_id) == ["c1", "b1", "a1"]

  for id in ["b1", "c1"] { _ = collect(edit campaign, id, clock(16, 10)) }
  expect campaign.uncollected()
    == [Award { entry_id: "a1", person: "ann", prize: mug, won_at: clock(16, 5), deadline: none }]
}
