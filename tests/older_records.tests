// Records that older versions wrote have to replay, and their campaigns have to carry on.

import giveaway { Prize, Tally }
import ./helpers {
  at, clock, drawn_ids, enter, json_lines, restarted, restore, sample_secret, start, steps_of,
  tally,
}
import ./records/records {
  before_collecting, before_positions, closed_by_entry, closed_by_entry_all_won,
  closed_by_entry_stale, first_version, too_little_room, with_disqualifications, with_draws,
  with_positions,
}

// A campaign runs for weeks, so a change to the format or to the draw would strand one midway.
test "a record that the first version saved still replays" {
  campaign = restore(first_version)
  expect campaign.wins().map(win => win.entry.person) == ["ann"]
  expect campaign.tally() == Tally { awarded: 0, waiting: 0, expired: 4 }
}

test "a campaign that the first version let an entry close is restored as closed" {
  var campaign = restore(closed_by_entry)
  expect campaign.tally() == Tally { awarded: 1, waiting: 0, expired: 3 }
  expect campaign.prize_held_by("b1") == Prize { number: 3, name: "mug" }
  expect enter(edit campaign, "c1", at(0, 17)) == :closed
  expect enter(edit campaign, "d1", at(0, 17) - 1us) fails :earlier_than(_)
  expect campaign.record == steps_of(closed_by_entry)
}

test "a campaign that an entry closed can be carried on, and replayed again" {
  var campaign = restore(closed_by_entry)
  expect enter(edit campaign, "d1", at(0, 19)) == :closed
  campaign.forfeit("b1", at(0, 18))
  expect giveaway.replay(campaign.record, sample_secret).tally()
    == Tally { awarded: 0, waiting: 0, expired: 4 }
}

test "a closing entry's record replays with a stale prize in its step, and with later calls" {
  expect restore(closed_by_entry_stale).tally() == Tally { awarded: 0, waiting: 0, expired: 4 }
}

test "a closing entry's record replays if nothing was left to expire" {
  var campaign = restore(closed_by_entry_all_won)
  expect campaign.tally() == Tally { awarded: 1, waiting: 0, expired: 0 }
  expect campaign.prize_held_by("b1") == Prize { number: 0, name: "mug" }
  expect enter(edit campaign, "c1", at(0, 16)) == :closed
}

test "a record from before prizes could be collected replays, and is written as it was" {
  campaign = restore(before_collecting)
  expect campaign.tally() == Tally { awarded: 1, waiting: 3, expired: 0 }
  expect json_lines(campaign.record) == before_collecting
}

test "an older record has no deadline, and its prizes can be drawn and collected" {
  var campaign = restore(before_collecting)
  next_year = at(366, 0)
  expect drawn_ids(edit campaign, next_year) == ["e1"]
  expect campaign.tally() == Tally { awarded: 2, waiting: 0, expired: 2 }
  expect campaign.collect("b1", "bob", next_year + 12h)
    == :collected(Prize { number: 3, name: "mug" })
  expect giveaway.replay(campaign.record, sample_secret).uncollected().size == 1
}

// A change to how the entrants are ordered or chosen would strand a campaign between two draws.
test "a saved record with deadlines and draws still replays" {
  campaign = restore(with_draws)
  expect campaign.second_chance_wins().size == 5
  expect campaign.tally() == Tally { awarded: 3, waiting: 0, expired: 1 }
}

test "a saved record with disqualifications and draws still replays" {
  campaign = restore(with_disqualifications)
  expect campaign.disqualifications().map(each => each.person) == ["ann", "ed", "kim", "flo"]
  expect campaign.uncollected().map(award => award.person) == ["gus", "ida", "hal"]
}

test "a record from before disqualifying was added can be carried on with it" {
  var campaign = restore(with_draws)
  expect campaign.disqualify("ida", at(0, 18)).map(taken => taken.entry_id) == ["i1"]
  expect giveaway.replay(campaign.record, sample_secret).tally()
    == Tally { awarded: 2, waiting: 0, expired: 2 }
}

test "a campaign that was started with too little room carries on, but can't be started again" {
  var campaign = restore(too_little_room)
  expect campaign.record == steps_of(too_little_room)
  expect campaign.tally() == Tally { awarded: 4, waiting: 276, expired: 0 }
  expect campaign.secret_schedule()[0].moment == at(0, 13) + 21m + 49_311_146us

  expect enter(edit campaign, "a1", at(0, 14)) is :won(_)
  expect restarted(campaign).tally() == Tally { awarded: 5, waiting: 275, expired: 0 }
  expect start(campaign.plan) fails :daily_limits_below_stock
}

test "an older record carries on, and the steps that are added are saved after its own" {
  var campaign = restore(before_positions)
  expect campaign.collect("a1", "ann", clock(16, 6))
    == :already_collected(Prize { number: 3, name: "mug" }, clock(16, 1))
  expect campaign.collect("b1", "bob", clock(16, 6)) is :collected(_)
  expect enter(edit campaign, "d1", clock(16, 7)) is :won(_)

  steps = steps_of(before_positions) + campaign.steps_after(5)
  expect steps == campaign.record and restarted(campaign).tally() == tally(3, 1, 0)
}

test "a record without positions replays, and only the step that's added to it has one" {
  var steps = steps_of(with_positions)
  for edit step in steps { step.position = none }
  var campaign = giveaway.replay(steps, sample_secret)
  expect campaign.tally() == tally(2, 0, 2)

  expect campaign.collect("g1", "gus", clock(17, 15)) is :collected(_)
  expect campaign.record[..14] == steps
  expect campaign.steps_after(14).map(step => step.position) == [some(14)]
  expect restarted(campaign).record == campaign.record
}

// The README warns of this.
test "a prize from before collecting was added is taken back, unless its handover is recorded" {
  var campaign = restore(before_collecting)
  is_recorded = each(false, true)
  if is_recorded {
    expect campaign.collect("b1", "bob", clock(16, 35)) is :collected(_)
  }

  listed = campaign.disqualify("bob", clock(16, 40)).map(taken => copy taken.entry_id)
  if is_recorded {
    expect listed.is_empty() and campaign.tally() == tally(1, 3, 0)
  } else {
    expect listed == ["b1"] and campaign.tally() == tally(0, 4, 0)
  }
}
