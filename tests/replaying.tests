// An honest record replays. altered_records.tests has those that must be refused.

import giveaway { Campaign, Plan }
import ./helpers {
  at, clock, drawn_ids, enter, entry_by, json_lines, restarted, restore, sample_plan, sample_secret,
  start, tally, two_wins_plan,
}
import ./records/records { with_positions }

// It's halfway through, and has had wins, stale prizes and a forfeit.
pub fn busy_campaign() -> Campaign {
  var plan = Plan { ..sample_plan(20, 4), stale_after: 20m, max_wins_per_person: 1 }
  for edit day in plan.days { day.max_wins = 7 }
  var campaign = start(plan)
  for hour in 0..44 {
    _ = campaign.enter(entry_by("person {hour % 9}", at(0, hour)))
  }

  campaign.forfeit(campaign.wins()[0].entry.id, at(0, 43))
  campaign.advance(at(0, 44))
  campaign
}

test "a campaign that's saved as JSON and replayed carries on as the original does" {
  var original = busy_campaign()
  var restored = restarted(original)

  for hour in 0..96 {
    entry = entry_by("person {hour % 9}", at(0, hour))
    expect restored.enter(entry) == original.enter(entry)
  }

  expect restored.record == original.record
}

test "a record that today's version saved replays, and is written again byte for byte" {
  campaign = restore(with_positions)
  expect campaign.tally() == tally(2, 0, 2) and campaign.record.size == 14
  for position, step in campaign.record { expect step.position == position }
  expect json_lines(campaign.record) == with_positions
}

test "the same calls with the same secret write that record byte for byte" {
  var campaign = start(two_wins_plan())
  for id in ["a1", "b1", "c1", "d1"] { expect enter(edit campaign, id, clock(16, 0)) is :won(_) }

  expect campaign.collect("a1", "ann", clock(16, 1)) is :collected(_)
  campaign.forfeit("b1", clock(16, 2))
  _ = campaign.disqualify("cy", clock(16, 3))
  campaign.advance(clock(16, 30))
  for id in ["e1", "e2", "f1"] { expect enter(edit campaign, id, clock(16, 40)) is :won(_) }

  expect enter(edit campaign, "g1", clock(16, 45)) == :nothing_due
  expect drawn_ids(edit campaign, clock(17, 10)) == ["g1"]
  expect campaign.tally() == tally(2, 0, 2)
  expect json_lines(campaign.record) == with_positions
}

test "a record that stops after any step can be replayed" {
  record = busy_campaign().record
  for size in 1..=record.size {
    expect giveaway.replay(record[..size], sample_secret).record.size == size
  }
}
