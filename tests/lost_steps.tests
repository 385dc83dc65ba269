// Records whose steps have been lost, repeated or put out of order.

import giveaway { Campaign, Entry, Plan, Prize, Step }
import json
import ../src/samples { clock, sample_secret }
import ./helpers { enter, restarted, tally, two_wins_plan, win }

// An older version wrote these, for the same calls as `five_steps` makes.
const before_positions: Str = embed "before_positions.jsonl"

fn older_steps() -> List<Step> {
  before_positions.lines().map(line => json.decode<Step>(line))
}

fn five_steps() -> List<Step> {
  var campaign = Campaign.new(Plan { ..two_wins_plan(), time_to_collect: none }, sample_secret)
  _ = win(edit campaign, "a1", clock(16, 0))
  _ = campaign.collect("a1", "a", clock(16, 1))
  _ = campaign.disqualify("c", clock(16, 2))
  _ = win(edit campaign, "b1", clock(16, 5))
  campaign.record
}

// Saves the steps that were written at these positions as JSON, and replays them.
fn replay_only(written: [Step], kept: [Int]) -> Campaign {
  saved = kept.map(position => json.encode(written[position]))
  giveaway.replay(saved.map(line => json.decode<Step>(line)), sample_secret)
}

test "a record is refused where a collection or a disqualification is lost, moved or repeated" {
  steps = five_steps()
  expect replay_only(steps, [0, 1, 2, 3, 4]).tally() == tally(2, 2, 0)
  expect replay_only(steps, [0, 1, 3, 4]) fails :differs(2)
  expect replay_only(steps, [0, 1, 2, 4]) fails :differs(3)
  expect replay_only(steps, [0, 1, 3, 2, 4]) fails :differs(2)
  expect replay_only(steps, [0, 1, 2, 2, 3, 4]) fails :differs(3)
}

test "a record that has only lost its end still replays" {
  expect replay_only(five_steps(), [0, 1, 2, 3]).tally() == tally(1, 3, 0)
}

test "a record is refused even if the step that it lost decided nothing" {
  var campaign = Campaign.new(two_wins_plan(), sample_secret)
  expect enter(edit campaign, "e1", clock(8, 0)) == :closed
  expect enter(edit campaign, "f1", clock(8, 30)) == :closed
  expect replay_only(campaign.record, [0, 2]) fails :differs(1)
}

test "an older record carries on, and is refused if it loses a step that was added since" {
  var campaign = giveaway.replay(older_steps(), sample_secret)
  expect campaign.collect("a1", "ann", clock(16, 6))
    == :already_collected(Prize { number: 3, name: "mug" }, clock(16, 1))
  expect campaign.collect("b1", "bob", clock(16, 6)) is :collected(_)
  expect campaign.enter(Entry { id: "d1", person: "di", at: clock(16, 7) }) is :won(_)

  steps = older_steps() + campaign.steps_after(5)
  expect steps == campaign.record and restarted(campaign).tally() == tally(3, 1, 0)
  expect replay_only(steps, [0, 1, 2, 3, 4, 6]) fails :differs(5)
}
