import giveaway { Plan, Step, Tally }
import json
import ../src/samples { sample_plan, sample_secret }

const saved_record: Str = embed "saved_record.jsonl"

// A campaign runs for weeks, so a change to the format or to the draw would strand one midway.
test "a record that the first version saved still replays" {
  campaign =
    giveaway.replay(saved_record.lines().map(line => json.decode<Step>(line)), sample_secret)
  expect campaign.wins().map(win => win.entry.person) == ["ann"]
  expect campaign.tally() == Tally { awarded: 0, waiting: 0, expired: 4 }
}

test "a plan is read from JSON, unless a limit is misspelled" {
  plan = Plan { ..sample_plan(3, 2), max_wins_per_person: 1 }
  text = json.encode(plan)
  expect json.decode_strict<Plan>(text) == plan
  expect json.decode_strict<Plan>(text.replace("per_person", "each")) fails json.Error { .. }
}
