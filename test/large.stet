// Runs a campaign of a national brand's size, and replays its record from JSON.

import giveaway { Entry, Plan }
import ./common/large_campaign {
  entries, large_plan, prizes, replayed, start, through_json, time_of_entry,
}

fn main() {
  busier_each_hour = List.filled_by(24, hour => u32(hour + 1))
  plan = Plan {
    ..large_plan(weeks: 12, traffic: busier_each_hour, max_wins_per_day: prizes / 40),
    max_wins_per_person: 2,
    max_wins_per_person_per_day: 1,
    stale_after: 10m,
  }

  var campaign = start(plan)
  for number in 0..entries {
    // Nobody enters in the first two weeks, so all of their prizes go stale.
    at = time_of_entry(number, plan, first_day: 14)
    entry = Entry { id: "entry {number}", person: "person {number % (entries / 5)}", at }
    if campaign.enter(entry) is :won(_) and number % 20 == 0 { campaign.forfeit(entry.id, at) }
  }

  if campaign.tally().awarded != prizes { panic("some prizes weren't awarded") }

  saved = through_json(campaign.record)
  if replayed(saved).wins() != campaign.wins() { panic("the replay has other wins") }
}
