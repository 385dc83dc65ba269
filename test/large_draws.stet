// Runs a large campaign in which most prizes miss their deadlines, draws until the prizes have been
// offered to everyone, and replays its record from JSON.

import giveaway { Entry, Plan }
import ./common/large_campaign {
  entries, large_plan, prizes, replayed, start, through_json, time_of_entry,
}

const people = 500_000

fn main() {
  plan = Plan {
    ..large_plan(weeks: 4, traffic: [1], max_wins_per_day: prizes / 20),
    max_wins_per_person: 1,
    time_to_collect: 72h,
  }

  var campaign = start(plan)
  for number in 0..entries {
    at = time_of_entry(number, plan)
    entry = Entry { id: "entry {number}", person: "person {number % people}", at }
    if campaign.enter(entry) is :won(_) and number % 4 == 0 {
      _ = campaign.collect(entry.id, entry.person, at)
    }
  }

  // None of the second chances is collected, so the people run out first.
  for minute in 0..60 * 24 * 30 { _ = campaign.draw_second_chance(plan.closes() + 1m * minute) }
  if campaign.wins().size + campaign.second_chance_wins().size != people {
    panic("not everyone had exactly one win")
  }

  saved = through_json(campaign.record)
  if replayed(saved).second_chance_wins() != campaign.second_chance_wins() {
    panic("the replay has other second chances")
  }
}
