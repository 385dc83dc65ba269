// Runs a large campaign in which half of the people are disqualified, some while it's open and the
// rest between draws, and replays its record from JSON.

import giveaway { Entry }
import ./common/large_campaign {
  entries, large_plan, prizes, replayed, start, through_json, time_of_entry,
}

const people = 500_000

fn main() {
  plan = large_plan(weeks: 4, traffic: [1], max_wins_per_day: none)
  var campaign = start(plan)
  for number in 0..entries {
    at = time_of_entry(number, plan)

    // A bot makes a fifth of the entries.
    person = if number % 5 == 0 { "bot" } else { "person {number % people}" }
    _ = campaign.enter(Entry { id: "entry {number}", person, at })
    if number % 4 == 0 { _ = campaign.disqualify("person {number % people}", at) }
  }

  if campaign.disqualify("bot", plan.closes()).size < prizes / 10 { panic("the bot lost too few") }
  for number in 2..people by 4 {
    _ = campaign.draw_second_chance(plan.closes())
    _ = campaign.disqualify("person {number}", plan.closes())
  }

  _ = campaign.draw_second_chance(plan.closes())
  out = Set.of(campaign.disqualifications().map(each => copy each.person))
  held = campaign.uncollected()
  if held.size != prizes or held.any(award => out.has(award.person)) {
    panic("the other people don't hold all the prizes")
  }

  saved = through_json(campaign.record)
  if replayed(saved).uncollected() != held { panic("the replay has other holders") }
}
