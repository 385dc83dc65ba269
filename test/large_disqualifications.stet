// Runs a large campaign in which half of the people are disqualified, some while it's open and the
// rest between draws, and replays its record from JSON.

import giveaway { Calendar, Campaign, Entry, Hours, Lot, Plan, Step }
import json
import time
import zone

const prizes = 100_000
const entries = 1_000_000
const people = 500_000

fn main() {
  calendar = Calendar {
    zone: zone.Zone.new_utc(),
    first: time.Date { year: 2027, month: 3, day: 1 },
    last: time.Date { year: 2027, month: 3, day: 28 },
    hours: [Hours { opens: 0h, closes: 24h, traffic: 1 }],
    max_wins_per_day: none,
  }

  plan = Plan {
    lots: [Lot { name: "voucher", quantity: prizes }],
    days: calendar.days(),
    max_wins_per_person: none,
    stale_after: 6h,
    last_call: 2h,
  }

  secret = "a secret for a large campaign"
  var campaign = Campaign.new(plan, secret)
  first_entry = calendar.first.start_of_day()
  gap = (plan.closes() - first_entry) / entries
  for number in 0..entries {
    at = first_entry + gap * number

    // A bot makes a fifth of the entries.
    person = if number % 5 == 0 { "bot" } else { "person {number % people}" }
    _ = campaign.enter(Entry { id: "entry {number}", person, at })
    if number % 4 == 0 { _ = campaign.disqualify("person {number % people}", at) }
  }

  if campaign.disqualify("bot", plan.closes()).size < prizes / 10 { panic("the bot lost too few") }
  for number in 2..people by 4 {
    _ = campaign.draw_second_chance(plan.closes())
    _ = campaign.disqualify("person {number}", plan.closes())
  }

  _ = campaign.draw_second_chance(plan.closes())
  out = Set.of(campaign.disqualifications().map(each => copy each.person))
  held = campaign.uncollected()
  if held.size != prizes or held.any(award => out.has(award.person)) {
    panic("the other people don't hold all the prizes")
  }

  saved = campaign.record.map(step => json.decode<Step>(json.encode(step)))
  if giveaway.replay(saved, secret).uncollected() != held { panic("the replay has other holders") }
}
