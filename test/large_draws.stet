// Runs a large campaign in which most prizes miss their deadlines, draws until the prizes have been
// offered to everyone, and replays its record from JSON.

import giveaway { Calendar, Campaign, Entry, Hours, Lot, Plan, Step }
import json
import time
import zone

const prizes = 100_000
const entries = 1_000_000
const people = 500_000

fn main() {
  calendar = Calendar {
    zone: zone.Zone.new_utc(),
    first: time.Date { year: 2027, month: 3, day: 1 },
    last: time.Date { year: 2027, month: 3, day: 28 },
    hours: [Hours { opens: 0h, closes: 24h, traffic: 1 }],
    max_wins_per_day: prizes / 20,
  }

  plan = Plan {
    lots: [Lot { name: "voucher", quantity: prizes }],
    days: calendar.days(),
    max_wins_per_person: 1,
    stale_after: 6h,
    last_call: 2h,
    time_to_collect: 72h,
  }

  secret = "a secret for a large campaign"
  var campaign = Campaign.new(plan, secret)
  first_entry = calendar.first.start_of_day()
  gap = (plan.closes() - first_entry) / entries
  for number in 0..entries {
    at = first_entry + gap * number
    entry = Entry { id: "entry {number}", person: "person {number % people}", at }
    if campaign.enter(entry) is :won(_) and number % 4 == 0 {
      _ = campaign.collect(entry.id, entry.person, at)
    }
  }

  // None of the second chances is collected, so the people run out first.
  for minute in 0..60 * 24 * 30 { _ = campaign.draw_second_chance(plan.closes() + 1m * minute) }
  if campaign.wins().size + campaign.second_chance_wins().size != people {
    panic("not everyone had exactly one win")
  }

  saved = campaign.record.map(step => json.decode<Step>(json.encode(step)))
  if giveaway.replay(saved, secret).second_chance_wins() != campaign.second_chance_wins() {
    panic("the replay has other second chances")
  }
}
