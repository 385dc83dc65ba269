// Runs a campaign of a national brand's size, and replays its record from JSON.

import giveaway { Calendar, Campaign, Entry, Hours, Lot, Plan, Step }
import json
import time
import zone

const prizes = 100_000
const entries = 1_000_000

fn main() {
  calendar = Calendar {
    zone: zone.Zone.new_utc(),
    first: time.Date { year: 2027, month: 3, day: 1 },
    last: time.Date { year: 2027, month: 5, day: 23 },
    hours: List.filled_by(24, hour => Hours {
      opens: 1h * hour,
      closes: 1h * (hour + 1),
      traffic: u32(hour + 1),
    }),
    max_wins_per_day: prizes / 40,
  }

  plan = Plan {
    lots: [Lot { name: "voucher", quantity: prizes }],
    days: calendar.days(),
    max_wins_per_person: 2,
    max_wins_per_person_per_day: 1,
    stale_after: 10m,
    last_call: 2h,
  }

  secret = "a secret for a large campaign"
  var campaign = Campaign.new(plan, secret)

  // Nobody enters in the first two weeks, so all of their prizes go stale.
  first_entry = calendar.first.start_of_day() + 24h * 14
  gap = (plan.closes() - first_entry) / entries
  for number in 0..entries {
    at = first_entry + gap * number
    entry = Entry { id: "entry {number}", person: "person {number % (entries / 5)}", at }
    if campaign.enter(entry) is :won(_) and number % 20 == 0 { campaign.forfeit(entry.id, at) }
  }

  if campaign.tally().awarded != prizes { panic("some prizes weren't awarded") }

  saved = campaign.record.map(step => json.decode<Step>(json.encode(step)))
  if giveaway.replay(saved, secret).wins() != campaign.wins() { panic("the replay has other wins") }
}
