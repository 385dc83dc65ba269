// The set-up and the replay that the large runs share.

import giveaway { Calendar, Campaign, Hours, Lot, Plan, Step }
import json
import time
import zone

pub const prizes = 100_000
pub const entries = 1_000_000

const secret = "a secret for a large campaign"

// It starts on 1 March 2027, and is open round the clock. The day is split evenly among the figures
// for traffic. There's no personal limit or deadline.
pub fn large_plan(weeks: Int, traffic: [u32], max_wins_per_day: Size?) -> Plan {
  first = time.Date { year: 2027, month: 3, day: 1 }
  length = 24h / traffic.size
  calendar = Calendar {
    zone: zone.Zone.new_utc(),
    first,
    last: first.plus_days(7 * weeks - 1) else panic("that's a date"),
    hours: List.filled_by(traffic.size, part => Hours {
      opens: length * part,
      closes: length * (part + 1),
      traffic: traffic[part],
    }),
    max_wins_per_day,
  }

  Plan {
    lots: [Lot { name: "voucher", quantity: prizes }],
    days: calendar.days(),
    max_wins_per_person: none,
    stale_after: 6h,
    last_call: 2h,
  }
}

pub fn start(plan: Plan) -> Campaign { Campaign.new(plan, secret) }

// The entries come at an even pace, from the opening of `first_day` until the final closing.
pub fn time_of_entry(number: Int, plan: Plan, first_day: Size = 0) -> Moment {
  first = plan.days[first_day].periods[0].opens
  first + (plan.closes() - first) / entries * number
}

pub fn through_json(record: [Step]) -> List<Step> {
  record.map(step => json.decode<Step>(json.encode(step)))
}

// It doesn't take the campaign, so that a run which is done with that can free it first.
pub fn replayed(saved: [Step]) -> Campaign { giveaway.replay(saved, secret) }
