// Short ways to play the owner's examples, in which Ann's entries are a1, a2 and so on.

import giveaway { Campaign, Entry, Outcome, Plan, Prize, Step, Tally }
import json
import ../src/samples { four_mugs, sample_secret }

pub fn half_hour_plan() -> Plan { Plan { ..four_mugs(), time_to_collect: 30m } }

pub fn two_wins_plan() -> Plan { Plan { ..half_hour_plan(), max_wins_per_person: 2 } }

// The id's first letter is the person.
pub fn enter(edit campaign: Campaign, id: Str, at: Moment) -> Outcome {
  campaign.enter(Entry { id, person: id.first_bytes(1), at })
}

pub fn win(edit campaign: Campaign, id: Str, at: Moment) -> Prize {
  :won(prize) = enter(edit campaign, id, at) else panic("a prize is due")
  prize
}

pub fn tally(awarded: Size, waiting: Size, expired: Size) -> Tally {
  Tally { awarded, waiting, expired }
}

pub fn restarted(campaign: Campaign, secret: Str = sample_secret) -> Campaign {
  giveaway.replay(json.decode<List<Step>>(json.encode(campaign.record)), secret)
}
