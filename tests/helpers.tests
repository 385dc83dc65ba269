// The times, plans and short calls that all the tests share.

import giveaway { Campaign, Collection, Day, Entry, Lot, Outcome, Period, Plan, Prize, Step, Tally }
import json
import time

pub type Few = Int where 0 <= it <= 3

pub const sample_secret = "a secret for tests"

pub fn secret_for(seed: Int) -> Text { "{sample_secret} {seed}" }

// Day 0 is Monday, 1 March 2027.
pub fn date(day: Int) -> time.Date {
  time.Date { year: 2027, month: 3, day: 1 }.plus_days(day) else panic("that's a date")
}

pub fn at(day: Int, hour: Int) -> Moment { date(day).start_of_day() + 1h * hour }

// A time on the first day.
pub fn clock(hour: Int, minute: Int) -> Moment { at(0, hour) + 1m * minute }

pub fn period(day: Int, opens: Int, closes: Int, traffic: u32 = 1) -> Period {
  Period { opens: at(day, opens), closes: at(day, closes), traffic }
}

// It's open from 9 to 17, it has no limits, and nothing goes stale.
pub fn sample_plan(mugs: u32, days: Size) -> Plan {
  Plan {
    lots: [Lot { name: "mug", quantity: mugs }],
    days: List.filled_by(days, day => Day { date: date(day), periods: [period(day, 9, 17)] }),
    max_wins_per_person: none,
    stale_after: 24h * 1000,
    last_call: 0s,
  }
}

// Four mugs on one day, and one win each. All four are due from 16:00 until closing.
pub fn four_mugs() -> Plan {
  Plan { ..sample_plan(4, 1), max_wins_per_person: 1, stale_after: 24h, last_call: 1h }
}

pub fn half_hour_plan() -> Plan { Plan { ..four_mugs(), time_to_collect: 30m } }

pub fn two_wins_plan() -> Plan { Plan { ..half_hour_plan(), max_wins_per_person: 2 } }

// Ten mugs for each of 28 days, and one win each.
pub fn four_weeks() -> Plan {
  Plan { ..sample_plan(280, 28), max_wins_per_person: 1, stale_after: 1h, last_call: 2h }
}

pub fn start(plan: Plan, secret: Str = sample_secret) -> Campaign { Campaign.new(plan, secret) }

pub fn entry_by(person: Str, time_of_entry: Moment) -> Entry {
  Entry { id: "{person} {time_of_entry}", person, at: time_of_entry }
}

// In the short calls below, Ann's entries are a1, a2 and so on, and Bob's are b1, b2 and so on.
pub fn owner_of(id: Str) -> Text {
  people: List<Text> = ["ann", "bob", "cy", "di", "ed", "flo", "gus", "hal"]
  people.first_where(person => person[0] == id[0]) else panic("someone has that initial")
}

pub fn enter(edit campaign: Campaign, id: Str, now: Moment) -> Outcome {
  campaign.enter(Entry { id, person: owner_of(id), at: now })
}

pub fn win(edit campaign: Campaign, id: Str, now: Moment) -> Prize {
  :won(prize) = enter(edit campaign, id, now) else panic("a prize is due")
  prize
}

// The entry's own person comes for its prize.
pub fn collect(edit campaign: Campaign, id: Str, now: Moment) -> Collection {
  campaign.collect(id, owner_of(id), now)
}

// Holds a second-chance draw, and returns the winning entries.
pub fn drawn_ids(edit campaign: Campaign, now: Moment) -> List<Text> {
  wins = campaign.draw_second_chance(now)
  expect wins.all(each => each.person == owner_of(each.entry_id))
  wins.map(each => copy each.entry_id)
}

pub fn tally(awarded: Size, waiting: Size, expired: Size) -> Tally {
  Tally { awarded, waiting, expired }
}

// A record is saved with each step on a line of JSON.
pub fn json_lines(steps: [Step]) -> Text { steps.map(step => json.encode(step) + "\n").join("") }

pub fn steps_of(saved: Str) -> List<Step> { saved.lines().map(line => json.decode<Step>(line)) }

pub fn restore(saved: Str, secret: Str = sample_secret) -> Campaign {
  giveaway.replay(steps_of(saved), secret)
}

// This saves the record as one JSON list, which callers may do too.
pub fn restarted(campaign: Campaign, secret: Str = sample_secret) -> Campaign {
  giveaway.replay(json.decode<List<Step>>(json.encode(campaign.record)), secret)
}
