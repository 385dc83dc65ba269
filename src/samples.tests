// Small plans for the tests to start from.

import time
import ./plan { Day, Lot, Period, Plan }
import ./winners { Entry }

pub const sample_secret = "a secret for tests"

// Day 0 is Monday, 1 March 2027.
pub fn date(day: Int) -> time.Date {
  time.Date { year: 2027, month: 3, day: 1 }.plus_days(day) else panic("that's a date")
}

pub fn at(day: Int, hour: Int) -> Moment { date(day).start_of_day() + 1h * hour }

pub fn period(day: Int, opens: Int, closes: Int, traffic: u32 = 1) -> Period {
  Period { opens: at(day, opens), closes: at(day, closes), traffic }
}

// It's open from 9 to 17, it has no limits, and nothing goes stale.
pub fn sample_plan(mugs: u32, days: Size) -> Plan {
  Plan {
    lots: [Lot { name: "mug", quantity: mugs }],
    days: List.filled_by(days, day => Day { date: date(day), periods: [period(day, 9, 17)] }),
    max_wins_per_person: none,
    stale_after: 24h * 1000,
    last_call: 0s,
  }
}

pub fn entry_by(person: Str, time_of_entry: Moment) -> Entry {
  Entry { id: "{person} {time_of_entry}", person, at: time_of_entry }
}

// Four mugs on one day, and one win each. All four are due from 16:00 until closing.
pub fn four_mugs() -> Plan {
  Plan { ..sample_plan(4, 1), max_wins_per_person: 1, stale_after: 24h, last_call: 1h }
}

// A time on the first day.
pub fn clock(hour: Int, minute: Int) -> Moment { at(0, hour) + 1m * minute }
