// Turns weekly opening hours into a plan's days. The plan holds only the resulting instants, so a
// record replays the same way after a time zone's rules have changed.

import time
import zone { LocalTime, Zone }
import ./plan { Day, Period, PlanError }

// Monday is 1.
pub type Weekday = Int where 1 <= it <= 7

// `opens` and `closes` are readings of the local clock, such as `9h + 30m`. Hours that run past
// midnight close after `24h`, and count toward the day that they're listed for.
pub data Hours {
  opens: time.Seconds,
  closes: time.Seconds,
  traffic: u32,
  weekdays: List<Weekday> = [1, 2, 3, 4, 5, 6, 7],
}

pub data Calendar {
  zone: Zone,
  first: time.Date,
  last: time.Date,
  hours: List<Hours>,
  max_wins_per_day: Size? = none,
}

// Returns the days from `first` through `last` that have any opening hours.
pub fn Calendar.days(self) -> List<Day> fails PlanError {
  var days = List<Day>()
  for date in @first.through(@last) {
    periods = @periods_on(date)
    if not periods.is_empty() {
      days.push(Day { date, periods, max_wins: @max_wins_per_day })
    }
  }

  days
}

fn Calendar.periods_on(self, date: time.Date) -> List<Period> fails PlanError {
  var periods = List<Period>()
  for hours in @hours {
    if not hours.weekdays.any(weekday => weekday == date.weekday()) { continue }
    if hours.closes <= hours.opens { fail :empty_period(date) }
    opens = first_instant(@zone, date, hours.opens)
    closes = first_instant(@zone, date, hours.closes)

    // The clocks may jump over the whole period.
    if opens < closes {
      periods.push(Period { opens, closes, traffic: hours.traffic })
    }
  }

  periods.sorted_by(period => period.opens)
}

// Returns the first instant when the local clock shows this reading or a later one.
fn first_instant(local: Zone, date: time.Date, reading: Duration) -> Moment fails PlanError {
  midnight = LocalTime { date, time: time.TimeOfDay.from_ms_since_midnight(0) }
  wall = midnight.plus(reading) else fail :hours_out_of_range(date)
  match local.to_moment(wall) {
    :unique(instant) | :ambiguous(instant, _) => instant
    :skipped(before, _) => local.next_change(before) else panic("a change skipped this reading")
  }
}
