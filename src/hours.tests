import tzdata
import ../tests/helpers { at, date, period }

fn in_berlin(first: Int, last: Int, hours: [Hours]) -> Calendar {
  berlin = tzdata.load("Europe/Berlin") else panic("that's a zone")
  Calendar { zone: berlin, first: date(first), last: date(last), hours: copy hours }
}

fn between(opens: Duration, closes: Duration) -> Hours { Hours { opens, closes, traffic: 1 } }

test "each weekday gets its own hours in order, and a closed day is left out" {
  evening = Hours { opens: 18h, closes: 24h, traffic: 7, weekdays: [1, 7] }
  morning = Hours { opens: 9h, closes: 12h, traffic: 2, weekdays: [1] }
  calendar = Calendar { ..in_berlin(0, 6, [evening, morning]), max_wins_per_day: 3 }
  expect calendar.days() == [
    Day { date: date(0), periods: [period(0, 8, 11, 2), period(0, 17, 23, 7)], max_wins: 3 },
    Day { date: date(6), periods: [period(6, 17, 23, 7)], max_wins: 3 },
  ]
}

test "hours may run past midnight" {
  expect in_berlin(0, 0, [between(22h, 26h)]).days()[0].periods == [period(0, 21, 25)]
}

test "hours that are backward or beyond the calendar are refused" {
  expect in_berlin(0, 0, [between(22h, each(2h, 22h))]).days() fails :empty_period(_)
  expect in_berlin(0, 0, [between(0h, 24h * 4_000_000)]).days() fails :hours_out_of_range(_)
}

test "dates that are backward give no days" {
  expect in_berlin(1, 0, [between(9h, 17h)]).days().is_empty()
}

// Berlin's clocks jump from 2:00 to 3:00 on day 27, and from 3:00 back to 2:00 on day 244.
test "a change of the clocks leaves no gap and no overlap" {
  hours = [between(0h, 2h + 15m), between(2h + 15m, 2h + 30m), between(2h + 30m, 24h)]
  expect in_berlin(27, 27, hours).days()[0].periods == [period(27, -1, 1), period(27, 1, 22)]

  autumn = in_berlin(244, 244, hours).days()[0].periods
  expect autumn.map(part => part.opens) == [at(244, -2), at(244, 0) + 15m, at(244, 0) + 30m]
  expect autumn.map(part => part.closes) == [autumn[1].opens, autumn[2].opens, at(244, 23)]
}
