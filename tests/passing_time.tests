// Runs the same entries in several ways, which must all have the same winners.

import giveaway { Campaign, Entry, Outcome, Plan, Tally, Win }
import random
import ./helpers { at, four_weeks, start }

const time_to_collect = 72h

type Way = as_they_are | advanced_hourly | forfeited_by_hand

data Ending { answers: List<Outcome>, wins: List<Win>, tally: Tally }

fn plan_for(way: Way, max_wins_per_day: Size?) -> Plan {
  var plan = four_weeks()
  for edit day in plan.days { day.max_wins = max_wins_per_day }
  if way != :forfeited_by_hand { plan.time_to_collect = time_to_collect }
  plan
}

// They come on five-minute marks, so deadlines tie with each other, with entries and with closing.
fn entries() -> List<Entry> {
  var rng = random.new(1)
  times = List.filled_by(2000, _ => at(rng.below(28), 9) + 5m * rng.below(97)).sorted()
  List.filled_by(2000, n => Entry { id: "{n}", person: "{rng.below(1000)}", at: times[n] })
}

// What the organizer does between entries.
type Organizer { way: Way, next_hour: Moment = at(0, 0), no_shows: Deque<Entry> = Deque() }

fn Organizer.work_until(edit self, edit campaign: Campaign, now: Moment) {
  while @way == :advanced_hourly and @next_hour <= now {
    campaign.advance(@next_hour)
    @next_hour += 1h
  }

  while @way == :forfeited_by_hand and @no_shows.first() is some(entry) {
    if entry.at + time_to_collect > now { break }
    campaign.forfeit(entry.id, entry.at + time_to_collect)
    _ = @no_shows.pop_front()
  }
}

// Every fourth winner never collects, and the rest do so at once.
fn play(way: Way, max_wins_per_day: Size?) -> Ending {
  var campaign = start(plan_for(way, max_wins_per_day))
  var organizer = Organizer { way }, answers = List<Outcome>()
  for entry in entries() {
    organizer.work_until(edit campaign, entry.at)
    answers.push(campaign.enter(entry))
    if answers.last() is not some(:won(_)) { continue }
    if campaign.wins().size % 4 == 0 {
      organizer.no_shows.push_back(entry)
    } else {
      expect campaign.collect(entry.id, entry.person, entry.at) is :collected(_)
    }
  }

  a_week_later = campaign.plan.closes() + 24h * 7
  organizer.work_until(edit campaign, a_week_later)
  campaign.advance(a_week_later)
  Ending { answers, wins: copy campaign.wins(), tally: campaign.tally() }
}

test "a deadline works as a forfeit at that time would, however often time is passed" {
  max_wins_per_day: Size? = each(none, some(11))
  ending = play(:as_they_are, max_wins_per_day)
  expect ending.wins.size > 280 and ending.tally.expired > 0
  expect play(:advanced_hourly, max_wins_per_day) == ending
  expect play(:forfeited_by_hand, max_wins_per_day) == ending
}
