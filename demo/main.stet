// Runs a two-week giveaway against made-up visitors, whose numbers don't follow the forecast and
// who don't all collect their prizes. Then it draws for the leftovers, and audits its record.

import giveaway { Calendar, Campaign, Entry, Hours, Lot, Plan, Step }
import json
import random
import time
import tzdata

const time_to_collect = 72h

fn spring_plan() -> Plan {
  calendar = Calendar {
    zone: tzdata.load("Europe/Berlin") else panic("that's a time zone"),
    first: time.Date { year: 2027, month: 3, day: 22 },
    last: time.Date { year: 2027, month: 4, day: 4 },
    hours: [
      Hours { opens: 8h, closes: 17h, traffic: 20 },
      Hours { opens: 17h, closes: 22h, traffic: 60 },
    ],
    max_wins_per_day: 20,
  }

  Plan {
    lots: [Lot { name: "bicycle", quantity: 2 }, Lot { name: "mug", quantity: 138 }],
    days: calendar.days(),
    max_wins_per_person: 1,
    stale_after: 30m,
    last_call: 2h,
    time_to_collect,
  }
}

// The real traffic, as a percentage of the forecast: a busy launch, an outage and a holiday.
table turnout(day: Int) -> Int {
  0     => 400
  3     => 0
  4..=7 => 5
  else  => 80
}

fn arrivals(day: giveaway.Day, percent: Int, edit rng: random.Rng) -> List<Moment> {
  var times = List<Moment>()
  for period in day.periods {
    length = period.closes - period.opens
    for _ in 0..length / 1h * period.traffic * percent / 100 {
      times.push(period.opens + 1s * rng.below(length.seconds()))
    }
  }

  times.sorted()
}

fn print_row(label: Str, cells: [Text]) {
  Console.print(label.pad_end(10) + cells.map(cell => cell.pad_start(11)).join(""))
}

fn print_day(date: time.Date, steps: [Step], waiting: Int) {
  counts = [
    steps.count(step => step.action is :entered(_, _)),
    steps.count(step => step.action is :entered(_, :won(_))),
    steps.count(step => step.action is :collected(_, _, _)),
    steps.count(step => step.action is :forfeited(_, _)),
    steps.sum(step => step.changes.count(change => change is :missed_deadline(_))),
    steps.sum(step => step.changes.count(change => change is :redrawn_stale(_))),
    waiting,
  ]
  print_row("{date}", counts.map(count => "{count}"))
}

// One winner in twenty turns the prize down, a quarter never come, and the rest collect it.
fn respond(edit campaign: Campaign, entry_id: Str, person: Str, now: Moment, edit rng: random.Rng) {
  match rng.below(20) {
    0 => campaign.forfeit(entry_id, now)
    1..=5 => {}
    else => _ = campaign.collect(entry_id, person, now)
  }
}

// Draws at closing, and again whenever the last winners' time is up, until nothing is left over.
fn draw_leftovers(edit campaign: Campaign, edit rng: random.Rng) {
  Console.print("")
  print_row("draw on", ["winners", "to collect", "expired"])
  var now = campaign.plan.closes()
  loop {
    wins = campaign.draw_second_chance(now)
    for win in wins {
      respond(edit campaign, win.entry_id, win.person, now, edit rng)
    }

    to_collect = campaign.uncollected().size
    counts = [wins.size, to_collect, campaign.tally().expired]
    print_row("{time.date(now)}", counts.map(count => "{count}"))
    if wins.is_empty() and to_collect == 0 { return }
    now += time_to_collect
  }
}

fn main() {
  secret = Random.bytes(32)
  plan = spring_plan()
  var campaign = Campaign.new(plan, secret), visitors = random.new(1)

  print_row("date", ["entries", "wins", "collected", "forfeits", "missed", "went stale", "waiting"])
  for position, day in plan.days {
    steps_before = campaign.record.size
    for number, at in arrivals(day, turnout(position), edit visitors) {
      entry = Entry { id: "{day.date}/{number}", person: "visitor {visitors.below(2000)}", at }
      if campaign.enter(entry) is :won(_) {
        respond(edit campaign, entry.id, entry.person, at, edit visitors)
      }
    }

    campaign.advance(day.closes())
    print_day(day.date, campaign.record[steps_before..], campaign.tally().waiting)
  }

  draw_leftovers(edit campaign, edit visitors)

  tally = campaign.tally()
  Console.print(
    "\nOf {plan.stock()} prizes, {tally.awarded} were awarded and {tally.expired} expired."
  )
  Console.print("The draws gave {campaign.second_chance_wins().size} people a second chance.")

  saved = campaign.record.map(step => json.encode(step))
  audited = giveaway.replay(saved.map(line => json.decode<Step>(line)), secret)
  Console.print("Replaying the saved record confirmed all {audited.record.size} steps.")
}
