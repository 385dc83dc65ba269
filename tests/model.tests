// Compares the package with a slow model of the spec. The model takes each random moment from the
// record, once it has checked that the moment is allowed, and works out everything else by itself.

import giveaway { Campaign, Change, Day, Entry, Lot, Outcome, Plan, Prize, Slot, Step, Tally, Win }
import json
import ../src/samples { at, date, period }

type Few = Int where 0 <= it <= 3
type Minutes = Int where 0 <= it <= 300

data DayShape { max_wins: Few?, morning_traffic: Few, evening_traffic: Few, break_hours: Few }

data Setting {
  seed: u8,
  mugs: Few,
  hats: Few,
  days: [DayShape; 3],
  per_person: Few?,
  per_person_per_day: Few?,
  stale_minutes: Minutes,
  last_call_hours: Few,
}

type Call = enter(person: Few) | repeat(Size) | forfeit(Size) | advance
type Wait = minutes(Minutes) | until_due(offset: Few) | until_stale(offset: Few)

// The days start six hours apart, so that a short run of calls can reach the end.
fn Setting.plan(self) -> Plan {
  var days = List<Day>()
  for day, shape in @days {
    evening = 6 * day + 1 + shape.break_hours
    periods: List<giveaway.Period> = [
      period(0, 6 * day, 6 * day + 1, u32(shape.morning_traffic)),
      period(0, evening, evening + 2, u32(shape.evening_traffic)),
    ]
    days.push(Day { date: date(day), periods, max_wins: shape.max_wins })
  }

  Plan {
    lots: [Lot { name: "mug", quantity: u32(@mugs) }, Lot { name: "hat", quantity: u32(@hats) }],
    days,
    max_wins_per_person: @per_person,
    max_wins_per_person_per_day: @per_person_per_day,
    stale_after: 1m * (@stale_minutes + 1),
    last_call: 1h * @last_call_hours,
  }
}

type Model {
  plan: Plan,
  waiting: List<Slot> = [],
  held: List<(Text, Prize)> = [],
  expired: Size = 0,
  wins: List<Win> = [],
  answers: List<(Entry, Outcome)> = [],
}

fn Model.has_closed(self, now: Moment) -> Bool { now >= @plan.days[2].periods[1].closes }

fn Model.allows_moment(self, moment: Moment) -> Bool {
  not @has_closed(moment + @plan.last_call) and @plan.days.any(day => {
    day.max_wins != 0
      and day.periods.any(part => part.traffic > 0 and part.opens <= moment < part.closes)
  })
}

fn Model.has_time_left(self, from: Moment) -> Bool {
  @plan.days.any(day => day.periods.any(part => @allows_moment(max(from, part.opens))))
}

fn Model.is_stale(self, slot: Slot, now: Moment) -> Bool {
  now - slot.moment >= @plan.stale_after and @has_time_left(slot.moment + @plan.stale_after)
}

fn Model.take_waiting(edit self, prize: Prize) -> Slot {
  @waiting.remove(@waiting.find_where(slot => slot.prize == prize) else panic("it isn't waiting"))
}

fn Model.schedule(edit self, slot: Slot, from: Moment) {
  expect slot.moment >= from
  expect if @has_time_left(from) { @allows_moment(slot.moment) } else { slot.moment == from }
  @waiting.push(slot)
}

fn Model.pass_time(edit self, now: Moment, changes: [Change]) {
  for change in changes {
    match change {
      :redrawn_stale(slot) => {
        before = @take_waiting(slot.prize)
        expect @is_stale(before, now)
        @schedule(slot, before.moment + @plan.stale_after)
      }
      :expired(prize) => {
        expect @has_closed(now)
        _ = @take_waiting(prize)
        @expired += 1
      }
      :drawn(_) | :redrawn_forfeited(_) => panic("passing time doesn't do that")
    }
  }

  expect not @waiting.any(slot => @has_closed(now) or @is_stale(slot, now))
}

fn Model.enter(edit self, entry: Entry) -> Outcome {
  today = @plan.days.find_where(
    day => day.periods.any(part => part.opens <= entry.at < part.closes)
  ) else return :closed

  own = @wins.filter(win => win.entry.person == entry.person)
  if @plan.max_wins_per_person == own.size { return :over_limit(:per_person) }
  if @plan.max_wins_per_person_per_day == own.count(win => win.day == today) {
    return :over_limit(:per_person_per_day)
  }

  if @plan.days[today].max_wins == @wins.count(win => win.day == today) {
    return :over_limit(:per_day)
  }

  due = @waiting.filter(slot => slot.moment <= entry.at)
  oldest = due.min_by(slot => (slot.moment, slot.prize.number)) else return :nothing_due
  _ = @take_waiting(oldest.prize)
  @held.push((entry.id, oldest.prize))
  @wins.push(Win { entry, prize: oldest.prize, moment: oldest.moment, day: today })
  :won(oldest.prize)
}

fn Model.forfeit(edit self, entry_id: Str, now: Moment, changes: [Change]) {
  position = @held.find_where(holding => holding.0 == entry_id) else return
  prize = @held.remove(position).1
  @pass_time(now, changes[..changes.size - 1])
  if changes.last() is some(:redrawn_forfeited(slot)) {
    expect slot.prize == prize and not @has_closed(now)
    @schedule(slot, now)
  } else {
    expect changes.last() == :expired(prize) and @has_closed(now)
    @expired += 1
  }
}

fn Model.time_after(self, now: Moment, wait: Wait) -> Moment {
  next = @waiting.map(slot => slot.moment).min() else now
  match wait {
    :minutes(count) => now + 1m * count
    :until_due(offset) => max(now, next + 1us * (offset - 1))
    :until_stale(offset) => max(now, next + @plan.stale_after + 1us * (offset - 1))
  }
}

fn last_changes(campaign: Campaign) -> [Change] {
  campaign.record[campaign.record.size - 1].changes
}

fn call_both(edit campaign: Campaign, edit model: Model, call: Call, now: Moment) {
  match call {
    :enter(person) => {
      entry = Entry { id: "{model.answers.size}", person: "{person}", at: now }
      outcome = campaign.enter(entry)
      model.pass_time(now, last_changes(campaign))
      expect outcome == model.enter(entry)
      model.answers.push((entry, outcome))
    }
    :repeat(choice) => if not model.answers.is_empty() {
      (entry, outcome) = model.answers[choice % model.answers.size]
      expect campaign.enter(Entry { ..entry, at: now }) == outcome
    }
    :forfeit(choice) => if not model.wins.is_empty() {
      winners = model.answers.filter(answer => answer.1 is :won(_))
      entry_id = winners[choice % winners.size].0.id
      campaign.forfeit(entry_id, now)
      model.forfeit(entry_id, now, last_changes(campaign))
    }
    :advance => if campaign.latest != now {
      campaign.advance(now)
      model.pass_time(now, last_changes(campaign))
    }
  }
}

test "a campaign agrees with the model, and replays" (setting: Setting, calls: List<(Wait, Call)>) {
  var model = Model { plan: setting.plan() }, now = at(0, -1)
  secret = "a secret for tests {setting.seed}"
  stock = setting.mugs + setting.hats
  is_possible = model.has_time_left(now) and setting.days.sum(day => day.max_wins else 99) >= stock
  var campaign = Campaign.new(model.plan, secret) catch _ {
    expect not is_possible
    return
  }

  expect is_possible and last_changes(campaign).size == stock
  for number, change in last_changes(campaign) {
    :drawn(slot) = change else panic("a campaign starts by drawing")
    expect slot.prize == Prize { number, name: if number < setting.mugs { "mug" } else { "hat" } }
    model.schedule(slot, now)
  }

  // Going through the calls several times takes even a short list deep into the campaign.
  for _ in 0..4 {
    for (wait, call) in calls {
      now = model.time_after(now, wait)
      call_both(edit campaign, edit model, call, now)
      expect campaign.tally()
        == Tally { awarded: model.held.size, waiting: model.waiting.size, expired: model.expired }
      expect model.held.all(((entry_id, prize)) => campaign.prize_held_by(entry_id) == prize)
      expect campaign.wins() == model.wins
      expect campaign.secret_schedule()
        == model.waiting.sorted_by(slot => (slot.moment, slot.prize.number))
    }
  }

  saved = json.decode<List<Step>>(json.encode(campaign.record))
  restored = giveaway.replay(saved, secret)
  expect restored.record == campaign.record and restored.wins() == campaign.wins()
  expect restored.secret_schedule() == campaign.secret_schedule()
}
