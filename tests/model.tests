// Compares the package with a slow model of the spec. The model takes each random moment from the
// record, once it has checked that the moment is allowed, and works out everything else by itself.

import giveaway {
  Award, Campaign, Change, Day, Disqualification, Entry, Lot, Miss, Outcome, Plan, Prize,
  SecondChanceWin, Slot, Step, TakenBack, Tally, Win,
}
import random
import ./helpers { Few, at, collect, date, enter, period, restarted, secret_for, start }

type Minutes = Int where 0 <= it <= 300

data DayShape { max_wins: Few?, morning_traffic: Few, evening_traffic: Few, break_hours: Few }

data Setting {
  seed: u8,
  mugs: Few,
  hats: Few,
  days: [DayShape; 3],
  per_person: Few?,
  per_person_per_day: Few?,
  stale_minutes: Minutes,
  last_call_hours: Few,
  collect_minutes: Minutes?,
}

// `enter_late` is dated from closing on, whatever the time really is. `collect` is by the winner,
// unless it names someone.
type Call =
  | enter(person: Few)
  | enter_late(person: Few, after_closing: Minutes)
  | repeat(Size)
  | forfeit(Size)
  | collect(Size, person: Few?, clock: ShopClock)
  | advance
  | draw
  | disqualify(person: Few, minutes_slow: Minutes?)

type ShopClock = right | slow(Minutes) | fast(Minutes)

type Wait =
  | minutes(Minutes)
  | until_due(offset: Few)
  | until_stale(offset: Few)
  | until_deadline(offset: Few)
  | until_next_day(offset: Few)

// The days start six hours apart, so that a short run of calls can reach the end.
fn Setting.plan(self) -> Plan {
  var days = List<Day>()
  for day, shape in @days {
    evening = 6 * day + 1 + shape.break_hours
    periods: List<giveaway.Period> = [
      period(0, 6 * day, 6 * day + 1, u32(shape.morning_traffic)),
      period(0, evening, evening + 2, u32(shape.evening_traffic)),
    ]
    days.push(Day { date: date(day), periods, max_wins: shape.max_wins })
  }

  Plan {
    lots: [Lot { name: "mug", quantity: u32(@mugs) }, Lot { name: "hat", quantity: u32(@hats) }],
    days,
    max_wins_per_person: @per_person,
    max_wins_per_person_per_day: @per_person_per_day,
    stale_after: 1m * (@stale_minutes + 1),
    last_call: 1h * @last_call_hours,
    time_to_collect: @collect_minutes.map(minutes => 1m * minutes),
  }
}

type Model {
  plan: Plan,
  latest: Moment? = none,
  waiting: List<Slot> = [],
  held: List<Award> = [],
  collected: Map<Text, Moment> = Map(),
  missed: Map<Text, Moment> = Map(),
  expired: List<Prize> = [],
  wins: List<Win> = [],
  second_chances: List<SecondChanceWin> = [],
  answers: List<(Entry, Outcome)> = [],
  disqualified: List<Disqualification> = [],
}

fn Model.closes(self) -> Moment { @plan.days[2].periods[1].closes }

fn Model.has_closed(self, now: Moment) -> Bool { now >= @closes() }

fn Model.allows_moment(self, moment: Moment) -> Bool {
  not @has_closed(moment + @plan.last_call) and @plan.days.any(day => {
    day.max_wins != 0
      and day.periods.any(part => part.traffic > 0 and part.opens <= moment < part.closes)
  })
}

fn is_open(day: Day, now: Moment) -> Bool {
  day.periods.any(part => part.opens <= now < part.closes)
}

fn Model.days_left(self, from: Moment) -> List<Day> {
  @plan.days.filter(
    day => day.periods.any(part => from < part.closes and @allows_moment(max(from, part.opens)))
  )
}

fn Model.has_time_left(self, from: Moment) -> Bool { not @days_left(from).is_empty() }

fn Model.has_room(self, day: Day) -> Bool {
  limit = day.max_wins else return true
  @wins.count(win => is_open(day, win.entry.at)) + @waiting.count(slot => is_open(day, slot.moment))
    < limit
}

fn Model.is_stale(self, slot: Slot, now: Moment) -> Bool {
  now - slot.moment >= @plan.stale_after and @has_time_left(slot.moment + @plan.stale_after)
}

fn Model.take_waiting(edit self, prize: Prize) -> Slot {
  @waiting.remove(@waiting.find_where(slot => slot.prize == prize) else panic("it isn't waiting"))
}

fn Model.schedule(edit self, slot: Slot, from: Moment) {
  expect slot.moment >= from
  expect if @has_time_left(from) { @allows_moment(slot.moment) } else { slot.moment == from }

  with_room = @days_left(from).filter(day => @has_room(day))
  expect with_room.is_empty() or with_room.any(day => is_open(day, slot.moment))
  @waiting.push(slot)
}

// The first moments are shuffled once they're drawn, so they only have to fit in some order.
fn Model.scatter(edit self, take slots: List<Slot>, from: Moment) {
  while not slots.is_empty() {
    next =
      slots.find_where(slot => @plan.days.any(day => is_open(day, slot.moment) and @has_room(day)))
    @schedule(slots.remove(next else 0), from)
  }
}

fn Model.has_caught_up(self, now: Moment) -> Bool {
  not @waiting.any(slot => @has_closed(now) or @is_stale(slot, now))
}

// Of the uncollected prizes whose deadlines have come, returns the earliest, or the first won.
fn Model.overdue(self, now: Moment) -> Award? {
  late = @uncollected().filter(award => award.deadline is some(deadline) and deadline <= now)
  late.min_by(award => award.deadline else now)
}

// It's as if the prize had been forfeited at its deadline.
fn Model.take_back(edit self, miss: Miss, now: Moment) {
  award = @overdue(now) else panic("no deadline has come")
  expect miss.entry_id == award.entry_id and miss.prize == award.prize
  expect award.deadline == miss.deadline and @has_caught_up(miss.deadline)
  expect (miss.new_moment is none) == @has_closed(miss.deadline)

  @held.retain(other => other != award)
  @missed[award.entry_id] = miss.deadline
  match miss.new_moment {
    some(moment) => @schedule(Slot { prize: award.prize, moment }, miss.deadline)
    none => @expired.push(award.prize)
  }
}

fn Model.pass_time(edit self, now: Moment, changes: [Change]) {
  @latest = now
  for change in changes {
    match change {
      :redrawn_stale(slot) => {
        before = @take_waiting(slot.prize)
        expect @is_stale(before, now)
        expect @overdue(before.moment + @plan.stale_after - 1us) is none
        @schedule(slot, before.moment + @plan.stale_after)
      }
      :expired(prize) => {
        expect @has_closed(now)
        @expired.push(@take_waiting(prize).prize)
      }
      :missed_deadline(miss) => @take_back(miss, now)
      :drawn(_) | :redrawn_forfeited(_) => panic("passing time doesn't do that")
    }
  }

  expect @has_caught_up(now) and @overdue(now) is none
}

fn Model.hold(edit self, entry: Entry, prize: Prize, won_at: Moment) {
  deadline = @plan.time_to_collect.map(allowed => won_at + allowed)
  @held.push(Award { entry_id: entry.id, person: entry.person, prize, won_at, deadline })
}

fn Model.uncollected(self) -> List<Award> {
  @held.filter(award => not @collected.has(award.entry_id))
}

fn Model.person_of(self, entry_id: Str) -> Text {
  @answers.first_where(answer => answer.0.id == entry_id)?.0.person else panic("it was entered")
}

fn Model.is_out(self, person: Str) -> Bool { @disqualified.any(each => each.person == person) }

fn Model.enter(edit self, entry: Entry) -> Outcome {
  today = @plan.days.find_where(day => is_open(day, entry.at)) else return :closed
  if @is_out(entry.person) { return :disqualified }

  own = @wins.filter(win => win.entry.person == entry.person)
  if @plan.max_wins_per_person == own.size { return :over_limit(:per_person) }
  if @plan.max_wins_per_person_per_day == own.count(win => win.day == today) {
    return :over_limit(:per_person_per_day)
  }

  if @plan.days[today].max_wins == @wins.count(win => win.day == today) {
    return :over_limit(:per_day)
  }

  due = @waiting.filter(slot => slot.moment <= entry.at)
  oldest = due.min_by(slot => (slot.moment, slot.prize.number)) else return :nothing_due
  _ = @take_waiting(oldest.prize)
  @hold(entry, oldest.prize, entry.at)
  @wins.push(Win { entry, prize: oldest.prize, moment: oldest.moment, day: today })
  :won(oldest.prize)
}

fn Model.forfeit(edit self, entry_id: Str, now: Moment, changes: [Change]) {
  award = copy @held.first_where(each => each.entry_id == entry_id) else return
  if award.deadline is some(deadline) and deadline <= now { return @pass_time(now, changes) }

  @pass_time(now, changes[..changes.size - 1])
  @give_up(award, now, changes[changes.size - 1])
}

fn Model.give_up(edit self, award: Award, now: Moment, change: Change) {
  prize = award.prize
  @held.retain(other => other != award)
  if change is :redrawn_forfeited(slot) {
    expect slot.prize == prize and not @has_closed(now)
    @schedule(slot, now)
  } else {
    expect change == :expired(prize) and @has_closed(now)
    @expired.push(prize)
  }
}

// Time passes first, and then the person forfeits each prize that they still can.
fn Model.disqualify(edit self, person: Str, now: Moment, changes: [Change]) -> List<TakenBack> {
  theirs = @uncollected().filter(award => {
    award.person == person and (award.deadline is not some(deadline) or now < deadline)
  })

  passing = changes.size - theirs.size
  @pass_time(now, changes[..passing])
  for position, award in theirs { @give_up(award, now, changes[passing + position]) }
  @disqualified.push(Disqualification { person, at: now })
  theirs.map(award => TakenBack { entry_id: award.entry_id, prize: award.prize })
}

// Returns the entry by which a person takes part in a draw, if they do.
fn Model.entry_in_draw(self, person: Str) -> Entry? {
  if @plan.max_wins_per_person == @wins.count(win => win.entry.person == person) { return none }
  if @is_out(person) or @second_chances.any(win => win.person == person) { return none }
  @answers.first_where(((entry, outcome)) => {
    entry.person == person and outcome is :nothing_due | :over_limit(_)
  })?.0
}

// Only the choice of each person is taken from the answer.
fn Model.draw(edit self, now: Moment, wins: [SecondChanceWin]) {
  @expired.sort_by(prize => prize.number)
  for win in wins {
    entry = @entry_in_draw(win.person) else panic("the winner takes no part")
    expect win.entry_id == entry.id and win.prize == @expired.remove(0) and win.at == now
    @hold(entry, win.prize, now)
    @second_chances.push(win)
  }

  expect @expired.is_empty() or @answers.all(answer => @entry_in_draw(answer.0.person) is none)
}

fn Model.time_after(self, now: Moment, wait: Wait) -> Moment {
  next = @waiting.map(slot => slot.moment).min() else now
  match wait {
    :minutes(count) => now + 1m * count
    :until_due(offset) => max(now, next + 1us * (offset - 1))
    :until_stale(offset) => max(now, next + @plan.stale_after + 1us * (offset - 1))
    :until_deadline(offset) =>
      max(now, (@uncollected().first()?.deadline else now) + 1us * (offset - 1))
    :until_next_day(offset) => {
      tomorrow = @plan.days.first_where(day => day.periods[0].opens > now) else return now
      tomorrow.periods[0].opens + 1us * (offset - 1)
    }
  }
}

fn last_changes(campaign: Campaign) -> [Change] {
  campaign.record[campaign.record.size - 1].changes
}

fn enter_both(edit campaign: Campaign, edit model: Model, person: Few, dated: Moment) {
  entry = Entry { id: "{model.answers.size}", person: "{person}", at: dated }
  if model.latest is some(latest) and dated < latest {
    expect campaign.enter(entry) fails :earlier_than(_)
    return
  }

  outcome = campaign.enter(entry)
  if model.has_closed(dated) {
    expect last_changes(campaign).is_empty()
  } else {
    model.pass_time(dated, last_changes(campaign))
  }

  expect outcome == model.enter(entry)
  model.answers.push((entry, outcome))
}

fn collect_both(
  edit campaign: Campaign,
  edit model: Model,
  entry_id: Text,
  person: Text,
  dated: Moment,
) {
  steps = campaign.record.size
  if person != model.person_of(entry_id) {
    expect campaign.collect(entry_id, person, dated) fails :not_a_winner
  } else if model.held.first_where(award => award.entry_id == entry_id) is some(award) {
    if model.collected.get(entry_id) is some(first) {
      expect campaign.collect(entry_id, person, dated) == :already_collected(award.prize, first)
    } else if award.deadline is some(deadline) and dated >= deadline {
      expect campaign.collect(entry_id, person, dated) fails :too_late(given) and given == deadline
    } else if model.latest is some(latest) and dated < latest {
      expect campaign.collect(entry_id, person, dated) fails :earlier_than(_)
    } else {
      expect campaign.collect(entry_id, person, dated) == :collected(award.prize)
      expect campaign.record[steps..]
        == [Step { position: steps, action: :collected(entry_id, dated, award.prize), changes: [] }]
      model.collected[entry_id] = dated
      return
    }
  } else if model.missed.get(entry_id) is some(deadline) {
    expect campaign.collect(entry_id, person, dated) fails :too_late(given) and given == deadline
  } else {
    expect campaign.collect(entry_id, person, dated) fails :was_forfeited
  }

  expect campaign.record.size == steps
}

fn draw_both(edit campaign: Campaign, edit model: Model, now: Moment) {
  if not model.has_closed(now) {
    expect campaign.draw_second_chance(now) fails :before_closing(_)
    return
  }

  steps = campaign.record.size
  wins = campaign.draw_second_chance(now)
  if wins.is_empty() and model.latest == now {
    expect campaign.record.size == steps
  } else {
    expect campaign.record.size == steps + 1
    model.pass_time(now, last_changes(campaign))
  }

  model.draw(now, wins)
}

fn disqualify_both(edit campaign: Campaign, edit model: Model, person: Str, dated: Moment) {
  var steps = campaign.record.size
  if model.is_out(person) {
    expect campaign.disqualify(person, dated).is_empty()
  } else if model.latest is some(latest) and dated < latest {
    expect campaign.disqualify(person, dated) fails :earlier_than(_)
  } else {
    taken_back = campaign.disqualify(person, dated)
    expect taken_back == model.disqualify(person, dated, last_changes(campaign))
    expect campaign.record[steps].action == :disqualified(person, dated, taken_back)
    steps += 1
  }

  expect campaign.record.size == steps
}

fn Model.winners(self) -> List<Text> {
  @wins.map(win => copy win.entry.id) + @second_chances.map(win => copy win.entry_id)
}

fn call_both(edit campaign: Campaign, edit model: Model, call: Call, now: Moment) {
  match call {
    :enter(person) => enter_both(edit campaign, edit model, person, now)
    :enter_late(person, minutes) =>
      enter_both(edit campaign, edit model, person, model.closes() + 1m * minutes)
    :repeat(choice) => if not model.answers.is_empty() {
      (entry, outcome) = model.answers[choice % model.answers.size]
      expect campaign.enter(Entry { ..entry, at: now }) == outcome
    }
    :forfeit(choice) => if not model.winners().is_empty() {
      entry_id = model.winners()[choice % model.winners().size]
      if model.collected.get(entry_id) is some(first) {
        expect campaign.forfeit(entry_id, now) fails :was_collected(when) and when == first
      } else {
        campaign.forfeit(entry_id, now)
        model.forfeit(entry_id, now, last_changes(campaign))
      }
    }
    :collect(choice, by_person, clock) => if not model.winners().is_empty() {
      dated = match clock {
        :right => now
        :slow(minutes) => now - 1m * minutes
        :fast(minutes) => now + 1m * minutes
      }

      entry_id = model.winners()[choice % model.winners().size]
      person = if by_person is some(named) { "{named}" } else { model.person_of(entry_id) }
      collect_both(edit campaign, edit model, entry_id, person, dated)
    }
    :draw => draw_both(edit campaign, edit model, now)
    :disqualify(person, minutes_slow) =>
      disqualify_both(edit campaign, edit model, "{person}", now - 1m * (minutes_slow else 0))
    :advance => if campaign.latest != now {
      campaign.advance(now)
      model.pass_time(now, last_changes(campaign))
    }
  }
}

fn compare(setting: Setting, calls: [(Wait, Call)], rounds: Size = 4) {
  var model = Model { plan: setting.plan() }, now = at(0, -1)
  secret = secret_for(setting.seed)
  stock = setting.mugs + setting.hats
  expecting_traffic = setting.days.filter(day => day.morning_traffic + day.evening_traffic > 0)
  is_possible = model.has_time_left(now)
    and expecting_traffic.sum(day => day.max_wins else 99) >= stock
    and setting.per_person != 0
    and setting.per_person_per_day != 0
    and setting.collect_minutes != 0
  var campaign = start(model.plan, secret) catch _ {
    expect not is_possible
    return
  }

  expect is_possible and last_changes(campaign).size == stock
  var first_slots = List<Slot>()
  for number, change in last_changes(campaign) {
    :drawn(slot) = change else panic("a campaign starts by drawing")
    expect slot.prize == Prize { number, name: if number < setting.mugs { "mug" } else { "hat" } }
    first_slots.push(slot)
  }

  model.scatter(first_slots, now)

  // Going through the calls several times takes even a short list deep into the campaign.
  for _ in 0..rounds {
    for (wait, call) in calls {
      now = model.time_after(now, wait)
      call_both(edit campaign, edit model, call, now)
      expect campaign.tally() == Tally {
        awarded: model.held.size,
        waiting: model.waiting.size,
        expired: model.expired.size,
      }

      expect model.held.all(award => campaign.prize_held_by(award.entry_id) == award.prize)
      expect campaign.uncollected() == model.uncollected()
      expect campaign.second_chance_wins() == model.second_chances
      expect campaign.disqualifications() == model.disqualified
      expect campaign.wins() == model.wins and campaign.latest == model.latest
      expect campaign.secret_schedule()
        == model.waiting.sorted_by(slot => (slot.moment, slot.prize.number))
    }
  }

  // Whatever has become of each prize, a stranger is told the same at any date.
  for entry_id in model.winners() {
    for dated in [at(-1, 0), now, at(366, 0)] {
      collect_both(edit campaign, edit model, entry_id, "a stranger", dated)
    }
  }

  var restored = restarted(campaign, secret)
  expect restored.record == campaign.record and restored.wins() == campaign.wins()
  expect restored.secret_schedule() == campaign.secret_schedule()
  expect restored.latest == campaign.latest and restored.uncollected() == campaign.uncollected()
  expect restored.second_chance_wins() == campaign.second_chance_wins()
  expect restored.disqualifications() == campaign.disqualifications()
  for (entry, outcome) in model.answers { expect restored.enter(entry) == outcome }
  compare_without_advancing(campaign, model, secret)
}

// Makes a campaign's calls again, but leaves out those that only let time pass.
fn compare_without_advancing(campaign: Campaign, model: Model, secret: Str) {
  var other = start(campaign.plan, secret)
  for step in campaign.record {
    match step.action {
      :started(_) | :advanced(_) => {}
      :entered(entry, outcome) => expect other.enter(entry) == outcome
      :forfeited(entry_id, now) => other.forfeit(entry_id, now)
      :collected(entry_id, dated, prize) =>
        expect other.collect(entry_id, model.person_of(entry_id), dated) == :collected(prize)
      :drew_second_chance(now, wins) => expect other.draw_second_chance(now) == wins
      :disqualified(person, now, taken_back) => expect other.disqualify(person, now) == taken_back
    }
  }

  if campaign.latest is some(now) { other.advance(now) }
  expect other.wins() == campaign.wins() and other.tally() == campaign.tally()
  expect other.secret_schedule() == campaign.secret_schedule()
}

test "a campaign agrees with the model, and replays" (setting: Setting, calls: List<(Wait, Call)>) {
  compare(setting, calls)

  // A long list soon puts everyone out, which leaves few wins to compare.
  compare(setting, calls.filter(((_, call)) => call is not :disqualify(_, _)))
}

// Generated campaigns seldom have tight limits, days that touch, and a win just as one starts.
test "a campaign agrees with the model where one day meets the next" (seed: u8) {
  touching = DayShape { max_wins: 2, morning_traffic: 1, evening_traffic: 1, break_hours: 3 }
  setting = Setting {
    seed,
    mugs: 3,
    hats: 1,
    days: [touching; 3],
    per_person: none,
    per_person_per_day: none,
    stale_minutes: 150,
    last_call_hours: 0,
    collect_minutes: none,
  }

  for offset in 0..3 {
    compare(setting, [
      (:until_next_day(1), :advance),
      (:until_next_day(offset), :enter(0)),
      (:minutes(0), :forfeit(0)),
    ])
  }
}

// Nor do they often have many entries and deadlines, and then several draws with winners.
test "a campaign agrees with the model through deadlines and draws" (seed: u8, per_person: Few?) {
  open = DayShape { max_wins: none, morning_traffic: 1, evening_traffic: 1, break_hours: 1 }
  setting = Setting {
    seed,
    mugs: 3,
    hats: 2,
    days: [open; 3],
    per_person,
    per_person_per_day: 1,
    stale_minutes: 40,
    last_call_hours: 1,
    collect_minutes: 90,
  }

  var rng = random.new(u64(seed)), calls = List<(Wait, Call)>()
  for _ in 0..30 {
    call: Call = match rng.below(8) {
      0 => :collect(rng.below(99), none, :right)
      1 => :forfeit(rng.below(99))
      2 => :advance
      3 => :draw
      else => :enter(rng.below(4))
    }

    calls.push((:minutes(10 * rng.below(4)), call))
  }

  compare(setting, calls)
}

// In repeated calls a disqualification comes early, so it seldom finds prizes or follows a draw.
test "a campaign agrees with the model when people are disqualified late" (seed: u8) {
  open = DayShape { max_wins: none, morning_traffic: 1, evening_traffic: 1, break_hours: 1 }
  setting = Setting {
    seed,
    mugs: 3,
    hats: 2,
    days: [open; 3],
    per_person: none,
    per_person_per_day: none,
    stale_minutes: 100,
    last_call_hours: 1,
    collect_minutes: each(none, some(120), some(300)),
  }

  var rng = random.new(u64(seed)), calls = List<(Wait, Call)>()
  for turn in 0..100 {
    call: Call = match rng.below(16) {
      0 => :collect(rng.below(99), none, :right)
      1 => :forfeit(rng.below(99))
      2 | 3 if turn > 45 => :disqualify(rng.below(4), none)
      4..=7 => :draw
      else => :enter(rng.below(4))
    }

    calls.push((:minutes(10 * rng.below(4)), call))
  }

  compare(setting, calls, rounds: 1)
}
