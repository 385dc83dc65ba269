// What the organizer decides before a campaign starts.

import json { Json }
import time
import ./dice

// Some identical prizes.
pub data Lot { name: Text, quantity: u32 }

// A stretch of time in which entries are accepted. It includes `opens`, but not `closes`.
// `traffic` is the entries expected in an hour. Only its ratio to other periods' matters.
pub data Period { opens: Moment, closes: Moment, traffic: u32 }

// The periods that share one daily limit, in order. A limit of none means that there isn't one.
pub data Day { date: time.Date, periods: List<Period>, max_wins: Size? = none }

pub data Plan {
  lots: List<Lot>,
  days: List<Day>,
  // The most that one person may win in the whole campaign, or none for no limit.
  max_wins_per_person: Size?,
  max_wins_per_person_per_day: Size? = none,
  // A prize that nobody has taken this long after its moment gets a new one.
  stale_after: time.Seconds,
  // No moment is drawn in this last part of the campaign, and nothing goes stale in it, so that
  // the last prizes have time to find winners.
  last_call: time.Seconds,
  // How long a winner has to collect their prize, counting closed hours, or none for no deadline.
  time_to_collect: time.Seconds? = none,
}

pub Plan is Json

// Why a campaign can't start.
pub type PlanError =
  | no_days
  | no_periods(time.Date)
  | empty_period(time.Date)
  | out_of_order(time.Date)
  | hours_out_of_range(time.Date)
  | stale_after_not_positive
  | negative_last_call
  | time_to_collect_not_positive
  | zero_max_wins_per_person
  | zero_max_wins_per_person_per_day
  | daily_limits_below_stock
  | no_traffic
  | short_secret

PlanError is Shown {
  fn text(self) -> Text {
    match self {
      :no_days => "the plan has no days"
      :no_periods(date) => "{date} has no opening hours"
      :empty_period(date) => "a period on {date} doesn't close after it opens"
      :out_of_order(date) => "{date} or one of its periods is out of order, or overlaps another"
      :hours_out_of_range(date) => "the hours of {date} are outside the years 0 to 9999"
      :stale_after_not_positive => "stale_after must be more than zero"
      :negative_last_call => "last_call can't be negative"
      :time_to_collect_not_positive =>
        "time_to_collect must be more than zero; for no deadline, set it to none"
      :zero_max_wins_per_person => "max_wins_per_person can't be 0; for no limit, set it to none"
      :zero_max_wins_per_person_per_day =>
        "max_wins_per_person_per_day can't be 0; for no limit, set it to none"
      :daily_limits_below_stock =>
        "the daily limits add up to less than the stock, counting only the days that expect traffic"
      :no_traffic => "no traffic is expected before the last call, on any day that allows wins"
      :short_secret => "the secret must have at least {dice.min_secret_size} random bytes"
    }
  }
}

// No period is empty, and each is over before any later one opens.
pub spec fn run_forward(periods: [Period]) -> Bool {
  (every period in periods { period.opens < period.closes }) and every later, period in periods {
    every earlier in 0..later { periods[earlier].closes <= period.opens }
  }
}

// This day has an earlier date than the other, and is over before that one opens.
pub spec fn Day.is_before(self, other: Day) -> Bool {
  @date < other.date and every first in @periods {
    every second in other.periods { first.closes <= second.opens }
  }
}

pub spec fn are_in_order(days: [Day]) -> Bool {
  (every day in days { day.periods.size > 0 and run_forward(day.periods) })
    and every later, day in days {
      every earlier in 0..later { days[earlier].is_before(day) }
    }
}

pub spec fn Plan.is_sound(self) -> Bool {
  @stale_after > 0s
    and @last_call >= 0s
    and (@time_to_collect is not some(allowed) or allowed > 0s)
    and @max_wins_per_person != 0
    and @max_wins_per_person_per_day != 0
    and @days.size > 0
    and are_in_order(@days)
}

// The days that expect traffic allow as many wins as there are prizes.
pub spec fn Plan.has_room(self) -> Bool {
  busy = @days.filter(day => day.periods.any(period => period.traffic > 0))
  (any day in busy { day.max_wins is none })
    or busy.sum(day => day.max_wins else 0) >= @lots.sum(lot => Int(lot.quantity))
}

pub spec fn Day.has_closed(self, at: Moment) -> Bool {
  @periods.last() is some(last) and at >= last.closes
}

pub spec fn Plan.has_closed(self, at: Moment) -> Bool {
  @days.last() is some(last) and last.has_closed(at)
}

// A time counts toward the first day that hasn't closed by then.
pub spec fn Plan.falls_on(self, day: Int, at: Moment) -> Bool {
  claim if are_in_order(@days) {
    every position, each in @days {
      if each.is_open(at) { result == (day == position) }
    }
  }

  0 <= day < @days.size
    and not @days[day].has_closed(at)
    and (day == 0 or @days[day - 1].has_closed(at))
}

// A moment may fall where traffic is expected, before the last call, on a day that allows wins.
pub spec fn Plan.allows_moment(self, at: Moment) -> Bool {
  @days.last()?.periods.last() is some(last)
    and at < last.closes - @last_call
    and any day in @days { day.max_wins != 0 and expect_traffic(day.periods, at) }
}

pub spec fn Plan.has_time_left(self, from: Moment) -> Bool {
  any at: Moment { from <= at and @allows_moment(at) }
}

// This moment may be drawn for a prize that needs one at the time `from`.
pub spec fn Plan.allows_draw(self, from: Moment, moment: Moment) -> Bool {
  if @has_time_left(from) { from <= moment and @allows_moment(moment) } else { moment == from }
}

pub spec fn expect_traffic(periods: [Period], at: Moment) -> Bool {
  any period in periods { period.traffic > 0 and period.opens <= at < period.closes }
}

pub fn Day.is_open(self, at: Moment) -> Bool {
  claim result == any period in @periods { period.opens <= at and at < period.closes }

  @periods.any(period => period.opens <= at < period.closes)
}

pub fn Day.closes(self) -> Moment {
  claim if run_forward(@periods) {
    every period in @periods { period.closes <= result }
  }

  @periods.last()?.closes else panic("each day of a checked plan has a period")
}

pub fn Plan.closes(self) -> Moment {
  claim if are_in_order(@days) {
    every day in @days {
      every period in day.periods { period.closes <= result }
    }
  }

  claim result == @days.last()?.periods.last()?.closes

  last = @days.last() else panic("a checked plan has a day")
  last.closes()
}

// Returns when it becomes too late to collect a prize that's won at this time, if it ever does.
internal fn Plan.deadline(self, won_at: Moment) -> Moment? {
  claim if @is_sound() {
    every at: Moment {
      (result is some(reached) and reached <= at)
        == (@time_to_collect is some(limit) and at - won_at >= limit)
    }
  }

  allowed = try @time_to_collect
  deadline = won_at + allowed

  // The sum stops at the last time that a Moment can hold, and a deadline beyond that never comes.
  if deadline - won_at == allowed { deadline } else { none }
}

// Returns the number of prizes.
pub fn Plan.stock(self) -> Int { @lots.sum(lot => Int(lot.quantity)) }

// Returns the position of the day that accepts entries at this time, if there is one.
pub fn Plan.open_day(self, at: Moment) -> Size? {
  claim if result is some(day) { day < @days.size and @days[day].is_open(at) }
  claim if are_in_order(@days) {
    every position, day in @days {
      if day.is_open(at) { result == position }
    }
  }

  position = @days.partition_point(day => day.closes() <= at)
  if (try @days.get(position)).is_open(at) { position } else { none }
}

pub fn check_plan(plan: Plan) fails PlanError {
  claim if succeeds { plan.is_sound() }
  claim if plan.is_sound() { succeeds or fails :daily_limits_below_stock }

  if plan.stale_after <= 0s { fail :stale_after_not_positive }
  if plan.last_call < 0s { fail :negative_last_call }
  if plan.time_to_collect is some(allowed) and allowed <= 0s { fail :time_to_collect_not_positive }
  if plan.max_wins_per_person == 0 { fail :zero_max_wins_per_person }
  if plan.max_wins_per_person_per_day == 0 { fail :zero_max_wins_per_person_per_day }
  check_days(plan.days)
  check_room_on_all_days(plan)
}

// This is the looser of two checks on room. Every plan has to pass it, even an older record's.
fn check_room_on_all_days(plan: Plan) fails PlanError {
  if not allow_wins(plan.days, plan.stock()) { fail :daily_limits_below_stock }
}

// This is the stricter one, which a new campaign has to pass. Nobody is expected on a day without
// traffic, so it adds no room, whatever its limit.
pub fn check_room_on_busy_days(plan: Plan) fails PlanError {
  claim succeeds == plan.has_room()

  busy = plan.days.filter(day => day.periods.any(period => period.traffic > 0))
  if not allow_wins(busy, plan.stock()) { fail :daily_limits_below_stock }
}

fn allow_wins(days: [Day], wins: Int) -> Bool {
  days.any(day => day.max_wins is none) or days.sum(day => i128(day.max_wins else 0)) >= wins
}

pub fn Plan.passes_checks(self) -> Bool {
  claim if result { @is_sound() }

  check_plan(self) catch _ { return false }
  true
}

fn check_days(days: [Day]) fails PlanError {
  claim succeeds == (days.size > 0 and are_in_order(days))

  if days.is_empty() { fail :no_days }

  var last_closed: Moment? = none
  for at, day in days {
    // Comparing each period with the one before it is enough to order them all.
    invariant are_in_order(days[..at])
    invariant last_closed == days[..at].last()?.periods.last()?.closes

    if day.periods.is_empty() { fail :no_periods(day.date) }
    if at > 0 and day.date <= days[at - 1].date { fail :out_of_order(day.date) }
    spec day_before_closed = last_closed
    for position, period in day.periods {
      invariant last_closed == (day.periods[..position].last()?.closes else day_before_closed)
      invariant run_forward(day.periods[..position])
      invariant if day_before_closed is some(closed) {
        every done in day.periods[..position] { closed <= done.opens }
      }

      if period.closes <= period.opens { fail :empty_period(day.date) }
      if last_closed is some(closed) and period.opens < closed { fail :out_of_order(day.date) }
      last_closed = period.closes
    }
  }
}
