// Chooses winning moments. It only proposes times, and the limits don't depend on it.

import ./dice { Dice }
import ./plan { Plan }
import ./traffic { Traffic, total_grows }

// A day holds the tickets from `first_ticket` up to `end_ticket`. `booked` counts its wins, and the
// waiting prizes whose moments fall in it.
type DayLoad { closes: Moment, first_ticket: i128, end_ticket: i128, max_wins: Size?, booked: Int }

fn DayLoad.has_room(self) -> Bool { @max_wins is not some(limit) or @booked < limit }

fn DayLoad.tickets_on_offer(self, passed: i128) -> i128 {
  if @has_room() { max(@end_ticket - max(@first_ticket, passed), 0) } else { 0 }
}

pub type Scheduler {
  traffic: Traffic,
  days: List<DayLoad>,
  dice: Dice,
  // The plan that it was made from, for claims to refer to.
  pub readonly plan: ProofOnly<Plan>,
  // Code that moves prizes reads these two settings here. If it were passed a plan as well, each of
  // its claims would have to suppose that the two plans are the same.
  pub readonly closes: Moment,
  pub readonly stale_after: Duration,
}
  claim @closes == @plan.days.last()?.periods.last()?.closes and @stale_after == @plan.stale_after
  claim @traffic.follows(@plan)
  claim @plan.is_sound() and @days.size == @plan.days.size and match_days(@days, @plan, @traffic)

// Each load has its day's closing time and limit, and the tickets since the day before closed.
spec fn match_days(loads: [DayLoad], plan: Plan, traffic: Traffic) -> Bool {
  every at, load in loads {
    plan.days.get(at) is some(day)
      and day.periods.last()?.closes == load.closes
      and day.max_wins == load.max_wins
      and traffic.splits(load.end_ticket, load.closes)
      and load.first_ticket == if at == 0 { 0 } else { loads[at - 1].end_ticket }
  }
}

pub spec fn Scheduler.booked_on(self, day: Int) -> Int { @days.get(day)?.booked else 0 }

// This time falls on a day whose bookings are below its limit.
spec fn Scheduler.has_room_at(self, at: Moment) -> Bool {
  any position, day in @plan.days {
    @plan.falls_on(position, at)
      and (day.max_wins is not some(limit) or @booked_on(position) < limit)
  }
}

spec fn Scheduler.has_room_from(self, from: Moment) -> Bool {
  any at: Moment { from <= at and @plan.allows_moment(at) and @has_room_at(at) }
}

// The only change to the bookings is by this amount, on the day of this time.
spec fn Scheduler.has_booked(self, before: Scheduler, at: Moment, amount: Int) -> Bool {
  every day in 0..@plan.days.size {
    @booked_on(day) == before.booked_on(day) + if @plan.falls_on(day, at) { amount } else { 0 }
  }
}

pub fn Scheduler.new(plan: Plan, take dice: Dice) -> Scheduler {
  require plan.passes_checks()

  claim identical(result.plan, plan)
  claim every day in 0..plan.days.size { result.booked_on(day) == 0 }

  traffic = Traffic.new(plan)
  var days = List<DayLoad>(), first_ticket = i128(0)
  for at, day in plan.days {
    // The type's claim already holds of the days so far.
    invariant days.size == at and match_days(days, plan, traffic)
    invariant first_ticket == (days.last()?.end_ticket else 0)

    closes = day.closes()
    end_ticket = traffic.tickets_before(closes)
    days.push(DayLoad { closes, first_ticket, end_ticket, max_wins: day.max_wins, booked: 0 })
    first_ticket = end_ticket
  }

  Scheduler {
    traffic,
    days,
    dice,
    plan: proof_only(plan),
    closes: plan.closes(),
    stale_after: plan.stale_after,
  }
}

// Says whether a moment could fall at this time or later.
pub fn Scheduler.can_draw(self, from: Moment) -> Bool {
  claim result == @plan.has_time_left(from)

  @traffic.has_tickets_from(from)
}

// Draws a moment at or after `from`, and books it. If there's no time left to draw from, it's
// `from` itself, which gives the prize its best chance.
pub fn Scheduler.draw(edit self, from: Moment) -> Moment {
  claim @plan.allows_draw(from, result)
  claim if (old self).has_room_from(from) { (old self).has_room_at(result) }
  claim @has_booked(old self, result, 1)

  moment = if @can_draw(from) {
    passed = @traffic.tickets_before(from)
    proof room_has_tickets(self, from, passed)
    ticket = @draw_ticket(passed)
    drawn = @traffic.moment_of(ticket)
    prove every position, day in @days {
      if day.first_ticket <= ticket < day.end_ticket { @plan.falls_on(position, drawn) }
    }

    drawn
  } else {
    from
  }

  @book(moment)
  moment
}

// A day with room and an allowed time left has tickets on offer.
proof fn room_has_tickets(scheduler: Scheduler, from: Moment, passed: i128) {
  require passed >= 0 and scheduler.traffic.splits(passed, from)

  claim if scheduler.has_room_from(from) { has_offer(scheduler.days, passed) }

  prove every at: Moment {
    every position, day in scheduler.days {
      if from <= at and scheduler.plan.allows_moment(at) and scheduler.plan.falls_on(position, at) {
        max(day.first_ticket, passed) < day.end_ticket
      }
    }
  } by {
    total_grows(scheduler.traffic, at, (passed, from), (day.end_ticket, day.closes))
  }
}

spec fn has_offer(days: [DayLoad], passed: i128) -> Bool {
  any day in days {
    day.has_room() and max(day.first_ticket, passed) < day.end_ticket
  }
}

// Draws the first moment of each prize.
pub fn Scheduler.scatter(edit self, count: Size, from: Moment) -> List<Moment> {
  claim result.size == count
  claim every moment in result { @plan.allows_draw(from, moment) }
  claim every day in 0..@plan.days.size {
    @booked_on(day)
      == (old self).booked_on(day) + result.count(moment => @plan.falls_on(day, moment))
  }

  var moments = List<Moment>()
  for _ in 0..count { moments.push(@draw(from)) }

  // Busy days fill up first, so without this the last prizes listed would fall on quiet days.
  @dice.shuffle(edit moments)
  moments
}

fn Scheduler.draw_ticket(edit self, passed: i128) -> i128 {
  claim result >= passed
  claim if has_offer(@days, passed) {
    any day in @days {
      day.has_room() and day.first_ticket <= result < day.end_ticket
    }
  }

  on_offer = @days.sum(day => day.tickets_on_offer(passed))

  // With every day full, the prize still needs a hidden moment. If it stayed due, it would go to
  // whoever knew to enter first the next morning.
  if on_offer == 0 { return passed + @dice.below(@traffic.tickets - passed) }

  var rest = @dice.below(on_offer)
  for day in @days {
    invariant rest >= 0

    rest -= day.tickets_on_offer(passed)
    if rest < 0 { return day.end_ticket + rest }
  }

  panic("the roll is less than the tickets on offer")
}

// Counts a win or a waiting prize against the day of this time, which is before closing.
pub fn Scheduler.book(edit self, at: Moment) {
  claim @has_booked(old self, at, 1)

  @days[@day_of(at)].booked += 1
}

// Frees the place of a prize that no longer waits for this moment.
pub fn Scheduler.release(edit self, moment: Moment) {
  claim @has_booked(old self, moment, -1)

  @days[@day_of(moment)].booked -= 1
}

fn Scheduler.day_of(self, at: Moment) -> Int {
  claim every day in 0..@days.size { @plan.falls_on(day, at) == (day == result) }

  @days.partition_point(day => day.closes <= at)
}
