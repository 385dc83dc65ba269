// Chooses winning moments. It only proposes times, and the limits don't depend on it.

import ./dice { Dice }
import ./plan { Plan }
import ./traffic { Traffic }

// A day holds the tickets from `first_ticket` up to `end_ticket`. `booked` counts its wins, and the
// waiting prizes whose moments fall in it.
type DayLoad { closes: Moment, first_ticket: i128, end_ticket: i128, max_wins: Size?, booked: Int }

fn DayLoad.has_room(self) -> Bool { @max_wins is not some(limit) or @booked < limit }

fn DayLoad.tickets_on_offer(self, passed: i128) -> i128 {
  if @has_room() { max(@end_ticket - max(@first_ticket, passed), 0) } else { 0 }
}

pub type Scheduler {
  traffic: Traffic,
  days: List<DayLoad>,
  dice: Dice,
  pub readonly plan: ProofOnly<Plan>,
}
  claim @traffic.follows(@plan)

pub fn Scheduler.new(plan: Plan, take dice: Dice) -> Scheduler {
  proved require plan.is_sound()

  claim identical(result.plan, plan)

  traffic = Traffic.new(plan)
  var days = List<DayLoad>(), first_ticket = i128(0)
  for day in plan.days {
    closes = day.closes()
    end_ticket = traffic.tickets_before(closes)
    days.push(DayLoad { closes, first_ticket, end_ticket, max_wins: day.max_wins, booked: 0 })
    first_ticket = end_ticket
  }

  Scheduler { traffic, days, dice, plan: proof_only(plan) }
}

// Says whether a moment could fall at this time or later.
pub fn Scheduler.can_draw(self, from: Moment) -> Bool {
  claim result == @plan.has_time_left(from)

  @traffic.has_tickets_from(from)
}

// Draws a moment at or after `from`, and books it. If there's no time left to draw from, it's
// `from` itself, which gives the prize its best chance.
pub fn Scheduler.draw(edit self, from: Moment) -> Moment {
  claim @plan.allows_draw(from, result)

  moment = if @can_draw(from) {
    ticket = @draw_ticket(@traffic.tickets_before(from))
    @traffic.moment_of(ticket)
  } else {
    from
  }

  @book(moment)
  moment
}

// Draws the first moment of each prize.
pub fn Scheduler.scatter(edit self, count: Size, from: Moment) -> List<Moment> {
  claim result.size == count
  claim every moment in result { @plan.allows_draw(from, moment) }

  var moments = List<Moment>()
  for _ in 0..count { moments.push(@draw(from)) }

  // Busy days fill up first, so without this the last prizes listed would fall on quiet days.
  @dice.shuffle(edit moments)
  moments
}

fn Scheduler.draw_ticket(edit self, passed: i128) -> i128 {
  claim result >= passed

  on_offer = @days.sum(day => day.tickets_on_offer(passed))

  // With every day full, the prize still needs a hidden moment. If it stayed due, it would go to
  // whoever knew to enter first the next morning.
  if on_offer == 0 { return passed + @dice.below(@traffic.tickets - passed) }

  var rest = @dice.below(on_offer)
  for day in @days {
    invariant rest >= 0

    rest -= day.tickets_on_offer(passed)
    if rest < 0 { return day.end_ticket + rest }
  }

  panic("the roll is less than the tickets on offer")
}

// Counts a win or a waiting prize against the day of this time, which is before closing.
pub fn Scheduler.book(edit self, at: Moment) { @days[@day_of(at)].booked += 1 }

// Frees the place of a prize that no longer waits for this moment.
pub fn Scheduler.release(edit self, moment: Moment) { @days[@day_of(moment)].booked -= 1 }

fn Scheduler.day_of(self, at: Moment) -> Int { @days.partition_point(day => day.closes <= at) }
