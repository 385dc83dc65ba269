// The terms in which a campaign's claims speak of its state. Those for its record are in
// audit.stet.

import ./plan { Plan }
import ./record { Outcome }
import ./scheduler { Scheduler }
import ./stock { Prize, Stock }
import ./winners { Entry, Win, is_eligible, is_within, wins_by, wins_by_on, wins_on }

pub spec fn is_past(at: Moment, latest: Moment?) -> Bool { latest is some(now) and at < now }

pub spec fn has_ended(plan: Plan, latest: Moment?) -> Bool {
  latest is some(now) and plan.has_closed(now)
}

// The entry comes in the hours of a day on which a win would break no limit.
pub spec fn may_win(entry: Entry, wins: [Win], plan: Plan) -> Bool {
  any position, day in plan.days {
    day.is_open(entry.at) and is_eligible(wins, plan, entry.person, position)
  }
}

pub spec fn has_fresh_prize(stock: Stock, plan: Plan, now: Moment) -> Bool {
  any slot in stock.waiting.items() { slot.moment <= now < slot.moment + plan.stale_after }
}

pub spec fn is_due(stock: Stock, prize: Prize, now: Moment) -> Bool {
  any slot in stock.waiting.items() { slot.prize == prize and slot.moment <= now }
}

pub spec fn nothing_came_due(before: Stock, after: Stock, now: Moment) -> Bool {
  every slot in after.waiting.items() { slot.moment > now or is_due(before, slot.prize, now) }
}

// Nothing expires before closing, and nothing is left waiting from then on.
pub spec fn expires_at_closing(stock: Stock, plan: Plan, latest: Moment?) -> Bool {
  if latest is some(now) and plan.has_closed(now) {
    stock.waiting.size == 0
  } else {
    stock.expired.size == 0
  }
}

// A stale prize only keeps its moment if there was no time left to draw another from.
pub spec fn needs_redraw(moment: Moment, plan: Plan, now: Moment) -> Bool {
  opaque
  moment + plan.stale_after <= now and plan.has_time_left(moment + plan.stale_after)
}

pub spec fn none_left_stale(stock: Stock, plan: Plan, latest: Moment?) -> Bool {
  now = latest else return true
  every slot in stock.waiting.items() { not needs_redraw(slot.moment, plan, now) }
}

// The scheduler judges a day's room by the wins and the waiting prizes that it really has.
pub spec fn are_booked(plan: Plan, scheduler: Scheduler, stock: Stock, wins: [Win]) -> Bool {
  every day in 0..plan.days.size {
    wins_booked(plan, scheduler, stock, day) == wins_on(wins, day)
  }
}

// The bookings on a day that aren't for waiting prizes.
pub spec fn wins_booked(plan: Plan, scheduler: Scheduler, stock: Stock, day: Int) -> Int {
  scheduler.booked_on(day) - stock.waiting.items().count(slot => plan.falls_on(day, slot.moment))
}

// Each win came at or after its prize's moment, in the hours of the day that it counts toward.
pub spec fn are_timely(wins: [Win], plan: Plan) -> Bool {
  every win in wins {
    win.moment <= win.entry.at
      and win.day < plan.days.size
      and plan.days[win.day].is_open(win.entry.at)
  }
}

pub spec fn are_within_limits(wins: [Win], plan: Plan) -> Bool {
  (every person: Text { is_within(wins_by(wins, person), plan.max_wins_per_person) })
    and (every at, day in plan.days { is_within(wins_on(wins, at), day.max_wins) })
    and every person: Text {
      every day: Size {
        is_within(wins_by_on(wins, person, day), plan.max_wins_per_person_per_day)
      }
    }
}

pub spec fn is_logged(entry: Entry, outcome: Outcome, before: [Win], after: [Win]) -> Bool {
  :won(prize) = outcome else return after == before
  after.last() is some(win)
    and win.entry == entry
    and win.prize == prize
    and after == before + [win]
}
