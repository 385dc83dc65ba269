// The terms in which a campaign's claims speak of its state. Those for its record are in
// audit.stet.

import ./awards { Award, Awards }
import ./plan { Plan }
import ./record { Change, Outcome, SecondChanceWin, TakenBack }
import ./scheduler { Scheduler }
import ./stock { Prize, Stock }
import ./winners { Entry, Win, is_eligible, is_within, wins_by, wins_by_on, wins_on }

pub spec fn is_past(at: Moment, latest: Moment?) -> Bool { latest is some(now) and at < now }

pub spec fn has_ended(plan: Plan, latest: Moment?) -> Bool {
  latest is some(now) and plan.has_closed(now)
}

// The entry comes in the hours of a day on which a win would break no limit.
pub spec fn may_win(entry: Entry, wins: [Win], plan: Plan) -> Bool {
  any position, day in plan.days {
    day.is_open(entry.at) and is_eligible(wins, plan, entry.person, position)
  }
}

pub spec fn has_fresh_prize(stock: Stock, plan: Plan, now: Moment) -> Bool {
  any slot in stock.waiting.items() { slot.moment <= now < slot.moment + plan.stale_after }
}

pub spec fn is_due(stock: Stock, prize: Prize, now: Moment) -> Bool {
  any slot in stock.waiting.items() { slot.prize == prize and slot.moment <= now }
}

// A waiting prize only has another moment than before if it was due by now.
pub spec fn only_due_moved(before: Stock, after: Stock, now: Moment) -> Bool {
  every slot in after.waiting.items() {
    before.waiting.items().has(slot) or is_due(before, slot.prize, now)
  }
}

// Each prize that isn't stale by now still waits for the same moment.
pub spec fn fresh_stayed(before: Stock, after: Stock, plan: Plan, now: Moment) -> Bool {
  every slot in before.waiting.items() {
    slot.moment + plan.stale_after <= now or after.waiting.items().has(slot)
  }
}

// The entry has still to collect its prize, but it's too late.
pub spec fn is_overdue(awards: Awards, entry_id: Str, now: Moment) -> Bool {
  awards.is_uncollected(entry_id)
    and awards.by_entry.get(entry_id)?.deadline is some(deadline)
    and deadline <= now
}

// The prize is due, or its holder has run out of time to collect it.
pub spec fn is_free(stock: Stock, awards: Awards, prize: Prize, now: Moment) -> Bool {
  is_due(stock, prize, now)
    or (stock.places.get(prize) is some(:held(id)) and is_overdue(awards, id, now))
}

// Each prize that's due in `stock` was due before, or its holder had run out of time.
pub spec fn only_free_are_due(stock: Stock, before: Stock, awards: Awards, now: Moment) -> Bool {
  every slot in stock.waiting.items() {
    slot.moment > now or is_free(before, awards, slot.prize, now)
  }
}

// The stock has given each entry just the prize that it has collected or may still collect.
pub spec fn holders_agree(stock: Stock, awards: Awards) -> Bool {
  every id: Text { stock.awarded.get(id) == awards.held_by(id) }
}

// The only fates that are new are those of prizes that were overdue, and they were missed.
pub spec fn only_overdue_missed(before: Awards, after: Awards, now: Moment) -> Bool {
  identical(after.by_entry, before.by_entry) and every id: Text {
    after.fates.get(id) == before.fates.get(id)
      or (is_overdue(before, id, now)
        and after.fates.get(id) is some(:missed(deadline))
        and before.by_entry.get(id)?.deadline == deadline)
  }
}

// The only fates that are new are those of these entries, and they were forfeited.
pub spec fn only_these_forfeited(before: Awards, after: Awards, taken_back: [TakenBack]) -> Bool {
  identical(after.by_entry, before.by_entry)
    and (every taken in taken_back { after.fates.get(taken.entry_id) == :forfeited })
    and every id: Text {
      after.fates.get(id) == before.fates.get(id)
        or any taken in taken_back { taken.entry_id == id }
    }
}

// Each deadline that these changes give as a reason is one that was really missed.
pub spec fn are_real_misses(changes: [Change], awards: Awards) -> Bool {
  every change in changes {
    change is not :missed_deadline(miss)
      or awards.fates.get(miss.entry_id) == :missed(miss.deadline)
  }
}

// Each deadline is the plan's time after the win. Before it a prize may be collected, and from then
// on it's missed.
pub spec fn keep_deadlines(awards: Awards, plan: Plan, latest: Moment?) -> Bool {
  every id, award in awards.by_entry {
    latest is some(now)
      and award.deadline == plan.deadline(award.won_at)
      and award.won_at <= now
      and match awards.fates.get(id) {
        none => is_in_time(award, plan, now)
        some(:collected(at)) => award.won_at <= at and is_in_time(award, plan, at)
        some(:missed(deadline)) => award.deadline == deadline and not is_in_time(award, plan, now)
        some(:forfeited) => true
      }
  }
}

pub spec fn is_in_time(award: Award, plan: Plan, at: Moment) -> Bool {
  plan.time_to_collect is not some(allowed) or at - award.won_at < allowed
}

// Nothing expires before closing, and nothing is left waiting from then on.
pub spec fn expires_at_closing(stock: Stock, plan: Plan, latest: Moment?) -> Bool {
  if has_ended(plan, latest) { stock.waiting.size == 0 } else { stock.expired.size == 0 }
}

// A stale prize only keeps its moment if there was no time left to draw another from.
pub spec fn needs_redraw(moment: Moment, plan: Plan, now: Moment) -> Bool {
  opaque
  moment + plan.stale_after <= now and plan.has_time_left(moment + plan.stale_after)
}

pub spec fn none_left_stale(stock: Stock, plan: Plan, latest: Moment?) -> Bool {
  now = latest else return true
  every slot in stock.waiting.items() { not needs_redraw(slot.moment, plan, now) }
}

// The scheduler judges a day's room by the wins and the waiting prizes that it really has.
pub spec fn are_booked(plan: Plan, scheduler: Scheduler, stock: Stock, wins: [Win]) -> Bool {
  every day in 0..plan.days.size {
    wins_booked(plan, scheduler, stock, day) == wins_on(wins, day)
  }
}

// The bookings on a day that aren't for waiting prizes.
spec fn wins_booked(plan: Plan, scheduler: Scheduler, stock: Stock, day: Int) -> Int {
  scheduler.booked_on(day) - stock.waiting.items().count(slot => plan.falls_on(day, slot.moment))
}

// Prizes may have moved, but each took its booking along, so no day has gained or lost a win.
pub spec fn keeps_wins_booked(
  scheduler_before: Scheduler,
  stock_before: Stock,
  scheduler: Scheduler,
  stock: Stock,
) -> Bool {
  plan = scheduler_before.plan
  every day in 0..plan.days.size {
    wins_booked(plan, scheduler, stock, day)
      == wins_booked(plan, scheduler_before, stock_before, day)
  }
}

// Each win came at or after its prize's moment, in the hours of the day that it counts toward.
pub spec fn are_timely(wins: [Win], plan: Plan) -> Bool {
  every win in wins {
    win.moment <= win.entry.at
      and win.day < plan.days.size
      and plan.days[win.day].is_open(win.entry.at)
  }
}

pub spec fn are_within_limits(wins: [Win], plan: Plan) -> Bool {
  (every person: Text { is_within(wins_by(wins, person), plan.max_wins_per_person) })
    and (every at, day in plan.days { is_within(wins_on(wins, at), day.max_wins) })
    and every person: Text {
      every day: Size {
        is_within(wins_by_on(wins, person, day), plan.max_wins_per_person_per_day)
      }
    }
}

// An entry's answer gives a true reason. `wins` are those before it, and `stock` is what it left.
pub spec fn is_true_answer(
  outcome: Outcome,
  entry: Entry,
  is_disqualified: Bool,
  wins: [Win],
  stock: Stock,
  plan: Plan,
) -> Bool {
  is_open = plan.days.any(day => day.is_open(entry.at))
  match outcome {
    :closed => not is_open
    :disqualified => is_open and is_disqualified
    :over_limit(_) => is_open and not may_win(entry, wins, plan)
    :nothing_due => may_win(entry, wins, plan)
      and every slot in stock.waiting.items() { entry.at < slot.moment }
    :won(_) => may_win(entry, wins, plan)
  }
}

pub spec fn is_logged(entry: Entry, outcome: Outcome, before: [Win], after: [Win]) -> Bool {
  :won(prize) = outcome else return after == before
  after.last() is some(win)
    and win.entry == entry
    and win.prize == prize
    and after == before + [win]
}

// The new awards are exactly those of a draw's wins.
pub spec fn are_awarded(
  wins: [SecondChanceWin],
  before: Awards,
  after: Awards,
  plan: Plan,
) -> Bool {
  (every id, award in before.by_entry { after.by_entry.get(id) == award })
    and (every win in wins {
      not before.by_entry.has(win.entry_id)
        and after.by_entry.get(win.entry_id)
          == Award.new(win.entry_id, win.person, win.prize, win.at, plan)
    })
    and every id, award in after.by_entry {
      before.by_entry.has(id) or wins.has(SecondChanceWin {
        entry_id: id,
        person: award.person,
        prize: award.prize,
        at: award.won_at,
      })
    }
}
