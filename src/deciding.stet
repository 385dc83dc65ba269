// Decides a new entry, once time has been brought up to its date.

import ./plan { Plan }
import ./record { Outcome }
import ./rules {
  are_booked, are_timely, are_within_limits, is_logged, is_true_answer, none_left_stale,
}
import ./scheduler { Scheduler }
import ./stock { Slot, Stock }
import ./winners { Entry, Win, Winners }

pub fn decide(
  entry: Entry,
  is_disqualified: Bool,
  plan: Plan,
  edit stock: Stock,
  edit winners: Winners,
  edit scheduler: Scheduler,
) -> Outcome {
  // The scheduler counts by its own plan's days, so its counts only stay right if that's this plan.
  claim if identical(old scheduler.plan, plan)
      and are_booked(plan, old scheduler, old stock, old winners.wins) {
    are_booked(plan, scheduler, stock, winners.wins)
  }

  claim is_logged(entry, result, old winners.wins, winners.wins)
  claim if is_disqualified { result is :disqualified | :closed }
  claim if plan.is_sound() {
    is_true_answer(result, entry, is_disqualified, old winners.wins, stock, plan)
  }

  claim if none_left_stale(old stock, plan, entry.at) { none_left_stale(stock, plan, entry.at) }
  claim if are_timely(old winners.wins, plan) { are_timely(winners.wins, plan) }
  claim if are_within_limits(old winners.wins, plan) { are_within_limits(winners.wins, plan) }

  claim if result is :won(prize) {
    identical(stock.places, (old stock).places.with_entry(prize, :held(entry.id)))
      and every id: Text {
        stock.awarded.get(id)
          == if id == entry.id { some(prize) } else { (old stock).awarded.get(id) }
      }
  } else {
    identical(stock, old stock)
  }

  // The win has the moment that its prize was waiting for.
  claim if result is :won(prize) {
    winners.wins.last() is some(win)
      and (old stock).waiting.items().has(Slot { prize, moment: win.moment })
  }

  day = plan.open_day(entry.at) else return :closed
  if is_disqualified { return :disqualified }

  // Limits come first, so that someone who can't win learns nothing about whether a prize is due.
  if winners.limit_reached(plan, entry.person, day) is some(limit) { return :over_limit(limit) }
  slot = stock.award(entry.id, entry.at) else return :nothing_due

  winners.add(Win { entry, prize: slot.prize, moment: slot.moment, day })
  scheduler.release(slot.moment)
  scheduler.book(entry.at)
  :won(slot.prize)
}
