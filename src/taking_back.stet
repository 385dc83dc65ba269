// Takes a prize back from its holder, for a forfeit, a disqualification or a missed deadline.

import ./audit { after_change, forfeit_explains }
import ./awards { Awards }
import ./record { Change }
import ./rules { expires_at_closing, keeps_wins_booked, needs_redraw, none_left_stale }
import ./scheduler { Scheduler }
import ./stock { Prize, Slot, Stock }

// Settles the entry's award as forfeited and takes its prize back. Returns the change to record.
pub fn forfeit_prize(
  entry_id: Str,
  now: Moment,
  edit stock: Stock,
  edit awards: Awards,
  edit scheduler: Scheduler,
) -> Change {
  spec plan = old scheduler.plan
  claim identical(stock.places, after_change(old stock.places, result))
  claim if expires_at_closing(old stock, plan, now) { expires_at_closing(stock, plan, now) }
  claim forfeit_explains(result, entry_id, old stock.places, plan, now)
  claim if none_left_stale(old stock, plan, now) { none_left_stale(stock, plan, now) }

  claim if not plan.has_closed(now) {
    keeps_wins_booked(old scheduler, old stock, scheduler, stock)
  }

  awards.settle(entry_id, :forfeited)
  (prize, new_moment) = take_back(entry_id, now, edit stock, edit scheduler)
  moment = new_moment else return :expired(prize)
  :redrawn_forfeited(Slot { prize, moment })
}

// Returns the entry's prize and its new moment, or none if it has expired.
pub fn take_back(
  entry_id: Str,
  now: Moment,
  edit stock: Stock,
  edit scheduler: Scheduler,
) -> (Prize, Moment?) {
  spec plan = old scheduler.plan
  claim (result.1 is none) == plan.has_closed(now)
  claim if result.1 is none {
    stock.expired.items().has(result.0)
  } else {
    identical(stock.expired, old stock.expired)
  }

  claim every slot in (old stock).waiting.items() { stock.waiting.items().has(slot) }
  claim every slot in stock.waiting.items() {
    slot.prize == result.0 or (old stock).waiting.items().has(slot)
  }

  claim (old stock).awarded.get(entry_id) == result.0
  claim every id: Text {
    stock.awarded.get(id) == if id == entry_id { none } else { (old stock).awarded.get(id) }
  }

  claim if result.1 is some(moment) {
    plan.allows_draw(now, moment)
      and not plan.has_closed(moment)
      and stock.waiting.items().has(Slot { prize: result.0, moment })
  }

  claim if none_left_stale(old stock, plan, now) { none_left_stale(stock, plan, now) }

  claim if not plan.has_closed(now) {
    keeps_wins_booked(old scheduler, old stock, scheduler, stock)
  }

  if now >= scheduler.closes { return (stock.take_back(entry_id, none), none) }
  moment = scheduler.draw(now)
  prove not needs_redraw(moment, plan, now)  // The new moment isn't stale already.
  (stock.take_back(entry_id, moment), moment)
}
