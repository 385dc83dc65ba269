// What happens as time passes: uncollected prizes are taken back at their deadlines, stale ones get
// new moments, and at closing the waiting ones expire.

import ./audit { after_changes, stretches_join, time_explains_all }
import ./awards { Awards }
import ./record { Change, Miss }
import ./refusal { Refusal }
import ./rules {
  are_real_misses, expires_at_closing, fresh_stayed, has_fresh_prize, holders_agree, is_overdue,
  is_past, keep_deadlines, keeps_wins_booked, none_left_stale, only_due_moved, only_free_are_due,
  only_overdue_missed,
}
import ./scheduler { Scheduler }
import ./stock { Stock }
import ./taking_back { take_back }

pub fn check_time(now: Moment, latest: Moment?) fails Refusal {
  if latest is some(reached) and now < reached { fail :earlier_than(reached) }
}

// Moves `latest` to now, and returns the changes that the time between has brought.
pub fn catch_up(
  now: Moment,
  edit latest: Moment?,
  edit stock: Stock,
  edit awards: Awards,
  edit scheduler: Scheduler,
) -> List<Change> fails Refusal {
  spec plan = old scheduler.plan
  claim fails == is_past(now, old latest)
  claim if fails {
    latest == old latest
      and identical(stock, old stock)
      and identical(awards, old awards)
      and identical(scheduler, old scheduler)
  } else {
    latest == now and identical(stock.places, after_changes(old stock.places, result))
  }

  claim if succeeds {
    time_explains_all(result, old stock.places, plan, now) and none_left_stale(stock, plan, now)
  }

  claim if succeeds { only_free_are_due(stock, old stock, old awards, now) }

  claim if not plan.has_closed(now) {
    keeps_wins_booked(old scheduler, old stock, scheduler, stock)
  }

  claim only_overdue_missed(old awards, awards, now) and awards.follows(old awards)
  claim if succeeds { awards.none_overdue(now) and are_real_misses(result, awards) }
  claim if keep_deadlines(old awards, plan, old latest) { keep_deadlines(awards, plan, latest) }
  claim if holders_agree(old stock, old awards) { holders_agree(stock, awards) }
  claim if expires_at_closing(old stock, plan, old latest) {
    expires_at_closing(stock, plan, latest)
  }

  claim if not plan.has_closed(now) and has_fresh_prize(old stock, plan, now) {
    has_fresh_prize(stock, plan, now)
  }

  check_time(now, latest)
  latest = now
  var changes = List<Change>()

  // Time stops at each deadline, so that moments are drawn in the same order however far it jumps.
  while awards.miss_next(now) is some((entry_id, deadline)) {
    invariant identical(stock.places, after_changes(old stock.places, changes))
    invariant time_explains_all(changes, old stock.places, plan, now)
    invariant only_overdue_missed(old awards, awards, now) and are_real_misses(changes, awards)
    invariant if holders_agree(old stock, old awards) { holders_agree(stock, awards) }
    invariant every id, prize in stock.awarded { (old stock).awarded.get(id) == prize }
    invariant only_free_are_due(stock, old stock, old awards, now)

    invariant if not plan.has_closed(now) {
      identical(stock.expired, old stock.expired) and fresh_stayed(old stock, stock, plan, now)
    }

    invariant if not plan.has_closed(now) {
      keeps_wins_booked(old scheduler, old stock, scheduler, stock)
    }

    aged = age_waiting(deadline, edit stock, edit scheduler)
    proof stretches_join(old stock.places, changes, aged, plan, deadline, now)
    changes.append(aged)
    prove only_free_are_due(stock, old stock, old awards, now)

    // A prize that isn't stale by now wasn't stale at the deadline either.
    prove if not plan.has_closed(now) {
      not plan.has_closed(deadline)
        and identical(stock.expired, old stock.expired)
        and fresh_stayed(old stock, stock, plan, now)
    }

    prove is_overdue(old awards, entry_id, now)
    (prize, new_moment) = take_back(entry_id, deadline, edit stock, edit scheduler)
    changes.push(:missed_deadline(Miss { entry_id, prize, deadline, new_moment }))
  }

  aged = age_waiting(now, edit stock, edit scheduler)
  proof stretches_join(old stock.places, changes, aged, plan, now, now)
  changes.append(aged)
  changes
}

// Gives stale prizes new moments, and from closing on expires those that are waiting.
fn age_waiting(now: Moment, edit stock: Stock, edit scheduler: Scheduler) -> List<Change> {
  spec plan = old scheduler.plan
  claim identical(stock.places, after_changes(old stock.places, result))
  claim identical(stock.awarded, old stock.awarded)
  claim every change in result { change is not :missed_deadline(_) }
  claim if plan.has_closed(now) {
    stock.waiting.size == 0
  } else {
    identical(stock.expired, old stock.expired) and fresh_stayed(old stock, stock, plan, now)
  }

  claim time_explains_all(result, old stock.places, plan, now)
    and none_left_stale(stock, plan, now)
    and only_due_moved(old stock, stock, now)

  claim if not plan.has_closed(now) {
    keeps_wins_booked(old scheduler, old stock, scheduler, stock)
  }

  var changes = redraw_stale(now, edit stock, edit scheduler)
  if now >= scheduler.closes {
    while stock.expire_next() is some(prize) { changes.push(:expired(prize)) }
  }

  changes
}

// A new moment is drawn from when the prize went stale, and not from now. Otherwise, where entries
// are rare, each one would push every prize ahead of itself.
fn redraw_stale(now: Moment, edit stock: Stock, edit scheduler: Scheduler) -> List<Change> {
  spec plan = old scheduler.plan
  claim identical(stock.places, after_changes(old stock.places, result))
  claim fresh_stayed(old stock, stock, plan, now)
  claim every change in result { change is :redrawn_stale(_) }
  claim time_explains_all(result, old stock.places, plan, now)
    and none_left_stale(stock, plan, now)
    and only_due_moved(old stock, stock, now)
    and keeps_wins_booked(old scheduler, old stock, scheduler, stock)

  var changes = List<Change>()
  while stock.next_moment() is some(moment) {
    invariant identical(stock.places, after_changes(old stock.places, changes))
    invariant time_explains_all(changes, old stock.places, plan, now)
      and only_due_moved(old stock, stock, now)
      and keeps_wins_booked(old scheduler, old stock, scheduler, stock)

    stale_at = moment + scheduler.stale_after
    if stale_at > now or not scheduler.can_draw(stale_at) { break }
    scheduler.release(moment)
    changes.push(:redrawn_stale(stock.move_next(scheduler.draw(stale_at))))
  }

  changes
}
