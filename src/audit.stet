// What a record says to someone who reads it without the secret, and the rules that they would hold
// it to. This is only for claims.

import ./plan { Plan }
import ./record { Change, Disqualification, Miss, SecondChanceWin, Step, TakenBack }
import ./stock { Places, Prize }
import ./winners { Win }

pub spec fn after_change(places: Places, change: Change) -> Places {
  match change {
    :drawn(slot) | :redrawn_stale(slot) | :redrawn_forfeited(slot) =>
      places.with_entry(slot.prize, :waiting(slot.moment))
    :expired(prize) => places.with_entry(prize, :expired)
    :missed_deadline(miss) => places.with_entry(
      miss.prize,
      if miss.new_moment is some(moment) { :waiting(moment) } else { :expired },
    )
  }
}

pub spec fn after_changes(places: Places, changes: [Change]) -> Places {
  last = changes.last() else return places
  after_change(after_changes(places, changes[..changes.size - 1]), last)
}

pub spec fn after_second_chances(places: Places, wins: [SecondChanceWin]) -> Places {
  last = wins.last() else return places
  after_second_chances(places, wins[..wins.size - 1]).with_entry(last.prize, :held(last.entry_id))
}

pub spec fn after_step(places: Places, step: Step) -> Places {
  changed = after_changes(places, step.changes)
  if step.action is :drew_second_chance(_, wins) { return after_second_chances(changed, wins) }
  :entered(entry, :won(prize)) = step.action else return changed
  changed.with_entry(prize, :held(entry.id))
}

// Where the record says that each prize is.
pub spec fn places_in(record: [Step]) -> Places {
  last = record.last() else return Places.new()
  after_step(places_in(record[..record.size - 1]), last)
}

// A prize whose deadline has come gets a moment from then until closing, or after closing it
// expires.
pub spec fn deadline_explains(miss: Miss, places: Places, plan: Plan, now: Moment) -> Bool {
  places.get(miss.prize) == :held(miss.entry_id)
    and miss.deadline <= now
    and match miss.new_moment {
      some(moment) => plan.allows_draw(miss.deadline, moment) and not plan.has_closed(moment)
      none => plan.has_closed(miss.deadline)
    }
}

// A waiting prize only moves once it's stale, to a moment from when it went stale onward, and only
// expires from closing on. A held one only moves at a deadline.
pub spec fn time_explains(change: Change, places: Places, plan: Plan, now: Moment) -> Bool {
  match change {
    :redrawn_stale(slot) => places.get(slot.prize) is some(:waiting(moment))
      and moment + plan.stale_after <= now
      and moment + plan.stale_after <= slot.moment
      and plan.allows_moment(slot.moment)
    :expired(prize) => places.get(prize) is some(:waiting(_)) and plan.has_closed(now)
    :missed_deadline(miss) => deadline_explains(miss, places, plan, now)
    :drawn(_) | :redrawn_forfeited(_) => false
  }
}

pub spec fn time_explains_all(changes: [Change], places: Places, plan: Plan, now: Moment) -> Bool {
  last = changes.last() else return true
  earlier = changes[..changes.size - 1]
  time_explains_all(earlier, places, plan, now)
    and time_explains(last, after_changes(places, earlier), plan, now)
}

// The entry's own prize gets a moment from now until closing, or after closing it expires.
pub spec fn forfeit_explains(
  change: Change,
  entry_id: Text,
  places: Places,
  plan: Plan,
  now: Moment,
) -> Bool {
  match change {
    :redrawn_forfeited(slot) => places.get(slot.prize) == :held(entry_id)
      and plan.allows_draw(now, slot.moment)
      and not plan.has_closed(slot.moment)
    :expired(prize) => places.get(prize) == :held(entry_id) and plan.has_closed(now)
    :drawn(_) | :redrawn_stale(_) | :missed_deadline(_) => false
  }
}

// Time passes, and then each of these entries forfeits its prize in turn.
pub spec fn forfeits_explain_all(
  changes: [Change],
  taken_back: [TakenBack],
  places: Places,
  plan: Plan,
  now: Moment,
) -> Bool {
  taken = taken_back.last() else return time_explains_all(changes, places, plan, now)
  last = changes.last() else return false
  earlier = changes[..changes.size - 1]
  forfeits_explain_all(earlier, taken_back[..taken_back.size - 1], places, plan, now)
    and after_changes(places, earlier).get(taken.prize) == :held(taken.entry_id)
    and forfeit_explains(last, taken.entry_id, after_changes(places, earlier), plan, now)
}

// Each win is at the time of the draw, and is of a prize that's expired when its turn comes.
pub spec fn gives_only_expired(wins: [SecondChanceWin], places: Places, now: Moment) -> Bool {
  last = wins.last() else return true
  earlier = wins[..wins.size - 1]
  gives_only_expired(earlier, places, now)
    and last.at == now
    and after_second_chances(places, earlier).get(last.prize) == :expired
}

pub spec fn are_first_moments(changes: [Change], plan: Plan) -> Bool {
  every number, change in changes {
    change is :drawn(slot) and slot.prize.number == number and plan.allows_moment(slot.moment)
  }
}

// The moment that a prize waits for when this step's entry is decided.
pub spec fn moment_at(step: Step, prize: Prize, places: Places) -> Moment? {
  some(:waiting(moment)) = after_changes(places, step.changes).get(prize) else return none
  moment
}

// This step may follow those that left the prizes in these places.
pub spec fn is_fair_step(step: Step, places: Places, plan: Plan) -> Bool {
  match step.action {
    :started(_) => false
    :advanced(now) => time_explains_all(step.changes, places, plan, now)
    :entered(entry, outcome) => time_explains_all(step.changes, places, plan, entry.at)
      and (outcome is not :won(prize)
        or (moment_at(step, prize, places) is some(moment) and moment <= entry.at))
    :forfeited(entry_id, now) => {
      last = step.changes.last() else return false
      earlier = step.changes[..step.changes.size - 1]
      time_explains_all(earlier, places, plan, now)
        and forfeit_explains(last, entry_id, after_changes(places, earlier), plan, now)
    }
    :drew_second_chance(now, wins) => plan.has_closed(now)
      and time_explains_all(step.changes, places, plan, now)
      and gives_only_expired(wins, after_changes(places, step.changes), now)
    :collected(entry_id, _, prize) =>
      step.changes.size == 0 and places.get(prize) == :held(entry_id)
    :disqualified(_, now, taken_back) =>
      forfeits_explain_all(step.changes, taken_back, places, plan, now)
  }
}

pub spec fn is_fair(record: [Step], plan: Plan) -> Bool {
  last = record.last() else return false
  earlier = record[..record.size - 1]
  if earlier.size == 0 {
    return last.action == :started(plan) and are_first_moments(last.changes, plan)
  }

  is_fair(earlier, plan) and is_fair_step(last, places_in(earlier), plan)
}

// The wins are the record's winning entries in order, each with the moment that the record last
// gave its prize.
pub spec fn are_wins_of(record: [Step], wins: [Win]) -> Bool {
  step = record.last() else return wins.size == 0
  earlier = record[..record.size - 1]
  :entered(entry, :won(prize)) = step.action else return are_wins_of(earlier, wins)
  wins.last() is some(win)
    and win.entry == entry
    and win.prize == prize
    and moment_at(step, prize, places_in(earlier)) == win.moment
    and are_wins_of(earlier, wins[..wins.size - 1])
}

// The winners of all the record's draws, in order.
pub spec fn second_chances_in(record: [Step]) -> [SecondChanceWin] {
  step = record.last() else return []
  earlier = second_chances_in(record[..record.size - 1])
  :drew_second_chance(_, wins) = step.action else return earlier
  earlier + wins
}

// The people that the record disqualifies, in order.
pub spec fn disqualifications_in(record: [Step]) -> [Disqualification] {
  step = record.last() else return []
  earlier = disqualifications_in(record[..record.size - 1])
  :disqualified(person, at, _) = step.action else return earlier
  earlier + [Disqualification { person, at }]
}

// Time can be passed in two stretches, of which the second may stop short of now.
pub proof fn stretches_join(
  places: Places,
  first: [Change],
  second: [Change],
  plan: Plan,
  until: Moment,
  now: Moment,
) {
  spec between = after_changes(places, first)
  claim identical(after_changes(places, first + second), after_changes(between, second))
  claim if until <= now
      and time_explains_all(first, places, plan, now)
      and time_explains_all(second, between, plan, until) {
    time_explains_all(first + second, places, plan, now)
  }

  if second.size > 0 {
    stretches_join(places, first, second[..second.size - 1], plan, until, now)
  }
}
