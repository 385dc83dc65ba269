// A running giveaway. It reads no clock and no random numbers, so the same plan, secret and calls
// always give the same decisions.
//
// This file has the campaign's state, the calls that change it and what they promise. The work is
// done in filling.stet, deciding.stet, passing_time.stet, taking_back.stet and second_chance.stet.
// Their functions take a campaign's fields and not the campaign, since its record is behind, and so
// breaks its claims, until the call adds its step.
//
// In a name, "draw" by itself always means choosing a moment. The draw for the prizes that are left
// after closing is named "second chance".

part older_records, reports

import ./audit {
  after_changes, are_wins_of, disqualifications_in, forfeits_explain_all, is_fair, places_in,
  second_chances_in,
}
import ./awards { Award, Awards }
import ./deciding { decide }
import ./dice { Dice, min_secret_size }
import ./filling { fill_stock }
import ./passing_time { catch_up, check_time }
import ./people { Disqualified, Receipt }
import ./plan { Plan, PlanError, check_plan, check_room_on_busy_days }
import ./record { Action, Change, Disqualification, Outcome, SecondChanceWin, Step, TakenBack }
import ./refusal { Refusal }
import ./replay { ReplayError, redo }
import ./rules {
  are_booked, are_real_misses, are_timely, are_within_limits, expires_at_closing, has_ended,
  has_fresh_prize, holders_agree, is_free, is_logged, is_overdue, is_past, is_true_answer,
  keep_deadlines, may_win, none_left_stale, only_these_forfeited,
}
import ./scheduler { Scheduler }
import ./second_chance {
  SecondChance, entrants_stay_right, give_expired, is_loss_by, second_chances_of,
}
import ./stock { Prize, Slot, Stock }
import ./taking_back { forfeit_prize }
import ./winners { Entry, Win, Winners, is_within, wins_by, wins_by_on }

// What a shop is told. Only `collected` means that it may hand the prize over.
pub type Collection = collected(Prize) | already_collected(prize: Prize, at: Moment)

// It's unique because a copy would award the same prizes again.
pub unique type Campaign {
  pub readonly plan: Plan,
  // The time that the campaign has reached. Collections and entries dated from closing on never
  // move it, and nor does a call that adds no step.
  pub readonly latest: Moment? = none,
  scheduler: Scheduler,
  stock: Stock,
  winners: Winners,
  awards: Awards = Awards.new(),
  second_chance: SecondChance,
  receipts: Map<Text, Receipt> = Map(),
  // Nobody is removed from this, so it stays in the order disqualified.
  disqualified: Disqualified = Map(),
  // Every decision so far. It shows the moments to come, so keep it private until closing.
  pub readonly record: List<Step>,
  // How many of the record's first steps an older version wrote. See older_records.stet.
  internal readonly older_steps: ProofOnly<Size> = proof_only(0),
}
  claim @plan.is_sound() and identical(@scheduler.plan, @plan)
  claim @stock.size == @plan.lots.sum(lot => Int(lot.quantity))
  claim are_timely(@winners.wins, @plan)
  claim are_within_limits(@winners.wins, @plan)
  claim expires_at_closing(@stock, @plan, @latest)
  claim none_left_stale(@stock, @plan, @latest)
  claim has_ended(@plan, @latest) or are_booked(@plan, @scheduler, @stock, @winners.wins)

  // Each prize is where the record says, so its changes are exactly those made to the stock.
  claim identical(@stock.places, places_in(@record))
  claim are_wins_of(@record, @winners.wins)
  claim is_fair(@record, @plan)

  // Each step says where it is in the record, unless an older version wrote it.
  claim @older_steps <= @record.size
  claim every at, step in @record {
    step.position == if at < @older_steps { none } else { some(at) }
  }
  claim every pub method { @older_steps == old @older_steps }

  claim @second_chance.wins == second_chances_in(@record)
  claim @disqualified.values() == disqualifications_in(@record)
  claim every person, listed in @disqualified { listed.person == person }

  // A disqualified person stays so, never wins again, and has nothing left to collect.
  claim every pub method {
    every person, listed in old @disqualified {
      @disqualified.get(person) == listed
        and wins_by(@winners.wins, person) == wins_by(old @winners.wins, person)
        and second_chances_of(@second_chance.wins, person)
          == second_chances_of(old @second_chance.wins, person)
    }
  }
  claim every id, award in @awards.by_entry {
    if @disqualified.has(award.person) { not @awards.is_uncollected(id) }
  }
  claim every pub method except [disqualify] { identical(@disqualified, old @disqualified) }

  // Nobody has two second chances, or one that takes them beyond the personal limit.
  claim every person: Text {
    second_chances_of(@second_chance.wins, person) <= 1
      and is_within(
        wins_by(@winners.wins, person) + second_chances_of(@second_chance.wins, person),
        @plan.max_wins_per_person,
      )
  }

  claim if @second_chance.has_gathered {
    has_ended(@plan, @latest)
      and @second_chance.has_right_entrants(@receipts, @disqualified, @winners.wins, @plan)
  } else {
    @second_chance.wins.size == 0
  }

  // A draw with no winners isn't replayed, so it leaves no entrants whose order could matter.
  claim @second_chance.wins.size > 0 or @second_chance.entrants.size == 0

  // Only an entry that was told it won a prize, or that a draw gave one, holds it. It keeps it
  // unless it forfeits or misses its deadline, or its person is disqualified.
  claim holders_agree(@stock, @awards)
  claim every id, award in @awards.by_entry {
    @receipts.get(id) == Receipt { person: award.person, outcome: :won(award.prize) }
      or @second_chance.wins.has(SecondChanceWin {
        entry_id: id,
        person: award.person,
        prize: award.prize,
        at: award.won_at,
      })
  }
  claim every id, award in @awards.by_entry { @receipts.get(id)?.person == award.person }
  claim every id, receipt in @receipts {
    if receipt.outcome is :won(prize) { @awards.by_entry.get(id)?.prize == prize }
  }
  claim every win in @second_chance.wins {
    @awards.by_entry.get(win.entry_id) is some(award)
      and award.prize == win.prize
      and award.won_at == win.at
  }
  claim every pub method except [disqualify, forfeit] {
    every id, prize in old @stock.awarded {
      @stock.awarded.get(id) == prize or (@latest is some(now) and is_overdue(old @awards, id, now))
    }
  }

  claim keep_deadlines(@awards, @plan, @latest)
  claim every step in @record { are_real_misses(step.changes, @awards) }

  // An award is settled once and for good, and only `collect` says that a prize was collected.
  claim every pub method { @awards.follows(old @awards) }
  claim every pub method except [collect] {
    every id: Text { @awards.is_collected(id) == (old @awards).is_collected(id) }
  }

  // Whoever has collected a prize keeps it, and nobody else ever collects it.
  claim every pub method {
    every id: Text {
      if (old @awards).is_collected(id) { @stock.awarded.get(id) == (old @stock).awarded.get(id) }
    }
  }
  claim every id, award in @awards.by_entry {
    if @awards.is_collected(id) { @stock.places.get(award.prize) == :held(id) }
  }

  claim every pub method except [enter] { @winners.wins == old @winners.wins }

  // Of the calls that users can make, only the organizer's can end a campaign or expire a prize.
  claim every pub method except [
    advance,
    disqualify,
    draw_second_chance,
    forfeit,
    replay_closing_entry,
  ] {
    has_ended(@plan, @latest) == has_ended(@plan, old @latest)
      and identical(@stock.expired, old @stock.expired)
  }

  // No call changes the plan, an answer that has been given, or a step that has been recorded.
  claim every pub method {
    identical(@plan, old @plan)
      and every id, receipt in old @receipts { @receipts.get(id) == receipt }
  }
  claim every pub method {
    every at, step in old @record { identical(@record.get(at), some(step)) }
  }

// Draws a moment for each prize. Anyone who has the secret and the plan can work them all out.
pub fn Campaign.new(take plan: Plan, secret: [u8]) -> Campaign fails PlanError {
  claim if succeeds { result.plan == old plan and result.plan.has_room() }
  claim if succeeds { result.older_steps == 0 }

  // No setting shuts everyone out: until someone has won, anyone may win at any prize's moment.
  claim if succeeds {
    every entry: Entry {
      if result.plan.allows_moment(entry.at) { may_win(entry, [], result.plan) }
    }
  }

  Campaign.start(plan, secret, needs_room: true)
}

// Only the replay of an older record starts a campaign that doesn't need room.
internal fn Campaign.start(take plan: Plan, secret: [u8], needs_room: Bool) -> Campaign
    fails PlanError {
  claim if succeeds {
    result.plan == old plan and result.stock.waiting.size == result.stock.size
  }

  claim if succeeds {
    result.record.size == 1 and result.record[0].action == :started(old plan)
  }

  claim if succeeds {
    result.latest is none and result.receipts.size == 0 and result.winners.wins.size == 0
  }

  claim if succeeds { result.older_steps == 0 }
  claim if succeeds and needs_room { result.plan.has_room() }

  if secret.size < min_secret_size { fail :short_secret }
  check_plan(plan)

  opens = plan.days[0].periods[0].opens
  var scheduler = Scheduler.new(plan, Dice.new(secret))
  if not scheduler.can_draw(opens) { fail :no_traffic }
  if needs_room { check_room_on_busy_days(plan) }

  (stock, changes) = fill_stock(plan, scheduler.scatter(plan.stock(), opens))
  var record = List<Step>()
  add_step(edit record, :started(plan), changes)
  Campaign {
    plan,
    scheduler,
    stock,
    winners: Winners.new(),
    second_chance: SecondChance.new(secret),
    record,
  }
}

// It's inline because the callers' proofs take minutes otherwise.
inline fn add_step(edit record: List<Step>, take action: Action, take changes: List<Change>) {
  record.push(Step { position: record.size, action, changes })
}

// Decides an entry. One that was submitted before gets its first answer, whatever its time is now.
pub fn Campaign.enter(edit self, entry: Entry) -> Outcome fails Refusal {
  claim succeeds == (old self).accepts(entry)
  claim if fails or (old @receipts).has(entry.id) { identical(self, old self) }
  claim if (old @receipts).get(entry.id) is some(first) and first.person == entry.person {
    succeeds and result == first.outcome
  }

  claim if succeeds {
    @receipts.get(entry.id) == Receipt { person: entry.person, outcome: result }
  }

  // The call decides the entry, and doesn't refuse it or repeat an answer.
  spec is_decided = succeeds and not (old @receipts).has(entry.id)

  // The wins that the type's claims speak of are exactly those that callers were told of.
  claim if is_decided { is_logged(entry, result, old @winners.wins, @winners.wins) }

  claim if is_decided {
    @record.size == old @record.size + 1
      and @record.last()?.action == :entered(entry, result)
      and @latest == if @plan.has_closed(entry.at) { old @latest } else { some(entry.at) }
  }

  // An entry from closing on has no say in who wins, apart from using up its own id.
  claim if @plan.has_closed(entry.at) {
    identical(self, Campaign { ..old self, receipts: @receipts, record: @record })
  }

  claim every other: Text {
    other == entry.id or @receipts.get(other) == (old @receipts).get(other)
  }

  // An entry is only turned away for a reason that's true.
  claim if is_decided {
    is_true_answer(result, entry, @disqualified.has(entry.person), old @winners.wins, @stock, @plan)
  }

  claim if is_decided and @disqualified.has(entry.person) { result is :disqualified | :closed }

  // Nobody wins a prize whose moment, as it stood before the call, was still to come, or one whose
  // holder still had time to collect it.
  claim if is_decided and result is :won(prize) {
    is_free(old @stock, old @awards, prize, entry.at) and @prize_held_by(entry.id) == prize
  }

  claim if is_decided and result is :won(_) {
    @awards.is_uncollected(entry.id) and @awards.by_entry.get(entry.id)?.won_at == entry.at
  }

  // An eligible entry never misses a prize that's due and not yet stale.
  claim if (old self).deserves_to_win(entry) { succeeds and result is :won(_) }

  if @receipts.get(entry.id) is some(receipt) {
    if receipt.person != entry.person { fail :id_reused }
    return receipt.outcome
  }

  // Its clock may be wrong, so an entry from closing on doesn't move time.
  if entry.at >= @plan.closes() {
    check_time(entry.at, @latest)
    @receipts[entry.id] = Receipt { person: entry.person, outcome: :closed }
    add_step(edit @record, :entered(entry, :closed), [])
    return :closed
  }

  changes = catch_up(entry.at, edit @latest, edit @stock, edit @awards, edit @scheduler)
  is_disqualified = @disqualified.has(entry.person)
  outcome = decide(entry, is_disqualified, @plan, edit @stock, edit @winners, edit @scheduler)
  if outcome is :won(prize) {
    @awards.add(Award.new(entry.id, entry.person, prize, entry.at, @plan))
  }

  @receipts[entry.id] = Receipt { person: entry.person, outcome }
  prove @second_chance.wins.size == 0
  prove every id, award in old @awards.by_entry {
    id != entry.id
      and @receipts.get(id) == Receipt { person: award.person, outcome: :won(award.prize) }
  }

  add_step(edit @record, :entered(entry, outcome), changes)
  outcome
}

spec fn Campaign.accepts(self, entry: Entry) -> Bool {
  first = @receipts.get(entry.id) else return not is_past(entry.at, @latest)
  first.person == entry.person
}

spec fn Campaign.has_won(self, entry_id: Str) -> Bool {
  @receipts.get(entry_id)?.outcome is some(:won(_))
    or any win in @second_chance.wins { win.entry_id == entry_id }
}

spec fn Campaign.deserves_to_win(self, entry: Entry) -> Bool {
  not @receipts.has(entry.id)
    and not is_past(entry.at, @latest)
    and not @disqualified.has(entry.person)
    and may_win(entry, @winners.wins, @plan)
    and has_fresh_prize(@stock, @plan, entry.at)
}

// Records that an entry's prize was handed over to its own person. A shop's clock may be wrong, so
// this never moves the campaign's time. Collecting again changes nothing, whatever the date.
pub fn Campaign.collect(edit self, entry_id: Str, person: Str, at: Moment) -> Collection
    fails Refusal {
  // Anyone but the person who made the entry gets nothing, and learns nothing about it.
  spec is_theirs = (old @receipts).get(entry_id)?.person == person
  claim if not (is_theirs and (old self).has_won(entry_id)) {
    fails :not_a_winner and identical(self, old self)
  }

  spec is_new = is_theirs
    and (old @awards).is_uncollected(entry_id)
    and not is_past(at, old @latest)
    and not is_overdue(old @awards, entry_id, at)
  claim succeeds == (is_new or (is_theirs and (old @awards).is_collected(entry_id)))
  claim if not is_new { identical(self, old self) }
  claim identical(self, Campaign { ..old self, awards: @awards, record: @record })

  claim if is_new {
    succeeds
      and result is :collected(prize)
      and (old self).prize_held_by(entry_id) == prize
      and @awards.fates.get(entry_id) == :collected(at)
      and @record.size == old @record.size + 1
      and @record.last()?.action is some(:collected(id, dated, recorded))
      and id == entry_id
      and dated == at
      and recorded == prize
  }

  claim if is_theirs and (old @awards).fates.get(entry_id) is some(:collected(first)) {
    succeeds
      and result is :already_collected(prize, when)
      and when == first
      and @prize_held_by(entry_id) == prize
  }

  claim every other: Text {
    other == entry_id or @awards.fates.get(other) == (old @awards).fates.get(other)
  }

  award = @awards.by_entry.get(entry_id) else fail :not_a_winner
  if award.person != person { fail :not_a_winner }

  match @awards.fates.get(entry_id) {
    some(:collected(first)) => return :already_collected(award.prize, first)
    some(:forfeited) => fail :was_forfeited
    some(:missed(deadline)) => fail :too_late(deadline)
    none => {}
  }

  if award.deadline is some(deadline) and at >= deadline { fail :too_late(deadline) }
  check_time(at, @latest)

  add_step(edit @record, :collected(entry_id, at, award.prize), [])
  @awards.settle(entry_id, :collected(at))
  :collected(award.prize)
}

// Takes back a winning entry's prize, unless it was collected. It gets a new moment, or expires if
// the campaign has closed. The win still counts toward every limit. Forfeiting it again changes
// nothing.
pub fn Campaign.forfeit(edit self, entry_id: Str, now: Moment) fails Refusal {
  claim if fails or (old self).prize_held_by(entry_id) is none { identical(self, old self) }
  claim if (old self).prize_held_by(entry_id) is not none {
    succeeds == not (is_past(now, old @latest) or (old @awards).is_collected(entry_id))
  } else {
    succeeds == (old self).has_won(entry_id)
  }

  spec is_too_late = is_overdue(old @awards, entry_id, now)
  claim if succeeds and (old self).prize_held_by(entry_id) is not none {
    @record.size == old @record.size + 1
      and @latest == now
      and if is_too_late {
        @record.last()?.action == :advanced(now)
      } else {
        @record.last()?.action is some(:forfeited(id, at)) and id == entry_id and at == now
      }
  }

  claim if succeeds and not is_too_late and (old self).prize_held_by(entry_id) is some(prize) {
    if not @plan.has_closed(now) {
      any slot in @stock.waiting.items() {
        slot.prize == prize and now <= slot.moment and not @plan.has_closed(slot.moment)
      }
    } else {
      @stock.expired.items().has(prize)
    }
  }

  claim if succeeds { @prize_held_by(entry_id) is none }
  claim every other: Text {
    other == entry_id
      or @prize_held_by(other) == (old self).prize_held_by(other)
      or is_overdue(old @awards, other, now)
  }

  award = @awards.by_entry.get(entry_id) else fail :not_a_winner
  if @awards.fates.get(entry_id) is some(:collected(at)) { fail :was_collected(at) }
  if @awards.fates.has(entry_id) { return }

  // Its deadline came first, so passing time takes it back.
  if award.deadline is some(deadline) and deadline <= now { return @advance(now) }

  var changes = catch_up(now, edit @latest, edit @stock, edit @awards, edit @scheduler)
  changes.push(forfeit_prize(entry_id, now, edit @stock, edit @awards, edit @scheduler))

  // Without this step, it takes a long search to see that no disqualified person regains a prize.
  prove identical(@awards.by_entry, old @awards.by_entry) and @awards.follows(old @awards)
  add_step(edit @record, :forfeited(entry_id, now), changes)
}

// Puts a person out for good. It lets time pass, and then forfeits each prize that they have still
// to collect, in the order won, and returns those. Disqualifying them again changes nothing,
// whatever the date.
pub fn Campaign.disqualify(edit self, person: Str, now: Moment) -> List<TakenBack> fails Refusal {
  spec is_again = (old @disqualified).has(person)
  claim succeeds == (is_again or not is_past(now, old @latest))
  claim if fails or is_again { identical(self, old self) }
  claim if is_again { succeeds and result.size == 0 }
  claim if succeeds and not is_again {
    @disqualified.get(person) is some(listed)
      and listed.at == now
      and @latest == now
      and @record.size == old @record.size + 1
      and @record.last()?.action is some(:disqualified(who, at, recorded))
      and who == person
      and at == now
      and recorded == result
  }

  // The answer has exactly the person's prizes that could still have been collected.
  claim if succeeds {
    every taken in result {
      (old @awards).by_entry.get(taken.entry_id)?.person == person
        and (old self).prize_held_by(taken.entry_id) == taken.prize
        and not is_overdue(old @awards, taken.entry_id, now)
        and @awards.fates.get(taken.entry_id) == :forfeited
    }
  }

  claim if succeeds {
    every id, award in old @awards.by_entry {
      if award.person == person
          and (old @awards).is_uncollected(id)
          and not is_overdue(old @awards, id, now) {
        result.has(TakenBack { entry_id: id, prize: award.prize })
      }
    }
  }

  // Nobody else loses a prize, other than by its deadline, or their right to enter or be drawn.
  claim every id, award in old @awards.by_entry {
    award.person == person
      or @prize_held_by(id) == (old self).prize_held_by(id)
      or is_overdue(old @awards, id, now)
  }

  claim every other: Text {
    other == person
      or (@disqualified.get(other) == (old @disqualified).get(other)
        and @takes_part(other) == (old self).takes_part(other))
  }

  if @disqualified.has(person) { return [] }

  var changes = catch_up(now, edit @latest, edit @stock, edit @awards, edit @scheduler)
  taken_back = @awards.uncollected_by(person)
    .map(award => TakenBack { entry_id: award.entry_id, prize: award.prize })
  spec caught_up = @awards
  prove every taken in taken_back {
    caught_up.by_entry.get(taken.entry_id) is some(award)
      and award.person == person
      and award.prize == taken.prize
      and caught_up.is_uncollected(taken.entry_id)
  }

  for done, taken in taken_back {
    invariant identical(@stock.places, after_changes(old @stock.places, changes))
    invariant forfeits_explain_all(changes, taken_back[..done], old @stock.places, @plan, now)
    invariant only_these_forfeited(caught_up, @awards, taken_back[..done])
    invariant holders_agree(@stock, @awards) and are_real_misses(changes, @awards)
    invariant expires_at_closing(@stock, @plan, now) and none_left_stale(@stock, @plan, now)
    invariant @plan.has_closed(now) or are_booked(@plan, @scheduler, @stock, @winners.wins)

    changes.push(forfeit_prize(taken.entry_id, now, edit @stock, edit @awards, edit @scheduler))
  }

  @second_chance.leave_out(person)
  @disqualified[person] = Disqualification { person, at: now }
  add_step(edit @record, :disqualified(person, now, taken_back), changes)
  taken_back
}

// Brings the campaign up to this time: uncollected prizes are taken back at their deadlines, stale
// ones get new moments, and at closing the waiting ones expire. A forfeit, a disqualification, a
// second-chance draw and an entry before closing each do this first, so how often it's called never
// changes who wins.
pub fn Campaign.advance(edit self, now: Moment) fails Refusal {
  claim fails == is_past(now, old @latest)
  claim if fails or old @latest == now {
    identical(self, old self)
  } else {
    @record.size == old @record.size + 1
      and @record.last()?.action == :advanced(now)
      and @latest == now
  }

  if @latest == now { return }
  changes = catch_up(now, edit @latest, edit @stock, edit @awards, edit @scheduler)
  add_step(edit @record, :advanced(now), changes)
}

// Lets time pass, and then gives the expired prizes, lowest number first, to people who entered and
// lost. It can be held from the final closing on, as often as you like.
pub fn Campaign.draw_second_chance(edit self, now: Moment) -> List<SecondChanceWin> fails Refusal {
  claim succeeds == (@plan.has_closed(now) and not is_past(now, old @latest))
  claim if fails { identical(self, old self) }
  claim if succeeds { @second_chance.wins == old @second_chance.wins + result }
  claim if fails or (result.size == 0 and old @latest == now) {
    identical(self, Campaign { ..old self, second_chance: @second_chance })
  } else {
    @latest == now
      and @record.size == old @record.size + 1
      and @record.last()?.action
        == if result.size == 0 { Action.advanced(now) } else { :drew_second_chance(now, result) }
  }

  // Each winner took part, and holds their prize by a losing entry of their own.
  claim if succeeds {
    every win in result {
      (old self).takes_part(win.person)
        and is_loss_by(@receipts.get(win.entry_id), win.person)
        and @prize_held_by(win.entry_id) == win.prize
        and @awards.is_uncollected(win.entry_id)
        and win.at == now
    }
  }

  // A prize only stays expired if everyone has had their chance, and those given had lower numbers.
  claim if succeeds {
    @stock.expired.size == 0 or every person: Text { not @takes_part(person) }
  }

  claim if succeeds {
    every win in result {
      every prize in @stock.expired.items() { win.prize.number < prize.number }
    }
  }

  if now < @plan.closes() { fail :before_closing(@plan.closes()) }

  is_later = @latest != now
  changes = if is_later {
    catch_up(now, edit @latest, edit @stock, edit @awards, edit @scheduler)
  } else {
    List<Change>()
  }

  // A draw with nothing to give isn't replayed, so it mustn't gather. A later disqualification
  // would then leave the entrants in another order than the replay has.
  if not @second_chance.has_gathered and not @stock.expired.is_empty() {
    @second_chance.gather(@receipts, @disqualified, @winners, @plan)
  }

  spec gathered = @second_chance
  prove if gathered.has_gathered {
    gathered.has_right_entrants(@receipts, @disqualified, @winners.wins, @plan)
  }

  prove every person, _ in gathered.entrants { (old self).takes_part(person) }
  wins = give_expired(now, @plan, edit @stock, edit @awards, edit @second_chance)
  proof entrants_stay_right(
    gathered, @second_chance, wins, @receipts, @disqualified, @winners.wins, @plan,
  )
  prove every win in wins { @receipts.get(win.entry_id)?.person == win.person }
  prove every id, award in @awards.by_entry { @receipts.get(id)?.person == award.person }
  if not wins.is_empty() {
    add_step(edit @record, :drew_second_chance(now, wins), changes)
  } else if is_later {
    add_step(edit @record, :advanced(now), changes)
  }

  wins
}

spec fn Campaign.takes_part(self, person: Str) -> Bool {
  @second_chance.allows(person, @disqualified, @winners.wins, @plan)
    and any _, receipt in @receipts { is_loss_by(receipt, person) }
}
