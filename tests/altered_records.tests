// Records that have been altered, or whose steps have been lost, repeated or put out of order.

import giveaway { Campaign, Entry, Miss, Plan, Prize, SecondChanceWin, Step }
import ./disqualifying { after_ann_is_out }
import ./helpers {
  Few, clock, collect, enter, four_mugs, half_hour_plan, json_lines, restarted, restore,
  sample_secret, start, steps_of, tally, two_wins_plan, win,
}
import ./records/records { before_positions, closed_by_entry, too_little_room }
import ./replaying { busy_campaign }
import ./second_chance { after_eds_draw, eds_win }

fn first_difference(record: [Step]) -> Size? {
  _ = giveaway.replay(record, sample_secret) catch :differs(position) { return position }
  none
}

// Saves the steps that were written at these positions as JSON, and replays them.
fn replay_only(written: [Step], kept: [Int]) -> Campaign {
  restore(json_lines(kept.map(position => copy written[position])))
}

// An altered start.

test "a record needs its start, and the right secret" {
  record = busy_campaign().record
  expect giveaway.replay([], sample_secret) fails :no_start
  expect giveaway.replay(record[1..], sample_secret) fails :no_start
  expect giveaway.replay(record, "short") fails :cannot_start(:short_secret)
  expect giveaway.replay(record, "a different secret") fails :differs(0)
}

test "the record of a plan with a personal limit of 0 is refused" {
  plan = four_mugs()
  var record = start(plan).record
  record[0].action = :started(
    each(Plan { ..plan, max_wins_per_person: 0 }, Plan { ..plan, max_wins_per_person_per_day: 0 })
  )
  expect giveaway.replay(record, sample_secret) fails :cannot_start(_)
}

test "a record whose plan has billions more prizes than it lists is refused at once" {
  var record = busy_campaign().record
  :started(plan) = record[0].action else panic("a record begins with its plan")
  var inflated = copy plan
  inflated.days[0].max_wins = none
  inflated.lots[0].quantity = 4_000_000_000
  record[0].action = :started(inflated)
  expect first_difference(record) == 0
}

// Altered decisions.

test "an altered outcome or change is found, in any step" {
  var record = busy_campaign().record
  position = each(0..record.size)
  bike = Prize { number: 0, name: "bike" }
  if each(true, false) and record[position].action is :entered(entry, _) {
    record[position].action = :entered(entry, :won(bike))
  } else {
    _ = record[position].changes.pop()
    record[position].changes.push(:expired(bike))
  }

  expect first_difference(record) == position
}

test "a record is refused if a collection is altered or repeated" {
  var campaign = start(four_mugs())
  mug = win(edit campaign, "a1", clock(16, 0))
  bobs = win(edit campaign, "b1", clock(16, 0))
  _ = campaign.collect("b1", "bob", clock(16, 10))

  var steps = copy campaign.record
  action: giveaway.Action = each(
    :collected("b1", clock(16, 10), bobs),
    :collected("a1", clock(16, 10), bobs),
    :collected("a1", clock(15, 59), mug),
    :collected("e1", clock(16, 10), mug),
    :forfeited("b1", clock(16, 10)),
  )
  steps.push(Step { position: 4, action, changes: [] })
  expect giveaway.replay(steps, sample_secret) fails :differs(4)
}

test "a record is refused if a missed deadline is altered, dropped or collected past" {
  var campaign = start(half_hour_plan())
  mug = win(edit campaign, "a1", clock(16, 0))
  campaign.advance(clock(16, 40))
  expect restarted(campaign).record == campaign.record

  var steps = copy campaign.record
  miss = Miss { entry_id: "a1", prize: mug, deadline: clock(16, 30), new_moment: clock(16, 30) }
  expect steps[2].changes == [:missed_deadline(miss)]
  match each(0..4) {
    0 => steps[2].changes.clear()
    1 => steps[2].changes = [:missed_deadline(Miss { ..miss, deadline: clock(16, 29) })]
    2 => steps[2].changes = [:missed_deadline(Miss { ..miss, new_moment: none })]
    else => steps[2] = Step {
      position: 2,
      action: :collected("a1", clock(16, 30), mug),
      changes: [],
    }
  }

  expect giveaway.replay(steps, sample_secret) fails :differs(2)
}

test "a record is refused if a draw's winners or its time were changed" {
  campaign = after_eds_draw()
  eds = eds_win(campaign)
  var steps = copy campaign.record
  last = steps.size - 1
  steps[last].action = each(
    :drew_second_chance(eds.at, [SecondChanceWin { ..eds, entry_id: "e2" }]),
    :drew_second_chance(eds.at, [SecondChanceWin { ..eds, entry_id: "c2", person: "cy" }]),
    :drew_second_chance(eds.at, [eds, eds]),
    :drew_second_chance(eds.at, []),
    :drew_second_chance(clock(16, 59), [eds]),
  )
  expect giveaway.replay(steps, sample_secret) fails :differs(position) and position == last
}

test "a record is refused if a disqualification's person, time or prizes were changed" {
  var steps = copy after_ann_is_out().record
  :disqualified(_, now, taken_back) = steps[4].action else panic("that's Ann's disqualification")
  steps[4].action = each(
    :disqualified("bob", now, taken_back),
    :disqualified("cy", now, taken_back),
    :disqualified("ann", now + 1m, taken_back),
    :disqualified("ann", now, taken_back.reversed()),
    :disqualified("ann", now, []),
  )
  expect giveaway.replay(steps, sample_secret) fails :differs(4)
}

// Steps that are lost, repeated or out of order.

test "a step that's repeated or out of order is found" {
  var record = busy_campaign().record
  is_older = each(false, true)
  if is_older {
    for edit step in record { step.position = none }
  }

  position = each(0..record.size)
  var repeated = copy record
  repeated.insert(position, record[position])
  expect first_difference(repeated) == position + 1

  // Without positions, the swap only shows once time goes backward.
  record.swap(1, 2)
  expect first_difference(record) == if is_older { 2 } else { 1 }
}

test "once a step has its position, every later one must have its own" {
  var record = busy_campaign().record
  position = each(1..record.size)
  record[position].position = each(none, some(position - 1), some(position + 1))
  expect first_difference(record) == position
}

test "a record is refused if a disqualification was dropped or repeated" {
  var campaign = start(two_wins_plan())
  _ = campaign.disqualify("cy", clock(8, 0))
  expect enter(edit campaign, "c1", clock(9, 0)) == :disqualified
  expect restarted(campaign).record == campaign.record

  // An older record has no positions, so there it's the decisions that give it away.
  var steps = copy campaign.record
  if each(false, true) {
    for edit step in steps { step.position = none }
  }

  expect giveaway.replay([steps[0], steps[2]], sample_secret) fails :differs(1)
  expect giveaway.replay([steps[0], steps[1], steps[1]], sample_secret) fails :differs(2)
}

fn five_steps() -> List<Step> {
  var campaign = start(Plan { ..two_wins_plan(), time_to_collect: none })
  _ = win(edit campaign, "a1", clock(16, 0))
  _ = campaign.collect("a1", "ann", clock(16, 1))
  _ = campaign.disqualify("cy", clock(16, 2))
  _ = win(edit campaign, "b1", clock(16, 5))
  campaign.record
}

test "a record is refused where a collection or a disqualification is lost, moved or repeated" {
  steps = five_steps()
  expect replay_only(steps, [0, 1, 2, 3, 4]).tally() == tally(2, 2, 0)
  expect replay_only(steps, [0, 1, 3, 4]) fails :differs(2)
  expect replay_only(steps, [0, 1, 2, 4]) fails :differs(3)
  expect replay_only(steps, [0, 1, 3, 2, 4]) fails :differs(2)
  expect replay_only(steps, [0, 1, 2, 2, 3, 4]) fails :differs(3)
}

test "a record that has only lost its end still replays" {
  expect replay_only(five_steps(), [0, 1, 2, 3]).tally() == tally(1, 3, 0)
}

test "a record is refused even if the step that it lost decided nothing" {
  var campaign = start(two_wins_plan())
  expect enter(edit campaign, "e1", clock(8, 0)) == :closed
  expect enter(edit campaign, "f1", clock(8, 30)) == :closed
  expect replay_only(campaign.record, [0, 2]) fails :differs(1)
}

type Call = enter(Few) | collect(Few) | forfeit(Few) | disqualify(Few) | advance | draw

// A call that's refused adds no step, and is skipped.
fn make_calls(edit campaign: Campaign, calls: [(Few, Call)]) {
  var now = clock(16, 5)
  for (wait, call) in calls {
    now += 5m * wait
    held = campaign.uncollected()
    {
      match call {
        :enter(person) =>
          _ = campaign.enter(Entry { id: "{campaign.record.size}", person: "{person}", at: now })
        :collect(choice) => if held.get(choice) is some(award) {
          _ = campaign.collect(award.entry_id, award.person, now)
        }
        :forfeit(choice) => if held.get(choice) is some(award) {
          campaign.forfeit(award.entry_id, now)
        }
        :disqualify(person) => _ = campaign.disqualify("{person}", now)
        :advance => campaign.advance(now)
        :draw => _ = campaign.draw_second_chance(now)
      }
    } catch _ {}
  }
}

type Fault = lose(Size) | repeat(Size, to: Size) | move(Size, to: Size)

// Returns the positions of the steps that are left, in their new order.
fn damaged(take kept: List<Int>, faults: [Fault]) -> List<Int> {
  for fault in faults {
    size = kept.size
    if size == 0 { break }
    match fault {
      :lose(from) => _ = kept.remove(from % size)
      :repeat(from, to) => kept.insert(to % (size + 1), kept[from % size])
      :move(from, to) => {
        moved = kept.remove(from % size)
        kept.insert(to % size, moved)
      }
    }
  }

  kept
}

fn expect_first_fault_named(written: [Step], kept: [Int]) {
  if kept.first() != 0 {
    expect replay_only(written, kept) fails :no_start
    return
  }

  for position, written_at in kept {
    if written_at != position {
      expect replay_only(written, kept) fails :differs(named) and named == position
      return
    }
  }

  expect replay_only(written, kept).record == written[..kept.size]
}

test "a replay names the first step that isn't where it was written" (
  calls: List<(Few, Call)>,
  faults: [Fault; 3],
) {
  // In a record that an older version began, only the steps that are added have to be protected.
  older = each(0, 5)
  var campaign = if older == 0 { start(two_wins_plan()) } else { restore(before_positions) }

  make_calls(edit campaign, calls)
  positions = List.filled_by(campaign.record.size, position => Int(position))
  for count in 1..=faults.size {
    kept = positions[..older] + damaged(positions[older..], faults[..count])
    expect_first_fault_named(campaign.record, kept)
  }
}

// Older versions' records, altered.

test "a closing entry's step is refused if it's altered or repeated" {
  var steps = steps_of(closed_by_entry)
  :entered(entry, _) = steps[2].action else panic("that's Cy's entry")
  var refused_at = 2
  match each(0..6) {
    0 => _ = steps[2].changes.pop()
    1 => steps[2].changes.push(:expired(Prize { number: 3, name: "mug" }))
    2 => steps[2].action = :entered(entry, :nothing_due)
    3 => steps[2].action = :entered(Entry { ..entry, at: entry.at - 1us }, :closed)
    4 => steps[2].action = :entered(Entry { ..entry, id: "b1", person: each("bob", "cy") }, :closed)
    else => {
      steps.push(steps[2])
      refused_at = 3
    }
  }

  expect giveaway.replay(steps, sample_secret) fails :differs(position) and position == refused_at
}

test "a closing entry's step is refused on a plan with a deadline, which that version didn't have" {
  steps = steps_of(closed_by_entry.replace(`"last_call"`, `"time_to_collect":86400,"last_call"`))
  expect giveaway.replay(steps, sample_secret) fails :differs(2)
}

test "what only an earlier version did is refused in steps that have their positions" {
  var crowded = steps_of(too_little_room), closed = steps_of(closed_by_entry)
  for position in 0..crowded.size { crowded[position].position = position }
  expect giveaway.replay(crowded, sample_secret) fails :cannot_start(:daily_limits_below_stock)

  closed[2].position = 2
  expect giveaway.replay(closed, sample_secret) fails :differs(2)
}

test "an older record is refused if it loses a step that was added since" {
  var campaign = restore(before_positions)
  expect campaign.collect("b1", "bob", clock(16, 6)) is :collected(_)
  expect enter(edit campaign, "d1", clock(16, 7)) is :won(_)
  expect replay_only(campaign.record, [0, 1, 2, 3, 4, 6]) fails :differs(5)
}
