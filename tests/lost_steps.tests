// Records whose steps have been lost, repeated or put out of order.

import giveaway { Campaign, Entry, Plan, Step }
import ./helpers {
  Few, clock, collect, enter, json_lines, restore, start, tally, two_wins_plan, win,
}
import ./records/records { before_positions }

fn five_steps() -> List<Step> {
  var campaign = start(Plan { ..two_wins_plan(), time_to_collect: none })
  _ = win(edit campaign, "a1", clock(16, 0))
  _ = campaign.collect("a1", "ann", clock(16, 1))
  _ = campaign.disqualify("cy", clock(16, 2))
  _ = win(edit campaign, "b1", clock(16, 5))
  campaign.record
}

// Saves the steps that were written at these positions as JSON, and replays them.
fn replay_only(written: [Step], kept: [Int]) -> Campaign {
  restore(json_lines(kept.map(position => copy written[position])))
}

test "a record is refused where a collection or a disqualification is lost, moved or repeated" {
  steps = five_steps()
  expect replay_only(steps, [0, 1, 2, 3, 4]).tally() == tally(2, 2, 0)
  expect replay_only(steps, [0, 1, 3, 4]) fails :differs(2)
  expect replay_only(steps, [0, 1, 2, 4]) fails :differs(3)
  expect replay_only(steps, [0, 1, 3, 2, 4]) fails :differs(2)
  expect replay_only(steps, [0, 1, 2, 2, 3, 4]) fails :differs(3)
}

test "a record that has only lost its end still replays" {
  expect replay_only(five_steps(), [0, 1, 2, 3]).tally() == tally(1, 3, 0)
}

test "a record is refused even if the step that it lost decided nothing" {
  var campaign = start(two_wins_plan())
  expect enter(edit campaign, "e1", clock(8, 0)) == :closed
  expect enter(edit campaign, "f1", clock(8, 30)) == :closed
  expect replay_only(campaign.record, [0, 2]) fails :differs(1)
}

type Call = enter(Few) | collect(Few) | forfeit(Few) | disqualify(Few) | advance | draw

// A call that's refused adds no step, and is skipped.
fn make_calls(edit campaign: Campaign, calls: [(Few, Call)]) {
  var now = clock(16, 5)
  for (wait, call) in calls {
    now += 5m * wait
    held = campaign.uncollected()
    {
      match call {
        :enter(person) =>
          _ = campaign.enter(Entry { id: "{campaign.record.size}", person: "{person}", at: now })
        :collect(choice) => if held.get(choice) is some(award) {
          _ = campaign.collect(award.entry_id, award.person, now)
        }
        :forfeit(choice) => if held.get(choice) is some(award) {
          campaign.forfeit(award.entry_id, now)
        }
        :disqualify(person) => _ = campaign.disqualify("{person}", now)
        :advance => campaign.advance(now)
        :draw => _ = campaign.draw_second_chance(now)
      }
    } catch _ {}
  }
}

type Fault = lose(Size) | repeat(Size, to: Size) | move(Size, to: Size)

// Returns the positions of the steps that are left, in their new order.
fn damaged(take kept: List<Int>, faults: [Fault]) -> List<Int> {
  for fault in faults {
    size = kept.size
    if size == 0 { break }
    match fault {
      :lose(from) => _ = kept.remove(from % size)
      :repeat(from, to) => kept.insert(to % (size + 1), kept[from % size])
      :move(from, to) => {
        moved = kept.remove(from % size)
        kept.insert(to % size, moved)
      }
    }
  }

  kept
}

fn expect_first_fault_named(written: [Step], kept: [Int]) {
  if kept.first() != 0 {
    expect replay_only(written, kept) fails :no_start
    return
  }

  for position, written_at in kept {
    if written_at != position {
      expect replay_only(written, kept) fails :differs(named) and named == position
      return
    }
  }

  expect replay_only(written, kept).record == written[..kept.size]
}

test "a replay names the first step that isn't where it was written" (
  calls: List<(Few, Call)>,
  faults: [Fault; 3],
) {
  // In a record that an older version began, only the steps that are added have to be protected.
  older = each(0, 5)
  var campaign = if older == 0 { start(two_wins_plan()) } else { restore(before_positions) }

  make_calls(edit campaign, calls)
  positions = List.filled_by(campaign.record.size, position => Int(position))
  for count in 1..=faults.size {
    kept = positions[..older] + damaged(positions[older..], faults[..count])
    expect_first_fault_named(campaign.record, kept)
  }
}
