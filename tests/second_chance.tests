// The draw that gives expired prizes to people who entered and lost.

import giveaway { Award, Campaign, Plan, Prize, SecondChanceWin }
import ./helpers {
  at, clock, collect, drawn_ids, enter, half_hour_plan, restarted, sample_plan, secret_for, start,
  tally, two_wins_plan, win,
}

// Ann, Bob, Cy and Di win at 16:40, and some of them collect.
fn after_four_wins(take campaign: Campaign, collectors: [Str]) -> Campaign {
  for id in ["a1", "b1", "c1", "d1"] { _ = win(edit campaign, id, clock(16, 40)) }
  for id in collectors { _ = collect(edit campaign, id, clock(16, 45)) }
  campaign
}

// Cy and Di don't collect. Ed is the only one who has lost and is below the limit.
fn before_eds_draw() -> Campaign {
  var opening = start(half_hour_plan())
  expect enter(edit opening, "f1", clock(8, 0)) == :closed
  var campaign = after_four_wins(opening, ["a1", "b1"])
  expect enter(edit campaign, "e1", clock(16, 50)) == :nothing_due
  expect enter(edit campaign, "e2", clock(16, 51)) == :nothing_due
  expect enter(edit campaign, "c2", clock(16, 52)) == :over_limit(:per_person)
  expect campaign.draw_second_chance(clock(16, 59)) fails :before_closing(closes)
    and closes == clock(17, 0)
  expect enter(edit campaign, "g1", clock(17, 5)) == :closed
  campaign
}

pub fn after_eds_draw() -> Campaign {
  var campaign = before_eds_draw()
  _ = campaign.draw_second_chance(clock(17, 10))
  campaign
}

pub fn eds_win(campaign: Campaign) -> SecondChanceWin {
  number = min(campaign.wins()[2].prize.number, campaign.wins()[3].prize.number)
  SecondChanceWin {
    entry_id: "e1",
    person: "ed",
    prize: Prize { number, name: "mug" },
    at: clock(17, 10),
  }
}

test "a draw gives the lowest expired prize to a loser's first entry, and the rest stay expired" {
  var campaign = before_eds_draw()
  steps = campaign.record.size
  eds = eds_win(campaign)
  expect campaign.draw_second_chance(clock(17, 10)) == [eds]
  expect campaign.uncollected() == [
    Award {
      entry_id: "e1",
      person: "ed",
      prize: eds.prize,
      won_at: eds.at,
      deadline: clock(17, 40),
    },
  ]
  expect campaign.tally() == tally(3, 0, 1) and campaign.prize_held_by("e1") == eds.prize
  expect enter(edit campaign, "e1", clock(17, 10)) == :nothing_due

  expect campaign.draw_second_chance(clock(17, 10)).is_empty()
  expect campaign.draw_second_chance(clock(17, 9)) fails :earlier_than(_)
  expect campaign.record.size == steps + 1
}

test "a second chance is replayed, listed apart, and collected, missed or forfeited like any prize" {
  var campaign = restarted(after_eds_draw())
  eds = eds_win(campaign)
  expect campaign.wins().map(each => each.entry.id) == ["a1", "b1", "c1", "d1"]
  expect campaign.collect("e2", "ed", clock(17, 20)) fails :not_a_winner

  var expected = tally(2, 0, 2)
  match each(0..3) {
    0 => {
      expect campaign.collect("e1", "ed", clock(17, 39)) == :collected(eds.prize)
      expected = tally(3, 0, 1)
    }
    1 => expect campaign.collect("e1", "ed", clock(17, 40)) fails :too_late(_)
    else => {
      campaign.forfeit("e1", clock(17, 20))
      expect campaign.tally() == expected
    }
  }

  expect campaign.draw_second_chance(clock(18, 0)).is_empty()
  expect campaign.record.last()?.action == :advanced(clock(18, 0))
  expect campaign.tally() == expected and campaign.second_chance_wins() == [eds]
}

test "each person has the same chance, however often they entered, and only one second chance" {
  var eds_wins = 0
  for seed in 0..1000 {
    started = start(half_hour_plan(), secret_for(seed))
    var campaign = after_four_wins(started, ["a1", "b1", "c1"])
    for number in 1..=99 { _ = enter(edit campaign, "e{number}", clock(16, 50)) }
    _ = enter(edit campaign, "f1", clock(16, 50))

    dis_mug = campaign.prize_held_by("d1")
    winners = drawn_ids(edit campaign, clock(17, 10)) + drawn_ids(edit campaign, clock(17, 40))
    expect winners.sorted() == ["e1", "f1"]
    expect campaign.second_chance_wins().all(each => dis_mug == each.prize)
    expect campaign.second_chance_wins()[1].at == clock(17, 40)
    expect drawn_ids(edit campaign, clock(18, 10)).is_empty()
    if winners[0] == "e1" { eds_wins += 1 }
  }

  expect 400 <= eds_wins <= 600
}

test "a winner takes part if they have also lost, and are below the personal limit" {
  (limit, takes_part): (Size?, Bool) = each((none, true), (some(2), true), (some(1), false))
  started = start(Plan { ..half_hour_plan(), max_wins_per_person: limit })
  var campaign = after_four_wins(started, ["a1", "b1"])
  _ = enter(edit campaign, "a2", clock(16, 50))
  winners = drawn_ids(edit campaign, clock(17, 10))
  expect if takes_part { winners == ["a2"] } else { winners.is_empty() }
}

test "a loser who goes on to reach the personal limit takes no part, even if they miss the prize" {
  var campaign = start(half_hour_plan())
  for id in ["a1", "b1"] { expect enter(edit campaign, id, clock(9, 0)) == :nothing_due }
  _ = win(edit campaign, "a2", clock(16, 0))
  expect drawn_ids(edit campaign, clock(17, 0)) == ["b1"]
}

test "those who were over a day's limit take part, and a draw counts toward no day's limits" {
  var plan = Plan { ..sample_plan(4, 2), max_wins_per_person_per_day: 1, last_call: 1h }
  plan.days[1].max_wins = 1
  var campaign = start(plan)
  _ = win(edit campaign, "a1", at(1, 16))
  expect enter(edit campaign, "a2", at(1, 16)) == :over_limit(:per_person_per_day)
  expect enter(edit campaign, "b1", at(1, 16)) == :over_limit(:per_day)
  expect drawn_ids(edit campaign, at(1, 17)).sorted() == ["a2", "b1"]
  expect campaign.tally() == tally(3, 0, 1)
}

// The README warns of this.
test "a draw with a wrong date hands out what was still waiting, and ends the campaign" {
  var campaign = start(two_wins_plan())
  for id in ["e1", "f1"] { expect enter(edit campaign, id, clock(9, 0)) == :nothing_due }
  next_year = at(366, 9) + 5m
  expect drawn_ids(edit campaign, next_year).sorted() == ["e1", "f1"]
  expect campaign.tally() == tally(2, 0, 2)
  expect enter(edit campaign, "g1", clock(10, 0)) fails :earlier_than(latest)
    and latest == next_year
}
