import ./plan { Plan }
import ./stock { Prize }
import ../tests/helpers {
  at, clock, drawn_ids, enter, entry_by, four_mugs, json_lines, restarted, restore, sample_plan,
  sample_secret, start, tally, two_wins_plan,
}
import ../tests/records/records { with_positions }

// It's halfway through, and has had wins, stale prizes and a forfeit.
fn busy_campaign() -> Campaign {
  var plan = Plan { ..sample_plan(20, 4), stale_after: 20m, max_wins_per_person: 1 }
  for edit day in plan.days { day.max_wins = 7 }
  var campaign = start(plan)
  for hour in 0..44 {
    _ = campaign.enter(entry_by("person {hour % 9}", at(0, hour)))
  }

  campaign.forfeit(campaign.wins()[0].entry.id, at(0, 43))
  campaign.advance(at(0, 44))
  campaign
}

test "a campaign that's saved as JSON and replayed carries on as the original does" {
  var original = busy_campaign()
  var restored = restarted(original)

  for hour in 0..96 {
    entry = entry_by("person {hour % 9}", at(0, hour))
    expect restored.enter(entry) == original.enter(entry)
  }

  expect restored.record == original.record
}

test "a record that today's version saved replays, and is written again byte for byte" {
  campaign = restore(with_positions)
  expect campaign.tally() == tally(2, 0, 2) and campaign.record.size == 14
  for position, step in campaign.record { expect step.position == position }
  expect json_lines(campaign.record) == with_positions
}

test "the same calls with the same secret write that record byte for byte" {
  var campaign = start(two_wins_plan())
  for id in ["a1", "b1", "c1", "d1"] { expect enter(edit campaign, id, clock(16, 0)) is :won(_) }

  expect campaign.collect("a1", "ann", clock(16, 1)) is :collected(_)
  campaign.forfeit("b1", clock(16, 2))
  _ = campaign.disqualify("cy", clock(16, 3))
  campaign.advance(clock(16, 30))
  for id in ["e1", "e2", "f1"] { expect enter(edit campaign, id, clock(16, 40)) is :won(_) }

  expect enter(edit campaign, "g1", clock(16, 45)) == :nothing_due
  expect drawn_ids(edit campaign, clock(17, 10)) == ["g1"]
  expect campaign.tally() == tally(2, 0, 2)
  expect json_lines(campaign.record) == with_positions
}

test "a record that stops after any step can be replayed" {
  record = busy_campaign().record
  for size in 1..=record.size {
    expect replay(record[..size], sample_secret).record.size == size
  }
}

test "a record needs its start, and the right secret" {
  record = busy_campaign().record
  expect replay([], sample_secret) fails :no_start
  expect replay(record[1..], sample_secret) fails :no_start
  expect replay(record, "short") fails :cannot_start(:short_secret)
  expect replay(record, "a different secret") fails :differs(0)
}

test "the record of a plan with a personal limit of 0 is refused" {
  plan = four_mugs()
  var record = start(plan).record
  record[0].action = :started(
    each(Plan { ..plan, max_wins_per_person: 0 }, Plan { ..plan, max_wins_per_person_per_day: 0 })
  )
  expect replay(record, sample_secret) fails :cannot_start(_)
}

fn first_difference(record: [Step]) -> Size? {
  _ = replay(record, sample_secret) catch :differs(position) { return position }
  none
}

test "an altered outcome or change is found, in any step" {
  var record = busy_campaign().record
  position = each(0..record.size)
  bike = Prize { number: 0, name: "bike" }
  if each(true, false) and record[position].action is :entered(entry, _) {
    record[position].action = :entered(entry, :won(bike))
  } else {
    _ = record[position].changes.pop()
    record[position].changes.push(:expired(bike))
  }

  expect first_difference(record) == position
}

test "a step that's repeated or out of order is found" {
  var record = busy_campaign().record
  is_older = each(false, true)
  if is_older {
    for edit step in record { step.position = none }
  }

  position = each(0..record.size)
  var repeated = copy record
  repeated.insert(position, record[position])
  expect first_difference(repeated) == position + 1

  // Without positions, the swap only shows once time goes backward.
  record.swap(1, 2)
  expect first_difference(record) == if is_older { 2 } else { 1 }
}

test "once a step has its position, every later one must have its own" {
  var record = busy_campaign().record
  position = each(1..record.size)
  record[position].position = each(none, some(position - 1), some(position + 1))
  expect first_difference(record) == position
}

test "a record whose plan has billions more prizes than it lists is refused at once" {
  var record = busy_campaign().record
  :started(plan) = record[0].action else panic("a record begins with its plan")
  var inflated = copy plan
  inflated.days[0].max_wins = none
  inflated.lots[0].quantity = 4_000_000_000
  record[0].action = :started(inflated)
  expect first_difference(record) == 0
}
