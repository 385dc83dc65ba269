// The words of a refusal, which callers may show to people as they are.

import giveaway { Entry, Refusal }
import ./helpers { clock, start, tally, two_wins_plan }

fn refusal_of(call: fn() fails Refusal) -> Text? {
  call() catch reason { return "{reason}" }
  none
}

test "a refused call says why, and leaves the tally as it was" {
  var campaign = start(two_wins_plan())
  anns = Entry { id: "a1", person: "ann", at: clock(16, 0) }
  expect campaign.enter(anns) is :won(_)

  early = Entry { id: "b1", person: "bob", at: clock(15, 0) }
  expect refusal_of(() => { _ = campaign.enter(early) })
    == "the campaign has already reached 2027-03-01T16:00:00.000Z"
  expect refusal_of(() => { _ = campaign.enter(Entry { ..anns, person: "bob" }) })
    == "another person's entry has that id"
  expect refusal_of(() => { _ = campaign.collect("a1", "bob", clock(16, 0)) })
    == "no winning entry has that id"
  expect refusal_of(() => { _ = campaign.collect("a1", "ann", clock(16, 30)) })
    == "that entry's prize had to be collected before 2027-03-01T16:30:00.000Z"

  // This one is also earlier than the time that the campaign has reached.
  expect refusal_of(() => { _ = campaign.draw_second_chance(clock(15, 0)) })
    == "a second-chance draw can't be held before closing, at 2027-03-01T17:00:00.000Z"

  expect campaign.collect("a1", "ann", clock(16, 5)) is :collected(_)
  expect refusal_of(() => campaign.forfeit("a1", clock(16, 6)))
    == "that entry's prize was collected at 2027-03-01T16:05:00.000Z"
  expect campaign.tally() == tally(1, 3, 0)
}
