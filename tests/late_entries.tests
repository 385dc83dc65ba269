// Entries that are dated at or after the final closing, rightly or wrongly.

import giveaway { Entry, Step, Tally }
import ./helpers { at, enter, four_mugs, restarted, start }

fn anns_wrong_date() -> Entry { Entry { id: "a1", person: "ann", at: at(366, 10) } }

fn bobs_entry() -> Entry { Entry { id: "b1", person: "bob", at: at(0, 16) + 30m } }

test "the giveaway carries on after an entry that's dated a year ahead" {
  var campaign = start(four_mugs())
  schedule = campaign.secret_schedule()
  expect campaign.enter(anns_wrong_date()) == :closed
  expect campaign.tally() == Tally { awarded: 0, waiting: 4, expired: 0 }
  expect campaign.secret_schedule() == schedule
  expect campaign.latest is none
  expect campaign.record[1..]
    == [Step { position: 1, action: :entered(anns_wrong_date(), :closed), changes: [] }]
  expect campaign.enter(bobs_entry()) is :won(_)
}

test "a late entry uses up its id and nothing else, also after a restart" {
  var campaign = start(four_mugs())
  _ = campaign.enter(anns_wrong_date())
  _ = campaign.enter(bobs_entry())

  var restored = restarted(campaign)
  expect restored.tally() == Tally { awarded: 1, waiting: 3, expired: 0 }
  expect restored.latest == bobs_entry().at

  again = Entry { ..anns_wrong_date(), at: at(0, 16) + 40m }
  expect restored.enter(again) == :closed
  expect restored.enter(Entry { ..again, person: "bob" }) fails :id_reused
  expect restored.record == campaign.record
  expect enter(edit restored, "a2", at(0, 16) + 45m) is :won(_)
}

test "advancing closes a campaign, and an entry at closing doesn't" {
  var campaign = start(four_mugs())
  expect campaign.enter(bobs_entry()) is :won(_)
  expect enter(edit campaign, "c1", at(0, 17)) == :closed
  expect campaign.tally() == Tally { awarded: 1, waiting: 3, expired: 0 }

  campaign.advance(at(0, 18))
  expect campaign.tally() == Tally { awarded: 1, waiting: 0, expired: 3 }
  early = Entry { id: "d1", person: "di", at: at(0, 17) + 30m }
  expect campaign.enter(early) fails :earlier_than(latest) and latest == at(0, 18)
  expect campaign.enter(Entry { ..early, at: at(0, 19) }) == :closed
  expect campaign.latest == at(0, 18)
}

test "a forfeit after closing closes the campaign" {
  var campaign = start(four_mugs())
  expect campaign.enter(bobs_entry()) is :won(_)
  campaign.forfeit("b1", at(0, 18))
  expect campaign.tally() == Tally { awarded: 0, waiting: 0, expired: 4 }
}

test "an entry before the final closing moves time, even in closed hours" {
  var campaign = start(four_mugs())
  early = Entry { id: "a1", person: "ann", at: at(0, 8) + 30m }
  expect campaign.enter(early) == :closed
  expect campaign.latest == early.at
  expect enter(edit campaign, "b1", at(0, 8)) fails :earlier_than(_)
}
