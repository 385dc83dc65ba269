import tasks
import ./tests/helpers {
  at, entry_by, four_mugs, four_weeks, sample_plan, sample_secret, secret_for, start,
}

test "the whole stock is handed out over all the weeks, whether few people enter or many" {
  var plan = Plan { ..sample_plan(200, 28), stale_after: 1h, last_call: 4h }
  for edit day in plan.days { day.max_wins = 15 }
  var running = start(plan)
  gap = each(10m, 30s)
  for day in 0..28 {
    for turn in 0..8h / gap { _ = running.enter(entry_by("ann", at(day, 9) + gap * turn)) }
  }

  expect running.tally() == Tally { awarded: 200, waiting: 0, expired: 0 }
  for week in 0..4 {
    expect 30 < running.wins().count(win => win.day / 7 == week) < 70
  }
}

// The README's advice on `stale_after` rests on this.
test "with an entry each half hour, a day to go stale wastes few prizes, and ten minutes many" {
  (stale_after, fewest, most) = each((24h, 0, 3), (10m, 100, 140))
  plan = Plan { ..four_weeks(), stale_after }
  var running = start(plan, secret_for(each(0..10)))
  for day in 0..28 {
    for turn in 0..16 {
      _ = running.enter(entry_by("{day} {turn}", at(day, 9) + 30m * turn))
    }
  }

  running.advance(plan.closes())
  expect fewest <= running.tally().expired <= most
}

shared port Desk = Campaign { enter, collect, forfeit, draw_second_chance, disqualify, tally }

test "tasks that race to submit the same entries get one answer for each" {
  one_each = Plan { ..sample_plan(5, 1), max_wins_per_person: 1, last_call: 7h }
  entries = List.filled_by(12, n => Entry { id: "{n % 6}", person: "{n % 3}", at: at(0, 10) })
  with Desk = start(one_each) {
    simulate(() => {
      outcomes = tasks.map(entries, entry => Desk.enter(entry))
      expect outcomes[..6] == outcomes[6..]
      expect outcomes[..6].count(outcome => outcome is :won(_)) == 3
    })

    expect Desk.tally() == Tally { awarded: 3, waiting: 2, expired: 0 }
  }
}

test "entries with a wrong date take nothing from those that they race with" {
  entries = List.filled_by(8, n => entry_by("{n}", at(if n % 2 == 0 { 366 + n } else { 0 }, 16)))
  with Desk = start(four_mugs()) {
    simulate(() => {
      for n, outcome in tasks.map(entries, entry => Desk.enter(entry)) {
        expect if n % 2 == 0 { outcome == :closed } else { outcome is :won(_) }
      }
    })

    expect replay(Desk.record, sample_secret).tally()
      == Tally { awarded: 4, waiting: 0, expired: 0 }
  }
}

// Another task may have got in first with a later time, so this retries as the README says to.
fn enter_in_turn(take entry: Entry) -> Outcome {
  loop {
    return Desk.enter(entry) catch :earlier_than(latest) {
      entry.at = latest
      continue
    }
  }
}

test "a prize that tasks race to forfeit and to win is awarded again once, and the record replays" {
  with Desk = start(Plan { ..sample_plan(1, 1), last_call: 7h }) {
    first = entry_by("ann", at(0, 10))
    expect Desk.enter(first) is :won(_)
    simulate(() => {
      outcomes = tasks.map([11, 12, 13], hour => {
        Desk.forfeit(first.id, first.at)
        enter_in_turn(entry_by("{hour}", at(0, 24 - hour)))
      })

      expect outcomes.count(outcome => outcome is :won(_)) == 1
      expect outcomes.count(outcome => outcome == :nothing_due) == 2
    })

    expect Desk.enter(entry_by("bob", at(0, 17))) == :closed
    expect Desk.tally() == Tally { awarded: 1, waiting: 0, expired: 0 }
    expect replay(Desk.record, sample_secret).wins().size == 2
  }
}

test "of the shops that race to hand a prize over, and a forfeit, just one gets its way" {
  with Desk = start(four_mugs()) {
    entry = entry_by("ann", at(0, 16))
    expect Desk.enter(entry) is :won(_)
    simulate(() => {
      got_its_way = tasks.map([0, 1, 2], caller => {
        if caller == 1 {
          Desk.forfeit(entry.id, entry.at) catch :was_collected(_) { return false }
          return true
        }

        (Desk.collect(entry.id, "ann", entry.at) catch :was_forfeited { return false })
          is :collected(_)
      })

      expect got_its_way.count(did => did) == 1
      expect Desk.tally().awarded == if got_its_way[1] { 0 } else { 1 }
    })
  }
}

test "strangers who race with a winner to the counter get nothing, and the winner gets the prize" {
  with Desk = start(four_mugs()) {
    entry = entry_by("ann", at(0, 16))
    expect Desk.enter(entry) is :won(_)
    simulate(() => {
      is_served = tasks.map(["eve", "ann", "Ann"], person => {
        expect (Desk.collect(entry.id, person, entry.at) catch :not_a_winner { return false })
          is :collected(_)
        true
      })

      expect is_served == [false, true, false]
    })
  }
}

test "a collection that races with draws at its deadline leaves the prize with just one person" {
  plan = Plan { ..sample_plan(1, 1), last_call: 1h, time_to_collect: 2h }
  with Desk = start(plan) {
    anns = entry_by("ann", at(0, 16))
    expect Desk.enter(anns) is :won(_)
    for person in ["bob", "cy"] { expect Desk.enter(entry_by(person, anns.at)) == :nothing_due }
    simulate(() => {
      given = tasks.map([0, 1, 2], caller => {
        if caller != 1 { return Desk.draw_second_chance(at(0, 18)).size }
        _ = Desk.collect(anns.id, "ann", at(0, 18) - 1us) catch :too_late(_) { return 0 }
        1
      })

      expect given.sum() == 1
    })

    expect replay(Desk.record, sample_secret).tally()
      == Tally { awarded: 1, waiting: 0, expired: 0 }
  }
}

test "a cheat who races with their disqualification keeps only what they collected before it" {
  with Desk = start(Plan { ..four_mugs(), max_wins_per_person: none }) {
    now = at(0, 16)
    expect Desk.enter(Entry { id: "a1", person: "ann", at: now }) is :won(_)
    simulate(() => {
      // Each task counts the prizes that it took from Ann or handed to her.
      settled = tasks.map(["organizer", "shop", "ann", "bob", "organizer"], caller => {
        if caller == "organizer" { return Desk.disqualify("ann", now).size }
        if caller == "shop" {
          _ = Desk.collect("a1", "ann", now) catch :was_forfeited { return 0 }
          return 1
        }

        outcome = Desk.enter(entry_by(caller, now))
        expect outcome is :won(_) or (caller == "ann" and outcome == :disqualified)
        0
      })

      restored = replay(Desk.record, sample_secret)
      expect settled.sum() == restored.wins().count(win => win.entry.person == "ann")
      expect restored.uncollected().map(award => award.person) == ["bob"]
      expect restored.disqualifications() == [Disqualification { person: "ann", at: now }]
      expect Desk.tally().awarded == 1 + settled[1]
    })
  }
}
