// What became of each prize that was won: whether it's still to be collected, and if not, why.

import ./plan { Plan }
import ./stock { Prize }

// A prize that an entry won. From its deadline on, it's too late to collect it.
pub data Award { entry_id: Text, person: Text, prize: Prize, won_at: Moment, deadline: Moment? }

internal fn Award.new(
  entry_id: Text,
  person: Text,
  prize: Prize,
  won_at: Moment,
  plan: Plan,
) -> Award {
  claim result.entry_id == entry_id and result.person == person and result.prize == prize
  claim result.won_at == won_at and result.deadline == plan.deadline(won_at)

  Award { entry_id, person, prize, won_at, deadline: plan.deadline(won_at) }
}

fn Award.is_due_by(self, other: Award) -> Bool {
  other.deadline is not some(later) or (@deadline is some(earlier) and earlier <= later)
}

// How an award was settled. One that has no fate yet is still to be collected.
pub type Fate = collected(Moment) | forfeited | missed(deadline: Moment)

pub type Awards {
  // Nothing is removed from this, so it stays in the order won.
  pub readonly by_entry: Map<Text, Award> = Map(),
  pub readonly fates: Map<Text, Fate> = Map(),
  // The number of awards whose deadlines time has reached.
  passed: Size = 0,
  // Each person's positions among the first `indexed` awards. This only catches up when it's
  // needed, so that it doesn't slow wins down.
  by_person: Map<Text, List<Size>> = Map(),
  indexed: Size = 0,
}
  claim every id, award in @by_entry { award.entry_id == id }
  claim every id, _ in @fates { @by_entry.has(id) }
  claim @passed <= @by_entry.size and every at in 0..@passed { @fates.has(@by_entry.key_at(at)) }
  claim index_people(@by_person, @by_entry, @indexed)
  claim every later in 0..@by_entry.size {
    every earlier in 0..later {
      @by_entry.value_at(earlier).is_due_by(@by_entry.value_at(later))
    }
  }

// Each of the first awards is listed for its own person, and nothing else is listed.
spec fn index_people(
  by_person: Map<Text, List<Size>>,
  awards: Map<Text, Award>,
  count: Int,
) -> Bool {
  count <= awards.size
    and (every person, positions in by_person {
      every at in positions { at < count and awards.value_at(at).person == person }
    })
    and every at in 0..count {
      by_person.get(awards.value_at(at).person) is some(positions) and positions.has(at)
    }
}

pub spec fn Awards.is_uncollected(self, entry_id: Str) -> Bool {
  @by_entry.has(entry_id) and not @fates.has(entry_id)
}

pub spec fn Awards.is_collected(self, entry_id: Str) -> Bool {
  @fates.get(entry_id) is some(:collected(_))
}

// The prize that an entry has collected, or has still to collect.
pub spec fn Awards.held_by(self, entry_id: Str) -> Prize? {
  if @fates.has(entry_id) and not @is_collected(entry_id) { return none }
  @by_entry.get(entry_id)?.prize
}

// No award has changed since `before`, and nor has a fate that was settled by then.
pub spec fn Awards.follows(self, before: Awards) -> Bool {
  (every id, award in before.by_entry { @by_entry.get(id) == award })
    and every id, fate in before.fates { @fates.get(id) == fate }
}

// Nothing is still to be collected whose deadline has come.
pub spec fn Awards.none_overdue(self, now: Moment) -> Bool {
  every id, award in @by_entry {
    @fates.has(id) or award.deadline is not some(deadline) or now < deadline
  }
}

pub fn Awards.new() -> Awards { Awards {} }

pub fn Awards.add(edit self, award: Award) {
  require not @by_entry.has(award.entry_id)
  require @by_entry.is_empty() or @by_entry.value_at(@by_entry.size - 1).is_due_by(award)

  claim every id: Text {
    @by_entry.get(id) == if id == award.entry_id { some(award) } else { (old @by_entry).get(id) }
  }

  claim @is_uncollected(award.entry_id)

  @by_entry[award.entry_id] = award
}

pub fn Awards.settle(edit self, entry_id: Str, fate: Fate) {
  require @by_entry.has(entry_id) and not @fates.has(entry_id)

  claim every id: Text {
    @fates.get(id) == if id == entry_id { some(fate) } else { (old @fates).get(id) }
  }

  @fates[entry_id] = fate
}

// Finds the first uncollected award whose deadline has come, and settles it as missed. Returns its
// entry's id and that deadline.
pub fn Awards.miss_next(edit self, now: Moment) -> (Text, Moment)? {
  claim identical(@by_entry, old @by_entry)
  claim if result is some((id, deadline)) {
    (old self).is_uncollected(id)
      and @by_entry.get(id)?.deadline == deadline
      and deadline <= now
      and every other: Text {
        @fates.get(other)
          == if other == id { some(Fate.missed(deadline)) } else { (old @fates).get(other) }
      }
  } else {
    identical(@fates, old @fates) and @none_overdue(now)
  }

  while @passed < @by_entry.size {
    award = @by_entry.value_at(@passed)
    deadline = try award.deadline
    if now < deadline { break }

    @passed += 1
    if not @fates.has(award.entry_id) {
      @fates[award.entry_id] = :missed(deadline)
      return (award.entry_id, deadline)
    }
  }

  none
}

pub fn Awards.uncollected(self) -> List<Award> {
  claim every award: Award {
    result.has(award)
      == (@is_uncollected(award.entry_id) and @by_entry.get(award.entry_id) == award)
  }

  @by_entry.values().filter(award => not @fates.has(award.entry_id))
}

// Returns what one person has still to collect, in the order won.
pub fn Awards.uncollected_by(edit self, person: Str) -> List<Award> {
  claim identical(@by_entry, old @by_entry) and identical(@fates, old @fates)
  claim every award in result {
    award.person == person
      and @is_uncollected(award.entry_id)
      and @by_entry.get(award.entry_id) == award
  }

  claim every id, award in @by_entry {
    if award.person == person and @is_uncollected(id) { result.has(award) }
  }

  while @indexed < @by_entry.size {
    invariant index_people(@by_person, @by_entry, @indexed)

    @by_person.get_or_insert(@by_entry.value_at(@indexed).person, []).push(@indexed)
    @indexed += 1
  }

  positions = @by_person.get(person) else return []
  positions.map(at => copy @by_entry.value_at(at)).filter(award => not @fates.has(award.entry_id))
}
