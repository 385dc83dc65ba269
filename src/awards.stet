// What became of each prize that was won: whether it's still to be collected, and if not, why.

import ./stock { Prize }

// A prize that an entry won.
pub data Award { entry_id: Text, person: Text, prize: Prize, won_at: Moment }

// How an award was settled. One that has no fate yet is still to be collected.
pub type Fate = collected(Moment) | forfeited

pub type Awards {
  // Nothing is removed from this, so it stays in the order won.
  pub readonly by_entry: Map<Text, Award> = Map(),
  pub readonly fates: Map<Text, Fate> = Map(),
}
  claim every id, award in @by_entry { award.entry_id == id }
  claim every id, _ in @fates { @by_entry.has(id) }

pub spec fn Awards.is_uncollected(self, entry_id: Str) -> Bool {
  @by_entry.has(entry_id) and not @fates.has(entry_id)
}

pub spec fn Awards.is_collected(self, entry_id: Str) -> Bool {
  @fates.get(entry_id) is some(:collected(_))
}

// The prize that an entry has collected, or has still to collect.
pub spec fn Awards.held_by(self, entry_id: Str) -> Prize? {
  if @fates.has(entry_id) and not @is_collected(entry_id) { return none }
  @by_entry.get(entry_id)?.prize
}

// No award has changed since `before`, and nor has a fate that was settled by then.
pub spec fn Awards.follows(self, before: Awards) -> Bool {
  (every id, award in before.by_entry { @by_entry.get(id) == award })
    and every id, fate in before.fates { @fates.get(id) == fate }
}

pub fn Awards.new() -> Awards { Awards {} }

pub fn Awards.add(edit self, award: Award) {
  require not @by_entry.has(award.entry_id)

  @by_entry[award.entry_id] = award
}

pub fn Awards.settle(edit self, entry_id: Str, fate: Fate) {
  require @by_entry.has(entry_id) and not @fates.has(entry_id)

  @fates[entry_id] = fate
}

pub fn Awards.uncollected(self) -> List<Award> {
  claim every award: Award {
    result.has(award)
      == (@is_uncollected(award.entry_id) and @by_entry.get(award.entry_id) == award)
  }

  @by_entry.values().filter(award => not @fates.has(award.entry_id))
}
