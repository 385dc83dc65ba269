// Who takes part in the second-chance draw, and who has won in it.

import ./dice { Dice }
import ./stock { Prize }

// The prize is held by the person's first losing entry, and `at` is the time of the draw.
pub data SecondChanceWin { entry_id: Text, person: Text, prize: Prize, at: Moment }

pub type SecondChance {
  // Each person who takes part, with the id of their first losing entry. Saved draws replay only
  // while these keep the same order.
  pub readonly entrants: Map<Text, Text> = Map(),
  pub readonly wins: List<SecondChanceWin> = [],
  dice: Dice,
}

pub spec fn second_chances_of(wins: [SecondChanceWin], person: Str) -> Int {
  wins.count(win => win.person == person)
}

pub fn SecondChance.new(secret: [u8]) -> SecondChance {
  SecondChance { dice: Dice.new(secret, purpose: "second chance") }
}

// Someone who already takes part keeps their first entry.
pub fn SecondChance.join(edit self, person: Text, entry_id: Text) {
  if not @entrants.has(person) { @entrants[person] = entry_id }
}

pub fn SecondChance.leave(edit self, person: Text) { @entrants.swap_remove(person) }

// Chooses a person, each with the same chance, and returns them with their entry's id.
pub fn SecondChance.choose(edit self) -> (Text, Text) {
  require @entrants.size > 0

  claim @entrants.get(result.0) == result.1

  position = Int(@dice.below(@entrants.size))
  (@entrants.key_at(position), @entrants.value_at(position))
}

// Its winner takes no further part.
pub fn SecondChance.add_win(edit self, win: SecondChanceWin) {
  @leave(win.person)
  @wins.push(win)
}
