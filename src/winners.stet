// Every win so far, and the limits on further ones.

import ./plan { Plan }
import ./stock { Prize }

// One try at winning. Ids and people are compared exactly, byte for byte.
pub data Entry { id: Text, person: Text, at: Moment }

// `moment` is the prize's winning moment, and `day` is a position in the plan's days.
pub data Win { entry: Entry, prize: Prize, moment: Moment, day: Size }

pub type Limit = per_person | per_person_per_day | per_day

pub type Winners {
  pub readonly wins: List<Win> = [],
  by_person: Map<Text, Int> = Map(),
  by_person_and_day: Map<(Text, Size), Int> = Map(),
  by_day: Map<Size, Int> = Map(),
}
  claim every person: Text { (@by_person.get(person) else 0) == wins_by(@wins, person) }
  claim every day: Size { (@by_day.get(day) else 0) == wins_on(@wins, day) }
  claim every key: (Text, Size) {
    (@by_person_and_day.get(key) else 0) == wins_by_on(@wins, key.0, key.1)
  }

pub spec fn wins_by(wins: [Win], person: Str) -> Int {
  wins.count(win => win.entry.person == person)
}

pub spec fn wins_on(wins: [Win], day: Int) -> Int { wins.count(win => win.day == day) }

pub spec fn wins_by_on(wins: [Win], person: Str, day: Int) -> Int {
  wins.count(win => win.entry.person == person and win.day == day)
}

pub spec fn is_within(count: Int, limit: Size?) -> Bool { limit is not some(most) or count <= most }

// This person is below the limit for the whole campaign.
pub spec fn may_win_again(wins: [Win], plan: Plan, person: Str) -> Bool {
  is_within(wins_by(wins, person) + 1, plan.max_wins_per_person)
}

// One more win for this person on this day would break no limit.
pub spec fn is_eligible(wins: [Win], plan: Plan, person: Str, day: Size) -> Bool {
  day < plan.days.size
    and is_within(wins_by(wins, person) + 1, plan.max_wins_per_person)
    and is_within(wins_by_on(wins, person, day) + 1, plan.max_wins_per_person_per_day)
    and is_within(wins_on(wins, day) + 1, plan.days[day].max_wins)
}

pub fn Winners.new() -> Winners { Winners {} }

// Returns a limit that keeps this person from winning on this day, if there is one.
pub fn Winners.limit_reached(self, plan: Plan, person: Text, day: Size) -> Limit? {
  require day < plan.days.size

  claim (result is none) == is_eligible(@wins, plan, person, day)

  if @is_at_personal_limit(plan, person) { return :per_person }
  if has_reached(@by_person_and_day.get((person, day)) else 0, plan.max_wins_per_person_per_day) {
    return :per_person_per_day
  }

  if has_reached(@by_day.get(day) else 0, plan.days[day].max_wins) { return :per_day }
  none
}

pub fn Winners.is_at_personal_limit(self, plan: Plan, person: Text) -> Bool {
  claim result == not may_win_again(@wins, plan, person)

  has_reached(@by_person.get(person) else 0, plan.max_wins_per_person)
}

fn has_reached(count: Int, limit: Size?) -> Bool { limit is some(most) and count >= most }

pub fn Winners.add(edit self, take win: Win) {
  claim @wins == old @wins + [old win]

  @by_person.increment(win.entry.person)
  @by_person_and_day.increment((win.entry.person, win.day))
  @by_day.increment(win.day)
  @wins.push(win)
}
