// The second-chance draw: who takes part, how the prizes are given out, and who has won.

import ./audit { after_second_chances, gives_only_expired }
import ./awards { Award, Awards }
import ./dice { Dice }
import ./people { Disqualified, Receipt }
import ./plan { Plan }
import ./record { SecondChanceWin }
import ./rules { are_awarded, holders_agree, keep_deadlines }
import ./stock { Stock }
import ./winners { Win, Winners, may_win_again }

pub type SecondChance {
  // The entrants are gathered at the first draw that has a prize to give, so that they don't slow
  // entries down. Nobody can win or lose by entering after that.
  pub readonly has_gathered: Bool = false,
  // Each person who takes part, with the id of their first losing entry. Saved draws replay only
  // while these keep the same order.
  pub readonly entrants: Map<Text, Text> = Map(),
  pub readonly wins: List<SecondChanceWin> = [],
  dice: Dice,
}

pub spec fn second_chances_of(wins: [SecondChanceWin], person: Str) -> Int {
  wins.count(win => win.person == person)
}

pub spec fn is_loss_by(receipt: Receipt?, person: Str) -> Bool {
  receipt is some(given)
    and given.person == person
    and given.outcome is :nothing_due | :over_limit(_)
}

// This person isn't disqualified, is below the personal limit, and has had no second chance.
pub spec fn SecondChance.allows(
  self,
  person: Str,
  disqualified: Disqualified,
  wins: [Win],
  plan: Plan,
) -> Bool {
  not disqualified.has(person)
    and may_win_again(wins, plan, person)
    and second_chances_of(@wins, person) == 0
}

// The entrants are exactly the people who have lost and are allowed a second chance. Each has a
// losing entry of their own.
pub spec fn SecondChance.has_right_entrants(
  self,
  receipts: Map<Text, Receipt>,
  disqualified: Disqualified,
  wins: [Win],
  plan: Plan,
) -> Bool {
  (every person, id in @entrants {
    is_loss_by(receipts.get(id), person) and @allows(person, disqualified, wins, plan)
  })
    and every _, receipt in receipts {
      if is_loss_by(receipt, receipt.person) and @allows(receipt.person, disqualified, wins, plan) {
        @entrants.has(receipt.person)
      }
    }
}

// These wins went to different entrants of `before`, who are the only ones to have left since.
pub spec fn SecondChance.has_chosen(self, before: SecondChance, wins: [SecondChanceWin]) -> Bool {
  (every win in wins { before.entrants.get(win.person) == win.entry_id }) and every person: Text {
    if second_chances_of(wins, person) == 0 {
      @entrants.get(person) == before.entrants.get(person)
    } else {
      second_chances_of(wins, person) == 1
        and before.entrants.has(person)
        and not @entrants.has(person)
    }
  }
}

pub proof fn entrants_stay_right(
  before: SecondChance,
  after: SecondChance,
  given: [SecondChanceWin],
  receipts: Map<Text, Receipt>,
  disqualified: Disqualified,
  wins: [Win],
  plan: Plan,
) {
  require after.has_chosen(before, given) and after.wins == before.wins + given

  claim if before.has_right_entrants(receipts, disqualified, wins, plan) {
    after.has_right_entrants(receipts, disqualified, wins, plan)
  }
}

pub fn SecondChance.new(secret: [u8]) -> SecondChance {
  SecondChance { dice: Dice.new(secret, purpose: "second chance") }
}

// The receipts are in the order that their entries came.
pub fn SecondChance.gather(
  edit self,
  receipts: Map<Text, Receipt>,
  disqualified: Disqualified,
  winners: Winners,
  plan: Plan,
) {
  require @wins.is_empty()

  claim @has_gathered and @has_right_entrants(receipts, disqualified, winners.wins, plan)

  var entrants = Map<Text, Text>()
  for id, receipt in receipts {
    invariant every person, first in entrants {
      is_loss_by(receipts.get(first), person)
        and not disqualified.has(person)
        and may_win_again(winners.wins, plan, person)
    }

    invariant every done, given in receipts {
      if not _rest.has(done)
          and is_loss_by(given, given.person)
          and not disqualified.has(given.person)
          and may_win_again(winners.wins, plan, given.person) {
        entrants.has(given.person)
      }
    }

    if receipt.outcome is :won(_) | :closed | :disqualified { continue }
    if entrants.has(receipt.person) or disqualified.has(receipt.person) { continue }
    if not winners.is_at_personal_limit(plan, receipt.person) { entrants[receipt.person] = id }
  }

  @entrants = entrants
  @has_gathered = true
}

// Chooses a person, each with the same chance, and returns them with their entry's id.
fn SecondChance.choose(edit self) -> (Text, Text) {
  require @entrants.size > 0

  claim @entrants.get(result.0) == result.1

  position = Int(@dice.below(@entrants.size))
  (@entrants.key_at(position), @entrants.value_at(position))
}

pub fn SecondChance.leave_out(edit self, person: Str) {
  claim every other: Text {
    @entrants.get(other) == if other == person { none } else { (old @entrants).get(other) }
  }

  claim @entrants.size <= old @entrants.size

  @entrants.swap_remove(person)
}

// Its winner takes no further part.
fn SecondChance.add_win(edit self, win: SecondChanceWin) {
  @leave_out(win.person)
  @wins.push(win)
}

// Gives out the expired prizes, lowest number first, until they or the entrants run out.
pub fn give_expired(
  now: Moment,
  plan: Plan,
  edit stock: Stock,
  edit awards: Awards,
  edit chance: SecondChance,
) -> List<SecondChanceWin> {
  claim identical(stock.places, after_second_chances(old stock.places, result))
  claim gives_only_expired(result, old stock.places, now)
  claim stock.expired.size == 0 or chance.entrants.size == 0
  claim chance.wins == old chance.wins + result
  claim if result.size == 0 {
    identical(stock, old stock) and identical(awards, old awards) and identical(chance, old chance)
  }

  claim if holders_agree(old stock, old awards) { holders_agree(stock, awards) }
  claim every win in result { stock.awarded.get(win.entry_id) == win.prize }
  claim if plan.is_sound() and keep_deadlines(old awards, plan, now) {
    keep_deadlines(awards, plan, now)
  }

  claim are_awarded(result, old awards, awards, plan)
  claim chance.has_chosen(old chance, result)
  claim every win in result {
    win.at == now and every prize in stock.expired.items() { win.prize.number < prize.number }
  }

  var wins = List<SecondChanceWin>()
  while not stock.expired.is_empty() and not chance.entrants.is_empty() {
    invariant identical(stock.places, after_second_chances(old stock.places, wins))
    invariant gives_only_expired(wins, old stock.places, now)
    invariant chance.wins == old chance.wins + wins
    invariant if wins.size == 0 {
      identical(stock, old stock)
        and identical(awards, old awards)
        and identical(chance, old chance)
    }

    invariant if holders_agree(old stock, old awards) { holders_agree(stock, awards) }
    invariant every win in wins { stock.awarded.get(win.entry_id) == win.prize }
    invariant if plan.is_sound() and keep_deadlines(old awards, plan, now) {
      keep_deadlines(awards, plan, now)
    }

    invariant are_awarded(wins, old awards, awards, plan)
    invariant chance.has_chosen(old chance, wins)
    invariant every win in wins {
      win.at == now and every prize in stock.expired.items() { win.prize.number < prize.number }
    }

    (person, entry_id) = chance.choose()
    win = SecondChanceWin { entry_id, person, prize: stock.award_expired(entry_id), at: now }
    awards.add(Award.new(entry_id, person, win.prize, now, plan))
    chance.add_win(win)
    wins.push(win)
  }

  wins
}
