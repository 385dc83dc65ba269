// The calls that read a campaign, and change nothing.

part of campaign

pub data Tally { awarded: Size, waiting: Size, expired: Size }

// Counts the prizes as of `latest`.
pub fn Campaign.tally(self) -> Tally {
  claim result.awarded + result.waiting + result.expired == @plan.lots.sum(lot => Int(lot.quantity))

  Tally { awarded: @stock.awarded.size, waiting: @stock.waiting.size, expired: @stock.expired.size }
}

// Returns the prize that an entry won, also as a second chance, unless it was taken back by a
// forfeit, its deadline or a disqualification.
pub fn Campaign.prize_held_by(self, entry_id: Str) -> Prize? {
  claim every prize: Prize {
    (result == prize) == (places_in(@record).get(prize) is some(:held(id)) and id == entry_id)
  }

  @stock.awarded.get(entry_id)
}

// Returns whose an entry is, which a collection's step doesn't repeat.
internal fn Campaign.person_of(self, entry_id: Str) -> Text? { @receipts.get(entry_id)?.person }

// Returns the prizes that are still to be collected as of `latest`, in the order won.
pub fn Campaign.uncollected(self) -> List<Award> {
  claim every award in result {
    @prize_held_by(award.entry_id) == award.prize and not @awards.is_collected(award.entry_id)
  }

  claim every id, award in @awards.by_entry {
    if @prize_held_by(id) is not none and not @awards.is_collected(id) { result.has(award) }
  }

  @awards.uncollected()
}

// Returns the steps that are still to be saved, given how many of the record's have been.
pub fn Campaign.steps_after(self, saved: Size) -> List<Step> {
  require saved <= @record.size

  claim @record[..saved] + result == @record

  copy @record[saved..]
}

// Returns every win in order, including those that were later taken back, but not second chances.
pub fn Campaign.wins(self) -> [Win] {
  claim are_wins_of(@record, result) and are_timely(result, @plan)

  // The daily limits also hold for someone who counts the wins by their times alone.
  claim every day in @plan.days {
    is_within(result.count(win => day.is_open(win.entry.at)), day.max_wins)
  }

  claim every day in @plan.days {
    every person: Text {
      is_within(
        result.count(win => win.entry.person == person and day.is_open(win.entry.at)),
        @plan.max_wins_per_person_per_day,
      )
    }
  }

  prove every position, day in @plan.days {
    every win in @winners.wins { day.is_open(win.entry.at) == (win.day == position) }
  }

  prove every position, day in @plan.days {
    every person: Text {
      @winners.wins.count(win => win.entry.person == person and day.is_open(win.entry.at))
        == wins_by_on(@winners.wins, person, position)
    }
  }

  @winners.wins
}

// Returns every second-chance win in order, including those that were later taken back.
pub fn Campaign.second_chance_wins(self) -> [SecondChanceWin] {
  claim result == second_chances_in(@record)

  @second_chance.wins
}

// Returns the people who have been disqualified, in that order.
pub fn Campaign.disqualifications(self) -> List<Disqualification> {
  claim result == disqualifications_in(@record)

  @disqualified.values()
}

// Returns the waiting prizes, earliest first. Anyone who sees this knows when to enter.
pub fn Campaign.secret_schedule(self) -> List<Slot> {
  claim result.size == @tally().waiting
  claim every slot: Slot {
    result.has(slot) == (places_in(@record).get(slot.prize) == :waiting(slot.moment))
  }

  claim every at in 1..result.size { result[at - 1].moment <= result[at].moment }

  @stock.waiting.unordered().sorted_by(slot => (slot.moment, slot.prize.number))
}
