// Where each prize is: waiting for a winner, awarded, or expired.

// Prizes are numbered from 0, in the order of the plan's lots.
pub data Prize { number: Size, name: Text }

// A prize, and the earliest time when it can be won.
pub data Slot { prize: Prize, moment: Moment }

// `held` has the id of the entry that holds the prize.
pub type Place = waiting(Moment) | held(Text) | expired
pub type Places = SpecMap<Prize, Place>

pub type Stock {
  pub readonly size: Size = 0,
  pub readonly waiting: Heap<Slot> = Heap(),
  // The key is the id of the entry that holds the prize.
  pub readonly awarded: Map<Text, Prize> = Map(),
  pub readonly expired: Heap<Prize> = Heap(),
  // The three fields above as one map, in which a claim can say just what has changed.
  pub readonly places: ProofOnly<Places> = proof_only(Places.new()),
}
  claim @waiting.size + @awarded.size + @expired.size == @size
  // Each prize is in exactly one place.
  claim every number: Size {
    @waiting.items().count(slot => slot.prize.number == number)
        + @awarded.values().count(prize => prize.number == number)
        + @expired.items().count(prize => prize.number == number)
      == if number < @size { 1 } else { 0 }
  }
  claim is_heap(@waiting.items(), comes_first)
  claim is_heap(@expired.items(), has_lower_number)
  claim every slot in @waiting.items() { @places.get(slot.prize) == :waiting(slot.moment) }
  claim every id, prize in @awarded { @places.get(prize) == :held(id) }
  claim every prize in @expired.items() { @places.get(prize) == :expired }
  claim every prize: Prize {
    match @places.get(prize) {
      some(:waiting(moment)) => @waiting.items().has(Slot { prize, moment })
      some(:held(id)) => @awarded.get(id) == prize
      some(:expired) => @expired.items().has(prize)
      none => true
    }
  }

// Ties are broken here, so that a replay doesn't depend on how a Heap breaks them.
fn comes_first(a: Slot, b: Slot) -> Bool {
  a.moment < b.moment or (a.moment == b.moment and a.prize.number < b.prize.number)
}

fn has_lower_number(a: Prize, b: Prize) -> Bool { a.number < b.number }

pub fn Stock.new() -> Stock { Stock {} }

pub fn Stock.add(edit self, name: Str, moment: Moment) -> Slot {
  claim result.prize.number == old @size and result.prize.name == name and result.moment == moment
  claim identical(@places, (old @places).with_entry(result.prize, :waiting(moment)))

  slot = Slot { prize: Prize { number: @size, name }, moment }
  @waiting.push(slot, comes_first)
  @size += 1
  @places = proof_only(@places.with_entry(slot.prize, :waiting(moment)))
  slot
}

// Returns the earliest moment of a waiting prize.
pub fn Stock.next_moment(self) -> Moment? {
  claim (result is none) == (@waiting.size == 0)
  claim if result is some(moment) {
    any slot in @waiting.items() { slot.moment == moment }
  }

  claim if result is some(moment) {
    every slot in @waiting.items() { moment <= slot.moment }
  }

  @waiting.peek()?.moment
}

// Gives an entry the prize that has been due for longest, if any is due.
pub fn Stock.award(edit self, entry_id: Str, now: Moment) -> Slot? {
  require not @awarded.has(entry_id)

  claim (result is not none) == any slot in (old @waiting).items() { slot.moment <= now }
  claim if result is some(won) { won.moment <= now and (old @waiting).items().has(won) }
  claim if result is some(won) {
    every slot in (old @waiting).items() { won.moment <= slot.moment }
  }

  claim if result is some(won) { @awarded.get(entry_id) == won.prize }
  claim if result is some(won) {
    identical(@places, (old @places).with_entry(won.prize, :held(entry_id)))
  }

  claim if result is some(won) {
    is_permutation(@waiting.items() + [won], (old @waiting).items())
  }

  claim if result is none { identical(self, old self) }

  if (try @next_moment()) > now { return none }
  slot = try @waiting.pop(comes_first)
  prove @waiting.items().count(other => other.prize.number == slot.prize.number) == 0
  @awarded[entry_id] = slot.prize
  @places = proof_only(@places.with_entry(slot.prize, :held(entry_id)))
  slot
}

// Gives the earliest waiting prize a new moment.
pub fn Stock.move_next(edit self, moment: Moment) -> Slot {
  require @waiting.size > 0

  spec before = (old @waiting).items()
  claim result.prize == before[0].prize and result.moment == moment
  claim every slot in @waiting.items() { slot == result or before.has(slot) }
  claim is_permutation(@waiting.items() + [before[0]], before + [result])
  claim every slot in before { slot == before[0] or @waiting.items().has(slot) }
  claim identical(@places, (old @places).with_entry(result.prize, :waiting(moment)))

  earliest = @waiting.pop(comes_first) else panic("a prize is waiting")
  slot = Slot { prize: earliest.prize, moment }
  spec others = @waiting.items()
  @waiting.push(slot, comes_first)

  // The prize was only waiting once, so none of the others is affected.
  proof counts_one_more(before, others, before[0])
  proof counts_one_more(@waiting.items(), others, slot)
  prove others.count(other => other.prize.number == slot.prize.number) == 0
  prove every other in others {
    other.prize != slot.prize and @places.get(other.prize) == :waiting(other.moment)
  }

  @places = proof_only(@places.with_entry(slot.prize, :waiting(moment)))
  slot
}

proof fn counts_one_more(all: [Slot], others: [Slot], added: Slot) {
  require is_permutation(all, others + [added])

  claim every number: Size {
    all.count(slot => slot.prize.number == number)
      == others.count(slot => slot.prize.number == number) + Int(added.prize.number == number)
  }
}

// Takes back the prize that an entry holds. It waits for the new moment, or with none, it expires.
pub fn Stock.take_back(edit self, entry_id: Str, new_moment: Moment?) -> Prize {
  require @awarded.has(entry_id)

  spec place = if new_moment is some(moment) { Place.waiting(moment) } else { Place.expired }
  claim (old @awarded).get(entry_id) == result
  claim every id: Text {
    @awarded.get(id) == if id == entry_id { none } else { (old @awarded).get(id) }
  }

  claim if new_moment is some(moment) {
    is_permutation(@waiting.items(), (old @waiting).items() + [Slot { prize: result, moment }])
  }

  claim identical(@places, (old @places).with_entry(result, place))

  prize = @awarded.swap_remove(entry_id) else panic("the entry holds a prize")
  match new_moment {
    some(moment) => @waiting.push(Slot { prize, moment }, comes_first)
    none => @expired.push(prize, has_lower_number)
  }

  @places = proof_only(@places.with_entry(prize, place))
  prize
}

// Expires the earliest waiting prize, if there is one.
pub fn Stock.expire_next(edit self) -> Prize? {
  claim (result is none) == (old @waiting.size == 0)
  claim if result is some(prize) {
    (old @places).get(prize) is some(:waiting(_))
      and identical(@places, (old @places).with_entry(prize, :expired))
  } else {
    identical(self, old self)
  }

  slot = try @waiting.pop(comes_first)
  prove @waiting.items().count(other => other.prize.number == slot.prize.number) == 0
  @expired.push(slot.prize, has_lower_number)
  @places = proof_only(@places.with_entry(slot.prize, :expired))
  slot.prize
}

// Gives an entry the expired prize with the lowest number.
pub fn Stock.award_expired(edit self, entry_id: Str) -> Prize {
  require @expired.size > 0 and not @awarded.has(entry_id)

  claim (old @places).get(result) == :expired
  claim every prize in @expired.items() {
    result.number < prize.number and (old @expired).items().has(prize)
  }

  claim every id: Text {
    @awarded.get(id) == if id == entry_id { some(result) } else { (old @awarded).get(id) }
  }

  claim identical(@places, (old @places).with_entry(result, :held(entry_id)))

  prize = @expired.pop(has_lower_number) else panic("a prize has expired")
  prove @expired.items().count(other => other.number == prize.number) == 0
  @awarded[entry_id] = prize
  @places = proof_only(@places.with_entry(prize, :held(entry_id)))
  prize
}
