// Replays the steps that older versions of the package wrote. A campaign runs for weeks, so it may
// outlast the version that started it. Every exception to today's rules is in this file.
//
// An older step is one without a position, and a record can only have those at its start. They
// don't say which version wrote them. This is what the older versions did differently:
//
// - None of them wrote positions. Their steps are given back as they were written.
// - All of them counted days without traffic as room. Their campaigns carry on, though the same
//   plan couldn't start today.
// - Those from before collecting was added had no deadlines, and didn't record handovers. That
//   needs no exception: their plans have no `time_to_collect`, and their prizes are uncollected.
// - The first version let an entry dated from closing on move time, which closed the campaign.
//   Such a step is replayed as it ran then.
// - The first version also accepted a personal limit of 0. Nobody could win, so no exception is
//   made, and that record is refused.

part of campaign

pub fn count_older_steps(record: [Step]) -> Size {
  record.find_where(step => step.position is not none) else record.size
}

// Returns the campaign as these older steps left it. The first of them started it with this plan.
pub fn replay_older_steps(plan: Plan, steps: [Step], secret: [u8]) -> Campaign fails ReplayError {
  require not steps.is_empty()

  claim if succeeds and every step in steps { step.position is none } { result.record == steps }

  var campaign = Campaign.start(plan, secret, needs_room: false) catch reason {
    fail :cannot_start(reason)
  }

  for position, step in steps {
    invariant campaign.record.size == max(position, 1)
    invariant every done in 0..position { has_same_decisions(campaign.record[done], steps[done]) }

    if closing_entry_in(step, plan) is some(entry) {
      campaign.replay_closing_entry(entry) catch _ { fail :differs(position) }
    } else {
      redo(edit campaign, step.action) catch _ { fail :differs(position) }
    }

    if campaign.record.size != position + 1
        or not has_same_decisions(campaign.record[position], step) {
      fail :differs(position)
    }
  }

  without_positions(campaign)
}

fn has_same_decisions(step: Step, other: Step) -> Bool {
  step.action == other.action and step.changes == other.changes
}

// Returns the step's entry, if it closed the campaign. Only the first version recorded changes with
// an entry from closing on, and its plans had no deadline.
fn closing_entry_in(step: Step, plan: Plan) -> read Entry? {
  if step.changes.is_empty() or plan.time_to_collect is not none { return none }
  :entered(entry, _) = step.action else return none
  if entry.at >= plan.closes() { entry } else { none }
}

// It isn't private, so that Campaign's claims on `every pub method` cover it.
internal fn Campaign.replay_closing_entry(edit self, entry: Entry) fails Refusal {
  require entry.at >= @plan.closes()

  if @receipts.has(entry.id) { fail :id_reused }
  changes = catch_up(entry.at, edit @latest, edit @stock, edit @awards, edit @scheduler)
  @receipts[entry.id] = Receipt { person: entry.person, outcome: :closed }
  add_step(edit @record, :entered(entry, :closed), changes)
}

// The calls that were made again wrote today's steps. This turns them back into the older ones.
fn without_positions(take campaign: Campaign) -> Campaign {
  spec written = (old campaign).record
  claim result.record.size == written.size
  claim every at, step in result.record {
    step.position is none and has_same_decisions(step, written[at])
  }

  for edit step in campaign.record { step.position = none }
  campaign.older_steps = proof_only(campaign.record.size)
  proof positions_are_ignored(written, campaign.record, campaign.plan)
  campaign
}

// Nothing that a record says of the prizes and the people depends on its steps' positions.
proof fn positions_are_ignored(record: [Step], other: [Step], plan: Plan) {
  require record.size == other.size
  require every at, step in record {
    identical(step.action, other[at].action) and identical(step.changes, other[at].changes)
  }

  claim identical(places_in(record), places_in(other))
  claim is_fair(record, plan) == is_fair(other, plan)
  claim every wins: [Win] { are_wins_of(record, wins) == are_wins_of(other, wins) }
  claim second_chances_in(record) == second_chances_in(other)
  claim disqualifications_in(record) == disqualifications_in(other)

  if record.size > 0 {
    positions_are_ignored(record[..record.size - 1], other[..other.size - 1], plan)
  }
}
