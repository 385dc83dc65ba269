// Rebuilds a campaign from its record, to carry on after a restart or to audit it.

import ./campaign { Campaign, count_older_steps, replay_older_steps }
import ./plan { PlanError }
import ./record { Action, Step }
import ./refusal { Refusal }

// `differs` has the position of the first step that the campaign wouldn't have recorded.
pub type ReplayError = no_start | cannot_start(PlanError) | differs(Size)

ReplayError is Shown {
  fn text(self) -> Text {
    match self {
      :no_start => "the record doesn't begin with the start of a campaign"
      :cannot_start(reason) => "the recorded campaign can't start: {reason}"
      :differs(0) => "the first moments differ, so the secret is wrong or step 0 was altered"
      :differs(step) => "step {step} of the record is missing, out of place or altered"
    }
  }
}

// Makes each recorded call again, and fails unless every step comes out the same, with its
// position.
pub fn replay(record: [Step], secret: [u8]) -> Campaign fails ReplayError {
  claim if succeeds { result.record == record }

  // The steps that are added from here on aren't taken for an older version's.
  claim if succeeds { result.older_steps <= record.size }

  // An altered record can't make it draw more prizes than the record itself lists.
  claim before Campaign.start(started, _, _) {
    record.first() is some(first)
      and started.lots.sum(lot => Int(lot.quantity)) <= first.changes.size
  }

  some(:started(plan)) = record.first()?.action else fail :no_start
  if plan.stock() != record[0].changes.size { fail :differs(0) }

  older_steps = count_older_steps(record)
  var campaign = if older_steps > 0 {
    replay_older_steps(plan, record[..older_steps], secret)
  } else {
    Campaign.new(plan, secret) catch reason { fail :cannot_start(reason) }
  }

  for position in older_steps..record.size {
    invariant campaign.record.size == max(position, 1)
    invariant every done in 0..position { campaign.record[done] == record[done] }

    redo(edit campaign, record[position].action) catch _ { fail :differs(position) }
    if campaign.record.size != position + 1 or campaign.record[position] != record[position] {
      fail :differs(position)
    }
  }

  campaign
}

// Makes the call that a step records. Its answer goes into the step that it adds.
pub fn redo(edit campaign: Campaign, action: Action) fails Refusal {
  match action {
    :started(_) => {}
    :entered(entry, _) => _ = campaign.enter(entry)
    :forfeited(entry_id, at) => campaign.forfeit(entry_id, at)
    :advanced(at) => campaign.advance(at)
    :drew_second_chance(at, _) => _ = campaign.draw_second_chance(at)
    :collected(entry_id, at, _) => {
      person = campaign.person_of(entry_id) else fail :not_a_winner
      _ = campaign.collect(entry_id, person, at)
    }
    :disqualified(person, at, _) => _ = campaign.disqualify(person, at)
  }
}

// Nothing calls this. It's here to be proved, and states a rule that README.md relies on: however a
// campaign's steps are lost, repeated or shuffled, they only replay if each one that this version
// wrote is still where it was written. So none is missing before it.
pub fn keeps_steps_in_place(campaign: Campaign, saved: [Step], secret: [u8]) -> ProofOnly<Bool> {
  claim result

  _ = replay(saved, secret) catch _ { return proof_only(true) }
  proof_only(
    every at,
    step in saved {
      every written_at in campaign.older_steps..campaign.record.size {
        if step == campaign.record[written_at] { at == written_at }
      }
    },
  )
}
