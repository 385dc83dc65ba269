// Shares a campaign between tasks, and saves its record as the README says to.

import giveaway { Campaign, Entry, Plan, Step }
import tasks
import ../src/samples { at, sample_plan, sample_secret }

shared port Desk = Campaign { enter }
shared port Storage = Saved { append, steps }

type Saved { record: List<Step> }

fn Saved.append(edit self, steps: [Step]) { @record.extend(steps) }

fn Saved.steps(self) -> List<Step> { @record }

// Submits each entry in a task of its own. A restart just after any answer must give it again.
fn submit_all(entries: [Entry]) {
  campaign = Campaign.new(Plan { ..sample_plan(2, 1), last_call: 7h }, sample_secret)
  with Storage = Saved { record: campaign.record }, Desk = take campaign {
    _ = tasks.map(entries, entry => {
      outcome = Desk.enter(entry)

      // Only a test can read a field through a port.
      Storage.append(Desk.record.last_items(1))

      var restored = giveaway.replay(Storage.steps(), sample_secret)
      saved_steps = restored.record.size
      expect restored.enter(entry) == outcome and restored.record.size == saved_steps
    })
  }
}

test "a campaign can be restored after an entry was submitted twice" {
  entry = Entry { id: "1", person: "ann", at: at(0, 10) }
  submit_all([entry, entry])
}
